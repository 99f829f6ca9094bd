# Reviews

## January 8, 2027, at 051658a

I read all the code, and drove the page in Chromium and the simulated browser. I tried pairs of payments, installments and refunds, by hand and from the page's questions, then edited and deleted their listings, also in a closed quarter. I also tried odd pasted lines, two tabs, full storage, undo inside a form, a file cut short, and starting over and getting the lists back. Pasting 2,000 items over ten years, closing them all and reloading took 19 s in all, and lost nothing. On 1,500 random runs of 70 edits, the lists always opened again, and the proved rules about swapping, the range, open items and the working held.

### Bugs, worst first

Today is Jan 8, 2027. Each starts from new lists for Ann and Bo, with equal shares unless it says otherwise.

**1. Pairing a refund or an installment moves its whole cost to another category, with other shares.**

- Input: Set Ann's share of Health to 20%. Paste `Oct 5, Noah surgery, 2000, Health` and `Nov 2, Surgery refund, -100, Health` for Ann, link the refund, and agree both. Paste `Dec 10, Insurer check, -100` for Bo, which goes in Other. Pair the two refunds by hand, counting Bo's.
- Right: Bo owes Ann $1,620.00, which is 80% of $1,900 and the $100 that he was sent. SPEC.md says that refunds follow the original shares, and README.md that they take the category of the expense's earliest payment. The page does give this if Bo's line says Health.
- Seen: The form says only that "Insurer check" will be agreed. The surgery then goes to Other, at 50/50, and is unreviewed, with no flag. After "Agree 1 unflagged item", the page says "Bo owes Ann $1,050.00" and "Nothing to discuss", so Ann is $570 short.
- The page's own question does it too. Give Bo `Nov 3, Surgery refund check, -100` instead, and answer "Count Bo's".
- So does an installment. Ann has `Aug 20, Braces 1/3, 1000, Health`, in a closed quarter, and `Oct 20, Braces 2/3, 1000, Health`, linked and agreed. Pair the second with Bo's `Nov 25, Orthodontist, 1000`, counting Bo's. Bo should owe Ann $600.00. Instead August's payment is "no longer agreed" and is shared 50/50, and Ann owes Bo $500.00.

**2. A bill that's listed twice, with the same title, date and amount, counts twice and is never asked about.**

- Input: Paste `Oct 5, Camp deposit, 150` for Ann, and the mistyped `Oct 5, Camp deposit, 510` for Bo. Answer "No" to "Are these parts of one cost?". Then correct Bo's amount to 150.
- Right: The page asks "Is this one bill, listed twice?", and flags both. README.md says that it never misses two entries with the same title, date and amount, and the parents have only said that these aren't installments.
- Seen: There's no question or flag. After "Agree 2 unflagged items" it says "Nothing is owed" and "Nothing to discuss", though one parent owes the other $75.00.

**3. A pasted range of days is read as a day and a year.**

- Input: Paste `Oct 5, Dentist, 100` and `Oct 26-30, Fall camp, 250` for Ann.
- Right: The camp is on Oct 26, 2026, or its line is refused with a reason. Nobody who writes that means 2030, and it isn't one of the ways that README.md gives to write a year.
- Seen: It's added on Oct 26, 2030, and the page goes to that quarter. The preview shows the year, with no warning. Back in Oct–Dec 2026, agreeing all that's there gives "Bo owes Ann $50.00" and "Nothing to discuss", where $175.00 is owed. Likewise `Dec 21-23` goes in 2023.

**4. Adding a refund erases consent that another tab has just noted.**

- Input: Health needs consent over $300, and Ann has "Braces", $1,000, in Health. In one tab, fill in a new $100 refund, and choose "Braces" under "Refund of". In a second tab, choose "Consent was given beforehand" for "Braces". Save the refund in the first.
- Right: The consent stays, or the form isn't saved. Nobody took the consent back, and a refund's form doesn't even have that box.
- Seen: The refund is saved, and "Braces" says "No prior consent noted" again.

**5. A pasted title that starts with a quoted word is refused, for a false reason.**

- Input: `Oct 3;"Frozen" tickets;40`, or the same with tabs, or with commas and no spaces.
- Right: It's read, as `Oct 3, "Frozen" tickets, 40` is, or the reason names the quotes. README.md says that a line which can't be read says why.
- Seen: "It doesn't start with a date and a comma." No change to the date mends it.

### For the owner to decide

I saw each of these. README.md allows them, or doesn't say, but they could hurt a parent.

- **Should a question follow its bill?** Question Ann's "Ski weekend", $380, and pair it with her unreviewed "Mountain lodge", $380, counting the lodge. The form doesn't mention the question, and the lodge has no flag. "Agree 1 unflagged item" then gives "Bo owes Ann $190.00" and "Nothing to discuss", though nobody answered the question.
- **Should a pair agree a bill on terms that nobody agreed?** Bo's $1,000 is agreed in Other, at 50/50. Ann's listing is unreviewed and flagged for consent, in Health, where Bo bears 80%. Counting Ann's agrees it, and Bo owes $800.00. The form says that it will be agreed, but nothing of the shares or the consent.
- **Should pairing two refunds join their costs?** If one is linked to "Surgery" and the other to "Camp", the camp becomes an installment of the surgery, at its shares, and is reopened. The form says only that the refund "stays agreed".
- **Should a second listing get its category back when its twin is deleted?** Ann's $1,000 in Health is set aside for Bo's in Other, and Bo's is then deleted. Hers comes back in Other, without its consent flag, so Bo owes $500.00 and not $800.00.
- **Should rewriting the listing that counts take the pair apart?** Change it from "ER visit", $1,000, to "Shoes", $60. The other $1,000 listing still says "Listed twice, and counted once", and is in no figure.
- **Should a cap limit the net amount?** Each parent pays $1,000 in Health, at 50/50, and only Bo has a cap, of $100. Ann owes Bo $400.00, though each had already paid just their half.
- **Should a withdrawn payment set the shares?** A withdrawn $1 deposit from before a change of shares gives its $1,000 installment the old ones. The row does say so.
- **Should the paste warn of more?** `€120` becomes $120.00 in lists that are in dollars. A spreadsheet row with `4`, an empty cell and `CHF 120` becomes $4.00. And `3.10.2026` is March 10 even in a German browser, until the box is unticked. The preview shows each result, with no warning.
- **Should monthly installments on the 3rd be missed?** "Braces 1/3", "2/3" and "3/3", paid on Jan 3, Feb 3 and Mar 3, are all taken for dates, so the page asks nothing.
