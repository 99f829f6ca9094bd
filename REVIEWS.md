# Reviews

Of the bugs below, 4, 5 and 11 are still open. So is a part of 7: the form doesn't warn that changing a second listing's cost ends its pair, though the page then asks about identical entries again. The others are fixed. Of the questions, the owner has said that pairing two refunds still joins their costs, and that on the rest the page stays as it is.

## January 8, 2027, at 051658a

I read all the code, and drove the page in Chromium and the simulated browser. I tried pairs of payments, installments and refunds, by hand and from the page's questions, then edited and deleted their listings, also in a closed quarter. I also tried odd pasted lines, two tabs, full storage, undo inside a form, a file cut short, and starting over and getting the lists back. Pasting 2,000 items over ten years, closing them all and reloading took 19 s in all, and lost nothing. On 1,500 random runs of 70 edits, the lists always opened again, and the proved rules about swapping, the range, open items and the working held.

### Bugs, worst first

Today is Jan 8, 2027. Each starts from new lists for Ann and Bo, with equal shares unless it says otherwise.

**1. Pairing a refund or an installment moves its whole cost to another category, with other shares.**

- Input: Set Ann's share of Health to 20%. Paste `Oct 5, Noah surgery, 2000, Health` and `Nov 2, Surgery refund, -100, Health` for Ann, link the refund, and agree both. Paste `Dec 10, Insurer check, -100` for Bo, which goes in Other. Pair the two refunds by hand, counting Bo's.
- Right: Bo owes Ann $1,620.00, which is 80% of $1,900 and the $100 that he was sent. SPEC.md says that refunds follow the original shares, and README.md that they take the category of the expense's earliest payment. The page does give this if Bo's line says Health.
- Seen: The form says only that "Insurer check" will be agreed. The surgery then goes to Other, at 50/50, and is unreviewed, with no flag. After "Agree 1 unflagged item", the page says "Bo owes Ann $1,050.00" and "Nothing to discuss", so Ann is $570 short.
- The page's own question does it too. Give Bo `Nov 3, Surgery refund check, -100` instead, and answer "Count Bo's".
- So does an installment. Ann has `Aug 20, Braces 1/3, 1000, Health`, in a closed quarter, and `Oct 20, Braces 2/3, 1000, Health`, linked and agreed. Pair the second with Bo's `Nov 25, Orthodontist, 1000`, counting Bo's. Bo should owe Ann $600.00. Instead August's payment is "no longer agreed" and is shared 50/50, and Ann owes Bo $500.00.

**2. A bill that's listed twice, with the same title, date and amount, counts twice and is never asked about.**

- Input: Paste `Oct 5, Camp deposit, 150` for Ann, and the mistyped `Oct 5, Camp deposit, 510` for Bo. Answer "No" to "Are these parts of one cost?". Then correct Bo's amount to 150.
- Right: The page asks "Is this one bill, listed twice?", and flags both. README.md says that it never misses two entries with the same title, date and amount, and the parents have only said that these aren't installments.
- Seen: There's no question or flag. After "Agree 2 unflagged items" it says "Nothing is owed" and "Nothing to discuss", though one parent owes the other $75.00.

**3. A pasted range of days is read as a day and a year.**

- Input: Paste `Oct 5, Dentist, 100` and `Oct 26-30, Fall camp, 250` for Ann.
- Right: The camp is on Oct 26, 2026, or its line is refused with a reason. Nobody who writes that means 2030, and it isn't one of the ways that README.md gives to write a year.
- Seen: It's added on Oct 26, 2030, and the page goes to that quarter. The preview shows the year, with no warning. Back in Oct–Dec 2026, agreeing all that's there gives "Bo owes Ann $50.00" and "Nothing to discuss", where $175.00 is owed. Likewise `Dec 21-23` goes in 2023.

**4. Adding a refund erases consent that another tab has just noted.**

- Input: Health needs consent over $300, and Ann has "Braces", $1,000, in Health. In one tab, fill in a new $100 refund, and choose "Braces" under "Refund of". In a second tab, choose "Consent was given beforehand" for "Braces". Save the refund in the first.
- Right: The consent stays, or the form isn't saved. Nobody took the consent back, and a refund's form doesn't even have that box.
- Seen: The refund is saved, and "Braces" says "No prior consent noted" again.

**5. A pasted title that starts with a quoted word is refused, for a false reason.**

- Input: `Oct 3;"Frozen" tickets;40`, or the same with tabs, or with commas and no spaces.
- Right: It's read, as `Oct 3, "Frozen" tickets, 40` is, or the reason names the quotes. README.md says that a line which can't be read says why.
- Seen: "It doesn't start with a date and a comma." No change to the date mends it.

### For the owner to decide

I saw each of these. README.md allows them, or doesn't say, but they could hurt a parent.

- **Should a question follow its bill?** Question Ann's "Ski weekend", $380, and pair it with her unreviewed "Mountain lodge", $380, counting the lodge. The form doesn't mention the question, and the lodge has no flag. "Agree 1 unflagged item" then gives "Bo owes Ann $190.00" and "Nothing to discuss", though nobody answered the question.
- **Should a pair agree a bill on terms that nobody agreed?** Bo's $1,000 is agreed in Other, at 50/50. Ann's listing is unreviewed and flagged for consent, in Health, where Bo bears 80%. Counting Ann's agrees it, and Bo owes $800.00. The form says that it will be agreed, but nothing of the shares or the consent.
- **Should pairing two refunds join their costs?** If one is linked to "Surgery" and the other to "Camp", the camp becomes an installment of the surgery, at its shares, and is reopened. The form says only that the refund "stays agreed".
- **Should a second listing get its category back when its twin is deleted?** Ann's $1,000 in Health is set aside for Bo's in Other, and Bo's is then deleted. Hers comes back in Other, without its consent flag, so Bo owes $500.00 and not $800.00.
- **Should rewriting the listing that counts take the pair apart?** Change it from "ER visit", $1,000, to "Shoes", $60. The other $1,000 listing still says "Listed twice, and counted once", and is in no figure.
- **Should a cap limit the net amount?** Each parent pays $1,000 in Health, at 50/50, and only Bo has a cap, of $100. Ann owes Bo $400.00, though each had already paid just their half.
- **Should a withdrawn payment set the shares?** A withdrawn $1 deposit from before a change of shares gives its $1,000 installment the old ones. The row does say so.
- **Should the paste warn of more?** `€120` becomes $120.00 in lists that are in dollars. A spreadsheet row with `4`, an empty cell and `CHF 120` becomes $4.00. And `3.10.2026` is March 10 even in a German browser, until the box is unticked. The preview shows each result, with no warning.
- **Should monthly installments on the 3rd be missed?** "Braces 1/3", "2/3" and "3/3", paid on Jan 3, Feb 3 and Mar 3, are all taken for dates, so the page asks nothing.

## January 8, 2027, at 4da2365

I read the code apart from the proofs' own files, and drove the released page in Chromium, looking where the review above didn't. I tried pasting a list again after pairing and withdrawing, moving items between costs in their form, renaming the parents after a closing, caps across a new year, other currencies and locales, long names, the print layout, and opening an older or an altered file.

These held: double clicks on answers and on Remove, a year typed as 0026, 20-digit numbers in a paste, a file opened in another locale and time zone, and undoing the opening of a file. With 600 items and 370 questions in one quarter, no step took over 4 s. Bugs 1 to 5 are still open, so the numbers go on from there.

### Bugs, worst first

Today is Jan 8, 2027. Each starts from new lists for Ann and Bo, with equal shares.

**6. A bill that was paired by hand counts twice once its list is pasted again.**

- Input: Paste `Oct 20, Noah ER visit, 1240.50` for Ann, and `Nov 25, Noah ER bill, 1240.50` and `Dec 1, Shoes, 60` for Bo. Pair the two ER listings by hand, counting Ann's, and agree the rest. Bo owes Ann $590.25. Paste Bo's two lines again, as when he sends a newer copy of his list.
- Right: The page asks about both lines, and Bo still owes $590.25 once they're answered. README.md says that it should always catch two entries with the same title, date and amount.
- Seen: It asks only about "Shoes". The new "Noah ER bill" has no flag. After "Yes, count it once" and "Agree 1 unflagged item", it says "Ann owes Bo $30.00" and "Nothing to discuss", so Ann is $620.25 short.

**7. Choosing a second listing's cost in its form ends the pair without warning, and the page doesn't ask again.**

- Input: Paste `Oct 5, Braces 1/3, 1000` and `Nov 5, Braces 2/3, 1000` for Ann, and `Nov 5, Braces 2/3, 1000` for Bo. Answer "Count Ann's". Edit Bo's listing, whose form says that it's an installment of "Braces 2/3". Change that to "Braces 1/3", and save. Then answer "Yes, link the installment" for Ann's.
- Right: Bo owes Ann $1,000.00 once they're agreed, or else the page asks again whether it's one bill. The form and README.md name only the amount, date, kind and payer as changes that take a pair apart, and nobody said that these are two bills.
- Seen: Both "Braces 2/3" count, with no question or flag. After "Agree 3 unflagged items", it says "Bo owes Ann $500.00" and "Nothing to discuss".

**8. Correcting a wrong link or a wrong pair silences the question about another, identical entry.** The harm is that of bug 2, but here the parents never answer anything about the two entries.

- Input: Paste `Oct 5, Camp, 600`, `Oct 9, Surgery, 2000` and `Nov 2, Insurer check, -400` for Ann, and `Nov 2, Insurer check, -400` for Bo. In their forms, make both checks refunds of "Camp". The page asks whether they're one bill. Before answering, correct both to "Surgery".
- Right: The question stays, as in bug 6. Bo then owes Ann $1,100.00 or $1,500.00, by who was sent the check.
- Seen: The question and both flags go. After "Agree 4 unflagged items", it says "Bo owes Ann $1,300.00" and "Nothing to discuss", with the refund counted twice.
- A wrong pair does it too. Ann has `Oct 5, Camp installment, 300` and `Oct 12, Camp installment, 300`, linked, and Bo has `Oct 12, Camp installment, 300`. Pair Bo's by hand with the one of Oct 5, counting Ann's, and then choose "It isn't the same bill". The question about the two of Oct 12 doesn't come back. Link and agree them, and Bo owes Ann $150.00, where it should be $300.00 or nothing.

**9. Exchanging the parents' names reverses a closed debt, and the statements say that nothing has changed.**

- Input: Paste `Oct 6, Dentist, 200` for Ann, agree it, and close Oct–Dec. Under Agreement, type Bo as "One parent" and Ann as "The other parent", and save the names.
- Right: Either the names are refused or the sides swap, and Bo still owes Ann $100.00. Or the lists change hands, and the page shows that as a change since closing. README.md says that today's figure is beneath a closed statement if it differs, and that "Brought forward" says whose debt that was.
- Seen: The closed statement says "Bo owes Ann $100.00", with "Today's figure is the same." beneath it and "Agreed today: Ann owes Bo $100.00" above it. Jan–Mar says "Brought forward, as closed (Ann owed Bo): $100.00", which is false, and lists no change.

**10. The statement's tables cut off amounts.**

- Input: Set the currency to NOK, paste `Oct 9, Braces, 24500` for Ann, and look at the statement in a window 1,200 px wide.
- Right: "NOK 24,500.00", with two shares of "NOK 12,250.00". There's room to spare.
- Seen: The amount is "NOK 24,50…" and Ann's share is "NOK 12,25…", while Bo's is whole. Five-figure sums are cut in SEK, CHF, MXN and ZAR too. The print layout has them whole.
- But with names near the limit, "Alexandra Montgomery-Whitfield" and "Christopher Montgomery-Smythe", the print layout at 720 px runs the second share off the edge, even in dollars, and sets the date and payer one or two letters to a line.

**11. More pasted lines are refused for a false reason,** as in bug 5.

- Input: `Oct 3,Dentist, 185` or `Oct 3, Dentist,185`, each with one space missed. Or a spreadsheet's row of a date, title, amount, category and note, where the note has a line break, and so is copied in quotes.
- Right: Each is read, or the reason is true. README.md says that commas divide the cells, that cells after the category are ignored, and that a line which can't be read says why.
- Seen: The second gets "It has no amount after what it was for." The others get "It doesn't start with a date and a comma."

### For the owner to decide

I saw each of these. README.md allows them, or doesn't say, but they could hurt a parent.

- **Should a withdrawn item be flagged when it's pasted again?** Withdraw Ann's "Ski weekend", $380, and paste her list again. The new one has no flag, so agreeing the rest charges Bo $190.00.
- **Should a closed quarter ask for a debt that has been paid?** Close Oct–Dec with Bo owing $100, and record his payment on Jan–Mar. Oct–Dec still says "Agreed today: Bo owes Ann $100.00", and its form offers $100.00. Saving that records it twice, so Ann owes Bo $100.00.
- **Should consent outlast a rewrite?** Note consent for "Glasses", $350, and edit it to "Laser surgery", $3,500. It has no flag, and is agreed with the rest.
- **Should the statement say which year's cap was applied?** Bo's cap is $500 a year, and Ann's December braces use it up. For their January installment, the statement takes off $500.00 for his caps, beside "Caps used in 2027" and "$0.00 of $500.00".
- **Is a refund that's more than its cost something to discuss?** Ann lists a $200 camp balance and its $500 refund, and both are agreed. She keeps the other $300. The row is flagged, but the page says "Nothing is owed" and "Nothing to discuss".
- **Should opening the other parent's file say what differs?** An older file drops a recorded payment and a newer item, after only the usual warning. One whose closed statement was changed by hand, from $100.00 to $900.00, opens and says "Today's figure is the same." beneath that.
- **Should the statement give the percentages?** Changing Ann's share from 50% to 10% takes Bo's agreed debt from $100.00 to $180.00, and reopens nothing. The statement has the shares only as amounts, so he has to work out that the terms have changed.
- **Should a share be able to be a third?** `33.333` is refused with "A share has to be from 0 to 100%."
- **Should the paste warn of these too?** In a spreadsheet's row of `Oct 3`, check number `2045`, `Dentist` and `185`, the number becomes the year. And `Feb 10`, pasted into new lists today, is next month. The preview shows each date, with no warning.
- **Should a form keep what's been typed?** Saving a category in another tab closes the paste form, with no message, and its text is gone.
