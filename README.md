# Two Lists

This is a web page on which separated parents settle their children's costs. Each parent has kept a list of what they spent. The page pairs the two lists under the parents' own agreement, and keeps the undisputed amount apart from what still needs discussion. There's no server, and everything stays in the browser.

It's written in Stet, whose pages are experimental, and has been tried only in Chromium.

    stet run --watch    # serves the page, and prints its address
    stet test           # checks the code and runs the tests
    stet prove          # proves the claims
    stet release        # writes the site to site/dist

## Settling a quarter

Start by giving the parents' names.

1. Under **Agreement**, set each category's shares, yearly caps and threshold for prior consent.
2. Under **Lists**, add each parent's payments and refunds, or paste them from a spreadsheet or a note.
3. Answer the page's questions about installments, refunds and bills that seem to be listed twice. It links nothing by itself.
4. Mark each item agreed or questioned, or withdraw it.
5. Under **Statement**, print or copy the result, and record what's been paid. What's unpaid or open carries into the next quarter.
6. Close the quarter, so that its statement is kept as it is.

### An example

Type Ann and Bo as the names, and choose "Start our lists". The shares start out equal. Choose "Paste Ann's list", paste these lines, and choose "Add 3 items".

    2026-10-05, Dentist, 185, Health
    2026-11-03, Piano, 240, Activities
    2026-11-21, Ski weekend, 380, Activities

Choose "Paste Bo's list", paste these, and choose "Add 2 items".

    2026-10-06, Dentist bill, 185, Health
    2026-11-14, Class trip, 120, School

The page asks "Is this one bill, listed twice?" about the dentist. Answer "Count Ann's". On the ski weekend, choose "Question" and then "Mark as questioned". Last, choose "Agree 3 unflagged items".

The page now says "Bo owes Ann $152.50". That's half of the dentist and the piano, less Ann's half of the trip. Since the ski weekend is still open, it also says "Bo owes Ann between $152.50 and $342.50". Go on to Jan–Mar 2027, and it says "The open range includes 1 item from before this quarter."

## The rules

An *item* is one payment or refund on a list. A *cost* is a payment with its installments and refunds. A *pair* is one bill that's listed twice: its *counted listing* counts, and its *second listing* doesn't.

### Agreeing

- An item is open while it's unreviewed or questioned. An agreed item is reopened if its figures or its terms change, but not by an edit of the agreement, which applies to every quarter.
- The page says "Nothing to discuss" only if no item is open, no question is unanswered and no refund is unlinked, in this quarter or an earlier one. The lists and every form of the statement say how many are waiting.
- The page doesn't know who marked an item, so a statement is a worksheet and not a signed record.

### Shares, installments and refunds

- Shares can change on a date. A whole cost takes the category, the shares and the cap's year of its earliest payment, leaving out second listings.
- That holds even if the payment is questioned or withdrawn. If it then gives an agreed or open item other shares than its own date would, or another year when either year has a cap, the row and the statement say so and give its date.
- Shares are rounded on the cost's running total, and an exact half cent stays with whoever paid. An agreed row follows the earlier agreed items, and an open row the earlier open ones too.
- A refund lowers its cost before the cap is applied, and counts only as far as that cost's payments do. One that isn't linked to a cost is in neither the agreed amount nor the range, and the page says so.

### Caps

- A cap is the most that a parent has to repay the other for one category's costs in a calendar year. The rest stays with whoever paid, so the order of the items never matters. A refund that a parent has to pass on isn't capped.
- A cap on the total that's shared can be entered as each parent's share of it. That gives the same answer only if one parent pays all those bills.
- A cap can take another figure, or none, from any year on, but has only one for each year.
- "Already used" is kept for one year, which has to have a cap. It's the year of the quarter on show when the figure is first entered.

### Consent

- Consent is noted for a whole cost. Linked or paired items have it if either had it, and an item that's unlinked leaves it behind.
- A cost that's over the threshold with no consent is flagged, and is left out when items are agreed all at once. The parents can still agree it, and the statement keeps the flag.

### The page's questions

- "Count both" and "It isn't the same bill" say only that two items are two bills, so the page may go on to ask whether they're parts of one cost. "No" and unlinking end both guesses.
- Entries are identical if they have the same kind, date, amount and title, ignoring case and accents. They're flagged and asked about until the parents say that those very two are two bills. "No", unlinking and moving an item in its form don't say so. Several identical entries are all flagged, but are asked about two at a time.
- An entry that's identical to a second listing is asked about with the counted listing, which "Yes, count it once" keeps. It isn't asked about if that one is withdrawn, or has been changed to the other kind.
- A bill that seems to be listed in two quarters is asked about from the first of them.
- Figures in a title aren't an installment's number if they're the item's own month and day, in either order, with or without its year. So "Piano 10/14" on Oct 14 raises no question, but "Braces 1/3" or "Braces 1 of 3" on Jan 3 or Mar 1 may have to be linked by hand. Any other date in a title may still be taken for an installment's number.

### Pairs

A pair is made by answering the page's question, or by hand.

- Pairing joins the two listings' costs, even if the listings are refunds of different costs. The joined cost has the category of its earliest payment. On one date that's the one entered first, and with no payment it's the counted listing.
- If the counted listing is withdrawn, neither counts, and the page says so.

To pair by hand, choose "It's the same bill as…" from either listing's menu.

- The form offers the other items of the same kind, from both lists and every quarter. Equal amounts come first, then the nearest date, then the one entered first. Withdrawn items and second listings aren't offered, and don't have the choice. Nor does an item with nothing to choose from.
- The parents pick the other listing, whose amount may differ, and then which of the two counts. A new pick clears that second choice, and a pick lapses if another tab changes its listing.
- If the second listing was agreed for the same amount, an unreviewed counted listing is agreed too, even in another category or with a flag for consent. The flag stays, and the listing stays agreed if the pair comes apart. A questioned listing stays questioned, and an agreed one is reopened if the pair puts it under other terms. The form says beforehand which will happen.
- The pair replaces any earlier answer about those two items, such as "Count both".

Every pair comes apart in the same ways.

- Choose "It isn't the same bill", or change the second listing's amount, date, kind or payer, after which the page may ask again. Changing its title, or editing the counted listing, leaves the pair alone.
- The second listing comes back questioned if it was, and otherwise unreviewed. Until then its question isn't among those to discuss.
- Each listing gets back the category, consent, installments and refunds that it had. What was linked or noted in the meantime stays with the counted listing, but a category that was chosen in the meantime stays with the earliest payment. A listing whose own category has been removed keeps the pair's. Costs that are still paired follow the earliest payment that's left.
- If an installment or a refund that goes back has been paired since, and can't take that pair along, that pair comes apart too and the page asks again.
- An item that's unlinked from a cost takes along its second listings, with the installments, refunds and consent that they'll get back. If those include the very cost that it's leaving, or half of another pair, they stay for good.
- Deleting either listing leaves the two costs joined for good. If the counted listing is deleted, just one of its second listings counts again.

### Pasting

Each line has a date, a title, an amount and perhaps a category. A line that can't be read says why, and stays in the field to be mended.

- Cells are divided by tabs if the line has any, by semicolons if what's before the first one is a date, and otherwise by commas. A title may contain whichever of the last two isn't dividing the line.
- A date can be written as 2026-10-28, 10/28, "Oct 28th" or "28 October 2026", in straight quotes or without. Months' names are in English, and "28th" needs one.
- A range of days, such as "Oct 26-30", "26–30 Oct" or "10/26-30", is refused, and the reason asks for one date. A date with dashes throughout, such as 10-26-26 or 26-Oct-26, isn't a range. Nor is "Oct 28-26", whose second figure is 20 or more and doesn't count up, or "5/10-26" where the day comes first.
- A date with no year is the one nearest to the quarter on show, or a year earlier if that's after both today and the end of that quarter. The preview shows the year.
- An amount may have $, € or £ at one end, but no code such as CHF. A line is refused if two of its cells are amounts, or if the cell just after the amount has a digit and isn't a category's name. Cells after the category are otherwise ignored.
- A line with no category, or an unknown one, goes in Other, or in the first category if there's no Other. The preview names an unknown one until another is chosen. A choice applies to every line with that title.

### Closing a quarter

- Any quarter that has begun can be closed, whatever is open or waiting. That closes every earlier one too, each as it stands. Only the latest closed quarter can be reopened, which discards its kept statement. Both steps ask first and can be undone, and neither goes ahead if the lists change while it's asking.
- A closed statement is kept word for word, in the browser and in a saved file, even if the agreement or the names change.
- Beneath it are that quarter's payments that have been recorded or removed since, and today's figure if that differs. Those are printed and copied too, after a dividing line. The statement itself keeps a payment that's removed.
- A closed quarter's lists can still be edited, and show today's figures. The first statement that isn't closed starts with the amount as closed, even if that's nothing, and lists what has moved it since: payments, then items by date, then caps. If it ends with nothing owed, it's told as the debt of whoever owed as closed.
- A "Brought forward" line says whose debt that was, as in "Bo owed Ann", unless it's nothing.

An item is listed as a change if its part in the agreed amount, before caps, is different. The line has its latest title and date, or for a deleted item those that it had at the latest closing. It says the first of these that applies:

| It says | If the item |
|-|-|
| deleted | is no longer on the lists |
| no longer agreed | is now unreviewed, questioned, withdrawn or a second listing |
| added | was entered after the latest closing |
| agreed | was in a closed quarter at that closing, but wasn't agreed |
| corrected | has another amount, date, kind or payer, which includes moving into or out of the closed quarters |
| shares changed | is shared differently for any other reason: the agreement, its category, or the other items of its cost |

### Names, undo, files and small screens

- A list stays with the parent who's renamed, as do their shares, caps and payments. So a name is refused if it's the other parent's present name, ignoring case, and the message points to "Swap sides".
- Recent changes can be undone with Ctrl+Z and redone with Ctrl+Shift+Z, until the page is reloaded or another tab changes the lists. A form can't be saved if another tab has changed its item.
- "Save a file" makes a backup that the other parent can open, in place of whatever lists they have. A file is refused if it's damaged, or if its `next_id` is over a billion. The browser's lists may go to twice that, so that a file which opens can always be added to.
- An amount is always whole and inside its card or column, on paper and from a width of 320 px up. The statement's tables become cards on a phone or on small paper.

### Lists that earlier versions saved

Lists and files from every earlier version still open, with these differences.

- An older pair stays in the category that it's in. One from an early version gets back at most its category when it comes apart.
- An early version's answers and pairs settle both whether two items are one bill and whether they're parts of one cost.
- Older lists don't show which answer was given about identical entries, so the page asks about those again.
- A statement that was closed before "Brought forward" named the debtor stays as it was.

## Known limits

- Two parents' files can't be merged.
- Saving a new refund can erase consent that another tab has just noted.
- A pasted line can be refused for the wrong reason, if its title starts in quotes, it has a space after only some commas, or a cell has a line break. "Oct 26/27" is read as a day and a year.
- The item form doesn't warn that choosing another cost for a second listing ends its pair.
- A withdrawn item isn't flagged when it's pasted again.
- A closed quarter still offers a debt for payment after it's been paid on a later statement.
- Consent stays when its item is rewritten.
- A closed statement that was changed by hand in a file can open with no warning.

## What's proved

These rules are proved for every input. The proofs take for granted that no sum overflows, which takes trillions and is a panic, and that no id is used twice, which is checked whenever saved lists are read.

- **Swapping sides never changes who owes what,** in the agreed amount or the range.
- **A cost's two shares add up to the cent,** and each is within a cent of its percentage. Unless refunds exceed payments, settling up before caps leaves each parent out of pocket by just their share. Nobody is repaid more than they spent on it. A row's shares add up too, unless the cost's refunds so far exceed its payments, and an agreed or open row is flagged if they don't.
- **Refunds follow the original shares,** whoever is sent the money. If payments cover a refund, its two parts add up to it, and each is within two cents of its percentage. A full refund returns just what each parent bore, and one with no cost counts for nothing.
- **Questioned items never enter the agreed amount.** But a questioned payment's date can still set its cost's terms, and a bill whose second listing was questioned can still be agreed through the counted one.
- **The range is exact.** However the open items are agreed or withdrawn, the balance lands inside it, and each end can be reached. Editing, linking or pairing can move it.
- **A parent's share of the other's payments is charged up to what's left of that year's cap, and never past it.** A cap's figure from one year on never changes what's owed for an earlier year's costs.
- **A payment is flagged for consent** just when it's agreed or open, its cost's agreed and open payments are over the threshold, and no consent is noted.
- **Unlinking or taking a pair apart never invents consent, or takes a cost's own away.** What leaves has none, unless a second listing had some before.
- **Only marking an item agrees it, ends its question or puts it back.** Marking one changes no other, and agreeing several at once changes only unreviewed ones. The one exception is that pairing by hand agrees the counted listing, just when it was unreviewed and the other was agreed for the same amount.
- **An item stays agreed through an edit only with the same amount, date, kind, payer, category, shares and cap's year,** unless it's the agreement that's edited.
- **No edit loses or repeats an item,** apart from the one that it adds or deletes, and every cost has a category. That a chosen category still exists is checked on every call.
- **After a pairing, every cost is in the category that its earliest payment was in.** The form that pairs by hand offers just the other items of the same kind that may count, and any of them can be paired.
- **No edit gives a parent the other's present name,** and any other renaming changes only the names. They can still be exchanged by way of a third name.
- **The statement's working adds up to the agreed amount,** in every quarter.
- **What's kept of a closed statement never changes until it's reopened,** unless undo, opening a file or starting over replaces the lists. Closing and reopening never change what's owed today.
- **The amount as closed and the listed changes add up to what's owed today for the closed quarters.** It starts as the agreed amount of the quarter that was just closed, and no change is listed at zero.

## What's only tested

The proofs about edits mostly say what an edit can't do. That it does what was asked, and reopens no more than it has to, is tested against a plain model on random edits. These rules must always hold too, and all but the last are tested on random lists:

- **Two identical entries never both count without the parents being asked,** though they can still agree each one.
- **Pairs that are taken apart, in any order, leave every cost as it was,** with its category, consent, installments and refunds.
- **A second listing whose figures change counts again.**
- **A bill that's paired by hand counts once, and comes apart as any other pair does.**
- **Cancelling the form that pairs by hand changes nothing, and one undo takes back all that saving it did.**

The proofs also stop short of these, which are only tested:

- A new item starts unreviewed, each item has one row, and changes of shares and caps are saved as typed and in order.
- A pair gets the right category on a tie or with no payment, and the form that pairs by hand has the right order and wording.
- Consent is told apart as a cost's own or a listing's, and is carried by links and the item form.
- What's kept at closing is the statement as it stood, the right changes are listed, and a swap or a reopening leaves the right amount as closed.

So is everything else: the page's guesses at matches, which can miss some, the other flags, pasting, saving and opening, undo, two tabs at once, and all that's drawn, printed or copied.

## The code

The page's state is in site/src/books.stet, and phrases.stet and report.stet put it in words. The screens and forms are in site/src/views. The rules are in site/src/rules, which has no vars or views.

- Start with shares.stet, settlement.stet and promises.stet, which work out who owes what.
- expenses.stet has items and costs, which the code calls expenses. expenses/pairs.stet defines the terms for pairs and says which record decides what. expenses/layout.stet has the layout that's saved, and saved.stet checks it.
- ledger.stet has all that the parents have entered. The edits are in its parts, in ledger/, and the claims on `Ledger` cover every one, including any that's added later.
- repeats.stet finds identical entries, matching.stet guesses at other matches, and answers.stet says which questions each answer ends.
- pasted.stet reads a pasted list, and written_dates.stet reads its dates.
- closings.stet keeps each closed statement, and changes.stet compares it with today's. Forty closed quarters of 50 items take about 1.5 MB of the browser's 5.

Each file's tests are beside it, and those of older lists are in older_lists.tests. They share fixtures.tests, random_edits.tests and site/src/visits.tests. exact.stet, edits.stet, model.tests and the tests' smaller models repeat the code on purpose, so keep them independent of it.

The page uses Stet's look, icons, tabs, dialogs, menus, toasts, tooltips, shortcuts, file button and undo, and extra/data_table for the statement's tables. It leaves a few parts out:

- The two lists aren't a data table, since their rows sit on either side of a timeline and are grouped by cost. Nor are the changes to closed quarters, which are steps of the working, or the preview of a paste, which has unread lines among the others.
- The forms use the browser's selects and not a combobox, since they suit a phone and the likely choice is near the top.
- The listings to pair by hand are radio buttons. A phone's select would cut off their dates and amounts, a combobox would bring up its keyboard, and the menus' Select would hide the likeliest behind a tap.
