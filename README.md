# Two Lists

A web page on which separated parents settle their children's costs. It pairs their two lists under their own agreement, and keeps the undisputed amount apart from what still needs discussion. There's no server, and everything stays in the browser.

It's written in Stet, whose pages are experimental. It has been tried only in Chromium.

    stet run --watch    # serves the page, and prints its address
    stet test           # checks the code and runs the tests
    stet prove          # proves the claims
    stet release        # writes the site to site/dist

## Using it

Give the parents' names, or look at the example.

1. Under **Agreement**, set each category's shares, yearly caps and threshold for prior consent. Shares can change on a date, and a cap from a year on.
2. Under **Lists**, add each parent's payments and refunds, or paste them from a spreadsheet or a note.
3. Answer the page's questions about bills that seem to be listed twice, installments and refunds. It links nothing by itself. If it misses a bill that's listed twice, choose "It's the same bill as…" from either listing's menu.
4. Mark each item agreed or questioned, or withdraw it.
5. Under **Statement**, print or copy the result, and record what's been paid. What's unpaid or open carries into the next quarter.
6. Close the quarter, so that its statement is kept as it is.

Recent changes can be undone, until the page is reloaded or another tab changes the lists. A form can't be saved if another tab has changed its item. "Save a file" makes a backup that the other parent can open, in place of whatever lists they have. A file is refused if it's damaged, or if its `next_id` is over a billion. The lists in the browser may go to twice that, so that a file which opens can always be added to.

### What can be pasted

Each line has a date, a title, an amount and perhaps a category. A line that can't be read says why, and stays in the field to be mended.

- Cells are divided by tabs if the line has any, by semicolons if what's before the first one is a date, and otherwise by commas. So a title can have a semicolon in a line that commas divide, and a comma in one that semicolons divide.
- A date can be written as 2026-10-28, 10/28, "Oct 28th" or "28 October 2026", in straight quotes or without. Months' names are in English, and "28th" needs one.
- A range of days, such as "Oct 26-30", "26–30 Oct" or "10/26-30", is refused, and the reason asks for one date. One date with dashes throughout, such as 10-26-26 or 26-Oct-26, isn't a range. Nor is "Oct 28-26", whose second figure is 20 or more and doesn't count up, or "5/10-26" where the day comes first.
- A date with no year is the one nearest to the quarter on show, or a year earlier if that's after both today and the end of that quarter. The preview shows the year.
- An amount may have $, € or £ at one end, but no code such as CHF. A line is refused as having more than one amount if two of its cells are amounts, or if the cell just after the amount has a digit and isn't a category's name. Other cells after the category are ignored.
- A line with no category, or an unknown one, goes in Other, or in the first category if there's no Other. The preview names an unknown one until another is chosen. A choice applies to every line with that title.

### Pairing two listings by hand

- "It's the same bill as…" is in an item's menu unless the item is withdrawn or a second listing, or there's nothing to choose from.
- Its form offers the other items of the same kind, from both lists and every quarter, apart from withdrawn ones and second listings. Equal amounts come first, then the nearest date, then the one entered first.
- The parents pick the other listing, and then which of the two counts. Picking another listing clears the second choice, and a pick lapses if another tab changes that listing. The amounts may differ.
- If the amounts are equal and the listing that's set aside was agreed, saving also agrees the one that counts, if that's unreviewed. It does so even if that's in another category or is flagged for consent, and the flag stays. The form says beforehand that it will be agreed.
- Two older rules come before that. A questioned listing stays questioned. And one that was already agreed is reopened if the pair puts it under other terms, as when its twin brings an installment from an earlier year. The form says these beforehand too.
- The pair replaces any earlier answer about those two items, such as "Count both". So if an edit takes it apart, the page may ask about them again.
- Otherwise it's like a pair that's made from one of the page's questions, and comes apart in the same ways. A listing that was agreed by the pairing stays agreed then.

### Closing a quarter

- Any quarter that has begun can be closed, whatever is open or waiting. That closes every earlier one too, even an empty one, each as it stands. Only the latest closed quarter can be reopened, which discards its kept statement. Both ask first and can be undone. Neither goes ahead if the lists change while it's asking.
- A closed statement is kept word for word, with its dates and amounts written as they were then, in the browser and in a saved file.
- Beneath it are the payments for that quarter that have been recorded or removed since, and today's figure if that differs. Those are printed and copied too, after a dividing line. A payment that's on the statement can still be removed there, and the statement keeps it.
- A closed quarter's lists can still be edited, and show today's figures. The first statement that isn't closed starts with the amount as closed, even if that's nothing, and lists what has moved it since: payments, then items by date, then caps. If it ends with nothing owed, its working is told as the debt of whoever owed as closed.
- Both kinds of "Brought forward" line say whose debt that was, as in "Bo owed Ann", unless it's nothing. A statement that was closed before they did stays as it was.

An item has a line if its part in the agreed amount, before caps, is different. The line has its latest title and date, or for a deleted item those that it had at the latest closing. It says the first of these that applies:

| It says | If the item |
|-|-|
| deleted | is no longer on the lists |
| no longer agreed | is now unreviewed, questioned, withdrawn or a second listing |
| added | was entered after the latest closing |
| agreed | was in a closed quarter at that closing, but wasn't agreed |
| corrected | has another amount, date, kind or payer, which includes moving into or out of the closed quarters |
| shares changed | is shared differently for any other reason: the agreement, its category, or the other items of its cost, as when a refund's cost is questioned |

## Rules that the brief left open

- **What does a cap limit?** Here it's the most that a parent has to repay the other for one category's costs in a calendar year, and the rest stays with whoever paid. So the order of the items never matters. A refund that a parent has to pass on to the one who paid isn't capped. A cap on the total that's shared can be entered as each parent's share of it, which gives the same answer only if one parent pays all those bills.
- **Can a cap differ from year to year?** Yes. It can take another figure, or none, from a year on, any number of times, but has only one for each year. A cost comes under the figure for the year of its earliest payment. "Already used" is kept for one year, which is that of the quarter on show when it's first entered, and which has to have a cap.
- **What if there was no prior consent?** A cost that's over the threshold, with its installments, is flagged and left out when items are agreed all at once. The parents can still agree it, and the statement keeps the flag.
- An item that hasn't been reviewed is open, as a questioned one is. An agreed item is reopened if its figures are edited, or if a link puts it under other terms. Editing the agreement reopens nothing, and applies to every quarter, though a closed statement stays as it was.
- Installments and refunds take the category, the shares and the cap's year of the expense's earliest payment, even if that's questioned or withdrawn, but not if it's a second listing of a bill. If a questioned or withdrawn payment gives an agreed or open item other shares than its own date would, or another year when either year has a cap, the item's row and the statement say so, and give that payment's date.
- Pairing two listings joins their costs, even if the listings are refunds of different costs. The joined cost has the category that its earliest payment had, leaving out second listings. On one date that's the one entered first, and with no payment it's the listing that counts. An item whose terms don't change stays agreed. A pair that an earlier version saved stays in the category that it's in.
- A second listing counts again if it's taken apart from its twin, or if the twin is deleted. Changing its amount, date, kind or payer takes it apart, as its form says, and the page may then ask again. Changing its title, or editing the twin, doesn't. It comes back questioned if it was questioned, and otherwise unreviewed. If the deleted one had several, just one comes back. If the twin is withdrawn, neither counts, and the page says so.
- Taking a pair apart gives each listing back the category, consent, installments and refunds that it had before the pairing. What was linked or noted in the meantime stays with the kept bill, but a category that was chosen in the meantime stays with the earliest payment. If a listing's own category has been removed, it keeps the pair's. Costs that are still paired follow the earliest payment that's left. A pair that was saved by an early version of the page gets back at most its category.
- If an installment or refund that goes back has itself been paired since, and can't take that pair along, the pair comes apart too and the page asks again. Deleting either listing of a pair leaves the two costs joined for good.
- "Count both" and "It isn't the same bill" answer only whether two items are one bill, so the page may go on to ask whether they're parts of one cost. Answers and pairs that an early version saved still settle both questions, unless the entries are identical.
- Entries are identical if they have the same kind, date, amount and title, ignoring case and accents. They're flagged and asked about until the parents say that those two are two bills, by "Count both" or by "It isn't the same bill" on that very pair. "No", unlinking and moving an item in its form don't say so. Lists from an earlier version don't show which answer was given, so the page asks again.
- An entry that's identical to a second listing is asked about with the listing that counts, which is the one that "Yes, count it once" keeps. It isn't if that one is withdrawn, or has been changed to the other kind. Several identical entries are all flagged, but are asked about two at a time, and an answer may bring up the next question.
- Consent is noted for a whole expense. Linked or paired items have it if either had it, and an item that's unlinked leaves it behind. An unlinked item takes along its second listings, with the installments, refunds and consent that they'll get back. If those include the very cost that it's leaving, or half of another pair, they stay for good.
- Shares are rounded on the expense's running total, and an exact half cent stays with whoever paid.
- A refund lowers the cost before the cap is applied, and counts only as far as that cost's payments do. One that isn't linked to a cost is in neither the agreed amount nor the range, and the page says so.
- The page says "Nothing to discuss" only if no item is open, no question is unanswered and no refund is unlinked, in this quarter or an earlier one. The lists and the statement, printed and copied too, say how many are waiting. A bill that seems to be listed in two quarters is asked about from the first of them.
- Figures in a title that give the item's own month and day, in either order, aren't an installment's number, and nor is its year beside them. So "Piano 10/14" on Oct 14 raises no question. The limit of this is that "Braces 1/3" or "Braces 1 of 3" is read as a date too on Jan 3 or Mar 1, and may have to be linked by hand. A title with any other date than its item's may still be taken for an installment.
- A list always stays with the parent who's renamed, as do their shares, caps and payments. So names are refused if either is the other parent's present name, ignoring case, and the message points to "Swap sides". A closed statement keeps the names that it had.
- An amount is always whole, and inside its card or column, from a width of 320 px up and on paper. Buttons and titles wrap to make room, and the statement's tables become cards on a phone or on small paper.
- The page doesn't know who marked an item. A statement is a worksheet, and not a signed record.

## The rules that it keeps

These are proved, in site/src/rules, apart from what each says is only tested. The proofs take two things for granted. No sum overflows, which takes trillions and is a panic, not a wrong answer. And no two items or categories share an id, which is checked whenever saved lists are read.

- **Swapping sides never changes who owes what,** in the agreed amount or at either end of the range.
- **No edit gives a parent the other's present name,** and any other renaming changes the names and nothing else. That doesn't stop the names from being exchanged in several steps, by way of a third.
- **The two shares of an expense add up to the cent,** and each is within a cent of its exact percentage. So long as refunds don't exceed payments, settling up before caps leaves each parent out of pocket by just their share. Nobody is repaid more on an expense than they've spent on it.
- **A row's two shares add up to its amount,** unless the expense's refunds so far exceed its payments. An agreed or open row is flagged if they don't add up. "So far" counts the earlier agreed items, and for an open row the earlier open ones too. That each item gets one row is only tested.
- **Refunds follow the original shares,** whoever is sent the money. What's proved is that they take the shares which the expense's category has on the date of its earliest payment. That changes of shares are kept in order of date is only tested.
- **After a pairing, every cost is in the category that its earliest payment was in,** whichever listing counts, by hand or from a question. Which of two payments on one date is the earliest, the category of a pair with no payment, and that items whose terms don't change stay agreed, are only tested.
- **A refund's two parts add up to it,** if there are payments to cover it, and each is within two cents of its exact percentage. A full refund returns just what each parent bore, and one with no cost counts for nothing.
- **Questioned items never enter the agreed amount.** That amount is the same whatever they cost, whoever paid them, and if they're withdrawn. There are two limits. A question is about one listing, so if that's set aside as a second listing, the bill can still be agreed and counted through the other. And the date of a questioned first payment still sets the shares and the cap's year for its agreed installments.
- **Only marking an item agrees it, ends its question or puts it back,** apart from pairing by hand, below. Correcting, linking, pairing, unlinking, deleting another item and swapping sides never do. But a second listing's question isn't among those to discuss until the pair comes apart. Marking one item changes no other, and agreeing several at once changes only unreviewed ones. That a new item starts unreviewed is only tested.
- **Pairing by hand agrees the listing that counts just when it was unreviewed, and the other was agreed for the same amount,** even on other shares. It agrees nothing else, but it may reopen other items of either cost. The form offers just the other items of the same kind that are neither withdrawn nor second listings. Any of them can be paired, and the one that's set aside becomes a second listing. Their order, which menus have the choice, and what the form says beforehand are only tested.
- **An item stays agreed through an edit only if it's still what was agreed:** the same amount, date, kind and payer, in the same category, shares and cap's year. Editing the agreement itself is the exception.
- **No edit loses or repeats an item,** apart from the one that it adds or deletes. Every expense has a category. That the one chosen for an item still exists is checked each time that it's added or corrected.
- **A payment is flagged for consent** just when it's agreed or open, the expense's agreed and open payments are over the threshold, and no consent is noted.
- **Unlinking never invents consent, or takes a cost's own away,** and nor does taking a pair apart. An unlinked item leaves with none, unless a second listing had some before it was paired. Which consent is a cost's own, that it goes back to the right listing, and how links and the item form carry it, are only tested. The form can erase consent that another tab has just noted (bug 4 in REVIEWS.md).
- **The range is exact.** However the open items are agreed or withdrawn, the balance lands inside it, and each end is reached if they all go one parent's way. Editing, linking or pairing items can move it, and so can answering the page's questions.
- **A parent's share of the other's payments is charged up to what's left of that year's cap, and never past it.** Refunds that they have to pass on come on top of that.
- **A cap's figure from one year on never changes what's owed for an earlier year's costs,** whether it's added, changed or removed. That the form saves the figures as they're typed, in order of year, is only tested.
- **The statement's working adds up to the agreed amount,** in every quarter. The words and signs that the steps are shown with are only tested.
- **What's kept of a closed statement never changes until it's reopened,** through any edit, a swap, or closing or reopening another quarter. Undo, opening a file and starting over are the exceptions, since they replace the lists whole. That what's kept is the statement as it stood, and that the page shows, prints and copies it, are only tested.
- **Closing and reopening never change what's owed today,** in the agreed amount or the range.
- **The amount as closed and the listed changes add up to what's owed today for the closed quarters,** to the cent. The amount as closed starts as the agreed amount of the quarter that was just closed, and no change is listed at zero. Which changes are listed, what each says, and that a swap or a reopening leaves the right amount as closed, are only tested.

The proofs about edits mostly say what an edit can't do. That it does what was asked, reopens no more than it has to, and leaves a bill with several listings counted once, is tested against a plain model on random edits. The changes to closed quarters are tested against one that keeps a whole copy of the lists from each closing.

Five more rules must always hold, and are only tested, the first four on random lists and edits:

- **Two identical entries never both count without the parents being asked whether they're one bill.** Both are flagged until they answer, though they can still agree each one.
- **Pairing two bills and taking them apart leaves every cost with the category, consent, installments and refunds that it had.** The test makes several pairs, and takes them apart in any order, with a reload before each.
- **A copy whose figures change counts again,** until it's paired anew.
- **A bill that's paired by hand counts once, and comes apart just as any other pair does.**
- **Cancelling the form that pairs by hand changes nothing, and one undo takes back all that saving it did.**

Spotting other matches is only tested too. It's guesswork that can miss some.

The rest is only tested as well: the other flags and remarks; the count of what's waiting; that each button makes the right edit; that the statement reads the same after a swap; the caps' gauges; reading amounts, pasted lists and files; saving, undo and two tabs at once; and everything that's drawn.

## The code

- site/src/rules has the rules, with no vars or views. Start with shares.stet, settlement.stet and promises.stet. The rules for edits are the claims on `Ledger` in ledger.stet, which also cover any method that's added later, and their model is in model.tests.
- formers.stet, in the same folder, remembers the costs that pairs have joined, so that each can have its category back.
- repeats.stet finds identical entries, and matching.stet guesses at the other matches.
- closings.stet keeps each closed statement as words (sheet.stet), with what its amount was made up of (journal.stet). changes.stet compares that with today's. Each closing stores only what's new, so forty closed quarters of 50 items take about 1.5 MB of the browser's 5.
- site/src/books.stet has the page's state, and phrases.stet and report.stet put it in words.
- site/src/views has the screens and forms, with their styles and page tests.

The page uses Stet's look, icons, tabs, dialogs, menus, toasts, tooltips, shortcuts, file button and undo, and extra/data_table for the statement's tables. The two lists aren't a data table, since their rows sit on either side of a timeline and are grouped by expense. Nor are the changes to closed quarters, which are steps of the working. Nor is the preview of a paste, which is a plain list with unread lines among the others. The choices in the forms are the browser's own selects and not a combobox, since they suit a phone and the likely choice is near the top. The listings to pair by hand are radio buttons, since a phone's select would cut off their dates and amounts, a combobox would bring up its keyboard, and the menus' Select would hide the likeliest behind a tap.
