# Two Lists

A web page on which separated parents settle their children's costs. It pairs their two lists under their own agreement, and keeps the undisputed amount apart from what still needs discussion. There's no server, and everything stays in the browser.

It's written in Stet, whose pages are experimental. It has been tried only in Chromium.

    stet run --watch    # serves the page, and prints its address
    stet test           # checks the code and runs the tests
    stet prove          # proves the claims
    stet release        # writes the site to site/dist

## Using it

Give the parents' names, or look at the example.

1. Under **Agreement**, set each category's shares, yearly caps and threshold for prior consent. Shares can change on a date.
2. Under **Lists**, add each parent's payments and refunds, or paste them from a spreadsheet or a note.
3. Answer the page's questions about bills that seem to be listed twice, installments and refunds. It links nothing by itself.
4. Mark each item agreed or questioned, or withdraw it.
5. Under **Statement**, print or copy the result, and record what's been paid. What's unpaid or open carries into the next quarter.

Recent changes can be undone, until the page is reloaded or another tab changes the lists. "Save a file" makes a backup that the other parent can open, in place of whatever lists they have.

## Choices that the brief left open

- **What does a cap limit?** Here it's the most that a parent has to repay the other for one category's costs in a calendar year, and the rest stays with whoever paid. So the order of the items never matters. A cap on the total that's shared can be entered as each parent's share of it, which gives the same answer only if one parent pays all those bills.
- **What if there was no prior consent?** A cost that's over the threshold, with its installments, is flagged and left out when items are agreed all at once. The parents can still agree it, and the statement keeps the flag.
- An item that hasn't been reviewed is open, as a questioned one is. An agreed item is reopened if its figures are edited, or if a link puts it under other terms. Editing the agreement reopens nothing, and applies to every quarter.
- Installments and refunds take the category, the shares and the cap's year of the expense's earliest payment, even if that's questioned or withdrawn.
- Shares are rounded on the expense's running total, and an exact half cent stays with whoever paid.
- A refund lowers the cost before the cap is applied, and counts only as far as that cost's payments do. One that isn't linked to a cost is in neither the agreed amount nor the range, and the page says so.
- The page doesn't know who marked an item. A statement is a worksheet, and not a signed record.

## The rules that it keeps

These are proved, in site/src/rules. They hold unless a sum overflows, which takes trillions and is a panic, not a wrong answer.

- **Swapping sides never changes who owes what,** in the agreed amount or at either end of the range.
- **The two shares of an expense add up to the cent,** and each is within a cent of its exact percentage. So long as refunds don't exceed payments, settling up before caps leaves each parent out of pocket by just their share. Nobody is repaid more on an expense than they've spent on it.
- **Refunds follow the original shares,** which are those on the date of the expense's first item, whoever is sent the money. If payments cover a refund, its parts add up to it, and each is within two cents of its exact percentage. A full refund returns just what each bore.
- **Questioned items never enter the agreed amount.** It's the same whatever their amounts are, whoever paid them, and if they're withdrawn.
- **The range is exact.** However the open items are agreed or withdrawn, the balance lands inside it, and each end is reached if they all go one parent's way. Editing or linking items can move it.
- **A parent's share of the other's payments is charged up to their cap, and never past it.**

The rest is only tested. That includes spotting matches, which is guesswork that can miss some; keeping the earliest payment first as items are linked and edited; the consent flag; picking the earlier items behind each row's shares; that the statement's working adds up and reads the same after a swap; reading amounts, pasted lists and files; saving and undo; and everything that's drawn.

## The code

- site/src/rules has the rules, with no vars or views. Start with shares.stet, settlement.stet and promises.stet.
- site/src/books.stet has the page's state, and phrases.stet and report.stet put it in words.
- site/src/views has the screens and forms, with their styles and page tests.

The page uses Stet's look, icons, tabs, dialogs, menus, toasts, tooltips, shortcuts, file button and undo, and extra/data_table for the statement's tables. The two lists aren't a data table, since their rows sit on either side of a timeline and are grouped by expense. Nor is the preview of a paste, which is a plain list with unread lines among the others. The choices in the forms are the browser's own selects and not a combobox, since they suit a phone and the likely choice is near the top.
