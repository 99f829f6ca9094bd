import test_tabs { css, open_tab }
import ../rules/fixtures { enter, link_and_agree }
import ../visits {
  add_item, agreed, choose, edit_field, equal_shares, open_example, open_fresh, open_range,
  open_saved, row_text, text_of,
}

with test_tabs

test "each item is under its parent, with its shares" {
  tab = open_example()
  expect tab.texts(css(".right .headline")) == [
    "Dentist, Leo $185.00",
    "School photos $45.99",
    "Class trip to the coast $120.00",
    "After-school club, week closed −$80.00",
    "Mia's glasses $212.40",
  ]
  expect text_of(tab, ".list-head p") == "$1,705.00 paid | $563.39 paid, $80.00 refunded"
  expect row_text(tab, "School photos", ".shares p") == "Alex 50% $22.99 | Sam 50% $23.00"
  expect row_text(tab, "Mia's glasses", ".shares p") == "Alex 60% $127.44 | Sam 40% $84.96"
  expect row_text(tab, "Mia's braces 1/3", ".about") == "Listed in Jul–Sep 2026 · Agreed"
}

test "empty lists say what to do" {
  expect open_fresh().has_text(css(".lists"), "Nothing is listed")
}

test "agreeing adds an item's share, and a second press takes it out again" {
  tab = open_example()
  tab.click("Agree: Mia's glasses")
  expect agreed(tab) == "Sam owes Alex $89.57"
  tab.click("Agreed: Mia's glasses")
  expect agreed(tab) == "Sam owes Alex $217.01"
}

test "questioning an agreed item takes it out, unless the question is canceled" {
  tab = open_example()
  tab.click("Question: Piano lessons")
  tab.click("Cancel")
  expect agreed(tab) == "Sam owes Alex $217.01"
  tab.click("Question: Piano lessons")
  tab.click("A receipt would help.")
  tab.click("Mark as questioned")
  expect agreed(tab) == "Sam owes Alex $97.01"
  expect open_range(tab) == "From Alex owing $141.43 to Sam owing $531.01"
  expect row_text(tab, "Piano lessons", ".question") == "“A receipt would help.”"
}

test "a withdrawn item leaves the range until it's put back" {
  tab = open_example()
  choose(tab, "Mia's glasses", "Withdraw")
  expect open_range(tab) == "Sam owes Alex between $106.01 and $531.01"
  choose(tab, "Mia's glasses", "Put back")
  expect open_range(tab) == "From Alex owing $21.43 to Sam owing $531.01"
}

test "an item with no consent can be agreed anyway, up to the cap" {
  tab = open_example()
  tab.click("Agree anyway: Ski weekend")
  expect agreed(tab) == "Sam owes Alex $277.01"
  expect row_text(tab, "Ski weekend", ".badge") == "No prior consent noted"
  choose(tab, "Ski weekend", "Consent was given beforehand")
  expect row_text(tab, "Ski weekend", ".badge") == ""
}

test "a refund is flagged if it's more than was paid, or if its cost isn't agreed" {
  var ledger = equal_shares()
  camp = enter(edit ledger, :left, "2026-10-05", "Camp", 20_000, mark: :agreed)
  refund = enter(edit ledger, :left, "2026-11-05", "Camp refund", -50_000)
  link_and_agree(edit ledger, refund, camp)
  tab = open_saved(ledger)
  expect row_text(tab, "Camp refund", ".badge") == "Refunds are more than was paid"
  expect agreed(tab) == "Nothing is owed"

  edit_field(tab, "Camp refund", "Amount", "50")
  tab.click("Agree: Camp refund")
  tab.click("Question: Camp")
  tab.click("Mark as questioned")
  expect row_text(tab, "Camp refund", ".badge") == "Counts only as far as its cost is agreed"
  expect agreed(tab) == "Nothing is owed"
  expect open_range(tab) == "Bo owes Ann between $0.00 and $75.00"
}

test "agreeing the rest leaves out whatever is flagged or questioned" {
  tab = open_example()
  tab.click("Agree 1 unflagged item")
  expect agreed(tab) == "Sam owes Alex $89.57" and tab.is_visible("With 4 items still open")
}

test "swapping sides moves the lists, and not the debt" {
  tab = open_example()
  tab.click("Swap sides")
  expect text_of(tab, ".list-head h2") == "Sam's list | Alex's list"
  expect agreed(tab) == "Sam owes Alex $217.01"
  expect open_range(tab) == "From Alex owing $21.43 to Sam owing $531.01"
  expect row_text(tab, "School photos", ".shares p") == "Sam 50% $23.00 | Alex 50% $22.99"
  expect tab.attribute(css(".marker"), "style") == "left: 45%;"
}

test "a deletion can be undone and redone" {
  tab = open_example()
  choose(tab, "Piano lessons", "Delete")
  expect agreed(tab) == "Sam owes Alex $97.01"
  tab.press("ctrl+z")
  expect agreed(tab) == "Sam owes Alex $217.01"
  tab.click("Redo")
  expect agreed(tab) == "Sam owes Alex $97.01"
}

test "two tabs keep each other's changes, and neither can undo the other's" {
  first = open_example()
  second = open_tab("/")
  first.click("Question: Piano lessons")
  second.click("Agree: Mia's glasses")
  first.click("Mark as questioned")
  expect agreed(first) == "Alex owes Sam $30.43" and agreed(second) == "Alex owes Sam $30.43"
  expect second.is_disabled("Undo")
}

test "a list's total leaves out what's withdrawn or listed twice" {
  tab = open_example()
  choose(tab, "Piano lessons", "Withdraw")
  tab.click("Count Alex's")
  expect text_of(tab, ".list-head p") == "$1,465.00 paid | $378.39 paid, $80.00 refunded"
}

test "a range that starts at zero names the parent who would owe, on either side" {
  tab = open_fresh()
  add_item(tab, "Ann", "Shoes", "50", "2026-11-02")
  if each(true, false) { tab.click("Swap sides") }
  expect open_range(tab) == "Bo owes Ann between $0.00 and $25.00"
}

// Half of a cent stays with whoever paid it.
test "an open item that can't move the balance says so" {
  tab = open_fresh()
  add_item(tab, "Ann", "Shoes", "50", "2026-11-02")
  add_item(tab, "Ann", "Sticker", "0.01", "2026-11-03")
  tab.click("Agree: Shoes")
  if each(true, false) { tab.click("Swap sides") }
  expect open_range(tab) == "Bo owes Ann $25.00 either way"
}
