import clock { FakeClock }
import test_tabs { BrowserTab, css, open_tab }
import ../rules/expenses { Mark }
import ../rules/fixtures { enter }
import ../visits {
  equal_shares, add_item, agreed, choose, close_quarter, copied_statement, four_bills, january_8,
  open_example, open_range, open_saved, text_of,
}

with test_tabs
with Clock = FakeClock { ms: january_8 }

fn read_statement(tab: BrowserTab) -> (Text, Text) {
  tab.click("Statement")
  (text_of(tab, ".statement"), copied_statement(tab))
}

test "closing asks first, and can be declined, undone and redone" {
  tab = open_saved(four_bills())
  tab.click("Statement")
  tab.click("Close this quarter")
  expect tab.has_text(css("dialog"), "Bo owes Ann $190.00, and 1 item is open. This closes")
  tab.click("Cancel")
  expect text_of(tab, ".closed-on") == ""
  close_quarter(tab)
  expect text_of(tab, ".closed-on") == "Closed on Jan 8, 2027"
  expect copied_statement(tab).lines()[2] == "Closed on Jan 8, 2027"
  tab.click("Undo")
  expect text_of(tab, ".closed-on") == ""
  tab.click("Redo")
  expect text_of(tab, ".closed-on") == "Closed on Jan 8, 2027"

  tab.click("Next quarter")
  expect text_of(tab, ".part-open b") == "Ski weekend"
  expect open_range(tab) == "Bo owes Ann between $190.00 and $380.00"
  expect tab.is_visible("Close this quarter")
  tab.click("Next quarter")
  expect not tab.is_visible("Close this quarter")
}

test "what's waiting is named when closing, and carries forward" {
  tab = open_example()
  tab.click("Statement")
  tab.click("Close this quarter")
  expect tab.has_text(
    css("dialog"),
    "Sam owes Alex $217.01, and 5 items are open. 3 questions are unanswered, and 1 refund isn't linked to a cost.",
  )
  tab.click("Close the quarter")
  tab.click("Next quarter")
  expect tab.count(css(".part-open b")) == 5 and tab.count(css(".part-left_out b")) == 1
  expect tab.is_visible("3 questions are unanswered, so these figures may change.")
}

test "a closed statement outlasts a swap, new names and currency, a reload and a file" {
  tab = open_saved(four_bills())
  close_quarter(tab)
  kept = read_statement(tab)
  tab.click("Lists")
  tab.click("Swap sides")
  tab.click("Agreement")
  tab.type("One parent", "Abe")
  tab.click("Save the names")
  expect read_statement(tab) == kept
  tab.reload()
  expect read_statement(tab) == kept

  tab.click("Save a file")
  file = tab.downloads()[0]
  other = open_tab("/", browser: "other")
  other.add_file(file.name, "application/json", file.body)
  other.type(css("input[type=file]"), file.name)
  expect read_statement(other) == kept and agreed(other) == "Bo owes Ann $190.00"
  other.click("Next quarter")
  expect agreed(other) == "Abe owes Ann $190.00" and other.count(css(".change")) == 0

  tab.click("Agreement")
  tab.type("Currency", "EUR")
  expect read_statement(tab) == kept
}

test "a closed statement has all that it had while it was open, whatever is edited" {
  tab = open_example()
  parts = ".statement :is(.balance, .working, .cap, .transfers p, table)"
  tab.click("Statement")
  before = text_of(tab, parts)
  close_quarter(tab)
  tab.click("Lists")
  tab.click("Count Alex's")
  tab.click("Yes, link the refund")
  choose(tab, "Piano lessons", "Delete")
  add_item(tab, "Sam", "Copay", "35", "2026-12-03")
  tab.click("Agreement")
  tab.click("Edit Activities")
  tab.type("Name", "Hobbies")
  tab.type("Sam's yearly cap", "900")
  tab.click("Save")
  tab.click("Statement")
  expect before.contains("$340.00 of $400.00") and text_of(tab, parts) == before
}

test "only the latest closed quarter can be reopened, which asks first and can be undone" {
  tab = open_saved(four_bills())
  close_quarter(tab)
  tab.click("Lists")
  choose(tab, "Glasses", "Delete")
  tab.click("Statement")
  tab.click("Previous quarter")
  expect text_of(tab, ".closed-on") == "Closed on Jan 8, 2027"
  expect not tab.is_visible("Reopen this quarter") and not tab.is_visible("Close this quarter")

  tab.click("Next quarter")
  tab.click("Reopen this quarter")
  tab.click("Cancel")
  expect agreed(tab) == "Bo owes Ann $190.00"
  tab.click("Reopen this quarter")
  tab.click("Reopen the quarter")
  expect agreed(tab) == "Bo owes Ann $40.00" and text_of(tab, ".closed-on") == ""
  tab.click("Undo")
  expect agreed(tab) == "Bo owes Ann $190.00"
}

test "nothing is closed or reopened if another tab changes the lists while it's asking" {
  (ask, accept) =
    each(("Close this quarter", "Close the quarter"), ("Reopen this quarter", "Reopen the quarter"))
  first = open_saved(four_bills())
  if ask == "Reopen this quarter" { close_quarter(first) } else { first.click("Statement") }
  second = open_tab("/")
  first.click(ask)
  second.click("Agree: Ski weekend")
  first.click(accept)
  expect first.is_visible(ask) and first.has_text(css("body"), "The lists changed meanwhile")
  expect agreed(second) == "Bo owes Ann $380.00"
}

// Each quarter's items come to $2,550.00. An open item is on every later statement too.
test "forty closed quarters of 50 items fit in the browser, and are there after a reload" {
  set_time_limit(300s)
  mark = each(Mark.agreed, Mark.unreviewed)
  var ledger = equal_shares()
  for quarter in 0..40 {
    date = "{2017 + quarter / 4}-{(quarter % 4 * 3 + 1).zero_pad(2)}-15"
    for i in 1..=50 {
      enter(edit ledger, :left, date, "School supplies", 200 * i, mark: mark)
    }
  }

  tab = open_saved(ledger)
  close_quarter(tab)
  expect (tab.stored(:unsent, "ledger") else "").size < 2_000_000
  tab.reload()
  tab.click("Statement")
  expect text_of(tab, ".closed-on") == "Closed on Jan 8, 2027"
  expect agreed(tab) == if mark == :agreed { "Bo owes Ann $51,000.00" } else { "Nothing is owed" }
  expect tab.count(css(".what")) == if mark == :agreed { 50 } else { 2000 }
  if mark == :unreviewed { return }

  for _ in 0..39 { tab.click("Previous quarter") }
  expect text_of(tab, "h1") == "Jan–Mar 2017" and agreed(tab) == "Bo owes Ann $1,275.00"
  expect text_of(tab, ".closed-on") == "Closed on Jan 8, 2027" and tab.count(css(".what")) == 50
}
