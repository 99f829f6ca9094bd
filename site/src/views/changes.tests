// The first statement that isn't closed, and the changes that it lists.
import clock { FakeClock }
import test_tabs { BrowserTab, css }
import ../rules/agreement { Cap }
import ../rules/fixtures { amend, enter }
import ../visits {
  add_item, agreed, choose, close_quarter, copied_statement, edit_field, equal_shares, four_bills,
  january_8, open_saved, text_of,
}

with test_tabs
with Clock = FakeClock { ms: january_8 }

const as_closed = "Brought forward, as closed Bo owed Ann $190.00"
const heading = "Changes to closed quarters"

fn four_bills_closed() -> BrowserTab {
  tab = open_saved(four_bills())
  close_quarter(tab)
  tab
}

fn go_to(tab: BrowserTab, quarter: Str, section: Str) {
  step = if quarter.ends_with("2027") { "Next quarter" } else { "Previous quarter" }
  if text_of(tab, "h1") != quarter { tab.click(step) }
  expect text_of(tab, "h1") == quarter
  tab.click(section)
}

// Reads the working for Jan–Mar, and goes back to the lists for Oct–Dec.
fn winter_working(tab: BrowserTab) -> List<Text> {
  go_to(tab, "Jan–Mar 2027", "Statement")
  lines = tab.texts(css(".working div"))
  expect tab.is_visible(heading) == (tab.count(css(".change")) > 0)
  go_to(tab, "Oct–Dec 2026", "Lists")
  lines
}

test "the first open statement starts as closed, and a later one brings forward one figure" {
  tab = four_bills_closed()
  expect winter_working(tab) == [as_closed, "Bo owes Ann $190.00"]
  choose(tab, "Glasses", "Delete")
  for _ in 0..2 { tab.click("Next quarter") }
  tab.click("Statement")
  expect text_of(tab, ".working div")
    == "Brought forward from earlier quarters Bo owed Ann $40.00 | Bo owes Ann $40.00"
}

test "a payment, a deletion, an agreed item and a late receipt each get a line" {
  tab = four_bills_closed()
  kept = text_of(tab, ".statement")
  tab.click("Record a payment")
  tab.click("Save")
  paid = "Paid by Bo to Ann Jan 8, 2027 · payment recorded −$190.00"
  expect winter_working(tab) == [as_closed, paid, "Nothing is owed $0.00"]

  choose(tab, "Glasses", "Delete")
  tab.click("Agree: Ski weekend")
  edit_field(tab, "Trip", "What it was for", "Class trip")
  add_item(tab, "Bo", "Copay", "35", "2026-12-03")
  moved: List<Text> = [
    as_closed,
    paid,
    "Glasses Nov 6, 2026 · deleted −$150.00",
    "Ski weekend Nov 21, 2026 · agreed $190.00",
  ]
  expect winter_working(tab) == moved + ["Bo owes Ann $40.00"]
  tab.click("Agree: Copay")
  expect winter_working(tab) == moved + ["Copay Dec 3, 2026 · added −$17.50", "Bo owes Ann $22.50"]

  tab.click("Statement")
  expect text_of(tab, ".what b") == "Dentist | Glasses | Trip | Ski weekend"
  expect text_of(tab, ".remarks") == "Questioned" and text_of(tab, ".statement") == kept

  tab.click("Next quarter")
  expect copied_statement(tab) == """
    Children's costs, Jan–Mar 2027
    Between Ann and Bo

    Agreed: Bo owes Ann $22.50
    - Brought forward, as closed (Bo owed Ann): $190.00
    - Changes to closed quarters
      - Paid by Bo to Ann (Jan 8, 2027 · payment recorded): −$190.00
      - Glasses (Nov 6, 2026 · deleted): −$150.00
      - Ski weekend (Nov 21, 2026 · agreed): $190.00
      - Copay (Dec 3, 2026 · added): −$17.50

    """
}

test "an item has one line however often it's edited, and none once it's back as it was" {
  tab = four_bills_closed()
  tab.click("Lists")
  tab.click("Question: Dentist")
  tab.click("Mark as questioned")
  expect winter_working(tab)
    == [as_closed, "Dentist Oct 6, 2026 · no longer agreed −$100.00", "Bo owes Ann $90.00"]
  edit_field(tab, "Dentist", "Amount", "250")
  tab.click("Agree: Dentist")
  expect winter_working(tab)
    == [as_closed, "Dentist Oct 6, 2026 · corrected $25.00", "Bo owes Ann $215.00"]
  edit_field(tab, "Dentist", "Amount", "200")
  tab.click("Agree: Dentist")
  expect winter_working(tab) == [as_closed, "Bo owes Ann $190.00"]
}

test "a later refund is an ordinary item, and new shares are a change only if they reach back" {
  tab = four_bills_closed()
  tab.click("Agreement")
  tab.click("Edit Health")
  tab.click("Shares change on a date")
  tab.type("For costs from", "2027-01-01")
  tab.type("Ann's new share, in %", "80")
  tab.click("Save")
  go_to(tab, "Jan–Mar 2027", "Lists")
  tab.click("Add to Ann's list")
  tab.type("What it was for", "Insurer")
  tab.type("Amount", "100")
  tab.type("Date", "2027-01-05")
  tab.type("Kind", "A refund")
  tab.type("Refund of", "Glasses, $300.00, Nov 6, 2026")
  tab.click("Save")
  tab.click("Agree: Insurer")
  expect winter_working(tab)
    == [as_closed, "Bo's share of refunds to Ann −$50.00", "Bo owes Ann $140.00"]

  tab.click("Agreement")
  tab.click("Edit Health")
  tab.type("For costs from", "2026-11-01")
  tab.click("Save")
  expect winter_working(tab) == [
    as_closed,
    "Glasses Nov 6, 2026 · shares changed −$90.00",
    "Bo's share of refunds to Ann −$20.00",
    "Bo owes Ann $80.00",
  ]
}

test "a cap from the new year changes nothing that's closed, but its old figure does" {
  var ledger = equal_shares()
  amend(edit ledger, health => health.caps.right = Cap { limit: 50_000 })
  enter(edit ledger, :left, "2026-11-02", "Braces", 200_000, mark: :agreed)
  tab = open_saved(ledger)
  close_quarter(tab)
  tab.click("Lists")
  add_item(tab, "Ann", "Surgery", "2000", "2027-01-05")
  tab.click("Agree: Surgery")
  tab.click("Agreement")
  tab.click("Edit Health")

  (new_cap, owed, change) = each(
    (some("800"), "$1,300.00", ""),
    (some(""), "$1,500.00", ""),
    (none, "$1,600.00", "Adjustment for Bo's yearly caps They now take off less $300.00"),
  )

  if new_cap is some(figure) {
    tab.click("Bo's cap changes from a year on")
    tab.type("Bo's new cap", figure)
    tab.type("From the year, for Bo", "2027")
  } else {
    tab.type("Bo's yearly cap", "800")
  }

  tab.click("Save")
  for _ in 0..2 {
    tab.click("Statement")
    expect agreed(tab) == "Bo owes Ann {owed}" and text_of(tab, ".change") == change
    expect tab.texts(css(".working div"))[0] == "Brought forward, as closed Bo owed Ann $500.00"
    tab.click("Lists")
    tab.click("Swap sides")
  }
}

test "the changes move to a reopened quarter, and are kept when it's closed again" {
  var ledger = equal_shares()
  enter(edit ledger, :left, "2026-08-03", "Camp", 40_000, mark: :agreed)
  enter(edit ledger, :left, "2026-10-06", "Dentist", 20_000, mark: :agreed)
  tab = open_saved(ledger)
  close_quarter(tab)
  go_to(tab, "Jul–Sep 2026", "Lists")
  choose(tab, "Camp", "Delete")
  tab.click("Statement")
  expect agreed(tab) == "Bo owes Ann $200.00" and not tab.is_visible("Reopen this quarter")
  tab.click("Next quarter")
  expect agreed(tab) == "Bo owes Ann $300.00"
  camp = "Camp Aug 3, 2026 · deleted −$200.00"
  expect winter_working(tab)
    == ["Brought forward, as closed Bo owed Ann $300.00", camp, "Bo owes Ann $100.00"]

  tab.click("Statement")
  tab.click("Reopen this quarter")
  tab.click("Reopen the quarter")
  reopened: List<Text> = [
    "Brought forward, as closed Bo owed Ann $200.00",
    camp,
    "Bo's share of what Ann paid $100.00",
    "Bo owes Ann $100.00",
  ]
  expect tab.texts(css(".working div")) == reopened
  close_quarter(tab)
  expect tab.texts(css(".working div")) == reopened
  expect winter_working(tab)
    == ["Brought forward, as closed Bo owed Ann $100.00", "Bo owes Ann $100.00"]
}

test "a debt that's brought forward says whose it was, though it has changed direction since" {
  var ledger = equal_shares()
  enter(edit ledger, :left, "2026-10-06", "Dentist", 20_000, mark: :agreed)
  tab = open_saved(ledger)
  close_quarter(tab)
  tab.click("Lists")
  add_item(tab, "Bo", "Trip", "500", "2027-01-05")
  tab.click("Agree: Trip")
  if each(false, true) { tab.click("Swap sides") }

  tab.click("Statement")
  winter: List<Text> = [
    "Brought forward, as closed Bo owed Ann −$100.00",
    "Ann's share of what Bo paid $250.00",
    "Ann owes Bo $150.00",
  ]
  expect tab.texts(css(".working div")) == winter
  expect copied_statement(tab).lines()[4..6] == [
    "- Brought forward, as closed (Bo owed Ann): −$100.00",
    "- Ann's share of what Bo paid: $250.00",
  ]

  tab.click("Next quarter")
  expect text_of(tab, ".working div")
    == "Brought forward from earlier quarters Ann owed Bo $150.00 | Ann owes Bo $150.00"
  expect copied_statement(tab).lines()[4]
    == "- Brought forward from earlier quarters (Ann owed Bo): $150.00"

  tab.click("Previous quarter")
  close_quarter(tab)
  tab.reload()
  tab.click("Statement")
  expect tab.texts(css(".working div")) == winter
}

test "a debt from a quarter that isn't closed says whose it was too, unless it's nothing" {
  var ledger = equal_shares()
  enter(edit ledger, :left, "2026-10-06", "Dentist", 20_000, mark: :agreed)
  enter(edit ledger, :right, "2027-01-05", "Trip", 50_000, mark: :agreed)
  tab = open_saved(ledger)
  tab.click("Statement")
  expect tab.texts(css(".working div"))[0]
    == "Brought forward from earlier quarters Bo owed Ann −$100.00"

  for _ in 0..2 { tab.click("Previous quarter") }
  close_quarter(tab)
  tab.click("Next quarter")
  expect tab.texts(css(".working div"))[0] == "Brought forward, as closed $0.00"
  expect copied_statement(tab).lines()[4] == "- Brought forward, as closed: $0.00"
}

test "the changes fit a phone, and are printed" {
  set_time_limit(120s)
  tab = four_bills_closed()
  tab.click("Lists")
  edit_field(tab, "Ski weekend", "What it was for", "Ski-weekend-".repeat(10))
  tab.click("Agree: {"Ski-weekend-".repeat(10)}")
  tab.resize(360, 740)
  tab.click("Statement")
  expect not tab.overflows_horizontally(css("html"))
  tab.click("Next quarter")
  expect not tab.overflows_horizontally(css("html"))
  tab.set_printing(true)
  expect tab.is_visible(heading) and tab.is_visible("Nov 21, 2026 · agreed")
  expect tab.is_visible("Bo owed Ann")
}
