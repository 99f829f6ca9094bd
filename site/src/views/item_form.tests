import test_tabs { BrowserTab, css, open_tab }
import ../rules/fixtures { ann_and_bo, enter, school }
import ../visits {
  add_item, agreed, choose, open_example, open_fresh, open_range, open_saved, row_text, text_of,
}

with test_tabs

// Ann's bill is agreed, and the form of Bo's second listing of it is open.
fn edit_a_second_listing() -> BrowserTab {
  var ledger = ann_and_bo()
  enter(edit ledger, :left, "2026-10-06", "Dentist", 18_500, mark: :agreed, category: school)
  enter(edit ledger, :right, "2026-10-08", "Dentist, Leo", 18_500, category: school)
  tab = open_saved(ledger)
  tab.click("Count Ann's")
  choose(tab, "Dentist, Leo", "Edit")
  tab
}

test "a new item is open until it's agreed" {
  tab = open_fresh()
  add_item(tab, "Bo", "Shoes", "$1,000.01", "2026-11-02")
  expect text_of(tab, "h1") == "Oct–Dec 2026"
  expect agreed(tab) == "Nothing is owed"
  expect open_range(tab) == "Ann owes Bo between $0.00 and $500.00"
  tab.click("Swap sides")
  expect open_range(tab) == "Ann owes Bo between $0.00 and $500.00"
  tab.click("Agree: Shoes")
  expect agreed(tab) == "Ann owes Bo $500.00" and open_range(tab) == "Nothing to discuss"
}

test "a half-filled form says what's missing, and leaves nothing behind" {
  tab = open_fresh()
  tab.click("Add to Ann's list")
  tab.click("Save")
  expect tab.is_visible("Say what it was for.")
  tab.type("What it was for", "Shoes")
  for amount in ["", "0", "-5", "1.234"] {
    tab.type("Amount", amount)
    tab.click("Save")
    expect tab.is_visible("Give an amount above zero, such as 42.50.")
  }

  tab.type("Amount", "5")
  tab.type("Date", "")
  tab.click("Save")
  expect tab.is_visible("Give its date.")
  tab.press("escape")
  tab.click("Add to Ann's list")
  expect tab.value("What it was for") == "" and tab.count(css(".item-row")) == 0
}

test "Save and add another, pressed twice, adds one item" {
  set_time_limit(120s)
  tab = open_fresh()
  tab.click("Add to Ann's list")
  tab.type("What it was for", "Shoes")
  tab.type("Amount", "20")
  tab.double_click("Save and add another")
  tab.click("Cancel")
  expect text_of(tab, ".headline") == "Shoes $20.00"
}

test "an agreed item stays agreed if it's renamed, but not if its amount changes" {
  tab = open_example()
  choose(tab, "Mia's braces 2/3", "Edit")
  tab.type("What it was for", "Braces")
  tab.click("Save")
  expect agreed(tab) == "Sam owes Alex $217.01" and row_text(tab, "Braces", ".badge") == ""
  choose(tab, "Braces", "Edit")
  tab.type("Amount", "4500")
  tab.click("Save")
  expect agreed(tab) == "Sam owes Alex $37.01"
}

test "an insurer's refund to the parent who didn't pay goes back in the original shares" {
  tab = open_example()
  tab.click("Add to Sam's list")
  tab.type("What it was for", "Insurer")
  tab.type("Amount", "600")
  tab.type("Date", "2026-12-01")
  tab.type("Kind", "A refund")
  tab.type("Refund of", "Mia's braces 1/3, $450.00, Aug 20, 2026")
  expect tab.is_disabled("Category")
  tab.click("Save")
  tab.click("Agree: Insurer")
  expect row_text(tab, "Insurer", ".shares p") == "Alex 60% −$360.00 | Sam 40% −$240.00"
  expect agreed(tab) == "Sam owes Alex $577.01"
}

test "a refund whose cost isn't listed is told how to add it" {
  tab = open_fresh()
  tab.click("Add to Bo's list")
  tab.type("Kind", "A refund")
  expect tab.has_text(css("dialog"), "A refund counts once it's linked to its cost.")
}

test "an installment that's moved to another cost leaves its first one behind" {
  tab = open_example()
  choose(tab, "Mia's braces 2/3", "Edit")
  tab.type("Installment of", "School photos, $45.99, Oct 12, 2026")
  tab.click("Save")
  expect row_text(tab, "Mia's braces 2/3", ".about") == "School · Installment of “School photos”"
  expect agreed(tab) == "Sam owes Alex $37.01"
}

test "consent can be noted in the form" {
  tab = open_example()
  choose(tab, "Ski weekend", "Edit")
  tab.click("Both consented beforehand (needed over $250.00 in all)")
  tab.click("Save")
  expect tab.is_visible("Agree: Ski weekend") and tab.is_visible("Questioned: Ski weekend")
}

test "an installment that's added in the form has its cost's consent, and the next item doesn't" {
  tab = open_example()
  tab.click("Add to Sam's list")
  tab.type("What it was for", "Retainer")
  tab.type("Amount", "90")
  tab.type("Installment of", "Mia's braces 1/3, $450.00, Aug 20, 2026")
  tab.click("Save and add another")
  tab.type("What it was for", "Surgery")
  tab.type("Amount", "900")
  tab.click("Save")
  expect row_text(tab, "Retainer", ".about") == "Health · Installment of “Mia's braces 1/3”"
  expect row_text(tab, "Retainer", ".badge") == ""
  expect row_text(tab, "Surgery", ".about") == "Health"
  expect row_text(tab, "Surgery", ".badge") == "No prior consent noted"
}

test "an installment that's made a cost of its own leaves the consent behind" {
  tab = open_example()
  if each(true, false) {
    choose(tab, "Mia's braces 2/3", "Unlink from its cost")
  } else {
    choose(tab, "Mia's braces 2/3", "Edit")
    tab.type("Installment of", "No earlier cost")
    tab.click("Save")
  }

  expect row_text(tab, "Mia's braces 2/3", ".badge") == "No prior consent noted"
}

test "a cost keeps its consent when it's linked in the form to one that has none" {
  tab = open_example()
  choose(tab, "Mia's braces 3/3", "Consent was given beforehand")
  choose(tab, "Mia's braces 3/3", "Edit")
  tab.type("Installment of", "Mia's glasses, $212.40, Dec 9, 2026")
  tab.click("Save")
  expect row_text(tab, "Mia's braces 3/3", ".about") == "Health · Installment of “Mia's glasses”"
  expect row_text(tab, "Mia's braces 3/3", ".badge") == ""
}

// The trip is a School cost that's over its threshold, as the ski weekend is in Activities.
test "a link has either item's consent, and a cost that's only tried leaves no trace" {
  set_time_limit(120s)
  (trip_has_consent, ski_has_consent) = (each(true, false), each(true, false))
  is_linked = each(true, false)
  tab = open_example()
  if ski_has_consent { choose(tab, "Ski weekend", "Consent was given beforehand") }
  choose(tab, "Class trip to the coast", "Edit")
  tab.type("Amount", "200")
  if trip_has_consent {
    tab.click("Both consented beforehand (needed over $150.00 in all)")
  }

  // The arrow keys choose each cost that they pass, as this does the braces, which have consent.
  tab.type("Installment of", "Mia's braces 1/3, $450.00, Aug 20, 2026")
  tab.type("Installment of", "Ski weekend, $380.00, Nov 21, 2026")
  if not is_linked { tab.type("Installment of", "No earlier cost") }
  tab.click("Save")

  has_consent = trip_has_consent or (is_linked and ski_has_consent)
  expect row_text(tab, "Class trip to the coast", ".badge")
    == if has_consent { "" } else { "No prior consent noted" }
  expect row_text(tab, "Class trip to the coast", ".about")
    == if is_linked { "Activities" } else { "School" }
}

test "a second listing that's made a cost of its own in the form gets its consent back" {
  tab = open_example()
  choose(tab, "Dentist, Leo", "Edit")
  tab.type("Category", "School")
  tab.click("Both consented beforehand (needed over $150.00 in all)")
  tab.click("Save")
  tab.click("Count Alex's")
  choose(tab, "Dentist, Leo", "Edit")
  tab.type("Installment of", "No earlier cost")
  tab.click("Save")
  expect row_text(tab, "Dentist, Leo", ".about") == "School"
  expect row_text(tab, "Dentist, Leo", ".badge") == ""
}

test "a second listing whose figures are changed counts again, as its form says beforehand" {
  tab = edit_a_second_listing()
  is_warned = tab.has_text(css("dialog"), "it will be taken apart from the other listing")
  tab.type("Amount", "815")
  tab.type("Date", "2026-12-08")
  tab.click("Save")
  expect row_text(tab, "Dentist, Leo", ".about") == "School"
  expect tab.is_visible("Agree: Dentist, Leo") and agreed(tab) == "Bo owes Ann $92.50"
  expect open_range(tab) == "From Ann owing $315.00 to Bo owing $92.50"
  expect is_warned
}

test "a second listing that's changed only a little is asked about again" {
  tab = edit_a_second_listing()
  tab.type("Amount", "185.40")
  tab.click("Save")
  expect text_of(tab, ".suggestion h2") == "Is this one bill, listed twice?"
}

test "a pair outlasts a new title for its second listing, and new figures for its counted one" {
  tab = edit_a_second_listing()
  tab.type("What it was for", "Checkup")
  tab.click("Save")
  choose(tab, "Dentist", "Edit")
  expect not tab.has_text(css("dialog"), "taken apart")
  tab.type("Amount", "815")
  tab.click("Save")
  expect row_text(tab, "Checkup", ".about") == "Listed twice, and counted once"
}

test "a form closes if another tab swaps the sides under it" {
  first = open_fresh()
  first.click("Add to Ann's list")
  expect first.count(css("dialog")) == 1
  open_tab("/").click("Swap sides")
  expect first.count(css("dialog")) == 0
}

test "a form closes if another tab removes its category" {
  first = open_fresh()
  first.click("Add to Ann's list")
  second = open_tab("/")
  second.click("Agreement")
  expect first.count(css("dialog")) == 1
  second.click("Remove Health")
  expect first.count(css("dialog")) == 0
}

test "a form that was left open doesn't undo another tab's correction" {
  first = open_example()
  second = open_tab("/")
  choose(first, "Piano lessons", "Edit")
  choose(second, "Piano lessons", "Edit")
  second.type("Amount", "140")
  second.click("Save")
  first.type("What it was for", "Piano")
  first.click("Save")
  expect text_of(second, "[data-title^=Piano] .amount") == "$140.00"
}

test "a form that was left open doesn't replace an item that has been given its id" {
  first = open_example()
  second = open_tab("/")
  add_item(second, "Alex", "Shoes", "50", "2026-11-02")
  choose(first, "Shoes", "Edit")
  second.click("Undo")
  add_item(second, "Sam", "Camp", "500", "2026-11-03")
  first.click("Save")
  expect row_text(second, "Camp", ".amount") == "$500.00"
}
