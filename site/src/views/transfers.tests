import test_tabs
import ../visits { add_item, agreed, open_example, open_fresh, open_range, text_of }

with test_tabs

test "paying the agreed amount leaves only what's open" {
  tab = open_example()
  tab.click("Statement")
  tab.click("Record a payment")
  tab.type("Date", "2027-01-08")
  tab.click("Save")
  expect text_of(tab, ".transfers p") == "Sam paid Alex $217.01 on Jan 8, 2027."
  expect agreed(tab) == "Nothing is owed"
  expect open_range(tab) == "From Alex owing $238.44 to Sam owing $314.00"
  tab.click("Remove the payment of $217.01")
  expect agreed(tab) == "Sam owes Alex $217.01"
}

test "paying too much turns the debt round" {
  tab = open_example()
  tab.click("Statement")
  tab.click("Record a payment")
  tab.type("Amount", "300")
  tab.click("Save")
  expect text_of(tab, ".working dd") == "−$300.00 | $82.99 | $300.00 | $82.99"
  expect agreed(tab) == "Alex owes Sam $82.99"
}

test "a payment of nothing is refused" {
  tab = open_fresh()
  tab.click("Statement")
  tab.click("Record a payment")
  tab.click("Save")
  expect tab.is_visible("Give an amount above zero, and the date when it was paid.")
}

test "a payment can go either way, and is shown only on its own quarter's statement" {
  tab = open_example()
  tab.click("Statement")
  tab.click("Record a payment")
  tab.type("Who paid", "Alex paid Sam")
  tab.type("Amount", "10")
  tab.click("Save")
  expect agreed(tab) == "Sam owes Alex $227.01"
  tab.click("Previous quarter")
  expect text_of(tab, ".transfers p") == "Alex paid Sam $140.00 on Oct 4, 2026."
}

test "a debt that was paid on the next quarter's statement isn't asked for again after a reload" {
  tab = open_example()
  tab.click("Next quarter")
  tab.click("Statement")
  tab.click("Record a payment")
  tab.click("Save")
  tab.reload()
  expect agreed(tab) == "Nothing is owed"
}

// Sam owes $217.01 to begin with.
test "the page opens on a balance that takes in an item or a payment from any quarter" {
  set_time_limit(120s)
  (step, date) = each(("Previous quarter", "2026-05-01"), ("Next quarter", "2027-05-01"))
  tab = open_example()
  if each(true, false) {
    for _ in 0..2 { tab.click(step) }
    tab.click("Statement")
    tab.click("Record a payment")
    tab.type("Who paid", "Sam paid Alex")
    tab.type("Amount", "60")
    tab.click("Save")
  } else {
    add_item(tab, "Sam", "Drops", "100", date)
    tab.click("Agree: Drops")
  }

  tab.reload()
  expect agreed(tab) == "Sam owes Alex $157.01"
}
