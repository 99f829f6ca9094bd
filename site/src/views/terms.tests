import test_tabs { BrowserTab, css }
import ../visits { add_item, agreed, close_quarter, open_example, open_fresh, row_text, text_of }

with test_tabs

fn rename(tab: BrowserTab, left: Str, right: Str) {
  tab.type("One parent", left)
  tab.type("The other parent", right)
  tab.click("Save the names")
}

test "the cards show the terms, for the same parents after a swap" {
  tab = open_example()
  tab.click("Swap sides")
  tab.click("Agreement")
  expect row_text(tab, "Childcare", ".percents span") == "Sam 50% | Alex 50% | Sam 40% | Alex 60%"
  expect tab.attribute(css("[data-title=Health] .share-bar .second-parent"), "style")
    == "width: 40%;"
  expect tab.texts(css("[data-title=Activities] li")) == [
    "Prior consent over $250.00",
    "Sam repays up to $400.00 a year, with $220.00 already used in 2026",
    "Alex repays up to $400.00 a year",
  ]
}

test "a share, a cap and a threshold each take effect" {
  tab = open_fresh()
  add_item(tab, "Ann", "Braces", "1000", "2026-11-02")
  tab.click("Agree: Braces")
  tab.click("Agreement")
  tab.click("Edit Health")
  tab.type("Ann's share, in %", "66.67")
  expect tab.is_visible("That leaves 33.33% for Bo.")
  tab.click("Save")
  expect agreed(tab) == "Bo owes Ann $333.30"

  tab.click("Edit Health")
  tab.type("Ann's yearly cap", "10")
  tab.type("Bo's yearly cap", "300")
  tab.type("Already used in 2026 by Bo", "50")
  tab.type("Prior consent is needed for a cost over", "999.99")
  tab.click("Save")
  expect agreed(tab) == "Bo owes Ann $250.00"
  tab.click("Lists")
  expect row_text(tab, "Braces", ".badge") == "No prior consent noted"
}

test "a dated change leaves earlier costs and their installments alone" {
  tab = open_example()
  tab.click("Agreement")
  tab.click("Edit Health")
  tab.click("Shares change on a date")
  tab.type("Alex's new share, in %", "10")
  tab.click("Save")
  expect tab.is_visible("Give each change of shares a date of its own.")
  tab.type("For costs from", "2026-10-01")
  tab.click("Save")
  expect agreed(tab) == "Sam owes Alex $217.01"
  tab.click("Lists")
  expect row_text(tab, "Mia's glasses", ".shares p") == "Alex 10% $21.24 | Sam 90% $191.16"
}

test "a category can be added, and removed only while it's unused" {
  tab = open_example()
  tab.click("Agreement")
  tab.click("Add a category")
  tab.type("Name", "Travel")
  tab.click("Save")
  expect not tab.is_visible("Remove Health")
  tab.click("Remove Travel")
  expect tab.count(css(".category")) == 4
}

test "the names and the currency can be changed" {
  tab = open_example()
  tab.click("Agreement")
  tab.type("One parent", "Zoë")
  tab.click("Save the names")
  tab.type("Currency", "EUR")
  expect agreed(tab) == "Sam owes Zoë €217.01"
}

test "a cap takes another figure, or none, from a year on" {
  tab = open_example()
  tab.click("Agreement")
  tab.click("Edit Activities")
  for i, (year, limit) in [("2030", ""), ("2027", "800"), ("2027", "900")] {
    tab.click("Sam's cap changes from a year on")
    tab.type(css("dialog .two-up:nth-of-type({6 + i}) [inputmode=decimal]"), limit)
    tab.type(css("dialog .two-up:nth-of-type({6 + i}) [inputmode=numeric]"), year)
  }

  tab.click("Save")
  expect tab.is_visible("A cap can't have two figures for one year.")
  tab.type(css("dialog .two-up:nth-of-type(8) [inputmode=numeric]"), "2028")
  tab.click("Save")
  expect tab.texts(css("[data-title=Activities] li"))[1..] == [
    "Alex repays up to $400.00 a year",
    "Sam repays up to $400.00 a year through 2026, with $220.00 already used in 2026",
    "Sam repays up to $800.00 a year in 2027",
    "Sam repays up to $900.00 a year from 2028 through 2029",
    "Sam has no cap from 2030 on",
  ]

  tab.click("Statement")
  expect text_of(tab, ".cap .muted") == "$0.00 of $400.00 | $340.00 of $400.00"
  tab.click("Next quarter")
  expect text_of(tab, ".cap .muted") == "$0.00 of $400.00 | $0.00 of $800.00"
  for _ in 0..12 { tab.click("Next quarter") }
  expect text_of(tab, ".cap") == "Activities, Alex $0.00 of $400.00"
}

test "neither parent can be given the other's name, so a debt is never reversed" {
  tab = open_fresh()
  add_item(tab, "Ann", "Dentist", "200", "2026-10-06")
  tab.click("Agree: Dentist")
  if each(true, false) { close_quarter(tab) }
  tab.click("Agreement")
  for (left, right) in [("Bo", "Ann"), ("bo", "Robert"), ("Annie", " ANN ")] {
    rename(tab, left, right)
    expect agreed(tab) == "Bo owes Ann $100.00" and tab.has_text(css(".alert"), "“Swap sides”")
  }

  rename(tab, "ANN", "Robert")
  expect agreed(tab) == "Robert owes ANN $100.00" and tab.count(css(".alert")) == 0
}
