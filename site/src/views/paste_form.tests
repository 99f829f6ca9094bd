import test_tabs { css }
import ../rules/fixtures { amend, ann_and_bo }
import ../visits { open_fresh, open_saved, paste_list, preview_list, row_text, text_of }

with test_tabs

test "a pasted list is previewed, and what can't be read is kept to be mended" {
  tab = open_fresh()
  tab.click("Paste Bo's list")
  expect tab.is_disabled("Add 0 items")
  tab.type("One item to a line", "10/11/2026, Dentist, 185, health\n11/11/2026, Camp, 40\nBoots, 9")
  tab.click("Read 10/3 as October 3")
  expect tab.texts(css(".preview small")) == [
    "$185.00 on Nov 10, 2026",
    "$40.00 on Nov 11, 2026",
    "It doesn't start with a date and a comma.",
  ]
  tab.type("Category of Camp", "Activities")
  tab.click("Add 2 items")
  expect tab.value("One item to a line") == "Boots, 9"

  tab.type("One item to a line", "Dec 1, Boots, 9")
  tab.click("Add 1 item")
  expect text_of(tab, ".right .headline") == "Dentist $185.00 | Camp $40.00 | Boots $9.00"
  expect text_of(tab, ".about") == "Health | Activities | Other"
}

test "the preview says what's amiss with each line, and adding goes to the latest quarter" {
  tab = open_fresh()
  preview_list(
    tab,
    "Ann",
    """
      2026-09-30, Books, 20
      2026-10-03, Boots refund, 40
      2026-10-04, 15
      2026-10-05, Dentist
      """,
  )
  expect tab.texts(css(".preview small")) == [
    "$20.00 on Sep 30, 2026",
    "$40.00 on Oct 3, 2026",
    "If this is a refund, give it a minus sign.",
    "It doesn't say what it was for.",
    "It has no amount after what it was for.",
  ]

  tab.click("Add 2 items")
  expect tab.is_visible("Added 2 items, in more than one quarter.")
  expect text_of(tab, "h1") == "Oct–Dec 2026"
  expect tab.value("One item to a line") == "2026-10-04, 15\n2026-10-05, Dentist"
  expect tab.is_visible("These lines weren't added. Mend them, or cancel to leave them out.")
}

// Bo's halves are 92.50 and 150. Ann's is 30, less 10 for the boots that went back.
test "two pasted lists are paired and settled" {
  tab = open_fresh()
  paste_list(
    tab,
    "Ann",
    "2026-10-03, Dentist, 185\n2026-10-05, Camp deposit, 100\n2026-11-05, Camp balance, 200",
  )
  paste_list(tab, "Bo", "Oct 9, Dentist bill, 185\nNov 1, Boots, 60\nNov 8, Boots returned, -20")

  tab.click("Count Ann's")
  tab.click("Yes, link the installment")
  tab.click("Yes, link the refund")
  tab.click("Agree 5 unflagged items")
  expect row_text(tab, "Boots returned", ".about") == "Other · Refund of “Boots”"
  expect visits.agreed(tab) == "Bo owes Ann $222.50"
  expect visits.open_range(tab) == "Nothing to discuss"
}

test "figures after the amount are refused, unless they're in a category's name" {
  var ledger = ann_and_bo()
  amend(edit ledger, category => category.name = "Year 4")
  tab = open_saved(ledger)
  preview_list(tab, "Bo", "Oct 3, Lessons, 4, CHF 120\nOct 3, Books, 12, year 4")
  expect text_of(tab, ".preview .danger") == "It has more than one amount."
  tab.click("Add 1 item")
  expect row_text(tab, "Books", ".about") == "Year 4"
}

test "the preview says that a category is unknown, until one is chosen" {
  tab = open_fresh()
  preview_list(tab, "Ann", "Oct 5, Copay, 35, Medical\nOct 6, Bus, 9, Travel")
  expect tab.value("Category of Copay") == tab.value("Category of Bus")
  expect text_of(tab, ".preview .warning")
    == "There's no category “Medical”. | There's no category “Travel”."
  tab.type("Category of Bus", "School")
  expect text_of(tab, ".preview .warning") == "There's no category “Medical”."
  tab.click("Add 2 items")
  expect text_of(tab, ".about") == "Other | School"
}

test "a pasted item is in the category that its line names, or else the preview says so" {
  named = each("", "Health", "SCHOOL", "other", "Medical", "Heal", "Health care")
  tab = if each(true, false) { open_fresh() } else { open_saved(ann_and_bo()) }
  preview_list(tab, "Ann", "Oct 5\tCopay\t35\t{named}")
  is_warned = tab.has_text(css(".preview"), "no category")
  tab.click("Add 1 item")
  is_as_named = named == "" or text_of(tab, ".about").lower_ascii() == named.lower_ascii()
  expect is_warned == not is_as_named
}

// The page's clock is at March 1, 2027.
test "a date with no year is after today only if the quarter on show is" {
  tab = open_fresh()
  preview_list(tab, "Ann", "Jul 10, Camp, 1\nMar 20, Bus, 2\nDec 30, Skates, 3")
  expect text_of(tab, ".preview small")
    == "$1.00 on Jul 10, 2026 | $2.00 on Mar 20, 2027 | $3.00 on Dec 30, 2026"
  tab.click("Cancel")

  for _ in 0..2 { tab.click("Previous quarter") }
  preview_list(tab, "Ann", "Nov 3, Piano, 4")
  expect text_of(tab, "h1") == "Jul–Sep 2026"
  expect text_of(tab, ".preview small") == "$4.00 on Nov 3, 2026"
}

test "a range of days is refused, and dates that only look like one are read" {
  ranges = ["Oct 26-30", "Oct 26 - 30", "Oct 26–30", "26-30 Oct", "10/26-30", "Oct 26-30, 2026"]
  days = ["26-Oct-26", "10-26-26", "10/26/26", "10-26", "2026-10-26", "Oct 26, 2026"]
  tab = open_fresh()
  tab.click("Previous quarter")
  tab.click("Paste Ann's list")
  for date in ranges {
    tab.type("One item to a line", "{date}, Camp, 250")
    expect text_of(tab, ".preview small") == "It needs one date, and not a range of days."
  }

  for date in days {
    tab.type("One item to a line", "{date}, Camp, 250")
    expect text_of(tab, ".preview small") == "$250.00 on Oct 26, 2026"
  }
}
