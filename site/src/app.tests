import test_tabs { css, open_tab }
import ./visits { add_item, agreed, open_example, open_fresh, open_range, paste_list, text_of }

with test_tabs

test "the lists start once there are two different names" {
  tab = open_tab("/")
  tab.type("One parent", "Ann")
  tab.click("Start our lists")
  expect tab.is_visible("Give both parents a name.")
  tab.type("The other parent", " ann ")
  tab.click("Start our lists")
  expect tab.is_visible("The names have to differ. You could add an initial.")
}

test "nothing is owed on new lists, which outlast a reload" {
  tab = open_fresh()
  tab.reload()
  expect agreed(tab) == "Nothing is owed" and open_range(tab) == "Nothing to discuss"
}

test "the example in README.md runs as shown" {
  tab = open_fresh()
  paste_list(
    tab,
    "Ann",
    """
      2026-10-05, Dentist, 185, Health
      2026-11-03, Piano, 240, Activities
      2026-11-21, Ski weekend, 380, Activities
      """,
  )
  paste_list(
    tab,
    "Bo",
    """
      2026-10-06, Dentist bill, 185, Health
      2026-11-14, Class trip, 120, School
      """,
  )
  expect text_of(tab, ".suggestion h2") == "Is this one bill, listed twice?"
  tab.click("Count Ann's")
  tab.click("Question: Ski weekend")
  tab.click("Mark as questioned")
  tab.click("Agree 3 unflagged items")
  expect agreed(tab) == "Bo owes Ann $152.50"
  expect open_range(tab) == "Bo owes Ann between $152.50 and $342.50"

  tab.click("Next quarter")
  expect text_of(tab, "h1") == "Jan–Mar 2027"
  expect tab.has_text(css("main"), "The open range includes 1 item from before this quarter.")
}

// Agreed: 180 for braces + 120 for piano - 22.99 for photos - 60 for the trip.
// Alex's way: + 74 for the dentist + 60 for skiing, which meets the cap, + 180 for braces.
// Sam's way: - 111 for the dentist - 127.44 for glasses.
test "the example's balance is as worked out by hand" {
  tab = open_example()
  expect agreed(tab) == "Sam owes Alex $217.01"
  expect open_range(tab) == "From Alex owing $21.43 to Sam owing $531.01"
  expect tab.is_visible("With 5 items still open")
  expect tab.is_visible("These figures leave out 1 refund that isn't linked to a cost yet.")
}

test "the line draws the agreed amount and zero at their places in the range" {
  tab = open_example()
  expect tab.attribute(css(".band"), "style") == "left: 20%; width: 60%;"
  expect tab.attribute(css(".marker"), "style") == "left: 54%;"
  expect tab.attribute(css(".zero"), "style") == "left: 77%;"
}

test "an earlier quarter that was paid shows nothing owed, and a later one carries the debt" {
  tab = open_example()
  tab.click("Previous quarter")
  expect text_of(tab, "h1") == "Jul–Sep 2026" and agreed(tab) == "Nothing is owed"
  tab.click("Next quarter")
  tab.click("Next quarter")
  expect text_of(tab, "h1") == "Jan–Mar 2027" and agreed(tab) == "Sam owes Alex $217.01"
}

test "Ctrl+Z undoes a change, and Ctrl+Shift+Z makes it again" {
  tab = open_fresh()
  add_item(tab, "Ann", "Dentist", "200", "2026-10-06")
  tab.click("Agree: Dentist")
  expect agreed(tab) == "Bo owes Ann $100.00"
  tab.press("ctrl+z")
  expect agreed(tab) == "Nothing is owed"
  tab.press("ctrl+shift+z")
  expect agreed(tab) == "Bo owes Ann $100.00"
}

test "every screen fits a phone, even with a long name" {
  set_time_limit(120s)
  tab = open_tab("/")
  tab.resize(360, 740)
  expect not tab.overflows_horizontally(css("html"))
  tab.click("Look at an example")
  tab.click("Agreement")
  tab.type("One parent", "Maximiliana-Wolfeschlegelstein")
  tab.click("Save the names")
  for section in ["Agreement", "Lists", "Statement"] {
    tab.click(section)
    expect not tab.overflows_horizontally(css("html"))
  }
}

test "clicking and typing at random never breaks the page" {
  set_time_limit(120s)
  open_example().run_random_steps(120)
}
