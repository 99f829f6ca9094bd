import test_tabs { css, open_tab }
import ./visits { agreed, open_example, open_fresh, open_range, text_of }

with test_tabs

test "the lists start once there are two different names" {
  tab = open_tab("/")
  tab.type("One parent", "Ann")
  tab.click("Start our lists")
  expect tab.is_visible("Give both parents a name.")
  tab.type("The other parent", " ann ")
  tab.click("Start our lists")
  expect tab.is_visible("The names have to differ. You could add an initial.")
}

test "nothing is owed on new lists, which outlast a reload" {
  tab = open_fresh()
  tab.reload()
  expect agreed(tab) == "Nothing is owed" and open_range(tab) == "Nothing to discuss"
}

// Agreed: 180 for braces + 120 for piano - 22.99 for photos - 60 for the trip.
// Alex's way: + 74 for the dentist + 60 for skiing, which meets the cap, + 180 for braces.
// Sam's way: - 111 for the dentist - 127.44 for glasses.
test "the example's balance is as worked out by hand" {
  tab = open_example()
  expect agreed(tab) == "Sam owes Alex $217.01"
  expect open_range(tab) == "From Alex owing $21.43 to Sam owing $531.01"
  expect tab.is_visible("With 5 items still open")
  expect tab.is_visible("These figures leave out 1 refund that isn't linked to a cost yet.")
}

test "the line draws the agreed amount and zero at their places in the range" {
  tab = open_example()
  expect tab.attribute(css(".band"), "style") == "left: 20%; width: 60%;"
  expect tab.attribute(css(".marker"), "style") == "left: 54%;"
  expect tab.attribute(css(".zero"), "style") == "left: 77%;"
}

test "an earlier quarter that was paid shows nothing owed, and a later one carries the debt" {
  tab = open_example()
  tab.click("Previous quarter")
  expect text_of(tab, "h1") == "Jul–Sep 2026" and agreed(tab) == "Nothing is owed"
  tab.click("Next quarter")
  tab.click("Next quarter")
  expect text_of(tab, "h1") == "Jan–Mar 2027" and agreed(tab) == "Sam owes Alex $217.01"
}

test "every screen fits a phone, even with a long name" {
  set_time_limit(120s)
  tab = open_tab("/")
  tab.resize(360, 740)
  expect not tab.overflows_horizontally(css("html"))
  tab.click("Look at an example")
  tab.click("Agreement")
  tab.type("One parent", "Maximiliana-Wolfeschlegelstein")
  tab.click("Save the names")
  for section in ["Agreement", "Lists", "Statement"] {
    tab.click(section)
    expect not tab.overflows_horizontally(css("html"))
  }
}

test "clicking and typing at random never breaks the page" {
  set_time_limit(120s)
  open_example().run_random_steps(120)
}
