import json
import test_tabs { css, open_tab }
import ../rules/starting
import ../visits { add_item, agreed, choose, open_example, open_fresh, row_text, text_of }

with test_tabs

const chooser = "input[type=file]"

// The page saved this on January 8, 2027. Bo's "Check" is a second listing of "Surgery refund".
const paired_refunds: List<Text> = [
  `{"names":{"left":"Ann","right":"Bo"},"currency":"USD","categories":[`,
  `{"id":1,"name":"Health","left_share":2000,"changes":[],"caps":{}},`,
  `{"id":2,"name":"School","left_share":5000,"changes":[],"caps":{}},`,
  `{"id":3,"name":"Activities","left_share":5000,"changes":[],"caps":{}},`,
  `{"id":4,"name":"Childcare","left_share":5000,"changes":[],"caps":{}},`,
  `{"id":5,"name":"Other","left_share":5000,"changes":[],"caps":{}}],`,
  `"expenses":[{"category":1,"has_consent":false,"consent_lenders":[],`,
  `"formers":[{"ids":[6,7],"category":1},{"ids":[8,9],"category":3}],"items":[`,
  `{"id":6,"side":"left","kind":"payment","day":"2026-10-05","title":"Noah surgery",`,
  `"amount":200000,"mark":"agreed","question":"","was_questioned":false},`,
  `{"id":8,"side":"right","kind":"payment","day":"2026-10-20","title":"Camp",`,
  `"amount":20000,"mark":"unreviewed","question":"","was_questioned":false},`,
  `{"id":7,"side":"left","kind":"refund","day":"2026-11-02","title":"Surgery refund",`,
  `"amount":10000,"mark":"agreed","question":"","was_questioned":false},`,
  `{"id":9,"side":"right","kind":"refund","day":"2026-12-10","title":"Check",`,
  `"amount":10000,"mark":{"copy_of":7},"question":"","was_questioned":false,`,
  `"former_category":3,"origin":{"own_cost":[[8,9],{"is_noted":false,"lenders":[]}]}}]}],`,
  `"transfers":[],"unrelated":[],"separate_bills":[],"two_bills":[],`,
  `"next_id":10,"is_example":false,"closed":{"closings":[]}}`,
]

test "a saved file gives the other parent the same balance, once they accept it" {
  sender = open_example()
  sender.click("Agree: Mia's glasses")
  sender.click("Save a file")
  file = sender.downloads()[0]

  tab = open_tab("/", browser: "other")
  tab.add_file(file.name, "application/json", file.body)
  tab.type(css(chooser), file.name)
  expect agreed(tab) == "Sam owes Alex $89.57"

  tab.click("Agreed: School photos")
  tab.type(css(chooser), file.name)
  tab.click("Cancel")
  expect agreed(tab) == "Sam owes Alex $112.56"
  tab.type(css(chooser), file.name)
  tab.click("Replace the lists")
  expect agreed(tab) == "Sam owes Alex $89.57"
}

test "a pair in an earlier version's file is saved again just as it was, and comes apart" {
  text = paired_refunds.join("")
  tab = open_tab("/")
  tab.add_file("lists.json", "application/json", text.bytes)
  tab.type(css(chooser), "lists.json")
  expect agreed(tab) == "Bo owes Ann $1,520.00"
  tab.click("Save a file")
  expect tab.downloads()[0].body.utf8_lossy() == text

  choose(tab, "Check", "It isn't the same bill")
  expect row_text(tab, "Camp", ".about") == "Activities"
  expect row_text(tab, "Check", ".about") == "Activities · Refund of “Camp”"
  for title in ["Camp", "Check"] { tab.click("Agree: {title}") }
  expect agreed(tab) == "Bo owes Ann $1,470.00"
}

test "any other file is refused, and changes nothing" {
  tab = open_example()
  tab.add_file("notes.json", "application/json", "[1, 2]".bytes)
  tab.type(css(chooser), "notes.json")
  expect tab.is_visible("That file wasn't saved by this page, or it's damaged.")
  expect agreed(tab) == "Sam owes Alex $217.01"
}

test "starting over asks first, and can be undone" {
  tab = open_fresh()
  tab.click("Start over")
  tab.click("Erase the lists")
  expect tab.is_visible("Start our lists")
  tab.click("Undo")
  expect text_of(tab, ".list-head h2") == "Ann's list | Bo's list"
}

test "the untouched example is left without a question" {
  tab = open_example()
  tab.click("Start your own lists")
  tab.reload()
  expect tab.is_visible("Start our lists") and tab.count(css(".alert")) == 0
}

test "saved lists that can't be read are reported" {
  tab = open_tab("/")
  tab.store(:unsent, "ledger", "broken")
  tab.reload()
  expect text_of(tab, ".alert") == "The lists that were saved in this browser couldn't be read."
}

test "lists that open, from a file or from the browser, can be added to and opened again" {
  next_id = each(1_000_000_000, Int.max_value() - 1, Int.max_value())
  example = starting.example()
  text = json.encode(example).replace("\"next_id\":{example.next_id}", "\"next_id\":{next_id}")
  tab = open_tab("/")
  if each(true, false) {
    tab.add_file("lists.json", "application/json", text.bytes)
    tab.type(css(chooser), "lists.json")
  } else {
    tab.store(:unsent, "ledger", text)
    tab.reload()
  }

  expect tab.is_visible("Start our lists") == (next_id > 1_000_000_000)
  if next_id > 1_000_000_000 { return }
  add_item(tab, "Sam", "Shoes", "50", "2026-11-02")
  tab.reload()
  expect tab.is_visible("Agree: Shoes")
}
