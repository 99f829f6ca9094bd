import json
import test_tabs { css, open_tab }
import ../rules/starting
import ../visits { add_item, agreed, open_example, open_fresh, text_of }

with test_tabs

const chooser = "input[type=file]"

test "a saved file gives the other parent the same balance, once they accept it" {
  sender = open_example()
  sender.click("Agree: Mia's glasses")
  sender.click("Save a file")
  file = sender.downloads()[0]

  tab = open_tab("/", browser: "other")
  tab.add_file(file.name, "application/json", file.body)
  tab.type(css(chooser), file.name)
  expect agreed(tab) == "Sam owes Alex $89.57"

  tab.click("Agreed: School photos")
  tab.type(css(chooser), file.name)
  tab.click("Cancel")
  expect agreed(tab) == "Sam owes Alex $112.56"
  tab.type(css(chooser), file.name)
  tab.click("Replace the lists")
  expect agreed(tab) == "Sam owes Alex $89.57"
}

test "any other file is refused, and changes nothing" {
  tab = open_example()
  tab.add_file("notes.json", "application/json", "[1, 2]".bytes)
  tab.type(css(chooser), "notes.json")
  expect tab.is_visible("That file wasn't saved by this page, or it's damaged.")
  expect agreed(tab) == "Sam owes Alex $217.01"
}

test "starting over asks first, and can be undone" {
  tab = open_fresh()
  tab.click("Start over")
  tab.click("Erase the lists")
  expect tab.is_visible("Start our lists")
  tab.click("Undo")
  expect text_of(tab, ".list-head h2") == "Ann's list | Bo's list"
}

test "the untouched example is left without a question" {
  tab = open_example()
  tab.click("Start your own lists")
  tab.reload()
  expect tab.is_visible("Start our lists") and tab.count(css(".alert")) == 0
}

test "saved lists that can't be read are reported" {
  tab = open_tab("/")
  tab.store(:unsent, "ledger", "broken")
  tab.reload()
  expect text_of(tab, ".alert") == "The lists that were saved in this browser couldn't be read."
}

test "lists that open, from a file or from the browser, can be added to and opened again" {
  next_id = each(1_000_000_000, Int.max_value() - 1, Int.max_value())
  example = starting.example()
  text = json.encode(example).replace("\"next_id\":{example.next_id}", "\"next_id\":{next_id}")
  tab = open_tab("/")
  if each(true, false) {
    tab.add_file("lists.json", "application/json", text.bytes)
    tab.type(css(chooser), "lists.json")
  } else {
    tab.store(:unsent, "ledger", text)
    tab.reload()
  }

  expect tab.is_visible("Start our lists") == (next_id > 1_000_000_000)
  if next_id > 1_000_000_000 { return }
  add_item(tab, "Sam", "Shoes", "50", "2026-11-02")
  tab.reload()
  expect tab.is_visible("Agree: Shoes")
}
