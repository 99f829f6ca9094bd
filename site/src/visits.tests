// Steps and readings that the page tests share.
import json
import test_tabs { BrowserTab, css, open_tab }
import ./rules/fixtures { enter, school }
import ./rules/ledger { Ledger }
import ./rules/sides { Pair }
import ./rules/starting

// Noon on January 8, 2027.
pub const january_8 = 1_799_409_600_000

// Two more of the categories that new lists start with, after `health` and `school`.
pub const activities = 3
pub const other_costs = 5

pub fn equal_shares() -> Ledger { starting.fresh(Pair { left: "Ann", right: "Bo" }) }

// Bo owes Ann $190.00 for Oct–Dec 2026, and $190.00 more if the ski weekend is agreed.
pub fn four_bills() -> Ledger {
  var ledger = equal_shares()
  enter(edit ledger, :left, "2026-10-06", "Dentist", 20_000, mark: :agreed)
  enter(edit ledger, :left, "2026-11-06", "Glasses", 30_000, mark: :agreed)
  enter(
    edit ledger,
    :left,
    "2026-11-21",
    "Ski weekend",
    38_000,
    mark: :questioned,
    category: activities,
  )
  enter(edit ledger, :right, "2026-11-14", "Trip", 12_000, mark: :agreed, category: school)
  ledger
}

pub fn open_example() -> BrowserTab {
  tab = open_tab("/")
  tab.click("Look at an example")
  tab
}

// Empty lists, with Ann on the left and Bo on the right.
pub fn open_fresh() -> BrowserTab {
  tab = open_tab("/")
  tab.type("One parent", "Ann")
  tab.type("The other parent", "Bo")
  tab.click("Start our lists")
  tab
}

// Lists that were saved in this browser.
pub fn open_saved(ledger: Ledger) -> BrowserTab {
  tab = open_tab("/")
  tab.store(:unsent, "ledger", json.encode(ledger))
  tab.reload()
  tab
}

pub fn text_of(tab: BrowserTab, selector: Str) -> Text { tab.texts(css(selector)).join(" | ") }

pub fn agreed(tab: BrowserTab) -> Text { text_of(tab, "#agreed") }

pub fn open_range(tab: BrowserTab) -> Text { text_of(tab, "#range") }

// What's in one part of an item's row.
pub fn row_text(tab: BrowserTab, title: Str, selector: Str) -> Text {
  text_of(tab, "[data-title=\"{title}\"] {selector}")
}

// Picks from an item's menu.
pub fn choose(tab: BrowserTab, title: Str, choice: Str) {
  tab.click("More: {title}")
  tab.click(choice)
}

pub fn add_item(tab: BrowserTab, parent: Str, title: Str, amount: Str, date: Str) {
  tab.click("Add to {parent}'s list")
  tab.type("What it was for", title)
  tab.type("Amount", amount)
  tab.type("Date", date)
  tab.click("Save")
}

pub fn edit_field(tab: BrowserTab, title: Str, field: Str, text: Str) {
  choose(tab, title, "Edit")
  tab.type(field, text)
  tab.click("Save")
}

// Pastes lines into a parent's form, and doesn't add them.
pub fn preview_list(tab: BrowserTab, parent: Str, lines: Str) {
  tab.click("Paste {parent}'s list")
  tab.paste("One item to a line", lines)
}

pub fn paste_list(tab: BrowserTab, parent: Str, lines: Str) {
  preview_list(tab, parent, lines)
  tab.click("Add {lines.lines().size.with_noun("item", "items")}")
}

// Closes the quarter that's shown, and stays on its statement.
pub fn close_quarter(tab: BrowserTab) {
  tab.click("Statement")
  tab.click("Close this quarter")
  tab.click("Close the quarter")
}

pub fn copied_statement(tab: BrowserTab) -> Text {
  tab.click("Copy as text")
  tab.copied() else panic("nothing was copied")
}
