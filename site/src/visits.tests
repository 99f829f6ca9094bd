// Steps and readings that the page tests share.
import json
import test_tabs { BrowserTab, css, open_tab }
import ./rules/ledger { Ledger }

pub fn open_example() -> BrowserTab {
  tab = open_tab("/")
  tab.click("Look at an example")
  tab
}

// Empty lists, with Ann on the left and Bo on the right.
pub fn open_fresh() -> BrowserTab {
  tab = open_tab("/")
  tab.type("One parent", "Ann")
  tab.type("The other parent", "Bo")
  tab.click("Start our lists")
  tab
}

// Lists that were saved in this browser.
pub fn open_saved(ledger: Ledger) -> BrowserTab {
  tab = open_tab("/")
  tab.store(:unsent, "ledger", json.encode(ledger))
  tab.reload()
  tab
}

pub fn text_of(tab: BrowserTab, selector: Str) -> Text { tab.texts(css(selector)).join(" | ") }

pub fn agreed(tab: BrowserTab) -> Text { text_of(tab, "#agreed") }

pub fn open_range(tab: BrowserTab) -> Text { text_of(tab, "#range") }

// What's in one part of an item's row.
pub fn row_text(tab: BrowserTab, title: Str, selector: Str) -> Text {
  text_of(tab, "[data-title=\"{title}\"] {selector}")
}

// Picks from an item's menu.
pub fn choose(tab: BrowserTab, title: Str, choice: Str) {
  tab.click("More: {title}")
  tab.click(choice)
}

pub fn add_item(tab: BrowserTab, parent: Str, title: Str, amount: Str, date: Str) {
  tab.click("Add to {parent}'s list")
  tab.type("What it was for", title)
  tab.type("Amount", amount)
  tab.type("Date", date)
  tab.click("Save")
}
