// Steps and readings that the page tests share.
import test_tabs { BrowserTab, css, open_tab }

pub fn open_example() -> BrowserTab {
  tab = open_tab("/")
  tab.click("Look at an example")
  tab
}

// Empty lists, with Ann on the left and Bo on the right.
pub fn open_fresh() -> BrowserTab {
  tab = open_tab("/")
  tab.type("One parent", "Ann")
  tab.type("The other parent", "Bo")
  tab.click("Start our lists")
  tab
}

pub fn text_of(tab: BrowserTab, selector: Str) -> Text { tab.texts(css(selector)).join(" | ") }

pub fn agreed(tab: BrowserTab) -> Text { text_of(tab, "#agreed") }

pub fn open_range(tab: BrowserTab) -> Text { text_of(tab, "#range") }
