import test_tabs { BrowserTab, css, open_tab }
import ../visits { choose, open_example, text_of }

with test_tabs

const braces = "Mia's braces 3/3"

type Change = correct | question | withdraw | note_consent | link | delete | agree_another

fn make(tab: BrowserTab, change: Change) {
  match change {
    :correct => {
      choose(tab, braces, "Edit")
      tab.type("Amount", "140")
      tab.click("Save")
    }
    :question => {
      tab.click("Question: {braces}")
      tab.click("A receipt would help.")
      tab.click("Mark as questioned")
    }
    :withdraw => choose(tab, braces, "Withdraw")
    :note_consent => choose(tab, braces, "Consent was given beforehand")
    :link => tab.click("Yes, link the installment")
    :delete => choose(tab, braces, "Delete")
    :agree_another => tab.click("Agree: Mia's glasses")
  }
}

test "a form is saved unless another tab has changed its item, and then it says so" {
  set_time_limit(120s)
  (field, button) =
    each(("What it was for", "Save"), ("What needs discussing?", "Mark as questioned"))
  change = each(Change.all)
  first = open_example()
  second = open_tab("/")
  if button == "Save" { choose(first, braces, "Edit") } else { first.click("Question: {braces}") }
  first.type(field, "Retainer")
  make(second, change)
  before = text_of(second, ".lists")
  first.click(button)

  if change == :agree_another {
    expect second.has_text(css(".lists"), "Retainer") and first.count(css("dialog")) == 0
  } else {
    expect text_of(second, ".lists") == before
    expect first.has_text(css("dialog .alert"), "another tab") and first.value(field) == "Retainer"
  }
}
