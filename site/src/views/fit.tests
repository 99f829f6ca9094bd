// Where amounts are drawn, in Chromium.
import test_tabs { BrowserTab, css }
import ../rules/fixtures { enter, link_and_agree }
import ../rules/ledger { Ledger }
import ../rules/money { max_cents }
import ../rules/sides { Pair }
import ../visits { equal_shares, open_saved, preview_list }

with test_tabs

// The tightest fits are just above the widths at which the layout changes.
const widths = [320, 353, 385, 480, 640, 641, 736, 737, 768, 769, 820, 900, 929, 1200]

// Each part is on one line, and inside one of the frames.
fn expect_inside(tab: BrowserTab, parts: Str, frames: Str) {
  boxes = tab.bounding_boxes(css(parts))
  around = tab.bounding_boxes(css(frames))
  expect not boxes.is_empty()
  for box in boxes {
    expect box.height < 34.0
    expect around.any(frame => {
      frame.overlaps(box)
        and frame.x - 0.5 <= box.x
        and box.x + box.width <= frame.x + frame.width + 0.5
    })
  }
}

// It has a row of each kind and on each side, a question, and each of the statement's tables.
fn full_lists(currency: Str, cents: Int, has_long_names: Bool) -> Ledger {
  var ledger = equal_shares()
  ledger.currency = currency
  if has_long_names {
    ledger.rename(Pair {
      left: "Alexandra Montgomery-Whitfield",
      right: "ChristopherMontgomerySmytheWWW",
    })
  }

  braces = enter(edit ledger, :left, "2026-10-09", "Braces", cents, mark: :agreed)
  refund = enter(edit ledger, :right, "2026-10-10", "Money back from the insurer", -cents)
  link_and_agree(edit ledger, refund, braces)
  enter(edit ledger, :right, "2026-11-20", "Ski weekend", cents, mark: :questioned)
  enter(edit ledger, :left, "2026-11-20", "Ski weekend", cents)
  enter(edit ledger, :left, "2026-12-20", "Laptop", cents, mark: :withdrawn)
  ledger
}

fn expect_statement_fits(tab: BrowserTab) {
  expect_inside(tab, ".working dd", ".working")
  for frames in ["td.numeric", ".data-table", ".statement"] {
    expect_inside(tab, "td .amount", frames)
  }

  expect not tab.overflows_horizontally(css("html"))
}

test "an agreed row's amount, buttons and menu are inside its card at 320 px" {
  set_time_limit(120s)
  (currency, cents) = each(("USD", 124_050), ("NOK", 2_450_000))
  var ledger = equal_shares()
  ledger.currency = currency
  enter(edit ledger, :left, "2026-10-09", "Braces", cents, mark: :agreed)
  tab = open_saved(ledger)
  tab.resize(320, 700)
  expect tab.count(css(".slip button")) == 3
  expect_inside(tab, ".slip .amount, .slip button", ".slip")
  expect not tab.overflows_horizontally(css("html"))
}

test "every amount is whole and inside its card or column, at any width from 320 px" {
  set_time_limit(120s)
  tab = open_saved(
    each(
      full_lists("USD", 124_050, true),
      full_lists("NOK", 2_450_000, false),
      full_lists("NOK", max_cents, true),
    )
  )

  for width in widths {
    tab.resize(width, 900)
    expect_inside(tab, ".slip .amount, .slip button", ".slip")
    expect_inside(tab, ".shares b", ".shares")
    expect_inside(tab, ".mention .amount", ".mention")
    expect_inside(tab, ".list-head .amount", ".list-head")
    expect_inside(tab, ".lists .amount", ".lists")
    expect not tab.overflows_horizontally(css("html"))
  }

  tab.click("Statement")
  for width in widths {
    tab.resize(width, 900)
    expect_statement_fits(tab)
  }

  tab.set_printing(true)
  for width in [320, 608, 609, 720, 1000] {
    tab.resize(width, 900)
    expect_statement_fits(tab)
  }
}

test "the largest amount is whole and inside its line in the preview of a paste" {
  set_time_limit(120s)
  tab = open_saved(full_lists("NOK", 100, false))
  tab.resize(320, 700)
  preview_list(tab, "Ann", "Oct 3, Boots returned, -9999999.99")
  expect_inside(tab, ".preview .amount", ".preview small")
}
