// Where amounts are drawn, in Chromium.
import test_tabs { BrowserTab, css }
import ../rules/fixtures { enter }
import ../visits { equal_shares, open_saved }

with test_tabs

// Each part is on one line, and inside one of the frames.
fn expect_inside(tab: BrowserTab, parts: Str, frames: Str) {
  boxes = tab.bounding_boxes(css(parts))
  around = tab.bounding_boxes(css(frames))
  expect not boxes.is_empty()
  for box in boxes {
    expect box.height < 34.0
    expect around.any(frame => {
      frame.overlaps(box)
        and frame.x - 0.5 <= box.x
        and box.x + box.width <= frame.x + frame.width + 0.5
    })
  }
}

test "an agreed row's amount, buttons and menu are inside its card at 320 px" {
  set_time_limit(120s)
  (currency, cents) = each(("USD", 124_050), ("NOK", 2_450_000))
  var ledger = equal_shares()
  ledger.currency = currency
  enter(edit ledger, :left, "2026-10-09", "Braces", cents, mark: :agreed)
  tab = open_saved(ledger)
  tab.resize(320, 700)
  expect tab.count(css(".slip button")) == 3
  expect_inside(tab, ".slip .amount, .slip button", ".slip")
  expect not tab.overflows_horizontally(css("html"))
}
