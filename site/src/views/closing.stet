// Closing the quarter that's shown, and reopening it.
import icons { Icon }
import widgets/dialog
import widgets/toasts
import ../books
import ../phrases
import ../report
import ../rules/ledger { Ledger }

action close_quarter() {
  skip if running

  (seen, quarter) = (copy books.current, books.quarter)
  summary = report.summary_of(books.outlook)
  open: Text = if summary.open_items == 0 {
    "no items are"
  } else {
    summary.open_items.with_noun("item is", "items are")
  }

  waiting = phrases.waiting(summary).map(it => " {it}.") else ""
  detail = "{summary.agreed}, and {open} open.{waiting} This closes all earlier quarters too, and keeps each statement as it is now. Anything that's unpaid, open or waiting carries forward."
  if not await dialog.confirm(
    "Close {quarter.label()}?",
    detail: detail,
    accept: "Close the quarter",
  ) {
    return
  }

  var closed = copy books.current
  closed.close(quarter, books.today(), it => report.sheet_of(books.outlook_to(it)))
  save_over(seen, closed)
}

action reopen_quarter() {
  skip if running

  (seen, quarter) = (copy books.current, books.quarter)
  detail = "The statement that was kept will be discarded, and this quarter's will follow the lists again. What's owed today won't change."
  if not await dialog.confirm(
    "Reopen {quarter.label()}?",
    detail: detail,
    accept: "Reopen the quarter",
    is_destructive: true,
  ) {
    return
  }

  var reopened = copy books.current
  reopened.reopen(quarter)
  save_over(seen, reopened)
}

// The answer was about the lists as they were `seen`, which another tab may have changed since.
fn save_over(seen: Ledger, changed: Ledger) {
  books.change(stored => if stored == seen { stored = changed })
  if books.current != changed {
    toasts.show(
      "The lists changed meanwhile, so nothing was done. Look them over, and try again.",
      kind: :error,
    )
  }
}

pub view ClosingButton() {
  var today = books.today()

  if books.current.closed.can_close(books.quarter, @today) {
    <button on.click={close_quarter()}><Icon name={icons.lock}/>"Close this quarter"</button>
  } else if books.current.closed.through == books.quarter {
    <button on.click={reopen_quarter()}><Icon name={icons.lock_open}/>"Reopen this quarter"</button>
  }
}
