import test_tabs { css }
import ../rules/fixtures { ann_and_bo, enter }
import ../visits { open_range, open_saved }

with test_tabs

// The two dates of a bill that's agreed on both lists, and whether Oct–Dec's figure hangs on it.
table Twice | first: Str   | second: Str  | is_in_doubt: Bool {
  earlier   | "2026-09-10" | "2026-09-11" | true
  shown     | "2026-10-10" | "2026-10-11" | true
  across    | "2026-12-31" | "2027-01-01" | true
  later     | "2027-01-10" | "2027-01-11" | false
}

table Refund | date: Str    | is_in_doubt: Bool {
  earlier    | "2026-09-20" | true
  withdrawn  | "2026-11-20" | false
  later      | "2027-01-20" | false
}

test "every form of the figure says what's waiting, up to the quarter on show" {
  set_time_limit(120s)
  (twice, refund, has_open_item) = (each(Twice.all), each(Refund.all), each(true, false))
  var ledger = ann_and_bo()
  enter(edit ledger, :left, twice.first, "Dentist", 18_500, mark: :agreed)
  enter(edit ledger, :right, twice.second, "Dentist", 18_500, mark: :agreed)
  aetna = enter(edit ledger, :left, refund.date, "Aetna", -8000)
  if refund == :withdrawn { ledger.mark(aetna, :withdrawn) }
  enter(
    edit ledger,
    :left,
    "2026-11-01",
    "Shoes",
    5000,
    mark: if has_open_item { :unreviewed } else { :agreed },
  )
  enter(edit ledger, :left, "2027-02-01", "Skates", 7000)

  tab = open_saved(ledger)
  tab.click("Previous quarter")
  expect tab.count(css(".suggestion")) == if twice.is_in_doubt { 1 } else { 0 }
  on_lists = tab.texts(css(".balance"))[0]
  tab.click("Statement")
  tab.click("Copy as text")
  copied = tab.copied() else panic("nothing was copied")
  for text in [on_lists, tab.texts(css(".statement .balance"))[0], copied] {
    expect text.contains("1 question is unanswered") == twice.is_in_doubt
    expect text.contains("1 refund") == refund.is_in_doubt
  }

  is_settled = not (twice.is_in_doubt or refund.is_in_doubt or has_open_item)
  expect (open_range(tab) == "Nothing to discuss") == is_settled
}
