import ./agreement { Cap }
import ./dates { day }
import ./expenses { Mark }
import ./fixtures { amend, ann_and_bo, autumn, enter, health, link_and_agree }
import ./random_edits { Draw, Edit, Id, edited, with_links }

fn entries_of(ledger: Ledger) -> List<Entry> { entries(ledger, matching.suggestions(ledger)) }

fn concerns(ledger: Ledger) -> List<Text> {
  entries_of(ledger).map(entry => entry.concerns.map(it => it.name).join(" "))
}

test "each item has one row, in order of date" (draws: [Draw; 6], edits: List<Edit>) {
  ledger = edited(draws, edits)
  expect entries(ledger, []).map(it => it.item)
    == ledger.items().sorted_by(it => ("{it.day}", it.kind == :refund, it.id))
}

test "installments that pass the threshold together need consent" {
  var ledger = ann_and_bo()
  amend(edit ledger, it => it.consent_over = 15_000)
  first = enter(edit ledger, :left, "2026-10-01", "Braces 1/2", 10_000)
  second = enter(edit ledger, :left, "2026-11-01", "Braces 2/2", 10_000)
  expect concerns(ledger) == ["may_be_installment", "may_be_installment"]
  ledger.link(second, first)
  expect concerns(ledger) == ["no_consent", "no_consent"]
  ledger.set_consent(second, true)
  expect concerns(ledger) == ["", ""]
}

test "a refund that can't be shared in full says why" {
  var ledger = ann_and_bo()
  cost = enter(edit ledger, :left, "2026-10-01", "Glasses", 10_000)
  refund = enter(edit ledger, :right, "2026-10-05", "Insurer", -4000, mark: :agreed)
  expect concerns(ledger) == ["", "no_cost"]
  link_and_agree(edit ledger, refund, cost)
  expect concerns(ledger) == ["", "waits_for_cost"]
  ledger.mark(cost, :withdrawn)
  expect concerns(ledger) == ["", "over_refunded"]
  ledger.mark(cost, :agreed)
  expect concerns(ledger) == ["", ""]
  expect entries_of(ledger).map(it => (it.shares.left, it.shares.right, it.effect))
    == [(6000, 4000, 4000), (-2400, -1600, 2400)]
}

test "only this quarter's unreviewed items with no concern are plain" {
  var ledger = ann_and_bo()
  enter(edit ledger, :left, "2026-09-30", "Drops", 100)
  enter(edit ledger, :left, "2026-10-01", "Cream", 200, mark: :questioned)
  enter(edit ledger, :left, "2026-10-02", "Dentist", 300)
  enter(edit ledger, :right, "2026-10-02", "Dentist", 300)
  plain = enter(edit ledger, :right, "2026-10-03", "Vitamins", 400)
  expect plain_items(entries_of(ledger), autumn) == [plain]
}

test "a thread shows an expense's earlier items, but not its later ones" {
  var ledger = ann_and_bo()
  first = enter(edit ledger, :left, "2026-09-01", "a", 100)
  for (date, title) in [("2026-11-01", "b"), ("2027-01-01", "c")] {
    part = enter(edit ledger, :left, date, title, 100)
    ledger.link(part, first)
  }

  enter(edit ledger, :left, "2026-10-01", "d", 100)
  enter(edit ledger, :left, "2026-09-02", "e", 100)
  shown = threads(entries_of(ledger), autumn)
  expect shown.map(it => it.entries.map(entry => entry.item.title).join("")) == ["d", "ab"]
}

test "an open refund is shown as if the open cost before it were agreed" {
  var ledger = ann_and_bo()
  cost = enter(edit ledger, :left, "2026-10-01", "Glasses", 10_000)
  refund = enter(edit ledger, :right, "2026-10-05", "Insurer", -4000)
  ledger.link(refund, cost)
  ledger.mark(cost, each(Mark.unreviewed, Mark.questioned))
  ledger.mark(refund, each(Mark.unreviewed, Mark.questioned))
  expect concerns(ledger) == ["", ""]
  expect entries_of(ledger)[1].shares == Pair { left: -2400, right: -1600 }
}

test "an item that's questioned after the plain ones were picked isn't agreed with them" {
  var ledger = ann_and_bo()
  cream = enter(edit ledger, :left, "2026-10-01", "Cream", 200)
  enter(edit ledger, :right, "2026-10-03", "Vitamins", 400)
  picked = plain_items(entries_of(ledger), autumn)
  ledger.mark(cream, :questioned)
  enter(edit ledger, :right, "2026-10-04", "Drops", 100)
  ledger.agree_unreviewed(picked)
  expect picked.has(cream)
  expect ledger.items().map(item => item.mark) == [:questioned, :agreed, :unreviewed]
}

test "a full refund waits for its cost, and isn't taken to be too large" {
  var ledger = ann_and_bo()
  cost = enter(edit ledger, :left, "2026-10-01", "Glasses", 10_000, mark: :questioned)
  refund = enter(edit ledger, :left, "2026-10-05", "Shop", -10_000)
  link_and_agree(edit ledger, refund, cost)
  expect concerns(ledger) == ["", "waits_for_cost"]
}

test "a refund that's dated before its cost is shown with it, and both are flagged" {
  var ledger = ann_and_bo()
  cost = enter(edit ledger, :left, "2027-01-05", "Glasses", 10_000, mark: :agreed)
  refund = enter(edit ledger, :left, "2026-12-20", "Insurer", -4000)
  link_and_agree(edit ledger, refund, cost)
  expect concerns(ledger) == ["over_refunded", "after_refund"]
  expect entries_of(ledger).map(it => (it.shares.left, it.shares.right)) == [(0, 0), (3600, 2400)]
  expect threads(entries_of(ledger), autumn).map(it => it.entries.size) == [2]
}

test "an agreed payment isn't flagged for what may be a later installment of it" {
  var ledger = ann_and_bo()
  enter(edit ledger, :left, "2026-10-01", "Braces 1/2", 10_000, mark: :agreed)
  enter(edit ledger, :left, "2026-11-01", "Braces 2/2", 10_000)
  expect concerns(ledger) == ["", "may_be_installment"]
}

test "a row says that its shares are before a cap if either parent has one that year" (
  left: Cap?,
  right: Cap?,
) {
  var ledger = ann_and_bo()
  amend(edit ledger, it => it.caps = Pair { left, right })
  enter(edit ledger, :left, "2026-10-01", "Glasses", 10_000)
  limits = [left, right].filter_map(cap => cap).map(cap => {
    if cap.changes.last_where(it => it.since <= 2026) is some(change) {
      change.limit
    } else {
      cap.limit
    }
  })

  expect entries_of(ledger)[0].has_cap == limits.any(limit => limit is not none)
}

// Only health has caps, and a change of shares.
test "an item's terms are in doubt just when a doubted payment gives it others than its date" (
  draws: [Draw; 6],
  links: [(Id, Id); 4],
  edits: List<Edit>,
  doubted: Id,
  is_withdrawn: Bool,
) {
  last = if is_withdrawn { Edit.withdraw(doubted) } else { Edit.question(doubted) }
  ledger = with_links(draws, links, [], edits + [last])
  for entry in entries(ledger, []) {
    expense = ledger.expense_of(entry.item.id) else panic("the item has gone")
    (first, item) = (expense.items[0], entry.item)
    are_dates_apart = first.day.year != item.day.year
      or (first.day < day("2026-10-01")) != (item.day < day("2026-10-01"))
    is_in_doubt = first.kind == :payment and first.mark is not :agreed | :unreviewed
    may_count = item.mark is not :withdrawn | :second_listing_of(_)
    expect entry.has_terms_in_doubt()
      == (expense.category == health and are_dates_apart and is_in_doubt and may_count)
  }
}

test "swapping sides changes no share or suggestion" (draws: [Draw; 6], edits: List<Edit>) {
  ledger = edited(draws, edits)
  swapped = ledger.swapped()
  expect swapped.swapped() == ledger
  before = entries(ledger, matching.suggestions(ledger))
  after = entries(swapped, matching.suggestions(swapped))
  expect before.map(it => (it.shares, it.effect, it.concerns))
    == after.map(it => (it.shares.swapped(), -it.effect, it.concerns))
}
