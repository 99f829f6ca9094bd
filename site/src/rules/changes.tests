import ./agreement { Cap }
import ./dates { Quarter, day }
import ./fixtures { amend, ann_and_bo, autumn, close, enter, link_and_agree, pay }
import ./ledger { Ledger }
import ./random_edits { DateIndex, Draw, Edit, Move, edited, make, some_quarters }
import ./review
import ./settlement { standing }
import ./working { Working }

fn first_open_working(ledger: Ledger) -> Working {
  quarter = ledger.closed.first_open() else panic("every quarter is closed")
  working.working_for(ledger, review.entries(ledger, []), quarter)
}

fn listed(ledger: Ledger) -> List<Text> {
  first_open_working(ledger).changes.map(change => match change.event {
    :recorded(transfer) => "{transfer.id} recorded {change.amount}"
    :removed(transfer) => "{transfer.id} removed {change.amount}"
    :item(item, cause) => "{item.title} {item.day} {cause.label} {change.amount}"
    :caps(side) => "{ledger.names.on(side)}'s caps {change.amount}"
  })
}

fn redate(edit ledger: Ledger, id: Int, date: Str) {
  draft = ledger.draft_of(id) else panic("the item has gone")
  ledger.correct(Item { ..draft.item, day: day(date) }, draft.category)
  ledger.mark(id, :agreed)
}

// From here to `expected` is a plain model, which compares whole copies of the lists.

fn part_of(ledger: Ledger, id: Int, through: Quarter) -> Int {
  entry = review.entries(ledger, []).first_where(it => it.item.id == id) else return 0
  if entry.item.mark == :agreed and entry.item.quarter() <= through { entry.effect } else { 0 }
}

// What a parent's caps take off is what the balance would move by without them.
fn taken_off(ledger: Ledger, side: Side, through: Quarter) -> Int {
  var uncapped = copy ledger
  amend(edit uncapped, it => if side == :left { it.caps.left = none } else { it.caps.right = none })
  standing(ledger, through).agreed - standing(uncapped, through).agreed
}

fn what_happened(before: Item?, after: Item?, through: Quarter) -> Str {
  now = after else return "deleted"
  if now.mark != :agreed { return "no longer agreed" }
  was = before else return "added"
  if was.quarter() <= through and was.mark != :agreed { return "agreed" }
  is_same = (was.amount, was.day, was.kind, was.side) == (now.amount, now.day, now.kind, now.side)
  if is_same { "shares changed" } else { "corrected" }
}

fn expected(was: Ledger, now: Ledger, through: Quarter) -> List<Text> {
  var lines = List<Text>()
  for id in 1..now.next_id {
    item = (now.item(id) else was.item(id)) else continue
    moved = part_of(now, id, through) - part_of(was, id, through)
    cause = what_happened(was.item(id), now.item(id), through)
    if moved != 0 { lines.push("{item.title} {item.day} {cause} {moved}") }
  }

  for side in Side.all {
    moved = taken_off(now, side, through) - taken_off(was, side, through)
    if moved != 0 { lines.push("{now.names.on(side)}'s caps {moved}") }
  }

  for transfer in (was.transfers + now.transfers).filter(it => it.quarter <= through) {
    amount = if transfer.payer == :left { Int(transfer.amount) } else { -transfer.amount }
    if not was.transfers.has(transfer) { lines.push("{transfer.id} recorded {amount}") }
    if not now.transfers.has(transfer) { lines.push("{transfer.id} removed {-amount}") }
  }

  lines
}

test "an item whose date moves into or out of the closed quarters was corrected" {
  var ledger = ann_and_bo()
  early = enter(edit ledger, :left, "2026-12-30", "Dentist", 10_000, mark: :agreed)
  late = enter(edit ledger, :left, "2027-01-02", "Drops", 1000, mark: :agreed)
  close(edit ledger, autumn)
  redate(edit ledger, early, "2027-01-03")
  redate(edit ledger, late, "2026-12-31")
  expect listed(ledger) == ["Drops 2026-12-31 corrected 400", "Dentist 2027-01-03 corrected -4000"]
}

test "a refund's shares change when its cost is questioned" {
  var ledger = ann_and_bo()
  glasses = enter(edit ledger, :left, "2026-10-01", "Glasses", 20_000, mark: :agreed)
  refund = enter(edit ledger, :left, "2026-10-09", "Insurer", -5000)
  link_and_agree(edit ledger, refund, glasses)
  close(edit ledger, autumn)
  ledger.mark(glasses, :questioned)
  expect listed(ledger)
    == ["Glasses 2026-10-01 no longer agreed -8000", "Insurer 2026-10-09 shares changed 2000"]
}

test "changes that cancel each other are both listed, but one that's taken back isn't" {
  var ledger = ann_and_bo()
  amend(edit ledger, it => it.caps.right = Cap { limit: 0 })
  close(edit ledger, autumn)
  enter(edit ledger, :left, "2026-10-01", "Glasses", 20_000, mark: :agreed)
  pay(edit ledger, :right, 500)
  ledger.transfers.clear()
  expect listed(ledger) == ["Glasses 2026-10-01 added 8000", "Bo's caps -8000"]
}

test "the changes are just those since the latest closing, and add up to what's owed today" (
  draws: [Draw; 6],
  edits: List<Edit>,
  first: DateIndex,
  rounds: [(Edit, Move); 8],
) {
  set_time_limit(120s)
  var ledger = edited(draws, edits)
  var copies = List<(Quarter, Ledger)>()
  for move in [Move.close(first)]
      + rounds.flat_map(((change, other)) => [Move.change(change), other]) {
    before = copy ledger
    make(edit ledger, move)
    if move == :swap {
      copies = copies.map(((since, kept)) => (since, kept.swapped()))
    }

    if move is :close(date) and not before.closed.has(some_quarters[date]) {
      copies.push((before.closed.first_open() else panic("every quarter is closed"), before))
    }

    through = ledger.closed.through else panic("nothing is closed")
    copies.retain(((since, _)) => since <= through)
    (_, was) = copies.last() else panic("no copy was kept")
    expect listed(ledger).sorted() == expected(was, ledger, through).sorted()

    shown = first_open_working(ledger)
    brought = standing(was, through).agreed + shown.changes.sum(it => it.amount)
    expect shown.as_closed == standing(was, through).agreed
    expect brought == standing(ledger, through).agreed
    expect brought + shown.steps.sum(it => it.amount)
      == standing(ledger, through.plus(1) else panic("every quarter is closed")).agreed
  }
}
