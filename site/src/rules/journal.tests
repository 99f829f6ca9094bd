import ./agreement { Cap }
import ./dates { Quarter, day }
import ./fixtures { amend, ann_and_bo, autumn, enter, pay }
import ./ledger { Ledger }
import ./random_edits { Draw, Edit, apply, edited, some_dates }
import ./review
import ./settlement { standing }
import ./working

fn postings_of(ledger: Ledger, through: Quarter) -> List<Posting> {
  working.postings(ledger, review.entries(ledger, []), through)
}

test "each item, payment and cap that has moved has one difference" {
  var ledger = ann_and_bo()
  amend(edit ledger, it => it.caps.right = Cap { limit: 10_000 })
  enter(edit ledger, :left, "2026-10-01", "Dentist", 10_000, mark: :agreed)
  glasses = enter(edit ledger, :left, "2026-10-02", "Glasses", 20_000, mark: :agreed)
  before = postings_of(ledger, autumn)

  ledger.remove(glasses)
  enter(edit ledger, :left, "2026-10-03", "Massage", 9900, mark: :questioned)
  enter(edit ledger, :left, "2027-01-01", "Next quarter's", 900, mark: :agreed)
  pay(edit ledger, :right, 2500)
  moved = differences(before, postings_of(ledger, autumn)).filter(it => it.amount != 0)
  expect moved.map(it => (it.subject.key(), it.is_gone, it.amount)) == [
    (Key.item(glasses), true, -8000),
    (Key.caps(:right), false, 2000),
    (Key.transfer(ledger.transfers[0].id), false, -2500),
  ]
}

test "the differences add up to how far the agreed amount has moved" (
  draws: [Draw; 6],
  earlier: List<Edit>,
  later: List<Edit>,
) {
  before = edited(draws, earlier)
  var after = copy before
  for change in later { apply(edit after, change) }
  for quarter in some_dates.map(date => Quarter.containing(day(date))) {
    moved = differences(postings_of(before, quarter), postings_of(after, quarter))
    expect moved.sum(it => it.amount)
      == standing(after, quarter).agreed - standing(before, quarter).agreed
  }
}
