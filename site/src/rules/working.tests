import ./agreement { Cap }
import ./dates { day }
import ./fixtures { amend, ann_and_bo, autumn, enter, link_and_agree, pay }
import ./random_edits { Draw, Edit, edited, some_dates }

test "the steps show what was brought forward, shared, refunded, capped and paid" {
  var ledger = ann_and_bo()
  amend(edit ledger, it => it.caps.right = Cap { limit: 10_000, used: 1000, used_in: 2026 })
  enter(edit ledger, :left, "2026-09-01", "Dentist", 10_000, mark: :agreed)
  glasses = enter(edit ledger, :left, "2026-10-01", "Glasses", 20_000, mark: :agreed)
  refund = enter(edit ledger, :right, "2026-10-09", "Insurer", -5000)
  link_and_agree(edit ledger, refund, glasses)
  enter(edit ledger, :right, "2026-10-10", "Drops", 1000, mark: :agreed)
  enter(edit ledger, :left, "2026-10-11", "Massage", 9900, mark: :questioned)
  pay(edit ledger, :right, 2500)

  expect steps(ledger, review.entries(ledger, []), autumn) == [
    Step { source: :brought_forward, amount: 4000 },
    Step { source: :costs(:left), amount: 8000 },
    Step { source: :over_cap(:right), amount: -1000 },
    Step { source: :costs(:right), amount: -600 },
    Step { source: :refunds(:right), amount: 3000 },
    Step { source: :transfers(:right), amount: -2500 },
  ]
  expect cap_uses(ledger, autumn)
    == [CapUse { category: "Health", side: :right, limit: 10_000, used: 10_000, over: 1000 }]
}

// Bo's 40% of the glasses is $80, which the cap cuts to $50. After the refund it's $40.
test "a refund that frees a cap takes back an earlier quarter's adjustment" {
  var ledger = ann_and_bo()
  amend(edit ledger, it => it.caps.right = Cap { limit: 5000 })
  glasses = enter(edit ledger, :left, "2026-09-01", "Glasses", 20_000, mark: :agreed)
  refund = enter(edit ledger, :left, "2026-10-09", "Insurer", -10_000)
  link_and_agree(edit ledger, refund, glasses)

  expect steps(ledger, review.entries(ledger, []), autumn) == [
    Step { source: :brought_forward, amount: 5000 },
    Step { source: :refunds(:left), amount: -4000 },
    Step { source: :over_cap(:right), amount: 3000 },
  ]
  expect settlement.standing(ledger, autumn).agreed == 4000
}

test "the steps always add up to the agreed amount" (draws: [Draw; 6], edits: List<Edit>) {
  ledger = edited(draws, edits)
  for quarter in [autumn] + some_dates.map(date => Quarter.containing(day(date))) {
    total = steps(ledger, review.entries(ledger, []), quarter).sum(step => step.amount)
    expect total == settlement.standing(ledger, quarter).agreed
  }
}

test "a cap's use leaves out the year's later quarters" {
  var ledger = ann_and_bo()
  amend(edit ledger, it => it.caps.right = Cap { limit: 5000 })
  enter(edit ledger, :left, "2026-09-30", "Dentist", 10_000, mark: :agreed)
  enter(edit ledger, :left, "2026-10-01", "Glasses", 20_000, mark: :agreed)
  expect cap_uses(ledger, Quarter { year: 2026, number: 3 }).map(it => (it.used, it.over))
    == [(4000, 0)]
}
