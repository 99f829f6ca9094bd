import ./agreement { Cap, CapChange, ShareChange }
import ./dates { day }
import ./fixtures { amend, ann_and_bo, autumn, enter, link_and_agree, school }
import ./transfers { Transfer }

fn agreed(ledger: Ledger) -> Int { standing(ledger, autumn).agreed }

test "nothing is owed on empty lists" {
  expect standing(ann_and_bo(), autumn) == Standing { agreed: 0, low: 0, high: 0 }
}

test "agreed items are set against each other, and open ones only widen the range" {
  var ledger = ann_and_bo()
  enter(edit ledger, :left, "2026-10-01", "Dentist", 10_000, mark: :agreed)
  enter(edit ledger, :right, "2026-10-02", "Books", 3000, mark: :agreed, category: school)
  enter(edit ledger, :left, "2026-10-03", "Glasses", 20_000, mark: :questioned)
  enter(edit ledger, :right, "2026-10-04", "Drops", 1000)
  enter(edit ledger, :right, "2026-10-05", "Candy", 700, mark: :withdrawn)
  enter(edit ledger, :left, "2027-01-01", "Next quarter's", 900, mark: :agreed)
  expect standing(ledger, autumn) == Standing { agreed: 2500, low: 1900, high: 10_500 }
}

test "a refund and an installment keep the original shares after those have changed" {
  var ledger = ann_and_bo()
  amend(edit ledger, it => it.changes.push(ShareChange {
    since: day("2026-10-01"),
    left_share: 1000,
  }))

  braces = enter(edit ledger, :left, "2026-09-30", "Braces", 10_000, mark: :agreed)
  second = enter(edit ledger, :left, "2026-10-30", "Braces", 10_000, mark: :agreed)
  link_and_agree(edit ledger, second, braces)
  expect agreed(ledger) == 8000

  // Bo is sent $50, of which Ann's 60% is hers.
  refund = enter(edit ledger, :right, "2026-11-01", "Insurer", -5000, mark: :agreed)
  link_and_agree(edit ledger, refund, braces)
  expect agreed(ledger) == 11_000
}

test "an agreed refund waits for the cost that's questioned" {
  var ledger = ann_and_bo()
  camp = enter(edit ledger, :left, "2026-10-01", "Camp", 10_000, mark: :questioned)
  refund = enter(edit ledger, :left, "2026-10-09", "Camp", -2500, mark: :agreed)
  link_and_agree(edit ledger, refund, camp)
  expect standing(ledger, autumn) == Standing { agreed: 0, low: 0, high: 3000 }
}

test "a cap limits each year by itself, and a refund frees it again" {
  var ledger = ann_and_bo()
  amend(edit ledger, it => it.caps.right = Cap { limit: 5000, used: 2000, used_in: 2026 })
  enter(edit ledger, :left, "2025-12-31", "Last year's", 20_000, mark: :agreed)
  expect agreed(ledger) == 5000
  glasses = enter(edit ledger, :left, "2026-01-01", "Glasses", 10_000, mark: :agreed)
  enter(edit ledger, :left, "2026-10-01", "Dentist", 5000, mark: :agreed)
  expect agreed(ledger) == 8000
  refund = enter(edit ledger, :left, "2026-10-02", "Glasses", -10_000, mark: :agreed)
  link_and_agree(edit ledger, refund, glasses)
  expect agreed(ledger) == 7000
}

test "a questioned item takes none of the cap from an agreed one" {
  var ledger = ann_and_bo()
  amend(edit ledger, it => it.caps.right = Cap { limit: 5000 })
  enter(edit ledger, :left, "2026-10-01", "Glasses", 90_000, mark: :questioned)
  enter(edit ledger, :left, "2026-10-02", "Dentist", 10_000, mark: :agreed)
  expect standing(ledger, autumn) == Standing { agreed: 4000, low: 4000, high: 5000 }
}

test "a payment counts from the quarter that it's for" {
  var ledger = ann_and_bo()
  enter(edit ledger, :left, "2026-09-01", "Dentist", 10_000, mark: :agreed)
  paid = Transfer { id: 0, payer: :right, amount: 4500, day: day("2027-01-08"), quarter: autumn }
  ledger.add_transfer(paid)
  expect standing(ledger, Quarter { year: 2026, number: 3 }).agreed == 4000
  expect agreed(ledger) == -500
}

test "a cost and its installments come under the figure for the year of its first payment" {
  (limit, owed) = each((some(80_000), 130_000), (none, 150_000))
  var ledger = ann_and_bo()
  amend(edit ledger, it => {
    it.left_share = 5000
    it.caps.right = Cap { limit: 50_000, changes: [CapChange { since: 2027, limit }] }
  })

  winter = Quarter { year: 2027, number: 1 }
  braces = enter(edit ledger, :left, "2026-11-02", "Braces", 200_000, mark: :agreed)
  enter(edit ledger, :left, "2027-01-05", "Surgery", 200_000, mark: :agreed)
  expect agreed(ledger) == 50_000 and standing(ledger, winter).agreed == owed
  further = enter(edit ledger, :left, "2027-01-06", "Braces", 40_000)
  link_and_agree(edit ledger, further, braces)
  expect standing(ledger, winter).agreed == owed
  expect standing(ledger.swapped(), winter).agreed == -owed
}
