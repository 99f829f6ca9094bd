import json
import ./dates { day }
import ./fixtures { ann_and_bo, autumn, close, enter, summer }
import ./random_edits { Move, Draw, edited, make, some_quarters }
import ./saved
import ./settlement { standing }

test "closing a quarter closes each earlier one as it stands, and only the latest reopens" {
  var ledger = ann_and_bo()
  enter(edit ledger, :left, "2026-08-03", "Camp", 50_000, mark: :agreed)
  enter(edit ledger, :left, "2026-10-06", "Dentist", 25_000, mark: :agreed)
  close(edit ledger, autumn)
  quarters = [dates.first_quarter, summer, autumn]
  expect quarters.map(it => ledger.closed.amount(it)) == [0, 20_000, 30_000]
  expect quarters.all(it => ledger.closed.closing_of(it)?.closed_on == day("2027-01-08"))
  expect ledger.closed.closings.size == 3

  ledger.reopen(summer)
  expect ledger.closed.through == autumn
  ledger.reopen(autumn)
  expect ledger.closed.through == summer and ledger.closed.closing_of(autumn) is none
}

test "a quarter that hasn't begun can't be closed" {
  var ledger = ann_and_bo()
  close(edit ledger, Quarter { year: 2027, number: 2 })
  expect ledger == ann_and_bo()
  close(edit ledger, Quarter { year: 2027, number: 1 })
  expect ledger.closed.through == Quarter { year: 2027, number: 1 }
}

test "reopening every quarter leaves the lists as they were" {
  var ledger = ann_and_bo()
  close(edit ledger, autumn)
  while ledger.closed.through is some(latest) { ledger.reopen(latest) }
  expect ledger == ann_and_bo()
}

test "a closed quarter keeps its statement and its amount until it's reopened" (
  draws: [Draw; 6],
  moves: List<Move>,
) {
  var ledger = edited(draws, [])
  for move in moves {
    before = copy ledger
    make(edit ledger, move)
    sign = if move == :swap { -1 } else { 1 }
    for quarter in some_quarters {
      if move is :close(_) | :reopen {
        expect standing(ledger, quarter) == standing(before, quarter)
      }

      if not ledger.closed.has(quarter) {
        expect not before.closed.has(quarter)
          or (move == :reopen and before.closed.through == quarter)
      } else if before.closed.has(quarter) {
        expect ledger.closed.sheet_of(quarter) == before.closed.sheet_of(quarter)
        expect ledger.closed.amount(quarter) == sign * before.closed.amount(quarter)
      } else {
        expect ledger.closed.sheet_of(quarter) == fixtures.sheet_of(before, quarter)
        expect ledger.closed.amount(quarter) == standing(before, quarter).agreed
      }
    }
  }

  expect saved.read(json.encode(ledger)) == ledger
}
