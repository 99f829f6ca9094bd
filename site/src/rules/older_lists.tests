// Lists that earlier versions of the page saved.
import json
import ./fixtures { categories_of, enter, health, school, titles_by_expense }
import ./ledger { Ledger }
import ./matching { Payment, spotted, with_payments }
import ./saved
import ./starting

const travel = 5

test "a file from before second listings remembered their questions still opens" {
  older = json.encode(starting.example()).replace(`,"was_questioned":false`, "")
  expect not older.contains("was_questioned") and saved.read(older) == starting.example()
}

test "a file from before a cap could change still opens" {
  older = json.encode(starting.example()).replace(`,"changes":[]}`, "}")
  expect older.contains(`{"limit":40000,"used":22000,"used_in":2026}`)
  expect saved.read(older) == starting.example()
}

test "a file from before quarters could be closed opens with nothing closed" {
  older = json.encode(starting.example()).replace(`,"closed":{"closings":[]}`, "")
  expect not older.contains("closings") and saved.read(older) == starting.example()
  expect starting.example().closed.through is none
}

test "a pair that was saved before origins were recorded gets back only its category" {
  older = json.decode<Ledger>("""
    \{"names": \{"left": "Ann", "right": "Bo"}, "next_id": 6,
     "categories": [\{"id": 1, "name": "Health"}, \{"id": 2, "name": "School"}],
     "expenses": [\{"category": 1, "has_consent": true, "items": [
       \{"id": 3, "side": "left", "day": "2026-10-01", "title": "a", "amount": 1000},
       \{"id": 5, "side": "right", "day": "2026-11-01", "title": "b's", "amount": 100, "kind": "refund"},
       \{"id": 4, "side": "right", "day": "2026-10-01", "title": "b", "amount": 1000,
        "mark": \{"copy_of": 3}, "former_category": 2}]}]}
    """)
  var ledger = copy older
  ledger.unlink(4)
  expect saved.is_sound(older) and titles_by_expense(ledger) == "a+b's b"
  expect ledger.expenses.map(it => (it.category, it.consent.is_noted))
    == [(health, true), (school, false)]
}

test "a pair that an earlier version saved can be paired again, and each gets its category back" {
  var ledger = json.decode<Ledger>("""
    \{"names": \{"left": "Ann", "right": "Bo"}, "next_id": 6,
     "categories": [\{"id": 1, "name": "Health"}, \{"id": 2, "name": "School"}, \{"id": 5, "name": "Travel"}],
     "expenses": [\{"category": 1, "items": [
       \{"id": 3, "side": "left", "day": "2026-10-01", "title": "a", "amount": 1000},
       \{"id": 4, "side": "right", "day": "2026-10-01", "title": "b", "amount": 1000,
        "mark": \{"copy_of": 3}, "former_category": 2,
        "origin": \{"own_cost": [[4], \{}]}}]}]}
    """)
  (a, b) = (3, 4)
  deposit = enter(edit ledger, :left, "2026-09-01", "deposit", 500, category: travel)
  rest = enter(edit ledger, :left, "2026-10-02", "rest", 1000)
  ledger.link(rest, deposit)
  ledger.pair(rest, a)
  expect categories_of(ledger, [a]) == [travel]
  for id in each([b, rest], [rest, b]) { ledger.unlink(id) }
  expect categories_of(ledger, [a, b, deposit, rest]) == [health, school, travel, travel]
}

test "an answer that an earlier version saved still ends both questions" {
  text = json.encode(with_payments([0, 1].map(title => Payment { side: :left, title, day: 1 }), 0))
  older = text.replace(`"unrelated":[],"separate_bills":[]`, `"unrelated":[[3,4]]`)
  expect spotted(json.decode<Ledger>(text)).size == 1
  expect spotted(json.decode<Ledger>(older)).is_empty()
}

test "identical entries are asked about again if an earlier version saved some answer about them" {
  text = json.encode(with_payments(List.filled(2, Payment { side: :left, title: 2, day: 1 }), 0))
  answers = each(`"unrelated":[[3,4]]`, `"separate_bills":[[3,4]]`)
  older = text.replace(`"unrelated":[],"separate_bills":[],"two_bills":[]`, answers)
  expect older != text and spotted(json.decode<Ledger>(older)) == ["Camp: same_bill of Camp"]
}
