import ./agreement { Category }
import ./fixtures {
  ann_and_bo, categories_of, category_of, enter, health, school, titles_by_expense,
}
import ./ledger { Ledger, unsaved }
import ./random_edits { Draw, Edit, Id, edited, is_second_listing_in }

// A surgery in Health, whose refund is a second listing of a check in School.
fn surgery_and_check() -> (Ledger, [Int; 3]) {
  var ledger = ann_and_bo()
  surgery = enter(edit ledger, :left, "2026-10-05", "surgery", 2000, mark: :agreed)
  refund = enter(edit ledger, :left, "2026-11-02", "refund", -100)
  check = enter(edit ledger, :right, "2026-12-10", "check", -100, category: school)
  ledger.link(refund, surgery)
  ledger.pair(refund, check)
  (ledger, [surgery, refund, check])
}

test "a second listing whose own category has been removed keeps the pair's" {
  var ledger = ann_and_bo()
  counted = enter(edit ledger, :left, "2026-10-01", "a", 1000)
  second = enter(edit ledger, :right, "2026-10-01", "b", 1000, category: school)
  ledger.pair(second, counted)
  ledger.remove_category(school)
  ledger.unlink(second)
  expect titles_by_expense(ledger) == "a b"
    and ledger.expenses.map(it => it.category) == [health, health]
}

test "a counted listing keeps its cost's category if its own has been removed" {
  (paired, [surgery, refund, check]) = surgery_and_check()
  var ledger = copy paired
  ledger.remove_category(school)
  ledger.unlink(refund)
  expect categories_of(ledger, [surgery, check]) == [health, health]
}

test "a category that's chosen while a pair stands stays with the earliest payment" {
  (paired, [surgery, refund, check]) = surgery_and_check()
  var ledger = copy paired
  travel = ledger.save_category(Category { id: unsaved, name: "Travel" })
  ledger.correct(paired.items()[0], travel)
  ledger.unlink(refund)
  expect categories_of(ledger, [surgery, refund, check]) == [travel, travel, school]
}

test "a cost keeps its category if the counted listing is unlinked, and that gets its own back" {
  (paired, [surgery, refund, check]) = surgery_and_check()
  var ledger = copy paired
  ledger.unlink(check)
  ledger.unlink(refund)
  expect categories_of(ledger, [surgery, refund, check]) == [health, health, school]
  expect ledger.item(surgery)?.mark == :agreed
}

test "a cost keeps its category if one of three listings is deleted, and another taken apart" {
  (paired, [surgery, refund, check]) = surgery_and_check()
  var ledger = copy paired
  third = enter(edit ledger, :right, "2026-12-11", "third", -100, category: school)
  ledger.pair(third, check)
  ledger.remove(each(refund, check))
  ledger.unlink(third)
  expect categories_of(ledger, [surgery, third]) == [health, school]
}

test "a second listing that has replaced a deleted one stays there when a third is taken apart" {
  var ledger = ann_and_bo()
  a = enter(edit ledger, :left, "2026-10-01", "a", 1000)
  b = enter(edit ledger, :right, "2026-10-01", "b", 1000, category: school)
  c = enter(edit ledger, :right, "2026-10-01", "c", 1000, category: school)
  for id in each([b, c], [c, b]) { ledger.pair(id, a) }
  ledger.remove(a)
  ledger.unlink(c)
  expect categories_of(ledger, [b, c]) == [health, school]
}

test "costs whose refunds are paired follow their earliest payment, whichever pairs are left" (
  payments: [Draw; 3],
  refunds: [Draw; 3],
  pairs: [(Id, Id, u8); 6],
) {
  draws = payments.map(it => Draw { ..it, kind: :payment })
    + refunds.map(it => Draw { ..it, kind: :refund })
  before = edited(draws, [Edit.link(6, 3), Edit.link(7, 4), Edit.link(8, 5)])
  var ledger = copy before
  for (id, counted, _) in pairs { ledger.pair(6 + id % 3, 6 + counted % 3) }
  for (id, _, _) in pairs.sorted_by(pair => pair.2) {
    if is_second_listing_in(ledger, 6 + id % 3) { ledger.unlink(6 + id % 3) }
    for expense in ledger.expenses {
      expect expense.category == category_of(before, expense.original().id)
    }
  }
}

test "a second listing gets its category back, whichever others have been deleted or taken apart" (
  draws: [Draw; 6],
  pairs: [(Id, Id); 5],
  gone: [Id; 2],
  order: [Id; 6],
) {
  var ledger = edited(
    draws,
    pairs.map(((id, counted)) => Edit.pair(id, counted)) + gone.map(id => Edit.remove(id)),
  )
  for id in order {
    if ledger.item(id)?.before_pairing?.origin is not some(:own_cost(_, _)) { continue }
    ledger.unlink(id)
    expect category_of(ledger, id) == draws[id - 3].category
  }
}
