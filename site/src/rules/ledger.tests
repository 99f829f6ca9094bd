import json
import ./dates { day }
import ./fixtures { ann_and_bo, enter, health, link_and_agree, school }
import ./matching
import ./saved

fn marks(ledger: Ledger) -> List<Mark> { ledger.items().map(item => item.mark) }

fn outline(ledger: Ledger) -> Text {
  ledger.expenses.map(expense => expense.items.map(item => item.title).join("+")).join(" ")
}

fn braces() -> Ledger {
  var ledger = ann_and_bo()
  refund = enter(edit ledger, :right, "2026-09-01", "refund", -500, mark: :agreed)
  second = enter(edit ledger, :left, "2026-11-01", "second", 1000, mark: :agreed)
  first = enter(edit ledger, :left, "2026-10-01", "first", 1000, mark: :agreed)
  link_and_agree(edit ledger, refund, second)
  ledger.link(first, refund)
  ledger
}

test "the earliest payment is the original, however the links were made" {
  expect outline(braces()) == "first+second+refund"
}

test "a corrected figure has to be agreed again, but a corrected title doesn't" {
  var ledger = braces()
  second = ledger.items()[1]
  ledger.correct(Item { ..second, title: "2nd" }, health)
  expect marks(ledger) == [:agreed, :agreed, :agreed]
  ledger.correct(Item { ..second, amount: 1001 }, health)
  expect marks(ledger) == [:agreed, :unreviewed, :agreed]
}

test "a correction that may change the shares reopens the whole expense" {
  var moved = braces(), redated = braces()
  first = moved.items()[0]
  moved.correct(first, school)
  redated.correct(Item { ..first, day: day("2025-10-01") }, health)
  expect (marks(moved) + marks(redated)).all(mark => mark == :unreviewed)
}

test "a link reopens just the items that it puts under other terms" {
  var ledger = braces()
  third = enter(edit ledger, :left, "2026-12-01", "third", 1000, mark: :agreed, category: school)
  ledger.link(third, ledger.items()[0].id)
  expect marks(ledger) == [:agreed, :agreed, :unreviewed, :agreed]
}

test "a refund that loses its cost is reopened" {
  var ledger = braces()
  ledger.unlink(ledger.items()[2].id)
  expect marks(ledger) == [:agreed, :agreed, :unreviewed]
}

test "a second listing can't be agreed, and counts again if it's unlinked or its counted one goes" {
  var ledger = ann_and_bo()
  counted = enter(edit ledger, :left, "2026-10-01", "a", 1000)
  second = enter(edit ledger, :right, "2026-10-01", "b", 1000, mark: :agreed)
  ledger.pair(second, counted)
  ledger.mark(second, :agreed)
  ledger.pair(counted, second)
  expect marks(ledger) == [:unreviewed, :second_listing_of(counted)]

  var unlinked = copy ledger
  unlinked.unlink(second)
  expect outline(unlinked) == "a b" and marks(unlinked) == [:unreviewed, :unreviewed]
  ledger.remove(counted)
  expect outline(ledger) == "b" and marks(ledger) == [:unreviewed]
}

test "an original that's found to be a second listing gives up its place" {
  var ledger = braces()
  ledger.pair(ledger.items()[0].id, ledger.items()[1].id)
  expect outline(ledger) == "second+refund+first"
}

test "a category stays while it's in use, or is the last one" {
  var ledger = braces()
  ledger.remove_category(health)
  expect ledger.categories.size == 2
  for item in ledger.items() { ledger.remove(item.id) }
  ledger.remove_category(health)
  ledger.remove_category(school)
  expect ledger.categories.map(it => it.name) == ["School"]
}

test "swapping twice changes nothing" (ledger: Ledger) {
  // This amount has no negative, and a file that has it is refused.
  if ledger.closed.closings.any(
    it => it.postings.any(posting => posting.amount == Int.min_value())
  ) {
    return
  }

  expect ledger.swapped().swapped() == ledger
}

test "consent that was noted on an installment covers the cost that it joins" {
  var ledger = braces()
  third = enter(edit ledger, :left, "2026-12-01", "third", 1000)
  ledger.set_consent(third, true)
  ledger.link(third, ledger.items()[0].id)
  expect ledger.expenses.map(it => it.consent.is_noted) == [true]
}

test "a questioned item keeps its question when it's corrected, linked or unlinked" {
  var ledger = braces()
  id = enter(edit ledger, :left, "2026-12-01", "third", 1000, category: school)
  ledger.mark(id, :questioned, question: "Why?")
  ledger.correct(Item { ..ledger.items()[3], amount: 900, mark: :agreed, question: "" }, school)
  expect ledger.item(id)?.mark == :questioned and ledger.item(id)?.amount == 900
  ledger.link(id, ledger.items()[0].id)
  expect ledger.item(id)?.mark == :questioned
  ledger.unlink(id)
  expect ledger.item(id)?.mark == :questioned and ledger.item(id)?.question == "Why?"
}

test "an item has to be agreed again if its payer, its kind or its date is corrected" {
  second = braces().items()[1]
  for corrected in [
    Item { ..second, side: :right },
    Item { ..second, kind: :refund },
    Item { ..second, day: day("2026-11-02") },
  ] {
    var ledger = braces()
    ledger.correct(corrected, health)
    expect ledger.item(second.id) == Item { ..corrected, mark: :unreviewed }
    expect marks(ledger).count(mark => mark == :agreed) == 2
  }
}

test "consent stays with the cost when an installment leaves it" {
  var ledger = braces()
  second = ledger.items()[1].id
  ledger.set_consent(second, true)
  ledger.unlink(second)
  expect outline(ledger) == "first+refund second"
  expect ledger.expenses.map(it => it.consent.is_noted) == [true, false]
}

test "a questioned item that was made a second listing is still questioned when it counts again" {
  var ledger = ann_and_bo()
  counted = enter(edit ledger, :left, "2026-10-01", "a", 1000)
  second = enter(edit ledger, :right, "2026-10-01", "b", 1000)
  ledger.mark(second, :questioned, question: each("", "Why?"))
  before = copy ledger.items()[1]
  ledger.pair(second, counted)
  ledger.correct(before, health)
  expect marks(ledger) == [:unreviewed, :second_listing_of(counted)]

  if each(true, false) { ledger.unlink(second) } else { ledger.remove(counted) }
  expect ledger.item(second) == before
}

// One installment of the braces, listed as a, b and c. It's a that counts, and b is its second
// listing.
fn listed_three_times(is_chained: Bool) -> (Ledger, Int, Int) {
  var ledger = ann_and_bo()
  first = enter(edit ledger, :left, "2026-09-01", "first", 1000, mark: :agreed)
  a = enter(edit ledger, :left, "2026-10-01", "a", 1000)
  b = enter(edit ledger, :right, "2026-10-01", "b", 1000)
  c = enter(edit ledger, :right, "2026-10-01", "c", 1000)
  ledger.pair(c, if is_chained { b } else { a })
  ledger.pair(b, a)
  ledger.link(a, first)
  (ledger, a, b)
}

test "a bill that's listed three times still counts once if a listing is deleted" {
  (ledger, a, b) = listed_three_times(each(true, false))
  var without_a = copy ledger, without_b = copy ledger
  without_a.remove(a)
  expect marks(without_a) == [:agreed, :unreviewed, :second_listing_of(b)]
  without_b.remove(b)
  expect marks(without_b) == [:agreed, :unreviewed, :second_listing_of(a)]
}

test "an installment that's unlinked takes its second listings along, and theirs too" {
  (linked, a, _) = listed_three_times(each(true, false))
  var ledger = copy linked
  ledger.unlink(a)
  expect outline(ledger) == "first a+b+c" and marks(ledger) == marks(linked)
}

test "an item that another tab has made a second listing isn't paired again" {
  (paired, _, b) = listed_three_times(false)
  var ledger = copy paired
  other = enter(edit ledger, :left, "2026-10-01", "other", 1000)
  ledger.pair(b, other)
  expect outline(ledger) == "first+a+b+c other"
}

test "an item that another tab has withdrawn doesn't come back as a second listing" {
  var ledger = ann_and_bo()
  counted = enter(edit ledger, :left, "2026-10-01", "a", 1000)
  second = enter(edit ledger, :right, "2026-10-01", "b", 1000, mark: :withdrawn)
  ledger.pair(second, counted)
  expect outline(ledger) == "a b" and marks(ledger) == [:unreviewed, :withdrawn]
}

test "a second listing whose own category has been removed keeps the pair's" {
  var ledger = ann_and_bo()
  counted = enter(edit ledger, :left, "2026-10-01", "a", 1000)
  second = enter(edit ledger, :right, "2026-10-01", "b", 1000, category: school)
  ledger.pair(second, counted)
  ledger.remove_category(school)
  ledger.unlink(second)
  expect outline(ledger) == "a b" and ledger.expenses.map(it => it.category) == [health, health]
}

// Ann's a and Bo's b, each with a refund. Only b, which is a school cost, has consent.
fn two_refunded_bills() -> (Ledger, [Int; 4]) {
  var ledger = ann_and_bo()
  a = enter(edit ledger, :left, "2026-10-01", "a", 1000)
  b = enter(edit ledger, :right, "2026-10-01", "b", 1000, category: school)
  a_back = enter(edit ledger, :left, "2026-11-01", "a's", -100)
  b_back = enter(edit ledger, :right, "2026-11-01", "b's", -100)
  ledger.link(a_back, a)
  ledger.link(b_back, b)
  ledger.set_consent(b, true)
  (ledger, [a, b, a_back, b_back])
}

test "bills whose refunds were paired too each get their own refund back" {
  (before, [a, b, a_back, b_back]) = two_refunded_bills()
  var ledger = copy before
  ledger.pair(b, a)
  if each(true, false) { ledger.pair(b_back, a_back) } else { ledger.pair(a_back, b_back) }
  ledger.unlink(b)
  expect ledger.expenses == before.expenses
  expect not ledger.is_answered(:same_bill, a_back, b_back)
}

test "a refund that's linked anew while its bill is paired stays with the counted listing" {
  (before, [a, b, _, b_back]) = two_refunded_bills()
  var ledger = copy before
  ledger.pair(b, a)
  ledger.unlink(b_back)
  ledger.link(b_back, a)
  ledger.unlink(b)
  expect outline(ledger) == "a+a's+b's b"
}

test "a counted installment that's unlinked takes along what its second listing brought" {
  (before, [a, b, _, _]) = two_refunded_bills()
  var ledger = copy before
  deposit = enter(edit ledger, :left, "2026-09-01", "deposit", 1000)
  ledger.link(a, deposit)
  ledger.pair(b, a)
  ledger.unlink(a)
  ledger.unlink(b)
  expect outline(ledger) == "deposit+a's a b+b's"
  expect ledger.expenses.map(it => it.consent.is_noted) == [false, false, true]
}

test "a deleted second listing leaves its consent for good, whatever is taken apart later" {
  (before, [a, b, _, _]) = two_refunded_bills()
  var ledger = copy before
  c = enter(edit ledger, :right, "2026-10-01", "c", 1000)
  ledger.set_consent(c, true)
  for id in [b, c] { ledger.pair(id, a) }
  ledger.remove(b)
  ledger.unlink(c)
  expect outline(ledger) == "a+a's+b's c" and ledger.expenses.all(it => it.consent.is_noted)
}

test "a pair that was saved before origins were recorded gets back only its category" {
  older = json.decode<Ledger>("""
    \{"names": \{"left": "Ann", "right": "Bo"}, "next_id": 6,
     "categories": [\{"id": 1, "name": "Health"}, \{"id": 2, "name": "School"}],
     "expenses": [\{"category": 1, "has_consent": true, "items": [
       \{"id": 3, "side": "left", "day": "2026-10-01", "title": "a", "amount": 1000},
       \{"id": 5, "side": "right", "day": "2026-11-01", "title": "b's", "amount": 100, "kind": "refund"},
       \{"id": 4, "side": "right", "day": "2026-10-01", "title": "b", "amount": 1000,
        "mark": \{"copy_of": 3}, "former_category": 2}]}]}
    """)
  var ledger = copy older
  ledger.unlink(4)
  expect saved.is_sound(older) and outline(ledger) == "a+b's b"
  expect ledger.expenses.map(it => (it.category, it.consent.is_noted))
    == [(health, true), (school, false)]
}

test "a pair that was made within one cost comes apart within it, and leaves earlier pairs alone" {
  (unpaired, [a, b, a_back, b_back]) = two_refunded_bills()
  var before = copy unpaired
  stray = enter(edit before, :left, "2026-11-01", "stray", -100)
  before.pair(b, a)
  before.pair(b_back, stray)

  var ledger = copy before
  ledger.pair(a, a_back)
  ledger.unlink(a)
  expect ledger.expenses == before.expenses
}

test "pairing by hand agrees an unreviewed listing just if an equal one was agreed" {
  live_marks = [Mark.unreviewed, Mark.agreed, Mark.questioned]
  (second_mark, counted_mark, cents) = (each(live_marks), each(live_marks), each(1000, 1001))
  var ledger = ann_and_bo()
  second = enter(edit ledger, :left, "2026-10-20", "visit", 1000, mark: second_mark)
  counted =
    enter(edit ledger, :right, "2026-11-25", "bill", cents, mark: counted_mark, category: school)
  ledger.pair_by_hand(second, counted)
  is_agreed = (second_mark, counted_mark, cents) == (:agreed, :unreviewed, 1000)
  expect marks(ledger)
    == [if is_agreed { :agreed } else { counted_mark }, :second_listing_of(counted)]
}

test "an agreed listing that a pairing by hand puts under other terms has to be agreed again" {
  var ledger = ann_and_bo()
  deposit = enter(edit ledger, :left, "2025-12-01", "deposit", 500, mark: :agreed)
  second = enter(edit ledger, :left, "2026-01-10", "rest", 1000)
  link_and_agree(edit ledger, second, deposit)
  counted = enter(edit ledger, :right, "2026-02-20", "bill", 1000, mark: :agreed)
  ledger.pair_by_hand(second, counted)
  expect outline(ledger) == "deposit+bill+rest"
  expect marks(ledger) == [:agreed, :unreviewed, :second_listing_of(counted)]
}

test "a pairing by hand that the form wouldn't offer changes nothing" {
  var before = ann_and_bo()
  visit = enter(edit before, :left, "2026-10-20", "visit", 1000, mark: :agreed)
  withdrawn = enter(edit before, :right, "2026-10-20", "withdrawn", 1000, mark: :withdrawn)
  refund = enter(edit before, :right, "2026-10-20", "refund", -1000)
  second = enter(edit before, :right, "2026-10-20", "second", 1000)
  before.pair(second, visit)
  for other in [visit, withdrawn, refund, second, 99] {
    var ledger = copy before
    ledger.pair_by_hand(visit, other)
    ledger.pair_by_hand(other, visit)
    expect ledger == before
  }
}

test "a pairing by hand replaces an earlier answer, so the page asks again if an edit parts it" {
  var ledger = ann_and_bo()
  counted = enter(edit ledger, :left, "2026-10-20", "visit", 1000)
  second = enter(edit ledger, :right, "2026-10-21", "visit", 1000)
  ledger.answer(each(Answer.all), counted, second)
  ledger.pair_by_hand(second, counted)
  expect marks(ledger) == [:unreviewed, :second_listing_of(counted)]
  ledger.correct(Item { ..ledger.items()[1], day: day("2026-10-22") }, health)
  expect matching.suggestions(ledger).map(it => it.relation) == [:same_bill]
}

// A surgery in Health, whose refund is a second listing of a check in School.
fn surgery_and_check() -> (Ledger, [Int; 3]) {
  var ledger = ann_and_bo()
  surgery = enter(edit ledger, :left, "2026-10-05", "surgery", 2000, mark: :agreed)
  refund = enter(edit ledger, :left, "2026-11-02", "refund", -100)
  check = enter(edit ledger, :right, "2026-12-10", "check", -100, category: school)
  ledger.link(refund, surgery)
  ledger.pair(refund, check)
  (ledger, [surgery, refund, check])
}

fn categories_of(ledger: Ledger, ids: [Int]) -> List<Int> {
  ids.filter_map(id => ledger.expense_of(id)?.category)
}

test "a category that's chosen while a pair stands stays with the earliest payment" {
  (paired, [surgery, refund, check]) = surgery_and_check()
  var ledger = copy paired
  travel = ledger.save_category(Category { id: unsaved, name: "Travel" })
  ledger.correct(paired.items()[0], travel)
  ledger.unlink(refund)
  expect categories_of(ledger, [surgery, refund, check]) == [travel, travel, school]
}

test "a counted listing keeps its cost's category if its own has been removed" {
  (paired, [surgery, refund, check]) = surgery_and_check()
  var ledger = copy paired
  ledger.remove_category(school)
  ledger.unlink(refund)
  expect categories_of(ledger, [surgery, check]) == [health, health]
}

test "a cost keeps its category if the counted listing is unlinked, and that gets its own back" {
  (paired, [surgery, refund, check]) = surgery_and_check()
  var ledger = copy paired
  ledger.unlink(check)
  ledger.unlink(refund)
  expect categories_of(ledger, [surgery, refund, check]) == [health, health, school]
  expect ledger.item(surgery)?.mark == :agreed
}

test "a cost keeps its category if one of three listings is deleted, and another taken apart" {
  (paired, [surgery, refund, check]) = surgery_and_check()
  var ledger = copy paired
  third = enter(edit ledger, :right, "2026-12-11", "third", -100, category: school)
  ledger.pair(third, check)
  ledger.remove(each(refund, check))
  ledger.unlink(third)
  expect categories_of(ledger, [surgery, third]) == [health, school]
}

test "a second listing that has replaced a deleted one stays there when a third is taken apart" {
  var ledger = ann_and_bo()
  a = enter(edit ledger, :left, "2026-10-01", "a", 1000)
  b = enter(edit ledger, :right, "2026-10-01", "b", 1000, category: school)
  c = enter(edit ledger, :right, "2026-10-01", "c", 1000, category: school)
  for id in each([b, c], [c, b]) { ledger.pair(id, a) }
  ledger.remove(a)
  ledger.unlink(c)
  expect categories_of(ledger, [b, c]) == [health, school]
}

test "a pair that an earlier version saved can be paired again, and each gets its category back" {
  var ledger = json.decode<Ledger>("""
    \{"names": \{"left": "Ann", "right": "Bo"}, "next_id": 6,
     "categories": [\{"id": 1, "name": "Health"}, \{"id": 2, "name": "School"}, \{"id": 5, "name": "Travel"}],
     "expenses": [\{"category": 1, "items": [
       \{"id": 3, "side": "left", "day": "2026-10-01", "title": "a", "amount": 1000},
       \{"id": 4, "side": "right", "day": "2026-10-01", "title": "b", "amount": 1000,
        "mark": \{"copy_of": 3}, "former_category": 2,
        "origin": \{"own_cost": [[4], \{}]}}]}]}
    """)
  deposit = enter(edit ledger, :left, "2026-09-01", "deposit", 500, category: 5)
  rest = enter(edit ledger, :left, "2026-10-02", "rest", 1000)
  ledger.link(rest, deposit)
  ledger.pair(rest, 3)
  expect categories_of(ledger, [3]) == [5]
  for id in each([4, rest], [rest, 4]) { ledger.unlink(id) }
  expect categories_of(ledger, [3, 4, deposit, rest]) == [health, school, 5, 5]
}
