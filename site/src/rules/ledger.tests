import ./dates { day }
import ./fixtures { ann_and_bo, enter, health, link_and_agree, school }

fn marks(ledger: Ledger) -> List<Mark> { ledger.items().map(item => item.mark) }

fn outline(ledger: Ledger) -> Text {
  ledger.expenses.map(expense => expense.items.map(item => item.title).join("+")).join(" ")
}

fn braces() -> Ledger {
  var ledger = ann_and_bo()
  refund = enter(edit ledger, :right, "2026-09-01", "refund", -500, mark: :agreed)
  second = enter(edit ledger, :left, "2026-11-01", "second", 1000, mark: :agreed)
  first = enter(edit ledger, :left, "2026-10-01", "first", 1000, mark: :agreed)
  link_and_agree(edit ledger, refund, second)
  ledger.link(first, refund)
  ledger
}

test "the earliest payment is the original, however the links were made" {
  expect outline(braces()) == "first+second+refund"
}

test "a corrected figure has to be agreed again, but a corrected title doesn't" {
  var ledger = braces()
  second = ledger.items()[1]
  ledger.correct(Item { ..second, title: "2nd" }, health)
  expect marks(ledger) == [:agreed, :agreed, :agreed]
  ledger.correct(Item { ..second, amount: 1001 }, health)
  expect marks(ledger) == [:agreed, :unreviewed, :agreed]
}

test "a correction that may change the shares reopens the whole expense" {
  var moved = braces(), redated = braces()
  first = moved.items()[0]
  moved.correct(first, school)
  redated.correct(Item { ..first, day: day("2025-10-01") }, health)
  expect (marks(moved) + marks(redated)).all(mark => mark == :unreviewed)
}

test "a link reopens just the items that it puts under other terms" {
  var ledger = braces()
  third = enter(edit ledger, :left, "2026-12-01", "third", 1000, mark: :agreed, category: school)
  ledger.link(third, ledger.items()[0].id)
  expect marks(ledger) == [:agreed, :agreed, :unreviewed, :agreed]
}

test "a refund that loses its cost is reopened" {
  var ledger = braces()
  ledger.unlink(ledger.items()[2].id)
  expect marks(ledger) == [:agreed, :agreed, :unreviewed]
}

test "a copy can't be agreed, and stands again once it's unlinked or its twin has gone" {
  var ledger = ann_and_bo()
  kept = enter(edit ledger, :left, "2026-10-01", "a", 1000)
  twin = enter(edit ledger, :right, "2026-10-01", "b", 1000, mark: :agreed)
  ledger.pair(twin, kept)
  ledger.mark(twin, :agreed)
  ledger.pair(kept, twin)
  expect marks(ledger) == [:unreviewed, :copy_of(kept)]

  var unlinked = copy ledger
  unlinked.unlink(twin)
  expect outline(unlinked) == "a b" and marks(unlinked) == [:unreviewed, :unreviewed]
  ledger.remove(kept)
  expect outline(ledger) == "b" and marks(ledger) == [:unreviewed]
}

test "an original that's found to be a copy gives up its place" {
  var ledger = braces()
  ledger.pair(ledger.items()[0].id, ledger.items()[1].id)
  expect outline(ledger) == "second+refund+first"
}

test "a category stays while it's in use, or is the last one" {
  var ledger = braces()
  ledger.remove_category(health)
  expect ledger.categories.size == 2
  for item in ledger.items() { ledger.remove(item.id) }
  ledger.remove_category(health)
  ledger.remove_category(school)
  expect ledger.categories.map(it => it.name) == ["School"]
}

test "swapping twice changes nothing" (ledger: Ledger) {
  expect ledger.swapped().swapped() == ledger
}

test "consent that was noted on an installment covers the cost that it joins" {
  var ledger = braces()
  third = enter(edit ledger, :left, "2026-12-01", "third", 1000)
  ledger.set_consent(third, true)
  ledger.link(third, ledger.items()[0].id)
  expect ledger.expenses.map(it => it.has_consent) == [true]
}

test "a questioned item keeps its question when it's corrected, linked or unlinked" {
  var ledger = braces()
  id = enter(edit ledger, :left, "2026-12-01", "third", 1000, category: school)
  ledger.mark(id, :questioned, question: "Why?")
  ledger.correct(Item { ..ledger.items()[3], amount: 900, mark: :agreed, question: "" }, school)
  expect ledger.item(id)?.mark == :questioned and ledger.item(id)?.amount == 900
  ledger.link(id, ledger.items()[0].id)
  expect ledger.item(id)?.mark == :questioned
  ledger.unlink(id)
  expect ledger.item(id)?.mark == :questioned and ledger.item(id)?.question == "Why?"
}

test "an item has to be agreed again if its payer, its kind or its date is corrected" {
  second = braces().items()[1]
  for corrected in [
    Item { ..second, side: :right },
    Item { ..second, kind: :refund },
    Item { ..second, day: day("2026-11-02") },
  ] {
    var ledger = braces()
    ledger.correct(corrected, health)
    expect ledger.item(second.id) == Item { ..corrected, mark: :unreviewed }
    expect marks(ledger).count(mark => mark == :agreed) == 2
  }
}

test "consent stays with the cost when an installment leaves it" {
  var ledger = braces()
  second = ledger.items()[1].id
  ledger.set_consent(second, true)
  ledger.unlink(second)
  expect outline(ledger) == "first+refund second"
  expect ledger.expenses.map(it => it.has_consent) == [true, false]
}

test "a questioned item that was taken for a copy is still questioned when it stands again" {
  var ledger = ann_and_bo()
  kept = enter(edit ledger, :left, "2026-10-01", "a", 1000)
  twin = enter(edit ledger, :right, "2026-10-01", "b", 1000)
  ledger.mark(twin, :questioned, question: each("", "Why?"))
  before = copy ledger.items()[1]
  ledger.pair(twin, kept)
  ledger.correct(before, health)
  expect marks(ledger) == [:unreviewed, :copy_of(kept)]

  if each(true, false) { ledger.unlink(twin) } else { ledger.remove(kept) }
  expect ledger.item(twin) == before
}

// One installment of the braces, listed as a, b and c. It's a that counts, and b is its copy.
fn listed_three_times(is_chained: Bool) -> (Ledger, Int, Int) {
  var ledger = ann_and_bo()
  first = enter(edit ledger, :left, "2026-09-01", "first", 1000, mark: :agreed)
  a = enter(edit ledger, :left, "2026-10-01", "a", 1000)
  b = enter(edit ledger, :right, "2026-10-01", "b", 1000)
  c = enter(edit ledger, :right, "2026-10-01", "c", 1000)
  ledger.pair(c, if is_chained { b } else { a })
  ledger.pair(b, a)
  ledger.link(a, first)
  (ledger, a, b)
}

test "a bill that's listed three times still counts once if a listing is deleted" {
  (ledger, a, b) = listed_three_times(each(true, false))
  var without_a = copy ledger, without_b = copy ledger
  without_a.remove(a)
  expect marks(without_a) == [:agreed, :unreviewed, :copy_of(b)]
  without_b.remove(b)
  expect marks(without_b) == [:agreed, :unreviewed, :copy_of(a)]
}

test "an installment that's unlinked takes the copies of its copies too" {
  (linked, a, _) = listed_three_times(each(true, false))
  var ledger = copy linked
  ledger.unlink(a)
  expect outline(ledger) == "first a+b+c" and marks(ledger) == marks(linked)
}

test "an item that another tab has made a copy isn't paired again" {
  (paired, _, b) = listed_three_times(false)
  var ledger = copy paired
  other = enter(edit ledger, :left, "2026-10-01", "other", 1000)
  ledger.pair(b, other)
  expect outline(ledger) == "first+a+b+c other"
}

test "an item that another tab has withdrawn doesn't come back as a copy" {
  var ledger = ann_and_bo()
  kept = enter(edit ledger, :left, "2026-10-01", "a", 1000)
  twin = enter(edit ledger, :right, "2026-10-01", "b", 1000, mark: :withdrawn)
  ledger.pair(twin, kept)
  expect outline(ledger) == "a b" and marks(ledger) == [:unreviewed, :withdrawn]
}

test "a copy whose own category has been removed keeps its twin's" {
  var ledger = ann_and_bo()
  kept = enter(edit ledger, :left, "2026-10-01", "a", 1000)
  twin = enter(edit ledger, :right, "2026-10-01", "b", 1000, category: school)
  ledger.pair(twin, kept)
  ledger.remove_category(school)
  ledger.unlink(twin)
  expect outline(ledger) == "a b" and ledger.expenses.map(it => it.category) == [health, health]
}
