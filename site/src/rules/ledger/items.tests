// Correcting and deleting an item.
import ../dates { day }
import ../fixtures { enter, health, school, titles_by_expense }
import ../random_edits { Draw, Edit, Id, apply, edited }

test "a corrected figure has to be agreed again, but a corrected title doesn't" {
  var ledger = braces()
  second = ledger.items()[1]
  ledger.correct(Item { ..second, title: "2nd" }, health)
  expect marks(ledger) == [:agreed, :agreed, :agreed]
  ledger.correct(Item { ..second, amount: 1001 }, health)
  expect marks(ledger) == [:agreed, :unreviewed, :agreed]
}

test "an item has to be agreed again if its payer, its kind or its date is corrected" {
  second = braces().items()[1]
  for corrected in [
    Item { ..second, side: :right },
    Item { ..second, kind: :refund },
    Item { ..second, day: day("2026-11-02") },
  ] {
    var ledger = braces()
    ledger.correct(corrected, health)
    expect ledger.item(second.id) == Item { ..corrected, mark: :unreviewed }
    expect marks(ledger).count(mark => mark == :agreed) == 2
  }
}

test "a correction that may change the shares reopens the whole expense" {
  var moved = braces(), redated = braces()
  first = moved.items()[0]
  moved.correct(first, school)
  redated.correct(Item { ..first, day: day("2025-10-01") }, health)
  expect (marks(moved) + marks(redated)).all(mark => mark == :unreviewed)
}

test "a questioned item keeps its question when it's corrected, linked or unlinked" {
  var ledger = braces()
  id = enter(edit ledger, :left, "2026-12-01", "third", 1000, category: school)
  ledger.mark(id, :questioned, question: "Why?")
  ledger.correct(Item { ..ledger.items()[3], amount: 900, mark: :agreed, question: "" }, school)
  expect ledger.item(id)?.mark == :questioned and ledger.item(id)?.amount == 900
  ledger.link(id, ledger.items()[0].id)
  expect ledger.item(id)?.mark == :questioned
  ledger.unlink(id)
  expect ledger.item(id)?.mark == :questioned and ledger.item(id)?.question == "Why?"
}

test "a bill that's listed three times still counts once if a listing is deleted" {
  (ledger, a, b) = listed_three_times(each(true, false))
  var without_a = copy ledger, without_b = copy ledger
  without_a.remove(a)
  expect marks(without_a) == [:agreed, :unreviewed, :second_listing_of(b)]
  without_b.remove(b)
  expect marks(without_b) == [:agreed, :unreviewed, :second_listing_of(a)]
}

test "a deleted second listing leaves its consent for good, whatever is taken apart later" {
  (before, [a, b, _, _]) = two_refunded_bills()
  var ledger = copy before
  c = enter(edit ledger, :right, "2026-10-01", "c", 1000)
  ledger.set_consent(c, true)
  for id in [b, c] { ledger.pair(id, a) }
  ledger.remove(b)
  ledger.unlink(c)
  expect titles_by_expense(ledger) == "a+a's+b's c"
    and ledger.expenses.all(it => it.consent.is_noted)
}

test "after any edit, each second listing has the figures that it had" (
  draws: [Draw; 6],
  pairs: [(Id, Id); 3],
  edits: List<Edit>,
) {
  var ledger = edited(draws, pairs.map(((id, counted)) => Edit.pair(id, counted)))
  for change in edits {
    before = copy ledger
    apply(edit ledger, change)
    for item in ledger.items().filter(it => it.is_second_listing()) {
      expect before.item(item.id).map(was => figures(was)) == figures(item)
    }
  }
}
