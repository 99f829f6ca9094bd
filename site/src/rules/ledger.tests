// The tests of ledger.stet, with the lists and readings that those of its parts share.
import ./expenses { Kind }
import ./fixtures { ann_and_bo, enter, health, link_and_agree, school }
import ./random_edits { Draw, Edit, edited }

fn marks(ledger: Ledger) -> List<Mark> { ledger.items().map(item => item.mark) }

fn braces() -> Ledger {
  var ledger = ann_and_bo()
  refund = enter(edit ledger, :right, "2026-09-01", "refund", -500, mark: :agreed)
  second = enter(edit ledger, :left, "2026-11-01", "second", 1000, mark: :agreed)
  first = enter(edit ledger, :left, "2026-10-01", "first", 1000, mark: :agreed)
  link_and_agree(edit ledger, refund, second)
  ledger.link(first, refund)
  ledger
}

// Each expense's items, category and consent.
fn costs(ledger: Ledger) -> List<(List<Int>, Int, Bool)> {
  ledger.expenses
    .map(it => (it.items.map(item => item.id), it.category, it.consent.is_noted))
    .sorted()
}

fn figures(item: Item) -> (Side, Kind, Text, Int) {
  (item.side, item.kind, "{item.day}", item.amount)
}

// One installment of the braces, listed as a, b and c. It's a that counts, and b is its second
// listing.
fn listed_three_times(is_chained: Bool) -> (Ledger, Int, Int) {
  var ledger = ann_and_bo()
  first = enter(edit ledger, :left, "2026-09-01", "first", 1000, mark: :agreed)
  a = enter(edit ledger, :left, "2026-10-01", "a", 1000)
  b = enter(edit ledger, :right, "2026-10-01", "b", 1000)
  c = enter(edit ledger, :right, "2026-10-01", "c", 1000)
  ledger.pair(c, if is_chained { b } else { a })
  ledger.pair(b, a)
  ledger.link(a, first)
  (ledger, a, b)
}

// Ann's a and Bo's b, each with a refund. Only b, which is a school cost, has consent.
fn two_refunded_bills() -> (Ledger, [Int; 4]) {
  var ledger = ann_and_bo()
  a = enter(edit ledger, :left, "2026-10-01", "a", 1000)
  b = enter(edit ledger, :right, "2026-10-01", "b", 1000, category: school)
  a_back = enter(edit ledger, :left, "2026-11-01", "a's", -100)
  b_back = enter(edit ledger, :right, "2026-11-01", "b's", -100)
  ledger.link(a_back, a)
  ledger.link(b_back, b)
  ledger.set_consent(b, true)
  (ledger, [a, b, a_back, b_back])
}

test "a category stays while it's in use, or is the last one" {
  var ledger = braces()
  ledger.remove_category(health)
  expect ledger.categories.size == 2
  for item in ledger.items() { ledger.remove(item.id) }
  ledger.remove_category(health)
  ledger.remove_category(school)
  expect ledger.categories.map(it => it.name) == ["School"]
}

test "swapping twice changes nothing" (ledger: Ledger) {
  // This amount has no negative, and a file that has it is refused.
  if ledger.closed.closings.any(
    it => it.postings.any(posting => posting.amount == Int.min_value())
  ) {
    return
  }

  expect ledger.swapped().swapped() == ledger
}

test "no edit loses or repeats an item" (draws: [Draw; 6], edits: List<Edit>) {
  left = [3, 4, 5, 6, 7, 8].filter(id => not edits.any(it => it is :remove(gone) and gone == id))
  expect edited(draws, edits).items().map(item => item.id).sorted() == left
}
