// Linking, pairing, and pairing by hand.
import ../dates { day }
import ../fixtures {
  ann_and_bo, category_of, enter, health, link_and_agree, reloaded, school, titles_by_expense,
}
import ../matching
import ../random_edits { Draw, Edit, Id, apply, with_links }

// The payment, among those that aren't second listings, that came first or was entered first.
fn earliest_payment(items: [Item]) -> Item? {
  items
    .filter(it => it.kind == :payment and not it.is_second_listing())
    .min_by(it => (it.day, it.id))
}

test "the earliest payment is the original, however the links were made" {
  expect titles_by_expense(braces()) == "first+second+refund"
}

test "a link reopens just the items that it puts under other terms" {
  var ledger = braces()
  third = enter(edit ledger, :left, "2026-12-01", "third", 1000, mark: :agreed, category: school)
  ledger.link(third, ledger.items()[0].id)
  expect marks(ledger) == [:agreed, :agreed, :unreviewed, :agreed]
}

test "consent that was noted on an installment covers the cost that it joins" {
  var ledger = braces()
  third = enter(edit ledger, :left, "2026-12-01", "third", 1000)
  ledger.set_consent(third, true)
  ledger.link(third, ledger.items()[0].id)
  expect ledger.expenses.map(it => it.consent.is_noted) == [true]
}

test "a second listing can't be agreed, and counts again if it's unlinked or its counted one goes" {
  var ledger = ann_and_bo()
  counted = enter(edit ledger, :left, "2026-10-01", "a", 1000)
  second = enter(edit ledger, :right, "2026-10-01", "b", 1000, mark: :agreed)
  ledger.pair(second, counted)
  ledger.mark(second, :agreed)
  ledger.pair(counted, second)
  expect marks(ledger) == [:unreviewed, :second_listing_of(counted)]

  var unlinked = copy ledger
  unlinked.unlink(second)
  expect titles_by_expense(unlinked) == "a b" and marks(unlinked) == [:unreviewed, :unreviewed]
  ledger.remove(counted)
  expect titles_by_expense(ledger) == "b" and marks(ledger) == [:unreviewed]
}

test "an original that's found to be a second listing gives up its place" {
  var ledger = braces()
  ledger.pair(ledger.items()[0].id, ledger.items()[1].id)
  expect titles_by_expense(ledger) == "second+refund+first"
}

test "an item that another tab has made a second listing isn't paired again" {
  (paired, _, b) = listed_three_times(false)
  var ledger = copy paired
  other = enter(edit ledger, :left, "2026-10-01", "other", 1000)
  ledger.pair(b, other)
  expect titles_by_expense(ledger) == "first+a+b+c other"
}

test "an item that another tab has withdrawn doesn't come back as a second listing" {
  var ledger = ann_and_bo()
  counted = enter(edit ledger, :left, "2026-10-01", "a", 1000)
  second = enter(edit ledger, :right, "2026-10-01", "b", 1000, mark: :withdrawn)
  ledger.pair(second, counted)
  expect titles_by_expense(ledger) == "a b" and marks(ledger) == [:unreviewed, :withdrawn]
}

test "a pair has its earliest payment's category, or else that of the counted listing" (
  draws: [Draw; 6],
  links: [(Id, Id); 3],
  edits: List<Edit>,
  id: Id,
  is_by_hand: Bool,
) {
  before = with_links(draws, links, [], edits + [Edit.agree_all])
  for counted in matching.pairing_candidates(before, before.item(id) else return) {
    var after = copy before
    if is_by_hand { after.pair_by_hand(id, counted.id) } else { after.pair(id, counted.id) }
    joined = after.expense_of(id) else panic("the item has gone")
    leader = earliest_payment(joined.items) else counted
    expect joined.category == category_of(before, leader.id)

    // A cost that still starts with the same payment is on the same terms.
    if before.expense_of(leader.id) is some(cost) and earliest_payment(cost.items) == leader {
      for item in cost.items.filter(it => it.id != id) { expect after.item(item.id) == item }
    }
  }
}

test "pairing by hand agrees an unreviewed listing just if an equal one was agreed" {
  live_marks = [Mark.unreviewed, Mark.agreed, Mark.questioned]
  (second_mark, counted_mark, cents) = (each(live_marks), each(live_marks), each(1000, 1001))
  var ledger = ann_and_bo()
  second = enter(edit ledger, :left, "2026-10-20", "visit", 1000, mark: second_mark)
  counted =
    enter(edit ledger, :right, "2026-11-25", "bill", cents, mark: counted_mark, category: school)
  ledger.pair_by_hand(second, counted)
  is_agreed = (second_mark, counted_mark, cents) == (:agreed, :unreviewed, 1000)
  expect marks(ledger)
    == [if is_agreed { :agreed } else { counted_mark }, :second_listing_of(counted)]
}

test "an agreed listing that a pairing by hand puts under other terms has to be agreed again" {
  var ledger = ann_and_bo()
  deposit = enter(edit ledger, :left, "2025-12-01", "deposit", 500, mark: :agreed)
  second = enter(edit ledger, :left, "2026-01-10", "rest", 1000)
  link_and_agree(edit ledger, second, deposit)
  counted = enter(edit ledger, :right, "2026-02-20", "bill", 1000, mark: :agreed)
  ledger.pair_by_hand(second, counted)
  expect titles_by_expense(ledger) == "deposit+bill+rest"
  expect marks(ledger) == [:agreed, :unreviewed, :second_listing_of(counted)]
}

test "a pairing by hand that the form wouldn't offer changes nothing" {
  var before = ann_and_bo()
  visit = enter(edit before, :left, "2026-10-20", "visit", 1000, mark: :agreed)
  withdrawn = enter(edit before, :right, "2026-10-20", "withdrawn", 1000, mark: :withdrawn)
  refund = enter(edit before, :right, "2026-10-20", "refund", -1000)
  second = enter(edit before, :right, "2026-10-20", "second", 1000)
  before.pair(second, visit)
  for other in [visit, withdrawn, refund, second, 99] {
    var ledger = copy before
    ledger.pair_by_hand(visit, other)
    ledger.pair_by_hand(other, visit)
    expect ledger == before
  }
}

test "a pairing by hand replaces an earlier answer, so the page asks again if an edit parts it" {
  var ledger = ann_and_bo()
  counted = enter(edit ledger, :left, "2026-10-20", "visit", 1000)
  second = enter(edit ledger, :right, "2026-10-21", "visit", 1000)
  ledger.answer(each(Answer.all), counted, second)
  ledger.pair_by_hand(second, counted)
  expect marks(ledger) == [:unreviewed, :second_listing_of(counted)]
  ledger.correct(Item { ..ledger.items()[1], day: day("2026-10-22") }, health)
  expect matching.suggestions(ledger).map(it => it.relation) == [:same_bill]
}

test "a pair that's made by hand counts once, and comes apart as any other does" (
  draws: [Draw; 6],
  links: [(Id, Id); 2],
  consents: [Id; 2],
  edits: List<Edit>,
  id: Id,
  typed: Draw,
) {
  before = with_links(draws.map(it => Draw { ..it, amount: 1000 }), links, consents, edits)
  second = before.item(id) else return
  for counted in matching.pairing_candidates(before, second) {
    var by_hand = copy before, asked = copy before
    by_hand.pair_by_hand(id, counted.id)
    expect by_hand.items().filter(it => it.is_live()).map(it => it.id).sorted()
      == before.items().filter(it => it.is_live() and it.id != id).map(it => it.id).sorted()

    asked.pair(id, counted.id)
    if second.mark == :agreed and counted.mark == :unreviewed and second.amount == counted.amount {
      asked.mark(counted.id, :agreed)
    }

    for parting in [Edit.unlink(id), Edit.correct(id, typed), Edit.remove(counted.id)] {
      var one = reloaded(by_hand), other = copy asked
      apply(edit one, parting)
      apply(edit other, parting)
      expect one.expenses == other.expenses
      if parting is :unlink(_) { expect costs(one) == costs(before) }
    }
  }
}
