// Unlinking, and taking pairs apart. formers.tests has more on the categories that come back.
import ../fixtures { ann_and_bo, enter, health, reloaded, titles_by_expense }
import ../random_edits { Draw, Edit, Id, apply, edited, is_second_listing_in, with_links }

// Links a new item to a cost, and then notes its consent afresh.
fn add_to_cost(edit ledger: Ledger, cost: Id, added: Draw, has_consent: Bool) {
  part = ledger.add(added.item(0), added.category)
  ledger.link(part, cost)
  for tick in [not has_consent, has_consent] { ledger.set_consent(cost, tick) }
}

test "a refund that loses its cost is reopened" {
  var ledger = braces()
  ledger.unlink(ledger.items()[2].id)
  expect marks(ledger) == [:agreed, :agreed, :unreviewed]
}

test "consent stays with the cost when an installment leaves it" {
  var ledger = braces()
  second = ledger.items()[1].id
  ledger.set_consent(second, true)
  ledger.unlink(second)
  expect titles_by_expense(ledger) == "first+refund second"
  expect ledger.expenses.map(it => it.consent.is_noted) == [true, false]
}

test "an installment that's unlinked takes its second listings along, and theirs too" {
  (linked, a, _) = listed_three_times(each(true, false))
  var ledger = copy linked
  ledger.unlink(a)
  expect titles_by_expense(ledger) == "first a+b+c" and marks(ledger) == marks(linked)
}

test "a counted installment that's unlinked takes along what its second listing brought" {
  (before, [a, b, _, _]) = two_refunded_bills()
  var ledger = copy before
  deposit = enter(edit ledger, :left, "2026-09-01", "deposit", 1000)
  ledger.link(a, deposit)
  ledger.pair(b, a)
  ledger.unlink(a)
  ledger.unlink(b)
  expect titles_by_expense(ledger) == "deposit+a's a b+b's"
  expect ledger.expenses.map(it => it.consent.is_noted) == [false, false, true]
}

test "a questioned item that was made a second listing is still questioned when it counts again" {
  var ledger = ann_and_bo()
  counted = enter(edit ledger, :left, "2026-10-01", "a", 1000)
  second = enter(edit ledger, :right, "2026-10-01", "b", 1000)
  ledger.mark(second, :questioned, question: each("", "Why?"))
  before = copy ledger.items()[1]
  ledger.pair(second, counted)
  ledger.correct(before, health)
  expect marks(ledger) == [:unreviewed, :second_listing_of(counted)]

  if each(true, false) { ledger.unlink(second) } else { ledger.remove(counted) }
  expect ledger.item(second) == before
}

test "bills whose refunds were paired too each get their own refund back" {
  (before, [a, b, a_back, b_back]) = two_refunded_bills()
  var ledger = copy before
  ledger.pair(b, a)
  if each(true, false) { ledger.pair(b_back, a_back) } else { ledger.pair(a_back, b_back) }
  ledger.unlink(b)
  expect ledger.expenses == before.expenses
  expect not ledger.is_answered(:same_bill, a_back, b_back)
}

test "a refund that's linked anew while its bill is paired stays with the counted listing" {
  (before, [a, b, _, b_back]) = two_refunded_bills()
  var ledger = copy before
  ledger.pair(b, a)
  ledger.unlink(b_back)
  ledger.link(b_back, a)
  ledger.unlink(b)
  expect titles_by_expense(ledger) == "a+a's+b's b"
}

test "a pair that was made within one cost comes apart within it, and leaves earlier pairs alone" {
  (unpaired, [a, b, a_back, b_back]) = two_refunded_bills()
  var before = copy unpaired
  stray = enter(edit before, :left, "2026-11-01", "stray", -100)
  before.pair(b, a)
  before.pair(b_back, stray)

  var ledger = copy before
  ledger.pair(a, a_back)
  ledger.unlink(a)
  expect ledger.expenses == before.expenses
}

test "pairing two bills and taking them apart leaves every expense as it was" (
  draws: [Draw; 6],
  edits: List<Edit>,
  counted: Id,
  draw: Draw,
) {
  var before = edited(draws, edits)
  id = before.add(draw.item(0), draw.category)

  var after = copy before
  after.pair(id, counted)
  after.unlink(id)
  expect after.expenses == before.expenses
}

test "however pairs are made, and in whatever order they're taken apart, each cost is as it was" (
  draws: [Draw; 6],
  links: [(Id, Id); 2],
  consents: [Id; 2],
  edits: List<Edit>,
  pairs: [(Id, Id, u8); 4],
) {
  before = with_links(draws, links, consents, edits)
  var ledger = copy before
  for (id, counted, _) in pairs { ledger.pair(id, counted) }
  for (id, _, _) in pairs.sorted_by(pair => pair.2) {
    ledger = reloaded(ledger)
    if is_second_listing_in(ledger, id) and not is_second_listing_in(before, id) {
      ledger.unlink(id)
    }
  }

  expect costs(ledger) == costs(before)
}

test "what's linked or noted while two bills are paired stays with the counted one" (
  draws: [Draw; 6],
  links: [(Id, Id); 2],
  consents: [Id; 2],
  id: Id,
  counted: Id,
  added: Draw,
  has_consent: Bool,
) {
  var apart = with_links(draws, links, consents, [])
  if apart.expense_of(id) == apart.expense_of(counted) { return }
  var paired = copy apart
  paired.pair(id, counted)

  add_to_cost(edit apart, counted, added, has_consent)
  add_to_cost(edit paired, counted, added, has_consent)
  paired.unlink(id)
  expect costs(paired) == costs(apart)
}

test "pairs never turn one consent into two, whatever is done before they're taken apart" (
  draws: [Draw; 6],
  links: [(Id, Id); 2],
  consents: [Id; 2],
  pairs: [(Id, Id); 4],
  edits: List<Edit>,
) {
  before = with_links(draws, links, consents, [])
  var ledger = copy before
  for (id, counted) in pairs { ledger.pair(id, counted) }
  for change in edits {
    if change is not :consent(_, true) | :save(_, _, _, true) { apply(edit ledger, change) }
  }

  while ledger.items().first_where(it => it.is_second_listing()) is some(item) {
    ledger.unlink(item.id)
  }

  expect ledger.expenses.count(it => it.consent.is_noted)
    <= before.expenses.count(it => it.consent.is_noted)
}
