// Ledgers that are built by random edits. There are few ids and dates, so that edits often meet.
import json
import ./agreement { Cap, CapChange, ShareChange }
import ./dates { Quarter, day }
import ./expenses { Item, Kind }
import ./fixtures { amend, ann_and_bo, close, pay }
import ./ledger { ItemDraft, Ledger }
import ./matching
import ./review
import ./saved
import ./sides { Pair, Side }

pub type Id = Int where 3 <= it <= 8
pub type Amount = Int where 1 <= it <= 3000
pub type DateIndex = Int where 0 <= it <= 3
pub type CategoryId = Int where 1 <= it <= 2
pub data Draw { side: Side, date: DateIndex, amount: Amount, kind: Kind, category: CategoryId }

pub type Edit =
  | question(Id)
  | withdraw(Id)
  | link(Id, Id)
  | pair(Id, Id)
  | pair_by_hand(Id, Id)
  | unlink(Id)
  | remove(Id)
  | correct(Id, Draw)
  | consent(Id, Bool)
  | save(id: Id, draw: Draw, belongs_to: Id?, has_consent: Bool)
  | agree_all
  | agree_unreviewed(Id, Id)
  | pay(Side, Amount)

pub const some_dates: List<Text> = ["2025-12-31", "2026-09-30", "2026-10-01", "2027-01-01"]

pub fn Draw.item(self, id: Int) -> Item {
  Item { id, side: @side, kind: @kind, day: day(some_dates[@date]), title: "x", amount: @amount }
}

// Health has caps, one of which changes in 2027, and its shares change on 2026-10-01. Each item
// starts out agreed.
pub fn edited(draws: [Draw], edits: [Edit]) -> Ledger {
  var ledger = ann_and_bo()
  amend(edit ledger, health => {
    health.caps = Pair {
      left: Cap { limit: 700 },
      right: Cap { limit: 300, changes: [CapChange { since: 2027, limit: 450 }] },
    }

    health.changes.push(ShareChange { since: day("2026-10-01"), left_share: 3333 })
  })

  for draw in draws {
    ledger.add(Item { ..draw.item(0), mark: :agreed }, draw.category)
  }

  for change in edits { apply(edit ledger, change) }

  ledger
}

pub fn apply(edit ledger: Ledger, change: Edit) {
  match change {
    :question(id) => ledger.mark(id, :questioned)
    :withdraw(id) => ledger.mark(id, :withdrawn)
    :link(id, target) => ledger.link(id, target)
    :pair(id, counted) => ledger.pair(id, counted)
    :pair_by_hand(id, counted) => ledger.pair_by_hand(id, counted)
    :unlink(id) => ledger.unlink(id)
    :remove(id) => ledger.remove(id)
    :correct(id, draw) => ledger.correct(draw.item(id), draw.category)
    :consent(id, has_consent) => ledger.set_consent(id, has_consent)
    :save(id, draw, belongs_to, has_consent) => {
      ledger.save_item(ItemDraft {
        item: draw.item(id),
        category: draw.category,
        belongs_to,
        has_consent,
      })
    }
    :agree_all => for item in ledger.items() { ledger.mark(item.id, :agreed) }
    :agree_unreviewed(one, other) => ledger.agree_unreviewed([one, other])
    :pay(side, amount) => pay(edit ledger, side, amount)
  }
}

// What else can happen to lists whose quarters get closed.
pub type Move =
  | change(Edit)
  | add(Draw)
  | remove_payment
  | set_share(Amount)
  | set_cap(Side, Amount)
  | swap
  | close(DateIndex)
  | reopen

pub const some_quarters: List<Quarter> = some_dates.map(date => Quarter.containing(day(date)))

pub fn make(edit ledger: Ledger, move: Move) {
  match move {
    :change(change) => apply(edit ledger, change)
    :add(draw) => ledger.add(Item { ..draw.item(0), mark: :agreed }, draw.category)
    :remove_payment => _ = ledger.transfers.pop()
    :set_share(share) => amend(edit ledger, it => it.left_share = share)
    :set_cap(:left, limit) => amend(edit ledger, it => it.caps.left = Cap { limit })
    :set_cap(:right, limit) => amend(edit ledger, it => it.caps.right = Cap { limit })
    :swap => ledger = ledger.swapped()
    :close(date) => close(edit ledger, some_quarters[date])
    :reopen => if copy ledger.closed.through is some(latest) { ledger.reopen(latest) }
  }
}

test "no edit loses or repeats an item" (draws: [Draw; 6], edits: List<Edit>) {
  left = [3, 4, 5, 6, 7, 8].filter(id => not edits.any(it => it is :remove(gone) and gone == id))
  expect edited(draws, edits).items().map(item => item.id).sorted() == left
}

test "no edit leaves a ledger that can't be opened again" (draws: [Draw; 6], edits: List<Edit>) {
  ledger = edited(draws, edits)
  expect saved.is_sound(ledger) and saved.read(json.encode(ledger)) == ledger
}

test "swapping sides changes no share or suggestion" (draws: [Draw; 6], edits: List<Edit>) {
  ledger = edited(draws, edits)
  swapped = ledger.swapped()
  expect swapped.swapped() == ledger
  before = review.entries(ledger, matching.suggestions(ledger))
  after = review.entries(swapped, matching.suggestions(swapped))
  expect before.map(it => (it.shares, it.effect, it.concerns))
    == after.map(it => (it.shares.swapped(), -it.effect, it.concerns))
}

test "a form that's saved untouched changes nothing" (draws: [Draw; 6], edits: List<Edit>) {
  before = edited(draws, edits)
  for item in before.items() {
    var ledger = copy before
    ledger.save_item(before.draft_of(item.id) else panic("the item has gone"))
    expect ledger == before
  }
}

test "each item has one row, in order of date" (draws: [Draw; 6], edits: List<Edit>) {
  ledger = edited(draws, edits)
  expect review.entries(ledger, []).map(it => it.item)
    == ledger.items().sorted_by(it => ("{it.day}", it.kind == :refund, it.id))
}

test "a suggestion is about two items that may count, and never links what's linked" (
  draws: [Draw; 6],
  edits: List<Edit>,
) {
  ledger = edited(draws.map(draw => Draw { ..draw, amount: 1000 }), edits)
  for found in matching.suggestions(ledger) {
    expect found.item.is_live() and found.other.is_live()
    expect found.item.id != found.other.id
    expect found.relation == :same_bill
      or ledger.expense_of(found.item.id) != ledger.expense_of(found.other.id)
    expect (found.item.kind == found.other.kind) == (found.relation != :refund)
  }
}

test "pairing two bills and taking them apart leaves every expense as it was" (
  draws: [Draw; 6],
  edits: List<Edit>,
  counted: Id,
  draw: Draw,
) {
  var before = edited(draws, edits)
  id = before.add(draw.item(0), draw.category)

  var after = copy before
  after.pair(id, counted)
  after.unlink(id)
  expect after.expenses == before.expenses
}

// Each expense's items, category and consent.
fn costs(ledger: Ledger) -> List<(List<Int>, Int, Bool)> {
  ledger.expenses
    .map(it => (it.items.map(item => item.id), it.category, it.consent.is_noted))
    .sorted()
}

fn is_second_listing(ledger: Ledger, id: Int) -> Bool {
  ledger.item(id)?.is_second_listing() else false
}

fn reloaded(ledger: Ledger) -> Ledger {
  saved.read(json.encode(ledger)) else panic("the lists didn't open")
}

// Random edits seldom leave an expense with both consent and linked items, so this starts with
// some.
fn with_links(draws: [Draw], links: [(Id, Id)], consents: [Id], edits: [Edit]) -> Ledger {
  edited(
    draws,
    links.map(((part, cost)) => Edit.link(part, cost))
      + consents.map(id => Edit.consent(id, true))
      + edits,
  )
}

fn category_of(ledger: Ledger, id: Int) -> Int? { ledger.expense_of(id)?.category }

// The payment, among those that aren't second listings, that came first or was entered first.
fn earliest_payment(items: [Item]) -> Item? {
  items
    .filter(it => it.kind == :payment and not it.is_second_listing())
    .min_by(it => (it.day, it.id))
}

test "a pair has its earliest payment's category, or else that of the listing that counts" (
  draws: [Draw; 6],
  links: [(Id, Id); 3],
  edits: List<Edit>,
  id: Id,
  is_by_hand: Bool,
) {
  before = with_links(draws, links, [], edits + [Edit.agree_all])
  for counted in matching.pairing_candidates(before, before.item(id) else return) {
    var after = copy before
    if is_by_hand { after.pair_by_hand(id, counted.id) } else { after.pair(id, counted.id) }
    joined = after.expense_of(id) else panic("the item has gone")
    leader = earliest_payment(joined.items) else counted
    expect joined.category == category_of(before, leader.id)

    // A cost that still starts with the same payment is on the same terms.
    if before.expense_of(leader.id) is some(cost) and earliest_payment(cost.items) == leader {
      for item in cost.items.filter(it => it.id != id) { expect after.item(item.id) == item }
    }
  }
}

test "however pairs are made, and in whatever order they're taken apart, each cost is as it was" (
  draws: [Draw; 6],
  links: [(Id, Id); 2],
  consents: [Id; 2],
  edits: List<Edit>,
  pairs: [(Id, Id, u8); 4],
) {
  before = with_links(draws, links, consents, edits)
  var ledger = copy before
  for (id, counted, _) in pairs { ledger.pair(id, counted) }
  for (id, _, _) in pairs.sorted_by(pair => pair.2) {
    ledger = reloaded(ledger)
    if is_second_listing(ledger, id) and not is_second_listing(before, id) { ledger.unlink(id) }
  }

  expect costs(ledger) == costs(before)
}

test "costs whose refunds are paired follow their earliest payment, whichever pairs are left" (
  payments: [Draw; 3],
  refunds: [Draw; 3],
  pairs: [(Id, Id, u8); 6],
) {
  draws = payments.map(it => Draw { ..it, kind: :payment })
    + refunds.map(it => Draw { ..it, kind: :refund })
  before = edited(draws, [Edit.link(6, 3), Edit.link(7, 4), Edit.link(8, 5)])
  var ledger = copy before
  for (id, counted, _) in pairs { ledger.pair(6 + id % 3, 6 + counted % 3) }
  for (id, _, _) in pairs.sorted_by(pair => pair.2) {
    if is_second_listing(ledger, 6 + id % 3) { ledger.unlink(6 + id % 3) }
    for expense in ledger.expenses {
      expect expense.category == category_of(before, expense.original().id)
    }
  }
}

test "a second listing gets its category back, whichever others have been deleted or taken apart" (
  draws: [Draw; 6],
  pairs: [(Id, Id); 5],
  gone: [Id; 2],
  order: [Id; 6],
) {
  var ledger = edited(
    draws,
    pairs.map(((id, counted)) => Edit.pair(id, counted)) + gone.map(id => Edit.remove(id)),
  )
  for id in order {
    if ledger.item(id)?.before_pairing?.origin is not some(:own_cost(_, _)) { continue }
    ledger.unlink(id)
    expect category_of(ledger, id) == draws[id - 3].category
  }
}

test "a pair that's made by hand counts once, and comes apart as any other does" (
  draws: [Draw; 6],
  links: [(Id, Id); 2],
  consents: [Id; 2],
  edits: List<Edit>,
  id: Id,
  typed: Draw,
) {
  before = with_links(draws.map(it => Draw { ..it, amount: 1000 }), links, consents, edits)
  second = before.item(id) else return
  for counted in matching.pairing_candidates(before, second) {
    var by_hand = copy before, asked = copy before
    by_hand.pair_by_hand(id, counted.id)
    expect by_hand.items().filter(it => it.is_live()).map(it => it.id).sorted()
      == before.items().filter(it => it.is_live() and it.id != id).map(it => it.id).sorted()

    asked.pair(id, counted.id)
    if second.mark == :agreed and counted.mark == :unreviewed and second.amount == counted.amount {
      asked.mark(counted.id, :agreed)
    }

    for parting in [Edit.unlink(id), Edit.correct(id, typed), Edit.remove(counted.id)] {
      var one = reloaded(by_hand), other = copy asked
      apply(edit one, parting)
      apply(edit other, parting)
      expect one.expenses == other.expenses
      if parting is :unlink(_) { expect costs(one) == costs(before) }
    }
  }
}

test "what's linked or noted while two bills are paired stays with the counted one" (
  draws: [Draw; 6],
  links: [(Id, Id); 2],
  consents: [Id; 2],
  id: Id,
  counted: Id,
  added: Draw,
  has_consent: Bool,
) {
  var apart = with_links(draws, links, consents, [])
  if apart.expense_of(id) == apart.expense_of(counted) { return }
  var paired = copy apart
  paired.pair(id, counted)

  add_to_cost(edit apart, counted, added, has_consent)
  add_to_cost(edit paired, counted, added, has_consent)
  paired.unlink(id)
  expect costs(paired) == costs(apart)
}

// Links a new item to a cost, and then notes its consent afresh.
fn add_to_cost(edit ledger: Ledger, cost: Id, added: Draw, has_consent: Bool) {
  part = ledger.add(added.item(0), added.category)
  ledger.link(part, cost)
  for tick in [not has_consent, has_consent] { ledger.set_consent(cost, tick) }
}

test "pairs never turn one consent into two, whatever is done before they're taken apart" (
  draws: [Draw; 6],
  links: [(Id, Id); 2],
  consents: [Id; 2],
  pairs: [(Id, Id); 4],
  edits: List<Edit>,
) {
  before = with_links(draws, links, consents, [])
  var ledger = copy before
  for (id, counted) in pairs { ledger.pair(id, counted) }
  for change in edits {
    if change is not :consent(_, true) | :save(_, _, _, true) { apply(edit ledger, change) }
  }

  while ledger.items().first_where(it => it.is_second_listing()) is some(item) {
    ledger.unlink(item.id)
  }

  expect ledger.expenses.count(it => it.consent.is_noted)
    <= before.expenses.count(it => it.consent.is_noted)
}

fn figures(item: Item) -> (Side, Kind, Text, Int) {
  (item.side, item.kind, "{item.day}", item.amount)
}

test "after any edit, each second listing has the figures that it had" (
  draws: [Draw; 6],
  pairs: [(Id, Id); 3],
  edits: List<Edit>,
) {
  var ledger = edited(draws, pairs.map(((id, counted)) => Edit.pair(id, counted)))
  for change in edits {
    before = copy ledger
    apply(edit ledger, change)
    for item in ledger.items().filter(it => it.is_second_listing()) {
      expect before.item(item.id).map(was => figures(was)) == figures(item)
    }
  }
}

test "saving a second listing with other figures is the same as taking it apart first" (
  draws: [Draw; 6],
  links: [(Id, Id); 2],
  consents: [Id; 2],
  pairs: [(Id, Id); 3],
  typed: Draw,
) {
  paired = with_links(draws, links, consents, pairs.map(((id, counted)) => Edit.pair(id, counted)))
  for item in paired.items().filter(it => it.is_second_listing()) {
    if figures(typed.item(0)) == figures(item) { continue }
    var at_once = copy paired, in_turn = copy paired
    retype(edit at_once, typed.item(item.id))
    in_turn.unlink(item.id)
    retype(edit in_turn, typed.item(item.id))
    expect at_once.expenses == in_turn.expenses
  }
}

// Saves an item's form, with nothing changed but the item's own fields.
fn retype(edit ledger: Ledger, item: Item) {
  draft = ledger.draft_of(item.id) else panic("the item has gone")
  ledger.save_item(ItemDraft { ..draft, item })
}

// Only health has caps, and a change of shares.
test "an item's terms are in doubt just when a doubted payment gives it others than its date" (
  draws: [Draw; 6],
  links: [(Id, Id); 4],
  edits: List<Edit>,
  doubted: Id,
  is_withdrawn: Bool,
) {
  last = if is_withdrawn { Edit.withdraw(doubted) } else { Edit.question(doubted) }
  ledger = with_links(draws, links, [], edits + [last])
  for entry in review.entries(ledger, []) {
    expense = ledger.expense_of(entry.item.id) else panic("the item has gone")
    (first, item) = (expense.items[0], entry.item)
    are_dates_apart = first.day.year != item.day.year
      or (first.day < day("2026-10-01")) != (item.day < day("2026-10-01"))
    is_in_doubt = first.kind == :payment and first.mark is not :agreed | :unreviewed
    may_count = item.mark is not :withdrawn | :second_listing_of(_)
    expect entry.has_terms_in_doubt()
      == (expense.category == fixtures.health and are_dates_apart and is_in_doubt and may_count)
  }
}
