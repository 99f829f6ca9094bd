// Spots items that seem to belong together. It only suggests, and the parents decide.
import ./dates { Quarter }
import ./expenses { Item }
import ./ledger { Ledger }
import ./repeats
import ./wording { Wording }

pub type Relation = same_bill | installment | refund

// `item` seems to be the same bill as `other`, or an installment or a refund of it. `other` is the
// earlier of the two, unless it's the counted listing of an entry that `item` repeats.
pub data Suggestion { relation: Relation, item: Item, other: Item }

// The first quarter whose figures hang on the answer. Either listing of a bill may be the one that
// stops counting, but a link leaves the earlier item's quarter as it was.
pub fn Suggestion.first_quarter(self) -> Quarter {
  if @relation == :same_bill { min(@other.quarter(), @item.quarter()) } else { @item.quarter() }
}

// An item, with what's needed to compare it. `unrefunded` is of its whole expense.
data Clue {
  item: Item,
  wording: Wording,
  day: Int,
  category: Int,
  is_original: Bool,
  unrefunded: Int,
}

pub fn suggestions(ledger: Ledger) -> List<Suggestion> {
  clues = clues_by_day(ledger)
  var found = repeats.unanswered(ledger).map(it => {
    Suggestion { relation: :same_bill, item: it.item, other: it.other }
  })

  repeating = Set.of(found.map(it => it.item.id))
  asked = Set.of(found.map(it => (it.item.id, it.other.id)))
  for at, clue in clues {
    if repeating.has(clue.item.id) { continue }
    if same_bill_as(ledger, clue, clues[..at]) is some(other) {
      if asked.has((other.id, clue.item.id)) { continue }
      found.push(Suggestion { relation: :same_bill, item: clue.item, other })
    } else if first_part_of(ledger, clue, clues[..at]) is some(other) {
      found.push(Suggestion { relation: :installment, item: clue.item, other })
    } else if cost_refunded_by(ledger, clue, clues[..at]) is some(other) {
      found.push(Suggestion { relation: :refund, item: clue.item, other })
    }
  }

  found.sorted_by(it => it.item.sequence())
}

// The items that the parents may pair this one with by hand, with the likeliest first. Either of
// the two may then be the counted listing.
pub fn pairing_candidates(ledger: Ledger, item: Item) -> List<Item> {
  claim every other in result {
    other.id != item.id
      and other.kind == item.kind
      and other.mark is not :withdrawn | :second_listing_of(_)
      and item.mark is not :withdrawn | :second_listing_of(_)
  }

  claim every expense in ledger.expenses {
    every other in expense.items {
      spec may_count = item.mark is not :withdrawn | :second_listing_of(_)
        and other.mark is not :withdrawn | :second_listing_of(_)
      if may_count and other.id != item.id and other.kind == item.kind { result.has(other) }
    }
  }

  ledger.items().filter(other => item.can_pair_with(other)).sorted_by(other => {
    (other.amount != item.amount, (other.day.day_number() - item.day.day_number()).abs(), other.id)
  })
}

// Every row's menu asks this, so it stops at the first that it finds.
pub fn has_pairing_candidate(ledger: Ledger, item: Item) -> Bool {
  ledger.expenses.any(expense => expense.items.any(other => item.can_pair_with(other)))
}

fn clues_by_day(ledger: Ledger) -> List<Clue> {
  var clues = List<Clue>()
  for expense in ledger.expenses {
    unrefunded = expense.total(:payment) - expense.total(:refund)
    for index, item in expense.items {
      if not item.is_live() { continue }
      clues.push(Clue {
        item,
        wording: Wording(item.title, day: item.day),
        day: item.day.day_number(),
        category: expense.category,
        is_original: index == 0,
        unrefunded,
      })
    }
  }

  clues.sorted_by(clue => clue.item.sequence())
}

// One parent may write down the day of a visit, and the other that of its bill.
const max_days_between_listings = 14

fn same_bill_as(ledger: Ledger, clue: Clue, earlier: [Clue]) -> Item? {
  recent = earlier[earlier.partition_point(it => it.day < clue.day - max_days_between_listings)..]
  found = try recent.last_where(other => {
    is_same_bill(clue, other) and not ledger.is_answered(:same_bill, clue.item.id, other.item.id)
  })

  found.item
}

// They may be in one expense, since both parents can list the same installment or refund.
fn is_same_bill(a: Clue, b: Clue) -> Bool {
  if a.item.kind != b.item.kind { return false }
  if a.wording.is_another_part(b.wording) { return false }

  difference = (Int(a.item.amount) - b.item.amount).abs()
  amounts: Closeness = if difference == 0 {
    :equal
  } else if difference <= 100 or difference * 50 <= min(a.item.amount, b.item.amount) {
    :rounded
  } else {
    :apart
  }

  // A title such as "GP" or "Fees" has no topics to compare.
  is_alike = a.wording.words == b.wording.words or a.wording.likeness(b.wording) >= 50
  days = days_allowed(a.item.side == b.item.side, amounts, is_alike, a.category == b.category)
    else return false
  (a.day - b.day).abs() <= days
}

type Closeness = equal | rounded | apart

// How far apart two listings of one bill may be. The weaker the other signs, the closer they have
// to be. On one list, the same thing a week later is most likely a weekly lesson.
table days_allowed(
  on_one_list: Bool,
  amounts: Closeness,
  is_alike: Bool,
  in_one_category: Bool,
) -> Int? {
  true  | :equal   | true  | _     => 1
  false | :equal   | true  | _     => max_days_between_listings
  false | :equal   | false | true  => 3
  false | :equal   | false | false => 0
  false | :rounded | true  | _     => 3
  _     | _        | _     | _     => none
}

// Once the best guess has been turned down, the item is taken to be a cost of its own.
fn first_part_of(ledger: Ledger, clue: Clue, earlier: [Clue]) -> Item? {
  if not clue.is_original or clue.item.kind != :payment { return none }
  first = try earlier.first_where(other => {
    is_in_parts = clue.wording.names_a_part or other.wording.names_a_part
    is_in_parts
      and other.item.kind == :payment
      and clue.day - other.day <= max_days_between_parts
      and clue.wording.likeness(other.wording) > 50
  })

  if ledger.is_answered(:same_cost, clue.item.id, first.item.id) { none } else { first.item }
}

// Less than a year, so that this summer's camp isn't taken for a part of last summer's.
const max_days_between_parts = 270

fn cost_refunded_by(ledger: Ledger, clue: Clue, earlier: [Clue]) -> Item? {
  if not clue.is_original or clue.item.kind != :refund { return none }
  costs = earlier.filter(cost => {
    is_whole = cost.category == clue.category and cost.unrefunded == clue.item.amount
    cost.is_original
      and cost.unrefunded >= clue.item.amount
      and (is_whole or clue.wording.likeness(cost.wording) > 0)
      and not ledger.is_answered(:same_cost, clue.item.id, cost.item.id)
  })

  best = try costs.max_by(cost => {
    (clue.wording.likeness(cost.wording), cost.category == clue.category, cost.day)
  })

  best.item
}
