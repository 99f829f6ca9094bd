// Each item as the parents see it, with its shares and anything that needs a second look.
import ./agreement { Category }
import ./dates { Quarter }
import ./exact
import ./expenses { Expense, Item }
import ./ledger { Ledger }
import ./matching { Suggestion }
import ./shares { Share }
import ./sides { Pair }

pub table Concern    | label: Str {
  may_be_twice       | "May be listed twice"
  may_be_installment | "May be an installment"
  no_consent         | "No prior consent noted"
  no_cost            | "Not counted until it's linked to a cost"
  over_refunded      | "Refunds are more than was paid"
  waits_for_cost     | "Counts only as far as its cost is agreed"
  after_refund       | "Shared after an earlier refund"
}

// `effect` is what the item adds to the right parent's debt to the left one, before any cap.
// `own_left_share` is the share on the item's own date, which may not be the one that it has.
// `has_cap` is of its cost's year, and `has_own_cap` of its own.
pub data Entry {
  item: Item,
  original: Item,
  category: Text,
  left_share: Share,
  own_left_share: Share,
  shares: Pair<Int>,
  has_cap: Bool,
  has_own_cap: Bool,
  is_bill_withdrawn: Bool,
  effect: Int,
  concerns: List<Concern>,
}

pub fn Entry.is_original(self) -> Bool { @item.id == @original.id }

// A refund with no cost has no shares to follow, so it's in neither the agreed amount nor the
// range.
pub fn Entry.is_stray_refund(self) -> Bool { @concerns.has(:no_cost) }

// Whether its first payment puts it under another year's cap than its own date would.
pub fn Entry.has_other_cap_year(self) -> Bool {
  (@has_cap or @has_own_cap) and @original.day.year != @item.day.year
}

// Whether it has other terms than its own date would give it, from a payment that's questioned or
// withdrawn. It isn't a concern, so the item can still be agreed with the rest.
pub fn Entry.has_terms_in_doubt(self) -> Bool {
  @item.is_live()
    and @original.kind == :payment
    and @original.mark is :questioned | :withdrawn
    and (@left_share != @own_left_share or @has_other_cap_year())
}

// The agreed rows' effects, up to the end of a quarter.
pub spec fn effects_by(rows: [Entry], through: Quarter) -> Int {
  rows.sum(row => if exact.is_agreed_by(row.item, through) { row.effect } else { 0 })
}

pub spec fn are_rows_of(ledger: Ledger, rows: [Entry]) -> Bool {
  every through: Quarter {
    effects_by(rows, through)
      == ledger.expenses.sum(expense => exact.effects(ledger, expense, through))
  }
}

// Every item, in order of date.
pub fn entries(ledger: Ledger, suggestions: [Suggestion]) -> List<Entry> {
  claim are_rows_of(ledger, result)

  var all = List<Entry>()
  for at, expense in ledger.expenses {
    invariant every through: Quarter {
      effects_by(all, through)
        == ledger.expenses[..at].sum(it => exact.effects(ledger, it, through))
    }

    spec earlier = all
    terms = ledger.terms_of(expense)
    for index, item in expense.items {
      invariant every through: Quarter {
        effects_by(all, through)
          == effects_by(earlier, through)
            + expense.items[..index].sum(row => exact.effect_by(expense, terms, row, through))
      }

      all.push(entry_for(expense, terms, item, suggestions))
    }
  }

  all.sorted_by(entry => entry.item.sequence())
}

fn entry_for(expense: Expense, terms: Category, item: Item, suggestions: [Suggestion]) -> Entry {
  claim result.item == item and result.left_share == terms.left_share_on(expense.items[0].day)
  claim result.effect == exact.effect(expense, terms, item)

  // A row's two shares add up to its amount, if no refund so far is more than was paid. Where they
  // don't, the row is flagged.
  spec paid = exact.net_behind(expense, item, :left) + exact.net_behind(expense, item, :right)
  spec adds_up = result.shares.left + result.shares.right == exact.signed(item)
  spec may_count = item.mark is :unreviewed | :questioned | :agreed
  claim if paid >= 0 and paid + exact.signed(item) >= 0 { adds_up }
  claim if may_count and not adds_up { result.concerns.size > 0 }

  spec cost = expense.items.sum(it => {
    if it.kind == :refund or it.mark is :withdrawn | :second_listing_of(_) { 0 } else { it.amount }
  })

  spec is_over = terms.consent_over is some(threshold) and cost > threshold
  claim result.concerns.has(:no_consent)
    == (may_count and item.kind == :payment and is_over and not expense.consent.is_noted)

  before = expense.tally_before(terms, item)
  shares = before.split_of_next(item.side, item.signed_amount())
  var concerns = List<Concern>()
  if item.is_live() {
    if is_suspected(item, :same_bill, suggestions) { concerns.push(:may_be_twice) }
    if item.is_open() and is_suspected(item, :installment, suggestions) {
      concerns.push(:may_be_installment)
    }

    if item.kind == :payment and lacks_consent(expense, terms) { concerns.push(:no_consent) }
    if shares.left + shares.right != item.signed_amount() {
      concerns.push(why_not_shared_in_full(expense, item))
    }
  }

  Entry {
    item,
    original: expense.original(),
    category: terms.name,
    left_share: before.left_share,
    own_left_share: terms.left_share_on(item.day),
    shares,
    has_cap: terms.has_cap_in(expense.original().day.year),
    has_own_cap: terms.has_cap_in(item.day.year),
    is_bill_withdrawn: expense.is_bill_withdrawn(item.id),
    effect: before.plus(item.side, item.signed_amount()).balance() - before.balance(),
    concerns,
  }
}

fn is_suspected(item: Item, relation: matching.Relation, suggestions: [Suggestion]) -> Bool {
  suggestions.any(
    it => it.relation == relation and (it.item.id == item.id or it.other.id == item.id)
  )
}

// The threshold is for the whole cost, so paying it in small installments doesn't get round it.
fn lacks_consent(expense: Expense, terms: Category) -> Bool {
  terms.needs_consent(expense.total(:payment)) and not expense.consent.is_noted
}

fn why_not_shared_in_full(expense: Expense, item: Item) -> Concern {
  if item.kind == :payment { return :after_refund }
  if expense.original().kind == :refund { return :no_cost }
  so_far = expense.items.filter(it => it.is_live() and it.sequence() <= item.sequence())
  if so_far.sum(it => it.signed_amount()) < 0 { :over_refunded } else { :waits_for_cost }
}

// The ids of a quarter's unreviewed items that raise no concern, and so can be agreed all at once.
pub fn plain_items(entries: [Entry], quarter: Quarter) -> List<Int> {
  claim every id in result {
    any entry in entries {
      entry.item.id == id and entry.item.mark == :unreviewed and entry.concerns.size == 0
    }
  }

  entries
    .filter(
      it => it.item.mark == :unreviewed and it.item.quarter() == quarter and it.concerns.is_empty()
    )
    .map(it => it.item.id)
}

// One expense on a quarter's lists. It has the expense's earlier items too, so that an installment
// or a refund is seen with what it belongs to.
pub data Thread { key id: Int, entries: List<Entry> }

// They're in order of their first item in the quarter.
pub fn threads(entries: [Entry], quarter: Quarter) -> List<Thread> {
  var found = Map<Int, List<Entry>>()
  for entry in entries {
    if entry.item.quarter() == quarter { found[entry.original.id] = [] }
  }

  for entry in entries {
    is_shown = entry.item.quarter() <= quarter or entry.is_original()
    if is_shown and edit found.get(entry.original.id) is some(thread) { thread.push(entry) }
  }

  found.map((id, members) => Thread { id, entries: members })
}
