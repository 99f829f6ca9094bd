// The steps from a quarter's items to its agreed amount, so that a parent can check it by hand.
import ./agreement { Category }
import ./changes { Change }
import ./dates { Quarter, first_year, last_year }
import ./exact
import ./expenses { Counting, Expense, Item, Kind }
import ./journal { Posting }
import ./ledger { Ledger }
import ./review { Entry }
import ./settlement
import ./sides { Side }

part working_lemmas

// Each side is that of the parent who paid, was refunded, has the cap or made the transfer.
pub type Source = brought_forward | costs(Side) | refunds(Side) | over_cap(Side) | transfers(Side)

// `amount` is what it adds to the right parent's debt to the left one.
pub data Step { source: Source, amount: Int }

spec fn has_distinct_items(expense: Expense) -> Bool {
  every i, a in expense.items {
    every j, b in expense.items { i == j or a.id != b.id }
  }
}

// No two categories have one id, and nor do two items of an expense. `saved.read` checks that.
pub spec fn has_distinct_ids(ledger: Ledger) -> Bool {
  (every expense in ledger.expenses { has_distinct_items(expense) })
    and every i, a in ledger.categories {
      every j, b in ledger.categories { i == j or a.id != b.id }
    }
}

// The first statement that isn't closed has `as_closed` and its changes, in place of a step that
// brings forward one figure.
pub data Working { as_closed: Int? = none, changes: List<Change> = [], steps: List<Step> }

pub fn working_for(ledger: Ledger, entries: [Entry], quarter: Quarter) -> Working {
  spec is_sound = has_distinct_ids(ledger) and review.are_rows_of(ledger, entries)
  spec carried = (result.as_closed else 0) + result.changes.sum(it => it.amount)
  claim if is_sound {
    carried + result.steps.sum(it => it.amount)
      == exact.balance(ledger, Counting { through: quarter })
  }

  // The amount as closed and the changes add up to what's owed today for the closed quarters.
  claim if is_sound
      and ledger.closed.through is some(through)
      and quarter_before(quarter) == through {
    result.as_closed == ledger.closed.amount(through)
      and carried == exact.balance(ledger, Counting { through })
  }

  all = steps(ledger, entries, quarter)
  latest = ledger.closed.through else return Working { steps: all }
  if quarter.plus(-1) != latest { return Working { steps: all } }

  prove all.filter(step => step.source != :brought_forward).sum(step => step.amount)
      + all.sum(step => if step.source == :brought_forward { step.amount } else { 0 })
    == all.sum(step => step.amount)
  Working {
    as_closed: ledger.closed.amount(latest),
    changes: changes.since(
      ledger.closed,
      postings(ledger, entries, latest),
      ledger.sides_by_name()[0],
    ),
    steps: all.filter(step => step.source != :brought_forward),
  }
}

pub fn steps(ledger: Ledger, entries: [Entry], quarter: Quarter) -> List<Step> {
  claim if has_distinct_ids(ledger) and review.are_rows_of(ledger, entries) {
    result.sum(step => step.amount) == exact.balance(ledger, Counting { through: quarter })
  } by {
    sources_add_up(ledger, entries, quarter)
  }

  claim result.sum(step => if step.source == :brought_forward { step.amount } else { 0 })
    == exact_amount(:brought_forward, ledger, entries, quarter)

  [first, second] = ledger.sides_by_name()
  sources: List<Source> = [
    :brought_forward,
    :costs(first), :refunds(first), :over_cap(second),
    :costs(second), :refunds(second), :over_cap(first),
    :transfers(first), :transfers(second),
  ]

  all = sources.map(source => Step {
    source,
    amount: amount_from(source, ledger, entries, quarter),
  })

  prove first != second
  prove every i in 0..9 {
    all[i].amount == exact_amount(sources[i], ledger, entries, quarter)
  }

  prove all.sum(step => step.amount)
    == sources.sum(source => exact_amount(source, ledger, entries, quarter))
  prove all.sum(step => step.amount)
    == exact_amount(:brought_forward, ledger, entries, quarter)
      + amounts_of(first, ledger, entries, quarter)
      + amounts_of(second, ledger, entries, quarter)
  prove all.filter(step => step.amount != 0).sum(step => step.amount)
    == all.sum(step => step.amount)
  all.filter(step => step.amount != 0)
}

// All that has come from a source, up to the end of a quarter.
spec fn total_from(source: Source, ledger: Ledger, entries: [Entry], through: Quarter) -> Int {
  match source {
    :brought_forward => 0
    :costs(side) => total_of_rows(entries, through, side, :payment)
    :refunds(side) => total_of_rows(entries, through, side, :refund)
    :over_cap(:left) => exact.let_off(ledger, :left, through)
    :over_cap(:right) => -exact.let_off(ledger, :right, through)
    :transfers(:left) => exact.paid(ledger, :left, through)
    :transfers(:right) => -exact.paid(ledger, :right, through)
  }
}

spec fn total_of_rows(entries: [Entry], through: Quarter, side: Side, kind: Kind) -> Int {
  entries.sum(it => {
    is_counted =
      exact.is_agreed_by(it.item, through) and it.item.side == side and it.item.kind == kind
    if is_counted { it.effect } else { 0 }
  })
}

spec fn quarter_before(quarter: Quarter) -> Quarter? {
  if quarter.number > 1 { return Quarter { ..quarter, number: quarter.number - 1 } }
  if quarter.year > first_year { Quarter { year: quarter.year - 1, number: 4 } } else { none }
}

// A step is the last quarter's balance, or else how far a source's total has moved since then.
spec fn exact_amount(source: Source, ledger: Ledger, entries: [Entry], quarter: Quarter) -> Int {
  total = total_from(source, ledger, entries, quarter)
  previous = quarter_before(quarter) else return total
  if source == :brought_forward { return exact.balance(ledger, Counting { through: previous }) }
  total - total_from(source, ledger, entries, previous)
}

fn amount_from(source: Source, ledger: Ledger, entries: [Entry], quarter: Quarter) -> Int {
  claim result == exact_amount(source, ledger, entries, quarter)

  previous = quarter.plus(-1)
  match source {
    :brought_forward => previous.map(it => settlement.standing(ledger, it).agreed) else 0
    :costs(side) => effect_of(entries, quarter, side, :payment)
    :refunds(side) => effect_of(entries, quarter, side, :refund)
    :over_cap(side) => {
      before = previous.map(it => over_caps(ledger, side, it)) else 0
      in_favor_of(side, over_caps(ledger, side, quarter) - before)
    }
    :transfers(side) => {
      made = ledger.transfers.filter(it => it.payer == side and it.quarter == quarter)
      in_favor_of(side, made.sum(it => it.amount))
    }
  }
}

fn in_favor_of(side: Side, amount: Int) -> Int {
  if side == :left { amount } else { -amount }
}

fn effect_of(entries: [Entry], quarter: Quarter, side: Side, kind: Kind) -> Int {
  entries.sum(entry => {
    item = entry.item
    is_counted = item.mark == :agreed and item.quarter() == quarter
    if is_counted and item.side == side and item.kind == kind { entry.effect } else { 0 }
  })
}

fn over_caps(ledger: Ledger, side: Side, through: Quarter) -> Int {
  claim result == exact.let_off(ledger, side, through)

  var total = 0
  for terms in ledger.categories {
    debts = settlement.debts_by_year(ledger.expenses, terms, side, Counting { through })
    for year in first_year..last_year + 1 {
      total += settlement.over_cap(terms, year, side, debts[year - first_year].charged)
    }
  }

  total
}

// What each item, each payment and each parent's caps add to the agreed amount, even if it's
// nothing.
pub fn postings(ledger: Ledger, entries: [Entry], through: Quarter) -> List<Posting> {
  claim if has_distinct_ids(ledger) and review.are_rows_of(ledger, entries) {
    journal.total(result) == exact.balance(ledger, Counting { through })
  } by {
    balance_adds_up(ledger, through)
  }

  items = entries.map(entry => Posting {
    subject: :item(entry.item),
    amount: if entry.item.mark == :agreed and entry.item.quarter() <= through {
      entry.effect
    } else {
      0
    },
  })

  transfers = ledger.transfers.map(it => Posting {
    subject: :transfer(it),
    amount: Int(it.paid_by(:left, through)) - it.paid_by(:right, through),
  })

  items + transfers + [
    Posting { subject: :caps(:left), amount: over_caps(ledger, :left, through) },
    Posting { subject: :caps(:right), amount: -over_caps(ledger, :right, through) },
  ]
}

// How much of one parent's cap the agreed items have used, and how far they've gone over it.
pub data CapUse { category: Text, side: Side, limit: Int, used: Int, over: Int }

// The caps for a quarter's own year.
pub fn cap_uses(ledger: Ledger, through: Quarter) -> List<CapUse> {
  ledger.categories.flat_map(terms => {
    ledger.sides_by_name().filter_map(side => cap_use(ledger, terms, side, through.year, through))
  })
}

fn cap_use(ledger: Ledger, terms: Category, side: Side, year: Int, through: Quarter) -> CapUse? {
  cap = try terms.caps.on(side)
  limit = try cap.limit_in(year)
  debts = settlement.debts_by_year(ledger.expenses, terms, side, Counting { through })
  charged = debts[year - first_year].charged
  CapUse {
    category: terms.name,
    side,
    limit,
    used: min(limit, cap.used_before(year) + charged),
    over: settlement.over_cap(terms, year, side, charged),
  }
}
