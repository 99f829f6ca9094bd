// The steps from a quarter's items to its agreed amount, so that a parent can check it by hand.
import ./agreement { Category }
import ./dates { Quarter, first_year, last_year }
import ./expenses { Counting, Kind }
import ./ledger { Ledger }
import ./review { Entry }
import ./settlement
import ./sides { Side }

// Each side is that of the parent who paid, was refunded, has the cap or made the transfer.
pub type Source = brought_forward | costs(Side) | refunds(Side) | over_cap(Side) | transfers(Side)

// `amount` is what it adds to the right parent's debt to the left one.
pub data Step { source: Source, amount: Int }

pub fn steps(ledger: Ledger, entries: [Entry], quarter: Quarter) -> List<Step> {
  sides = ledger.sides_by_name()
  var sources: List<Source> = [:brought_forward]
  for side in sides {
    sources.extend([:costs(side), :refunds(side), :over_cap(side.other())])
  }

  for side in sides { sources.push(:transfers(side)) }

  sources
    .map(source => Step { source, amount: amount_from(source, ledger, entries, quarter) })
    .filter(step => step.amount != 0)
}

fn amount_from(source: Source, ledger: Ledger, entries: [Entry], quarter: Quarter) -> Int {
  previous = quarter.plus(-1)
  match source {
    :brought_forward => previous.map(it => settlement.standing(ledger, it).agreed) else 0
    :costs(side) => effect_of(entries, quarter, side, :payment)
    :refunds(side) => effect_of(entries, quarter, side, :refund)
    :over_cap(side) => {
      before = previous.map(it => over_caps(ledger, side, it)) else 0
      in_favor_of(side, over_caps(ledger, side, quarter) - before)
    }
    :transfers(side) => {
      made = ledger.transfers.filter(it => it.payer == side and it.quarter == quarter)
      in_favor_of(side, made.sum(it => it.amount))
    }
  }
}

fn in_favor_of(side: Side, amount: Int) -> Int {
  if side == :left { amount } else { -amount }
}

fn effect_of(entries: [Entry], quarter: Quarter, side: Side, kind: Kind) -> Int {
  entries.sum(entry => {
    item = entry.item
    is_counted = item.mark == :agreed and item.quarter() == quarter
    if is_counted and item.side == side and item.kind == kind { entry.effect } else { 0 }
  })
}

fn over_caps(ledger: Ledger, side: Side, through: Quarter) -> Int {
  var total = 0
  for terms in ledger.categories {
    for year in first_year..=last_year {
      total += (cap_use(ledger, terms, side, year, through)?.over else 0)
    }
  }

  total
}

// How much of one parent's cap the agreed items have used, and how far they've gone over it.
pub data CapUse { category: Text, side: Side, limit: Int, used: Int, over: Int }

// The caps for a quarter's own year.
pub fn cap_uses(ledger: Ledger, through: Quarter) -> List<CapUse> {
  ledger.categories.flat_map(terms => {
    ledger.sides_by_name().filter_map(side => cap_use(ledger, terms, side, through.year, through))
  })
}

fn cap_use(ledger: Ledger, terms: Category, side: Side, year: Int, through: Quarter) -> CapUse? {
  cap = try terms.caps.on(side)
  charged = settlement.debt(ledger.expenses, terms, year, side, Counting { through }).charged
  CapUse {
    category: terms.name,
    side,
    limit: cap.limit,
    used: min(cap.limit, cap.used_before(year) + charged),
    over: settlement.over_cap(terms, year, side, charged),
  }
}
