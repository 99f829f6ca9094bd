// Who owes what. Each sum claims to equal its definition in exact.stet, and promises.stet proves
// what the parents can rely on from that.
import ./agreement { Category }
import ./dates { Quarter, first_year, last_year }
import ./exact
import ./expenses { Counting, Expense }
import ./ledger { Ledger }
import ./sides { Side }

// What one parent owes the other on some expenses. `charged` is their share of what the other laid
// out, and `held` is the refunds that they have to pass on. Only the first can be capped.
pub data Debt { charged: Int = 0, held: Int = 0 }

// A parent's debt on one category's expenses, for each year from the first. It takes one pass over
// them, since closing a quarter can work out a hundred statements.
pub fn debts_by_year(
  expenses: [Expense],
  terms: Category,
  side: Side,
  counting: Counting,
) -> List<Debt> {
  claim result.size == last_year - first_year + 1
  claim every i, owing in result {
    owing.charged == exact.charged(expenses, terms, first_year + i, side, counting)
      and owing.held == exact.held(expenses, terms, first_year + i, side, counting)
  }

  var debts = List.filled(last_year - first_year + 1, Debt {})
  for at, expense in expenses {
    invariant debts.size == last_year - first_year + 1
    invariant every i, owing in debts {
      owing.charged == exact.charged(expenses[..at], terms, first_year + i, side, counting)
        and owing.held == exact.held(expenses[..at], terms, first_year + i, side, counting)
    }

    if expense.category != terms.id { continue }
    tally = expense.tally(terms, counting)
    edit total = debts[expense.original().day.year - first_year]
    total.charged += tally.charge(side)
    total.held += tally.held(side)
  }

  debts
}

// The part of a year's charges that's over a parent's cap, and so stays with the one who paid.
pub fn over_cap(terms: Category, year: Int, side: Side, charged: Int) -> Int {
  // Nobody is charged past their cap, and nobody is let off while they're within it.
  claim if terms.caps.on(side) is some(cap) and cap.limit_in(year) is some(limit) {
    spec used = if cap.used_in == year { cap.used } else { 0 }
    charged - result == min(charged, max(0, limit - used))
  } else {
    result == 0
  }

  room = terms.caps.on(side)?.room(year) else return 0
  max(0, charged - room)
}

fn owed_in(expenses: [Expense], terms: Category, side: Side, counting: Counting) -> Int {
  claim result == exact.owed_in(expenses, terms, side, counting)

  debts = debts_by_year(expenses, terms, side, counting)
  var total = 0
  for year in first_year..last_year + 1 {
    owing = debts[year - first_year]
    total += owing.charged - over_cap(terms, year, side, owing.charged) + owing.held
  }

  total
}

// All that a parent owes the other, before what they're owed is set against it.
fn owed(ledger: Ledger, side: Side, counting: Counting) -> Int {
  claim result == exact.owed(ledger, side, counting)

  var total = 0
  for terms in ledger.categories { total += owed_in(ledger.expenses, terms, side, counting) }
  total - ledger.transfers.sum(transfer => transfer.paid_by(side, counting.through))
}

// What the parent on the right owes the one on the left. It's negative if they're owed.
fn balance(ledger: Ledger, counting: Counting) -> Int {
  claim result == exact.balance(ledger, counting)

  owed(ledger, :right, counting) - owed(ledger, :left, counting)
}

// The balance on the agreed items, and the least and the most that it can come to once the open
// ones are decided.
pub data Standing { agreed: Int, low: Int, high: Int }

pub fn standing(ledger: Ledger, through: Quarter) -> Standing {
  claim result.agreed == exact.balance(ledger, Counting { through })
  claim result.low == exact.balance(ledger, Counting { through, favoring: :right })
  claim result.high == exact.balance(ledger, Counting { through, favoring: :left })

  Standing {
    agreed: balance(ledger, Counting { through }),
    low: balance(ledger, Counting { through, favoring: :right }),
    high: balance(ledger, Counting { through, favoring: :left }),
  }
}
