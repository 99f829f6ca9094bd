// Who owes what. Each sum claims to equal its definition in exact.stet, and promises.stet proves
// what the parents can rely on from that.
import ./agreement { Category }
import ./dates { Quarter, first_year, last_year }
import ./exact
import ./expenses { Counting, Expense }
import ./ledger { Ledger }
import ./sides { Side }

// What one parent owes the other on some expenses. `charged` is their share of what the other laid
// out, and `held` is the refunds that they have to pass on. Only the first can be capped.
pub data Debt { charged: Int = 0, held: Int = 0 }

// A parent's debt on the expenses of one category and year.
pub fn debt(
  expenses: [Expense],
  terms: Category,
  year: Int,
  side: Side,
  counting: Counting,
) -> Debt {
  claim result.charged == exact.charged(expenses, terms, year, side, counting)
  claim result.held == exact.held(expenses, terms, year, side, counting)

  var total = Debt {}
  for expense in expenses {
    if not expense.is_in(terms.id, year) { continue }
    tally = expense.tally(terms, counting)
    total.charged += tally.charge(side)
    total.held += tally.held(side)
  }

  total
}

// The part of a year's charges that's over a parent's cap, and so stays with the one who paid.
pub fn over_cap(terms: Category, year: Int, side: Side, charged: Int) -> Int {
  // Nobody is charged past their cap, and nobody is let off while they're within it.
  claim if terms.caps.on(side) is some(cap) and cap.limit_in(year) is some(limit) {
    spec used = if cap.used_in == year { cap.used } else { 0 }
    charged - result == min(charged, max(0, limit - used))
  } else {
    result == 0
  }

  room = terms.caps.on(side)?.room(year) else return 0
  max(0, charged - room)
}

fn owed_in(expenses: [Expense], terms: Category, side: Side, counting: Counting) -> Int {
  claim result == exact.owed_in(expenses, terms, side, counting)

  var total = 0
  for year in first_year..last_year + 1 {
    owing = debt(expenses, terms, year, side, counting)
    total += owing.charged - over_cap(terms, year, side, owing.charged) + owing.held
  }

  total
}

// All that a parent owes the other, before what they're owed is set against it.
fn owed(ledger: Ledger, side: Side, counting: Counting) -> Int {
  claim result == exact.owed(ledger, side, counting)

  var total = 0
  for terms in ledger.categories { total += owed_in(ledger.expenses, terms, side, counting) }
  total - ledger.transfers.sum(transfer => transfer.paid_by(side, counting.through))
}

// What the parent on the right owes the one on the left. It's negative if they're owed.
fn balance(ledger: Ledger, counting: Counting) -> Int {
  claim result == exact.balance(ledger, counting)

  owed(ledger, :right, counting) - owed(ledger, :left, counting)
}

// The balance on the agreed items, and the least and the most that it can come to once the open
// ones are decided.
pub data Standing { agreed: Int, low: Int, high: Int }

pub fn standing(ledger: Ledger, through: Quarter) -> Standing {
  claim result.agreed == exact.balance(ledger, Counting { through })
  claim result.low == exact.balance(ledger, Counting { through, favoring: :right })
  claim result.high == exact.balance(ledger, Counting { through, favoring: :left })

  Standing {
    agreed: balance(ledger, Counting { through }),
    low: balance(ledger, Counting { through, favoring: :right }),
    high: balance(ledger, Counting { through, favoring: :left }),
  }
}
