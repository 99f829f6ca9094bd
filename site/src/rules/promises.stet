// What the parents can rely on, proved for every ledger.
import ./agreement { Cap, CapChange, Category }
import ./closings { Closed, stays_closed }
import ./dates { Quarter }
import ./exact
import ./expenses { Counting, Expense, Item }
import ./ledger { Ledger }
import ./settlement { standing }
import ./shares { Tally }
import ./sides { Pair, Side }

part promise_lemmas

// Swapping which parent is on the left never changes who owes what.
pub proof fn swapping_changes_nothing(ledger: Ledger, through: Quarter) {
  spec swapped = ledger.swapped()
  claim swapped.names.left == ledger.names.right and swapped.names.right == ledger.names.left
  claim standing(swapped, through).agreed == -standing(ledger, through).agreed
  claim standing(swapped, through).low == -standing(ledger, through).high
  claim standing(swapped, through).high == -standing(ledger, through).low

  balance_is_mirrored(ledger, Counting { through })
  balance_is_mirrored(ledger, Counting { through, favoring: :left })
  balance_is_mirrored(ledger, Counting { through, favoring: :right })
}

// Paying what's owed on an expense leaves each parent out of pocket by just their share of it. And
// nobody is ever repaid more than they've spent, so nobody gains from a cost or a refund.
pub proof fn settling_leaves_each_their_share(tally: Tally, side: Side) {
  spec pays = tally.charge(side) + tally.held(side)
  spec gets = tally.charge(side.other()) + tally.held(side.other())
  claim if tally.net.left + tally.net.right >= 0 {
    tally.net.on(side) + pays - gets == tally.split().on(side)
  }

  claim 0 <= gets <= max(0, tally.net.on(side))
}

// A refund that isn't linked to a cost adds nothing to the agreed amount, or to either end of the
// range.
pub proof fn stray_refunds_count_for_nothing(
  ledger: Ledger,
  at: Size,
  terms: Category,
  year: Int,
  side: Side,
  counting: Counting,
) {
  require at < ledger.expenses.size and ledger.expenses[at].items[0].kind == :refund
  claim exact.charge_on(ledger.expenses[at], terms, year, side, counting) == 0
  claim exact.held_on(ledger.expenses[at], terms, year, side, counting) == 0
}

// Two ledgers are alike if they have the same terms and payments, and their expenses line up.
pub spec fn are_alike(a: Ledger, b: Ledger) -> Bool {
  identical(a.categories, b.categories)
    and identical(a.transfers, b.transfers)
    and a.expenses.size == b.expenses.size
    and every e in 0..a.expenses.size {
      a.expenses[e].category == b.expenses[e].category
        and a.expenses[e].items.size == b.expenses[e].items.size
        and a.expenses[e].items[0].day == b.expenses[e].items[0].day
    }
}

// Questioned items never enter the agreed amount. It stays the same whatever amounts are put on the
// items that aren't agreed, whoever is said to have paid them, and if they're withdrawn.
pub proof fn only_agreed_items_count(a: Ledger, b: Ledger, through: Quarter) {
  require are_alike(a, b)
  require every e in 0..a.expenses.size {
    every i in 0..a.expenses[e].items.size {
      differ_only_if_not_agreed(a.expenses[e].items[i], b.expenses[e].items[i])
    }
  }

  claim standing(a, through).agreed == standing(b, through).agreed

  balance_follows_items(a, Counting { through }, b, Counting { through })
  balance_follows_items(b, Counting { through }, a, Counting { through })
}

pub spec fn differ_only_if_not_agreed(a: Item, b: Item) -> Bool {
  a == b or (a.mark != :agreed and b.mark != :agreed)
}

// However the open items are decided, the agreed amount ends up inside the range that was shown.
pub proof fn range_has_every_outcome(now: Ledger, later: Ledger, through: Quarter) {
  require are_alike(now, later)
  require every e in 0..now.expenses.size {
    every i in 0..now.expenses[e].items.size {
      may_become(now.expenses[e].items[i], later.expenses[e].items[i])
    }
  }

  claim standing(now, through).low <= standing(later, through).agreed
  claim standing(later, through).agreed <= standing(now, through).high

  balance_follows_items(now, Counting { through, favoring: :right }, later, Counting { through })
  balance_follows_items(later, Counting { through }, now, Counting { through, favoring: :left })
}

pub spec fn may_become(now: Item, later: Item) -> Bool {
  now == later or (now.mark is :unreviewed | :questioned and is_same_entry(now, later))
}

pub spec fn is_same_entry(a: Item, b: Item) -> Bool {
  a.side == b.side and a.kind == b.kind and a.day == b.day and a.amount == b.amount
}

// The range is no wider than it has to be. If each open item goes one parent's way, the agreed
// amount is that parent's end of it.
pub proof fn range_ends_are_reached(now: Ledger, later: Ledger, winner: Side, through: Quarter) {
  require are_alike(now, later)
  require every e in 0..now.expenses.size {
    every i in 0..now.expenses[e].items.size {
      is_decided_for(winner, now.expenses[e].items[i], later.expenses[e].items[i])
    }
  }

  claim if winner == :left {
    standing(later, through).agreed == standing(now, through).high
  }

  claim if winner == :right {
    standing(later, through).agreed == standing(now, through).low
  }

  balance_follows_items(now, Counting { through, favoring: winner }, later, Counting { through })
  balance_follows_items(later, Counting { through }, now, Counting { through, favoring: winner })
}

// The winner's open payments are agreed, and so are the other's open refunds. The rest are dropped.
pub spec fn is_decided_for(winner: Side, now: Item, later: Item) -> Bool {
  if now.mark is not :unreviewed | :questioned { return now == later }
  is_upheld = (now.side == winner) == (now.kind == :payment)
  is_same_entry(now, later) and later.mark == if is_upheld { :agreed } else { :withdrawn }
}

// Closing and reopening never change what's owed, since they change nothing but `closed`.
pub proof fn closing_changes_nothing_owed(before: Ledger, after: Ledger, through: Quarter) {
  require identical(before.categories, after.categories)
  require identical(before.expenses, after.expenses)
    and identical(before.transfers, after.transfers)
  claim standing(after, through) == standing(before, through)
}

// A quarter that stays closed has the statement that it had.
pub proof fn closed_statements_stay(before: Closed, after: Closed, quarter: Quarter) {
  require before.has(quarter) and stays_closed(before, after, quarter)
  claim after.sheet_of(quarter) == before.sheet_of(quarter)
}

// A cap's figure from one year on never changes what's owed for an earlier year's costs, wherever
// it comes among the cap's other figures, and even if there was no cap before.
pub proof fn new_figures_leave_earlier_years(
  expenses: [Expense],
  before: Category,
  after: Category,
  at: Size,
  year: Int,
  side: Side,
  counting: Counting,
) {
  spec was = before.caps.on(side) else Cap { limit: none }
  spec now = after.caps.on(side) else Cap { limit: none }

  require after == Category { ..before, caps: after.caps }
  require now.limit == was.limit and now.used_before(year) == was.used_before(year)
  require at < now.changes.size and now.changes.without(at) == was.changes
  require year < now.changes[at].since

  claim exact.owed_for_year(expenses, after, year, side, counting)
    == exact.owed_for_year(expenses, before, year, side, counting)
}
