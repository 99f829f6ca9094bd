// Why the working adds up. The balance is summed by category and year, and the working by row.
part of working

// A row's place in the order of `exact.comes_before`, as one number.
spec fn rank(item: Item) -> Int {
  half_days = (item.day.day - 1) * 2 + if item.kind == :payment { 0 } else { 1 }
  rank_of_month(item.day.year * 12 + item.day.month) + half_days * pow2(64) + item.id + pow2(63)
}

spec fn rank_of_month(month: Int) -> Int { month * 62 * pow2(64) }

spec fn net_below(expense: Expense, side: Side, limit: Int) -> Int {
  expense.items.sum(row => amount_below(row, side, limit))
}

spec fn amount_below(row: Item, side: Side, limit: Int) -> Int {
  if row.mark == :agreed and row.side == side and rank(row) < limit { exact.signed(row) } else { 0 }
}

spec fn effect_below(expense: Expense, terms: Category, row: Item, limit: Int) -> Int {
  if row.mark == :agreed and rank(row) < limit { exact.effect(expense, terms, row) } else { 0 }
}

// Each agreed row starts from where the one before it ended, so their effects add up to the
// balance.
proof fn rows_add_up_below(expense: Expense, terms: Category, limit: Int) {
  require has_distinct_items(expense)
  claim expense.items.sum(row => effect_below(expense, terms, row, limit)) == exact.balance_on(
    expense,
    terms,
    net_below(expense, :left, limit),
    net_below(expense, :right, limit),
  )

  if limit <= 0 {
    prove net_below(expense, :left, limit) == 0 and net_below(expense, :right, limit) == 0
    return
  }

  rows_add_up_below(expense, terms, limit - 1)
  if expense.items.find_where(row => rank(row) == limit - 1 and row.mark == :agreed) is some(at) {
    prove every i, row in expense.items { i == at or rank(row) != limit - 1 }
    sum_differs_at(
      expense.items,
      at,
      row => effect_below(expense, terms, row, limit),
      row => effect_below(expense, terms, row, limit - 1),
    )
    net_moves_by_a_row(expense, at, :left)
    net_moves_by_a_row(expense, at, :right)
  } else {
    sum_same(
      expense.items,
      row => effect_below(expense, terms, row, limit),
      row => effect_below(expense, terms, row, limit - 1),
    )
    prove net_below(expense, :left, limit) == net_below(expense, :left, limit - 1)
    prove net_below(expense, :right, limit) == net_below(expense, :right, limit - 1)
  }
}

proof fn net_moves_by_a_row(expense: Expense, at: Int, side: Side) {
  require has_distinct_items(expense) and 0 <= at < expense.items.size
  require expense.items[at].mark == :agreed

  spec row = expense.items[at]
  claim net_below(expense, side, rank(row)) == exact.net_behind(expense, row, side)
  claim net_below(expense, side, rank(row) + 1)
    == exact.net_behind(expense, row, side) + amount_below(row, side, rank(row) + 1)

  sum_differs_at(
    expense.items,
    at,
    it => amount_below(it, side, rank(row) + 1),
    it => amount_below(it, side, rank(row)),
  )
}

// The balance on an expense's agreed items before any cap, or nothing if it's in another category.
spec fn uncapped(expense: Expense, terms: Category, through: Quarter) -> Int {
  if expense.category != terms.id { return 0 }
  exact.balance_on(
    expense,
    terms,
    exact.net(expense, :left, Counting { through }),
    exact.net(expense, :right, Counting { through }),
  )
}

proof fn rows_add_up(expense: Expense, terms: Category, through: Quarter) {
  require has_distinct_items(expense) and expense.category == terms.id
  claim uncapped(expense, terms, through)
    == expense.items.sum(row => exact.effect_by(expense, terms, row, through))

  spec limit = rank_of_month(through.year * 12 + through.number * 3 + 1)
  rows_add_up_below(expense, terms, limit)
  prove every row in expense.items {
    exact.is_agreed_by(row, through) == (row.mark == :agreed and rank(row) < limit)
  }

  prove net_below(expense, :left, limit) == exact.net(expense, :left, Counting { through })
  prove net_below(expense, :right, limit) == exact.net(expense, :right, Counting { through })
}

proof fn expense_is_in_one_category(ledger: Ledger, expense: Expense, through: Quarter) {
  require has_distinct_ids(ledger) and has_distinct_items(expense)
  claim exact.effects(ledger, expense, through)
    == ledger.categories.sum(terms => uncapped(expense, terms, through))

  at = ledger.categories.find_where(it => it.id == expense.category) else return
  rows_add_up(expense, ledger.categories[at], through)
}

spec fn uncapped_in(expense: Expense, terms: Category, year: Int, through: Quarter) -> Int {
  counting = Counting { through }
  exact.charge_on(expense, terms, year, :right, counting)
    + exact.held_on(expense, terms, year, :right, counting)
    - exact.charge_on(expense, terms, year, :left, counting)
    - exact.held_on(expense, terms, year, :left, counting)
}

proof fn expense_is_in_one_year(expense: Expense, terms: Category, through: Quarter) {
  claim uncapped(expense, terms, through)
    == exact.years().sum(year => uncapped_in(expense, terms, year, through))

  sum_differs_at(
    exact.years(),
    expense.items[0].day.year - first_year,
    year => uncapped_in(expense, terms, year, through),
    _ => 0,
  )
}

spec fn year_uncapped(expenses: [Expense], terms: Category, year: Int, through: Quarter) -> Int {
  counting = Counting { through }
  exact.charged(expenses, terms, year, :right, counting)
    + exact.held(expenses, terms, year, :right, counting)
    - exact.charged(expenses, terms, year, :left, counting)
    - exact.held(expenses, terms, year, :left, counting)
}

proof fn year_adds_up(expenses: [Expense], terms: Category, year: Int, through: Quarter) {
  claim year_uncapped(expenses, terms, year, through)
    == expenses.sum(expense => uncapped_in(expense, terms, year, through))
}

spec fn category_uncapped(expenses: [Expense], terms: Category, through: Quarter) -> Int {
  exact.owed_in(expenses, terms, :right, Counting { through })
    + exact.let_off_in(expenses, terms, :right, through)
    - exact.owed_in(expenses, terms, :left, Counting { through })
    - exact.let_off_in(expenses, terms, :left, through)
}

proof fn category_adds_up(expenses: [Expense], terms: Category, through: Quarter) {
  claim category_uncapped(expenses, terms, through)
    == expenses.sum(expense => uncapped(expense, terms, through))

  prove category_uncapped(expenses, terms, through)
    == exact.years().sum(year => year_uncapped(expenses, terms, year, through))
  prove every expense in expenses {
    uncapped(expense, terms, through)
      == exact.years().sum(year => uncapped_in(expense, terms, year, through))
  } by {
    expense_is_in_one_year(expense, terms, through)
  }

  prove every year in exact.years() {
    year_uncapped(expenses, terms, year, through)
      == expenses.sum(expense => uncapped_in(expense, terms, year, through))
  } by {
    year_adds_up(expenses, terms, year, through)
  }

  sum_by_rows_or_columns(
    expenses,
    exact.years(),
    (expense, year) => uncapped_in(expense, terms, year, through),
    expense => uncapped(expense, terms, through),
    year => year_uncapped(expenses, terms, year, through),
  )
}

// The balance is the agreed rows' effects, less what the caps let off and what's been paid.
proof fn balance_adds_up(ledger: Ledger, through: Quarter) {
  require has_distinct_ids(ledger)
  claim exact.balance(ledger, Counting { through })
    == ledger.expenses.sum(expense => exact.effects(ledger, expense, through))
      + exact.let_off(ledger, :left, through)
      - exact.let_off(ledger, :right, through)
      + exact.paid(ledger, :left, through)
      - exact.paid(ledger, :right, through)

  prove every expense in ledger.expenses {
    exact.effects(ledger, expense, through)
      == ledger.categories.sum(terms => uncapped(expense, terms, through))
  } by {
    expense_is_in_one_category(ledger, expense, through)
  }

  prove every terms in ledger.categories {
    category_uncapped(ledger.expenses, terms, through)
      == ledger.expenses.sum(expense => uncapped(expense, terms, through))
  } by {
    category_adds_up(ledger.expenses, terms, through)
  }

  sum_by_rows_or_columns(
    ledger.expenses,
    ledger.categories,
    (expense, terms) => uncapped(expense, terms, through),
    expense => exact.effects(ledger, expense, through),
    terms => category_uncapped(ledger.expenses, terms, through),
  )
}

proof fn totals_add_up(entries: [Entry], through: Quarter) {
  claim review.effects_by(entries, through)
    == total_of_rows(entries, through, :left, :payment)
      + total_of_rows(entries, through, :left, :refund)
      + total_of_rows(entries, through, :right, :payment)
      + total_of_rows(entries, through, :right, :refund)
}

spec fn amounts_of(side: Side, ledger: Ledger, entries: [Entry], quarter: Quarter) -> Int {
  exact_amount(:costs(side), ledger, entries, quarter)
    + exact_amount(:refunds(side), ledger, entries, quarter)
    + exact_amount(:over_cap(side), ledger, entries, quarter)
    + exact_amount(:transfers(side), ledger, entries, quarter)
}

proof fn sources_add_up(ledger: Ledger, entries: [Entry], quarter: Quarter) {
  require has_distinct_ids(ledger) and review.are_rows_of(ledger, entries)
  claim exact.balance(ledger, Counting { through: quarter })
    == exact_amount(:brought_forward, ledger, entries, quarter)
      + amounts_of(:left, ledger, entries, quarter)
      + amounts_of(:right, ledger, entries, quarter)

  balance_adds_up(ledger, quarter)
  totals_add_up(entries, quarter)  // Each agreed row is in just one of the four totals.
  if quarter_before(quarter) is some(previous) {
    balance_adds_up(ledger, previous)
    totals_add_up(entries, previous)
  }
}
