// The settlement as a formula, in numbers that can't overflow. Only proofs use it.
import ./agreement { Category }
import ./dates { Quarter, first_year, last_year }
import ./expenses { Counting, Expense, Item }
import ./ledger { Ledger }
import ./sides { Side }

pub spec fn net(expense: Expense, side: Side, counting: Counting) -> Int {
  expense.items.sum(item => counting.amount(item, side))
}

pub spec fn share(expense: Expense, terms: Category, side: Side) -> Int {
  left = terms.left_share_on(expense.items[0].day)
  if side == :left { left } else { 10_000 - left }
}

// What the other parent has laid out, if this one has spent `own` and that one `other`.
pub spec fn laid_out(own: Int, other: Int) -> Int { max(0, min(other, own + other)) }

pub spec fn rounded(amount: Int, part: Int) -> Int { (amount * part + 4999) / 10_000 }

pub spec fn charge_on(
  expense: Expense,
  terms: Category,
  year: Int,
  side: Side,
  counting: Counting,
) -> Int {
  if expense.category != terms.id or expense.items[0].day.year != year { return 0 }
  outlay = laid_out(net(expense, side, counting), net(expense, side.other(), counting))
  rounded(outlay, share(expense, terms, side))
}

pub spec fn held_on(
  expense: Expense,
  terms: Category,
  year: Int,
  side: Side,
  counting: Counting,
) -> Int {
  if expense.category != terms.id or expense.items[0].day.year != year { return 0 }
  other = net(expense, side.other(), counting)
  max(0, other) - laid_out(net(expense, side, counting), other)
}

pub spec fn charged(
  expenses: [Expense],
  terms: Category,
  year: Int,
  side: Side,
  counting: Counting,
) -> Int {
  expenses.sum(expense => charge_on(expense, terms, year, side, counting))
}

pub spec fn held(
  expenses: [Expense],
  terms: Category,
  year: Int,
  side: Side,
  counting: Counting,
) -> Int {
  expenses.sum(expense => held_on(expense, terms, year, side, counting))
}

pub spec fn capped(terms: Category, year: Int, side: Side, amount: Int) -> Int {
  cap = terms.caps.on(side) else return amount
  limit = cap.limit_in(year) else return amount
  min(amount, max(0, limit - if cap.used_in == year { cap.used } else { 0 }))
}

pub spec fn owed_for_year(
  expenses: [Expense],
  terms: Category,
  year: Int,
  side: Side,
  counting: Counting,
) -> Int {
  capped(terms, year, side, charged(expenses, terms, year, side, counting))
    + held(expenses, terms, year, side, counting)
}

pub spec fn years() -> [Int] { range_list(first_year, last_year + 1) }

pub spec fn owed_in(expenses: [Expense], terms: Category, side: Side, counting: Counting) -> Int {
  years().sum(year => owed_for_year(expenses, terms, year, side, counting))
}

pub spec fn owed(ledger: Ledger, side: Side, counting: Counting) -> Int {
  ledger.categories.sum(terms => owed_in(ledger.expenses, terms, side, counting))
    - ledger.transfers.sum(transfer => transfer.paid_by(side, counting.through))
}

pub spec fn balance(ledger: Ledger, counting: Counting) -> Int {
  owed(ledger, :right, counting) - owed(ledger, :left, counting)
}

// The rest is for an item's own row.

pub spec fn signed(item: Item) -> Int {
  if item.kind == :payment { item.amount } else { -item.amount }
}

// Items go by date. On one day payments come first, and then they go in the order of entry.
pub spec fn comes_before(a: Item, b: Item) -> Bool {
  if a.day != b.day { return a.day < b.day }
  if a.kind != b.kind { a.kind == :payment } else { a.id < b.id }
}

// Whether a row's shares are worked out as if `other` had been paid.
pub spec fn is_behind(other: Item, row: Item) -> Bool {
  are_both_open = other.mark is :unreviewed | :questioned and row.mark is :unreviewed | :questioned
  (other.mark == :agreed or are_both_open) and comes_before(other, row)
}

pub spec fn net_behind(expense: Expense, row: Item, side: Side) -> Int {
  expense.items.sum(other => if other.side == side and is_behind(other, row) {
    signed(other)
  } else {
    0
  })
}

// What a parent owes on an expense before any cap, if they've spent `own` and bear `part` of it.
pub spec fn owed_on(own: Int, other: Int, part: Int) -> Int {
  rounded(laid_out(own, other), part) + max(0, other) - laid_out(own, other)
}

// The balance on an expense before any cap, if the parents have spent `left` and `right` on it.
pub spec fn balance_on(expense: Expense, terms: Category, left: Int, right: Int) -> Int {
  owed_on(right, left, share(expense, terms, :right))
    - owed_on(left, right, share(expense, terms, :left))
}

// How far a row moves that balance.
pub spec fn effect(expense: Expense, terms: Category, row: Item) -> Int {
  (left, right) = (net_behind(expense, row, :left), net_behind(expense, row, :right))
  after = if row.side == :left {
    balance_on(expense, terms, left + signed(row), right)
  } else {
    balance_on(expense, terms, left, right + signed(row))
  }

  after - balance_on(expense, terms, left, right)
}

pub spec fn is_agreed_by(item: Item, through: Quarter) -> Bool {
  item.mark == :agreed and (item.day.year, item.day.month) <= (through.year, through.number * 3)
}

pub spec fn effect_by(expense: Expense, terms: Category, row: Item, through: Quarter) -> Int {
  if is_agreed_by(row, through) { effect(expense, terms, row) } else { 0 }
}

// The effects of an expense's agreed rows, up to the end of a quarter.
pub spec fn effects(ledger: Ledger, expense: Expense, through: Quarter) -> Int {
  terms = ledger.categories.first_where(it => it.id == expense.category) else return 0
  expense.items.sum(row => effect_by(expense, terms, row, through))
}

// What a parent's caps have let them off.
pub spec fn let_off_in(expenses: [Expense], terms: Category, side: Side, through: Quarter) -> Int {
  years().sum(year => {
    amount = charged(expenses, terms, year, side, Counting { through })
    amount - capped(terms, year, side, amount)
  })
}

pub spec fn let_off(ledger: Ledger, side: Side, through: Quarter) -> Int {
  ledger.categories.sum(terms => let_off_in(ledger.expenses, terms, side, through))
}

pub spec fn paid(ledger: Ledger, side: Side, through: Quarter) -> Int {
  ledger.transfers.sum(it => if it.payer == side and it.quarter <= through { it.amount } else { 0 })
}
