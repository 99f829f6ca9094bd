// The steps behind promises.stet. There are two chains, each from one expense up to the balance.
// The first shows that a swap mirrors it, and the second that it moves the same way as its items.
part of promises

spec fn mirrored(counting: Counting) -> Counting {
  side = counting.favoring else return counting
  Counting { ..counting, favoring: side.other() }
}

proof fn expense_is_mirrored(expense: Expense, terms: Category, side: Side, counting: Counting) {
  claim exact.net(expense.swapped(), side.other(), mirrored(counting))
    == exact.net(expense, side, counting)
  claim exact.share(expense.swapped(), terms.swapped(), side.other())
    == exact.share(expense, terms, side)
}

proof fn year_is_mirrored(
  ledger: Ledger,
  terms: Category,
  year: Int,
  side: Side,
  counting: Counting,
) {
  spec swapped = ledger.swapped().expenses
  claim exact.owed_for_year(swapped, terms.swapped(), year, side.other(), mirrored(counting))
    == exact.owed_for_year(ledger.expenses, terms, year, side, counting)

  prove every expense in ledger.expenses {
    exact.charge_on(expense.swapped(), terms.swapped(), year, side.other(), mirrored(counting))
        == exact.charge_on(expense, terms, year, side, counting)
      and exact.held_on(expense.swapped(), terms.swapped(), year, side.other(), mirrored(counting))
        == exact.held_on(expense, terms, year, side, counting)
  } by {
    expense_is_mirrored(expense, terms, side, counting)
    expense_is_mirrored(expense, terms, side.other(), counting)
  }
}

proof fn category_is_mirrored(ledger: Ledger, terms: Category, side: Side, counting: Counting) {
  spec swapped = ledger.swapped().expenses
  claim exact.owed_in(swapped, terms.swapped(), side.other(), mirrored(counting))
    == exact.owed_in(ledger.expenses, terms, side, counting)

  prove every year in exact.years() {
    exact.owed_for_year(swapped, terms.swapped(), year, side.other(), mirrored(counting))
      == exact.owed_for_year(ledger.expenses, terms, year, side, counting)
  } by {
    year_is_mirrored(ledger, terms, year, side, counting)
  }
}

proof fn debt_is_mirrored(ledger: Ledger, side: Side, counting: Counting) {
  claim exact.owed(ledger.swapped(), side.other(), mirrored(counting))
    == exact.owed(ledger, side, counting)

  prove every terms in ledger.categories {
    exact.owed_in(ledger.swapped().expenses, terms.swapped(), side.other(), mirrored(counting))
      == exact.owed_in(ledger.expenses, terms, side, counting)
  } by {
    category_is_mirrored(ledger, terms, side, counting)
  }
}

proof fn balance_is_mirrored(ledger: Ledger, counting: Counting) {
  claim exact.balance(ledger.swapped(), mirrored(counting)) == -exact.balance(ledger, counting)

  debt_is_mirrored(ledger, :left, counting)
  debt_is_mirrored(ledger, :right, counting)  // The balance is the difference of the two debts.
}

// On each expense, `side` has spent no more in b than in a, and the other parent no less.
spec fn leans_against(side: Side, a: Ledger, in_a: Counting, b: Ledger, in_b: Counting) -> Bool {
  are_alike(a, b) and every e in 0..a.expenses.size {
    exact.net(a.expenses[e], side, in_a) >= exact.net(b.expenses[e], side, in_b)
      and exact.net(a.expenses[e], side.other(), in_a)
        <= exact.net(b.expenses[e], side.other(), in_b)
  }
}

proof fn rounding_keeps_order(less: Int, more: Int, part: Int) {
  require 0 <= less <= more and 0 <= part <= 10_000
  claim 0 <= exact.rounded(more, part) - exact.rounded(less, part) <= more - less
}

// A refund that has to be passed on lowers the charge, but by less than it adds to what's held.
proof fn expense_follows(
  a: Expense,
  in_a: Counting,
  b: Expense,
  in_b: Counting,
  terms: Category,
  year: Int,
  side: Side,
) {
  require a.category == b.category and a.items[0].day == b.items[0].day
  require exact.net(a, side, in_a) >= exact.net(b, side, in_b)
  require exact.net(a, side.other(), in_a) <= exact.net(b, side.other(), in_b)

  spec more_held =
    exact.held_on(b, terms, year, side, in_b) - exact.held_on(a, terms, year, side, in_a)
  claim more_held >= 0
  claim exact.charge_on(a, terms, year, side, in_a)
    <= exact.charge_on(b, terms, year, side, in_b) + more_held

  spec outlay_a = exact.laid_out(exact.net(a, side, in_a), exact.net(a, side.other(), in_a))
  spec outlay_b = exact.laid_out(exact.net(b, side, in_b), exact.net(b, side.other(), in_b))
  rounding_keeps_order(
    min(outlay_a, outlay_b),
    max(outlay_a, outlay_b),
    exact.share(a, terms, side),
  )
}

// The same for the first `count` expenses, by induction.
proof fn expenses_follow(
  a: Ledger,
  in_a: Counting,
  b: Ledger,
  in_b: Counting,
  terms: Category,
  year: Int,
  side: Side,
  count: Int,
) {
  require leans_against(side, a, in_a, b, in_b) and 0 <= count <= a.expenses.size

  spec of_a = a.expenses[..count]
  spec of_b = b.expenses[..count]
  spec more_held =
    exact.held(of_b, terms, year, side, in_b) - exact.held(of_a, terms, year, side, in_a)
  claim more_held >= 0
  claim exact.charged(of_a, terms, year, side, in_a)
    <= exact.charged(of_b, terms, year, side, in_b) + more_held

  if count > 0 {
    expenses_follow(a, in_a, b, in_b, terms, year, side, count - 1)
    expense_follows(a.expenses[count - 1], in_a, b.expenses[count - 1], in_b, terms, year, side)
  }
}

proof fn category_follows(
  a: Ledger,
  in_a: Counting,
  b: Ledger,
  in_b: Counting,
  terms: Category,
  side: Side,
) {
  require leans_against(side, a, in_a, b, in_b) and in_a.through == in_b.through
  claim exact.owed_in(a.expenses, terms, side, in_a) <= exact.owed_in(b.expenses, terms, side, in_b)

  prove every year in exact.years() {
    exact.owed_for_year(a.expenses, terms, year, side, in_a)
      <= exact.owed_for_year(b.expenses, terms, year, side, in_b)
  } by {
    expenses_follow(a, in_a, b, in_b, terms, year, side, a.expenses.size)
  }
}

proof fn debt_follows(a: Ledger, in_a: Counting, b: Ledger, in_b: Counting, side: Side) {
  require leans_against(side, a, in_a, b, in_b) and in_a.through == in_b.through
  claim exact.owed(a, side, in_a) <= exact.owed(b, side, in_b)

  prove every terms in a.categories {
    exact.owed_in(a.expenses, terms, side, in_a) <= exact.owed_in(b.expenses, terms, side, in_b)
  } by {
    category_follows(a, in_a, b, in_b, terms, side)
  }
}

spec fn items_lean_left(a: Expense, in_a: Counting, b: Expense, in_b: Counting) -> Bool {
  a.items.size == b.items.size and every i in 0..a.items.size {
    in_a.amount(a.items[i], :left) <= in_b.amount(b.items[i], :left)
      and in_a.amount(a.items[i], :right) >= in_b.amount(b.items[i], :right)
  }
}

// If no item moves in the right parent's favor, then nor does the balance.
proof fn balance_follows_items(a: Ledger, in_a: Counting, b: Ledger, in_b: Counting) {
  require are_alike(a, b) and in_a.through == in_b.through
  require every e in 0..a.expenses.size {
    items_lean_left(a.expenses[e], in_a, b.expenses[e], in_b)
  }

  claim exact.balance(a, in_a) <= exact.balance(b, in_b)

  debt_follows(a, in_a, b, in_b, :right)
  debt_follows(b, in_b, a, in_a, :left)
}
