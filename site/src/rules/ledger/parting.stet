// Taking an item out of its cost, and taking a pair apart. Each step here calls the next:
// - `unlink` is the choice in an item's menu. For a pair, it notes that these are two bills.
// - `take_out_and_stop_asking` ends the page's guesses that the item belongs where it was. The
//   item's form starts here.
// - `take_out` only moves the item, so the page may ask again. A correction starts here.
// - `send_back` moves a second listing that knows its origin, and `make_own_cost` any other item.
// - `divide` makes two expenses of one, as the `Division` from either of those says.
part of ledger

// How one expense becomes two. A half that's given no category keeps the expense's.
data Division {
  leaving_ids: List<Int>,
  leaving_consent: Consent = Consent {},
  leaving_category: Int? = none,
  staying_category: Int? = none,
  formers: List<Former>,
}

// The parents' word that a second listing isn't the same bill as its counted one, or that any other
// item isn't part of its expense.
pub fn Ledger.unlink(edit self, id: Int) {
  // The cost keeps its own consent. What leaves has none, unless a second listing had some before.
  claim only_parts(old self, self)
  claim if not has_origin((old self).item(id)) or not remembers_consent(old @expenses) {
    adds_no_consent(old @expenses, @expenses)
  }

  if copy @item(id)?.mark is some(:second_listing_of(counted)) { @answer(:two_bills, id, counted) }
  @take_out_and_stop_asking(id)
}

fn Ledger.take_out_and_stop_asking(edit self, id: Int) {
  claim only_parts(old self, self)
  claim if not has_origin((old self).item(id)) or not remembers_consent(old @expenses) {
    adds_no_consent(old @expenses, @expenses)
  }

  (at, index) = @locate(id) else return
  expense = copy @expenses[at]
  @take_out(id)
  item = expense.items[index]
  own = expense.with_second_listings(id) + item.brought()
  answer: Answer = if item.can_go_back() { :taken_apart } else { :two_costs }
  for other in expense.items {
    if not own.has(other.id) { @answer(answer, id, other.id) }
  }
}

fn Ledger.take_out(edit self, id: Int) {
  if @item(id) is some(item) and item.can_go_back() { @send_back(id) } else { @make_own_cost(id) }
}

// Makes an item an expense of its own, with any second listings of it and all that they brought.
fn Ledger.make_own_cost(edit self, id: Int) {
  claim only_parts(old self, self) and adds_no_consent(old @expenses, @expenses)

  (at, index) = @locate(id) else return
  expense = copy @expenses[at]
  own_ids = expense.with_second_listings(id)
  var ids = expense.with_all_brought(own_ids)
  cost = expense.original().id

  // If they brought the very cost that it's leaving, or half of another pair, that stays for good.
  if ids.has(cost) != own_ids.has(cost)
      or expense.second_listings_parted_by(ids).any(it => it.id != id) {
    ids = own_ids
    @forget_origins(at, ids)
  }

  @divide(at, division_for_own_cost(expense, expense.items[index], ids))
}

// An installment or a refund leaves in the category that it's in. A second listing whose origin is
// forgotten has only its fallback to go by, and what stays goes back to its own category.
fn division_for_own_cost(expense: Expense, item: Item, ids: [Int]) -> Division {
  if not item.is_second_listing() {
    return Division { leaving_ids: ids, formers: expense.formers }
  }

  Division {
    leaving_ids: ids,
    leaving_category: item.before_pairing?.fallback_category,
    staying_category: former_category(
      expense.formers,
      expense.items.filter(it => not ids.has(it.id)),
    ),
    formers: expense.formers,
  }
}

fn Ledger.forget_origins(edit self, at: Size, ids: [Int]) {
  proved require at < @expenses.size
  claim only_parts(old self, self) and @expenses.size == (old @expenses).size

  var expense = copy @expenses[at]
  expense.items =
    expense.items.map(it => if ids.has(it.id) { it.with_origin(:forgotten) } else { it })
  prove carries_over(@expenses[at].items, expense.items)
  @expenses[at] = expense
}

// Puts a second listing back in the cost that it came from. Later pairs that are in its way come
// apart first.
fn Ledger.send_back(edit self, id: Int) {
  claim only_parts(old self, self)
  claim remembers_consent(old @expenses) or adds_no_consent(old @expenses, @expenses)

  while @locate(id) is some((at, index)) and @expenses[at].items[index].is_second_listing() {
    invariant only_parts(old self, self)
    invariant remembers_consent(old @expenses) or adds_no_consent(old @expenses, @expenses)

    expense = copy @expenses[at]
    if expense.first_to_leave(expense.items[index]) is some(first)
        and first.before_pairing?.origin is some(:own_cost(_, consent)) {
      @divide(at, division_for_return(expense, first, consent))
    } else {
      @reinstate(at, index)
    }
  }
}

// Each half goes back to its former category. A former cost that had items of both is undone.
fn division_for_return(expense: Expense, second: Item, consent: Consent) -> Division {
  claim result.leaving_consent == consent

  ids = expense.with_all_brought([second.id])
  undivided = expense.formers.filter(it => not it.is_divided_by(ids))
  restored = former_category(undivided, expense.items.filter(it => ids.has(it.id)))
  Division {
    leaving_ids: ids,
    leaving_consent: consent,
    leaving_category: if restored is none {
      second.before_pairing?.fallback_category
    } else {
      restored
    },
    staying_category: former_category(undivided, expense.items.filter(it => not ids.has(it.id))),
    formers: undivided,
  }
}

fn former_category(costs: [Former], half: [Item]) -> Int? {
  formers.category_for(costs, in_order(half))
}

// Ends a pair, and leaves both listings in the expense.
fn Ledger.reinstate(edit self, at: Size, index: Size) {
  proved require at < @expenses.size and index < @expenses[at].items.size
  proved require @expenses[at].items[index].is_second_listing()
  claim only_parts(old self, self) and @expenses.size == (old @expenses).size

  var expense = copy @expenses[at]
  expense.items[index] = expense.items[index].reinstated()
  @expenses[at] = @regrouped(expense)
}

// The items that stay keep the expense's place, and those that leave go last.
fn Ledger.divide(edit self, at: Size, division: Division) {
  proved require at < @expenses.size
  claim only_parts(old self, self)
  claim division.leaving_consent.is_noted or adds_no_consent(old @expenses, @expenses)

  whole = copy @expenses[at]
  ids = division.leaving_ids
  leaving = whole.items.filter(it => ids.has(it.id))
  lenders = leaving.flat_map(it => it.lenders())
  others = whole.items.filter(it => not ids.has(it.id))
  staying = others.map(it => it.forgetting(ids, lenders))
  prove has_same_ids(others, staying)
  prove every id: Int {
    leaving.count(it => it.id == id) + others.count(it => it.id == id)
      == whole.items.count(it => it.id == id)
  }

  if leaving.is_empty() or staying.is_empty() { return }
  separate = @regrouped(Expense {
    category: @category_or(division.leaving_category, whole),
    consent: division.leaving_consent,
    formers: division.formers,
    items: leaving,
  })

  rest = @regrouped(Expense {
    category: @category_or(division.staying_category, whole),
    consent: whole.consent.without(lenders),
    formers: division.formers,
    items: staying,
  })

  prove every id: Int {
    separate.items.count(it => it.id == id) + rest.items.count(it => it.id == id)
      == whole.items.count(it => it.id == id)
  }

  @expenses[at] = rest
  @expenses.push(separate)
}

// A category may have been removed while no expense was in it.
fn Ledger.category_or(self, former: Int?, expense: Expense) -> Int {
  if former is some(id) and @has_category(id) { id } else { expense.category }
}

// What each step of taking items apart leaves alone.
spec fn only_parts(before: Ledger, after: Ledger) -> Bool {
  after.next_id == before.next_id
    and identical(after.categories, before.categories)
    and identical(after.closed, before.closed)
    and keeps_marks(before.expenses, after.expenses, before.next_id, before.categories)
    and every id: Int {
      listings(after.expenses, id) == listings(before.expenses, id)
    }
    and keeps_own_consent(before.expenses, after.expenses)
    and (remembers_consent(before.expenses) or not remembers_consent(after.expenses))
}
