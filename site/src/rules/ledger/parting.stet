// Taking an item out of its cost, and taking a pair apart.
part of ledger

// The parents' word that a second listing isn't the same bill as its counted one, or that any other
// item isn't part of its expense.
pub fn Ledger.unlink(edit self, id: Int) {
  // The cost keeps its own consent. What leaves it has none, unless it's a second listing that had
  // some.
  claim only_parts(old self, self)
  claim if not has_origin((old self).item(id)) or not remembers_consent(old @expenses) {
    adds_no_consent(old @expenses, @expenses)
  }

  if copy @item(id)?.mark is some(:second_listing_of(counted)) { @answer(:two_bills, id, counted) }
  @leave(id)
}

// Takes an item out of its pair or its expense, and ends the page's guesses that it belongs there.
fn Ledger.leave(edit self, id: Int) {
  claim only_parts(old self, self)
  claim if not has_origin((old self).item(id)) or not remembers_consent(old @expenses) {
    adds_no_consent(old @expenses, @expenses)
  }

  (at, index) = @locate(id) else return
  expense = copy @expenses[at]
  @stand_apart(id)
  item = expense.items[index]
  own = expense.with_second_listings(id) + item.brought()
  answer: Answer = if item.can_go_back() { :taken_apart } else { :two_costs }
  for other in expense.items {
    if not own.has(other.id) { @answer(answer, id, other.id) }
  }
}

// Only a second listing that knows where it came from can go back there.
fn Ledger.stand_apart(edit self, id: Int) {
  if @item(id) is some(item) and item.can_go_back() { @take_apart(id) } else { @detach(id) }
}

// Makes an item an expense of its own, with any second listings of it and all that they brought.
fn Ledger.detach(edit self, id: Int) {
  claim only_parts(old self, self) and adds_no_consent(old @expenses, @expenses)

  (at, index) = @locate(id) else return
  expense = copy @expenses[at]
  own_ids = expense.with_second_listings(id)
  var ids = expense.with_all_brought(own_ids)
  cost = expense.original().id

  // If they brought the very cost that it's leaving, or half of another pair, that stays for good.
  if ids.has(cost) != own_ids.has(cost)
      or expense.second_listings_parted_by(ids).any(it => it.id != id) {
    ids = own_ids
    @forget_origins(at, ids)
  }

  @split(at, ids, expense.items[index], Consent {})
}

fn Ledger.forget_origins(edit self, at: Size, ids: [Int]) {
  proved require at < @expenses.size
  claim only_parts(old self, self) and @expenses.size == (old @expenses).size

  var expense = copy @expenses[at]
  expense.items =
    expense.items.map(it => if ids.has(it.id) { it.with_origin(:forgotten) } else { it })
  prove carries_over(@expenses[at].items, expense.items)
  @expenses[at] = expense
}

// Puts a second listing back in the cost that it came from.
fn Ledger.take_apart(edit self, id: Int) {
  claim only_parts(old self, self)
  claim remembers_consent(old @expenses) or adds_no_consent(old @expenses, @expenses)

  while @locate(id) is some((at, index)) and @expenses[at].items[index].is_second_listing() {
    invariant only_parts(old self, self)
    invariant remembers_consent(old @expenses) or adds_no_consent(old @expenses, @expenses)

    expense = copy @expenses[at]
    if expense.first_to_leave(expense.items[index]) is some(first)
        and first.before_pairing?.origin is some(:own_cost(_, consent)) {
      @split(at, expense.with_all_brought([first.id]), first, consent)
    } else {
      @reinstate(at, index)
    }
  }
}

fn Ledger.reinstate(edit self, at: Size, index: Size) {
  proved require at < @expenses.size and index < @expenses[at].items.size
  proved require @expenses[at].items[index].is_second_listing()
  claim only_parts(old self, self) and @expenses.size == (old @expenses).size

  var expense = copy @expenses[at]
  expense.items[index] = expense.items[index].reinstated()
  @expenses[at] = @regrouped(expense)
}

// Moves `item` to a new expense, with the others that have these ids. If it's a second listing,
// both expenses go back to their own categories.
fn Ledger.split(edit self, at: Size, ids: [Int], item: Item, consent: Consent) {
  proved require at < @expenses.size
  claim only_parts(old self, self)
  claim consent.is_noted or adds_no_consent(old @expenses, @expenses)

  whole = copy @expenses[at]
  leaving = whole.items.filter(it => ids.has(it.id))
  lenders = leaving.flat_map(it => it.lenders())
  others = whole.items.filter(it => not ids.has(it.id))
  staying = others.map(it => it.forgetting(ids, lenders))
  prove has_same_ids(others, staying)
  prove every id: Int {
    leaving.count(it => it.id == id) + others.count(it => it.id == id)
      == whole.items.count(it => it.id == id)
  }

  if leaving.is_empty() or staying.is_empty() { return }

  // An item with no origin leaves its former cost, and a second listing that has one goes back to
  // it.
  costs = whole.formers.filter(it => not item.can_go_back() or not it.is_divided_by(ids))
  restored = if item.can_go_back() { formers.category_for(costs, in_order(leaving)) } else { none }
  own = if restored is none { item.before_pairing?.fallback_category } else { restored }
  left = if item.is_second_listing() {
    formers.category_for(costs, in_order(staying))
  } else {
    none
  }

  separate = @regrouped(Expense {
    category: @category_or(own, whole),
    consent,
    formers: costs,
    items: leaving,
  })

  rest = @regrouped(Expense {
    category: @category_or(left, whole),
    consent: whole.consent.without(lenders),
    formers: costs,
    items: staying,
  })

  prove every id: Int {
    separate.items.count(it => it.id == id) + rest.items.count(it => it.id == id)
      == whole.items.count(it => it.id == id)
  }

  @expenses[at] = rest
  @expenses.push(separate)
}

// A category may have been removed while no expense was in it.
fn Ledger.category_or(self, former: Int?, expense: Expense) -> Int {
  if former is some(id) and @has_category(id) { id } else { expense.category }
}

// What each step of taking items apart leaves alone.
spec fn only_parts(before: Ledger, after: Ledger) -> Bool {
  after.next_id == before.next_id
    and identical(after.categories, before.categories)
    and identical(after.closed, before.closed)
    and keeps_marks(before.expenses, after.expenses, before.next_id, before.categories)
    and every id: Int {
      listings(after.expenses, id) == listings(before.expenses, id)
    }
    and keeps_own_consent(before.expenses, after.expenses)
    and (remembers_consent(before.expenses) or not remembers_consent(after.expenses))
}
