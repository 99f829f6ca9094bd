// Making two expenses one, by linking an item to a cost or by pairing two listings of one bill.
part of ledger

// Makes an item, with all that's linked to it, part of the expense that has the item `target`.
pub fn Ledger.link(edit self, id: Int, target: Int) {
  (source_at, _) = @locate(id) else return
  (target_at, _) = @locate(target) else return
  if source_at == target_at { return }
  @replace_both(source_at, target_at, joined_by_link(@expenses[source_at], @expenses[target_at]))
}

// What's linked takes the target's category.
fn joined_by_link(source: Expense, target: Expense) -> Expense {
  Expense {
    category: target.category,
    consent: target.consent.plus(source.consent),
    formers: formers.after_link(source, target),
    items: target.items + source.items,
  }
}

// Records that two items are the same bill, of which only `counted` is to count.
pub fn Ledger.pair(edit self, second: Int, counted: Int) {
  claim follows_earliest_payments(old @expenses, @expenses)
  claim if (old self).item(second) is some(one)
      and (old self).item(counted) is some(other)
      and second != counted
      and one.mark is not :withdrawn | :second_listing_of(_)
      and other.mark is not :second_listing_of(_) {
    has_mark(@expenses, second, :second_listing_of(counted))
      and (other.mark == :agreed or has_mark(@expenses, counted, other.mark))
  }

  (at, index) = @locate(second) else return
  (counted_at, counted_index) = @locate(counted) else return
  var expense = copy @expenses[at]
  counted_item = copy @expenses[counted_at].items[counted_index]
  if second == counted or not expense.items[index].is_live() or counted_item.is_second_listing() {
    return
  }

  origin: Origin = if at == counted_at {
    :same_cost
  } else {
    :own_cost(expense.ids(), expense.consent)
  }

  expense.items[index] =
    expense.items[index].as_second_listing_of(counted, origin, expense.category)
  prove carries_over(@expenses[at].items, expense.items)
  prove has_same_ids(@expenses[at].items, expense.items)
  if at == counted_at {
    @expenses[at] = @regrouped(expense)
  } else {
    source = Expense { ..expense, consent: expense.consent.lent_by(second) }
    joined = joined_by_pair(source, @expenses[counted_at])
    prove has_same_ids(@expenses[counted_at].items + @expenses[at].items, joined.items)
    prove carries_over(@expenses[counted_at].items + @expenses[at].items, joined.items)
    prove joined.items.has(source.items[index]) and joined.items.has(counted_item)
    @replace_both(at, counted_at, joined)
    prove has_mark(@expenses, second, :second_listing_of(counted))
    prove counted_item.mark == :agreed or has_mark(@expenses, counted, counted_item.mark)
  }
}

// A pair takes the category of its earliest payment, or failing that of the counted listing, which
// is in `target`.
fn joined_by_pair(source: Expense, target: Expense) -> Expense {
  claim result.items == target.items + source.items
  claim follows_its_earliest_payment(result, source, target)

  items = target.items + source.items
  first = copy in_order(items)[0]
  is_source_first = first.kind == :payment and source.has(first.id)
  Expense {
    category: if is_source_first { source.category } else { target.category },
    consent: target.consent.plus(source.consent),
    formers: formers.after_pair(source, target),
    items,
  }
}

// Pairs two listings that the parents have picked, whatever they've answered about them before.
// They needn't agree one bill twice, so `counted` is agreed if it's only waiting for review.
pub fn Ledger.pair_by_hand(edit self, second: Int, counted: Int) {
  // It keeps the marks as any edit does, unless the bill that's waiting has been agreed already.
  claim is_agreed_already(old @expenses, second, counted)
    or keeps_marks(old @expenses, @expenses, old @next_id, old @categories)

  // Even then it agrees no other item, ends no question and puts nothing back.
  claim agrees_at_most(old @expenses, @expenses, counted, old @categories)

  // It puts no cost's earliest payment in another category.
  claim follows_earliest_payments(old @expenses, @expenses)

  // Any two that the form offers are paired, and that bill doesn't have to be agreed again.
  claim if (old self).item(second) is some(one)
      and (old self).item(counted) is some(other)
      and second != counted
      and one.kind == other.kind
      and one.mark is not :withdrawn | :second_listing_of(_)
      and other.mark is not :withdrawn | :second_listing_of(_) {
    has_mark(@expenses, second, :second_listing_of(counted))
      and if one.mark == :agreed and other.mark == :unreviewed and one.amount == other.amount {
        has_mark(@expenses, counted, :agreed)
      }
  }

  second_item = copy @item(second) else return
  counted_item = copy @item(counted) else return
  if not second_item.can_pair_with(counted_item) { return }

  @answers.value.forget(second, counted)
  @pair(second, counted)

  // One that the pairing has just reopened was agreed under other terms, so it has to wait.
  if second_item.mark == :agreed
      and counted_item.mark == :unreviewed
      and second_item.amount == counted_item.amount {
    @agree_unreviewed([counted])
  }
}

// Stores `joined` in the target's place, and removes the source.
fn Ledger.replace_both(edit self, source_at: Size, target_at: Size, joined: Expense) {
  proved require source_at != target_at and max(source_at, target_at) < @expenses.size
  proved require is_made_of(joined, @expenses[source_at], @expenses[target_at])
  claim keeps_marks(old @expenses, @expenses, old @next_id, old @categories)
  claim every id: Int { listings(@expenses, id) == listings(old @expenses, id) }
  claim @expenses.count(it => it.consent.is_noted)
    <= (old @expenses).count(it => it.consent.is_noted)
  claim any stored in @expenses { keeps_the_unagreed(joined.items, stored.items) }
  claim if follows_its_earliest_payment(
    joined,
    (old @expenses)[source_at],
    (old @expenses)[target_at],
  ) {
    follows_earliest_payments(old @expenses, @expenses)
  }

  @expenses[target_at] = @regrouped(joined)
  _ = @expenses.remove(source_at)
}

// It has the items of both with their marks, either one's category, and no consent that they lack.
spec fn is_made_of(joined: Expense, source: Expense, target: Expense) -> Bool {
  has_same_ids(target.items + source.items, joined.items)
    and carries_over(target.items + source.items, joined.items)
    and (joined.category == source.category or joined.category == target.category)
    and joined.consent.is_noted == (source.consent.is_noted or target.consent.is_noted)
}

// It has the category of whichever of the two has its earliest payment.
spec fn follows_its_earliest_payment(joined: Expense, source: Expense, target: Expense) -> Bool {
  spec first = in_order(joined.items)[0]
  first.kind == :refund
    or (joined.category == source.category and is_listed_in(source, first.id))
    or (joined.category == target.category and is_listed_in(target, first.id))
}
