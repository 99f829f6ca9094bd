// Adding, marking, correcting and deleting an item.
part of ledger

// Adds an item as an expense of its own, and returns the id that it's given.
// allow(slow-guard): a family has few categories.
pub fn Ledger.add(edit self, item: Item, category: Int) -> ignorable Int {
  require @has_category(category)
  claim result == old @next_id
  claim @expenses == old @expenses + [Expense { category, items: [Item { ..item, id: result }] }]

  id = @take_id()
  @expenses.push(Expense { category, items: [Item { ..item, id }] })
  id
}

// Only `pair` makes a second listing, and a second listing can't be marked.
pub fn Ledger.mark(edit self, id: Int, mark: Mark, question: Str = "") {
  require mark is not :second_listing_of(_)
  claim marks_just_one(old @expenses, @expenses, id, mark)
  claim if any expense in old @expenses { is_listed_in(expense, id) } {
    any expense in @expenses {
      any item in expense.items {
        item.id == id and (item.mark == mark or item.mark is :second_listing_of(_))
      }
    }
  }

  (at, index) = @locate(id) else return
  edit item = @expenses[at].items[index]
  if not item.is_second_listing() { (item.mark, item.question) = (mark, question) }
}

// Agrees several items at once. Another tab may have questioned one since they were picked.
pub fn Ledger.agree_unreviewed(edit self, ids: [Int]) {
  claim agrees_just_the_unreviewed(old @expenses, @expenses, ids)

  @expenses = @expenses.map(expense => Expense {
    ..expense,
    items: expense.items.map(item => {
      if item.mark == :unreviewed and ids.has(item.id) {
        Item { ..item, mark: :agreed }
      } else {
        item
      }
    }),
  })
}

// Consent that's noted here is the cost's own. A form that leaves its box as it was notes nothing.
pub fn Ledger.set_consent(edit self, id: Int, has_consent: Bool) {
  (at, _) = @locate(id) else return
  if @expenses[at].consent.is_noted == has_consent { return }
  @expenses[at].consent = Consent { is_noted: has_consent }
}

// Corrects an item. What was agreed was the old figure, so a new one has to be agreed again. A
// second listing with new figures is taken apart first, and has its own category back unless
// another is chosen.
// allow(slow-guard): a family has few categories.
pub fn Ledger.correct(edit self, corrected: Item, category: Int) {
  require @has_category(category)
  claim keeps_own_consent(old @expenses, @expenses)
  claim remembers_consent(old @expenses) or adds_no_consent(old @expenses, @expenses)

  shown = copy @draft_of(corrected.id) else return
  if shown.item.is_parted_by(corrected) { @take_out(corrected.id) }

  (at, index) = @locate(corrected.id) else return
  var expense = copy @expenses[at]
  was = copy expense.items[index]
  item = Item {
    ..corrected,
    mark: was.mark,
    question: was.question,
    before_pairing: was.before_pairing,
  }

  expense.items[index] = if item.has_figures_of(was) { item } else { item.reopened() }
  if category != shown.category {
    expense.category = category
    expense.formers = formers.refiled(expense.formers, expense.items, category)
  }

  prove carries_over(@expenses[at].items, expense.items)
  prove has_same_ids(@expenses[at].items, expense.items)
  @expenses[at] = @regrouped(expense)
}

pub fn Ledger.remove(edit self, id: Int) {
  claim every other: Int {
    other == id or listings(@expenses, other) == listings(old @expenses, other)
  }

  claim if listings(old @expenses, id) <= 1 { listings(@expenses, id) == 0 }

  (at, index) = @locate(id) else return
  expense = copy @expenses[at]
  staying = without(expense.items, expense.items[index])
  if staying.is_empty() {
    _ = @expenses.remove(at)
    return
  }

  // A second listing that takes its counted one's place has the category for good.
  costs = if expense.items.any(it => it.mark == :second_listing_of(id)) {
    formers.refiled(expense.formers, in_order(staying), expense.category)
  } else {
    expense.formers
  }

  @expenses[at] = @regrouped(Expense { ..expense, formers: costs, items: staying })
}

// The items that outlast one that's deleted. Its second listings pass to its own counted listing,
// or else to the first of them, so that a bill which was listed three times still counts once.
fn without(items: [Item], gone: Item) -> List<Item> {
  claim carries_over(items, result)
  claim every id: Int {
    result.count(item => item.id == id)
      == if id == gone.id { 0 } else { items.count(item => item.id == id) }
  }

  first_heir = copy items.first_where(item => item.mark == :second_listing_of(gone.id))
  heir = if gone.mark is :second_listing_of(counted) {
    counted
  } else {
    first_heir?.id else gone.id
  }

  items.filter(item => item.id != gone.id).map(item => {
    is_passed_on = item.mark == :second_listing_of(gone.id) and item.id != heir
    if is_passed_on { Item { ..item, mark: :second_listing_of(heir) } } else { item }
  })
}
