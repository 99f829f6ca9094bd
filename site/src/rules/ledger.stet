// All that the parents have entered, and the ways in which it can be changed. A change that names
// an item which has gone, as it may have in another tab, does nothing.
import json { Json }
import text_search
import ./agreement { Category }
import ./closings { Closed, have_same_words, stays_closed }
import ./consent { Consent }
import ./dates { Day, Quarter }
import ./edits {
  adds_no_consent, had_consent, has_copy_with_consent, keeps_own_consent,
  agrees_just_the_unreviewed, are_on_same_terms, carries_over, has_same_ids, is_listed_in,
  keeps_marks, listings, marks_just_one, swaps_just_the_sides, agrees_at_most, has_mark,
  is_agreed_already, keeps_the_unagreed, follows_earliest_payments, moves_no_name,
}
import ./exact
import ./expenses { Counting, Expense, Item, Kind, Mark, Origin, starts_with_its_cost }
import ./formers
import ./money { Cents }
import ./review
import ./sheet { Sheet }
import ./sides { Pair, Side }
import ./working

// Money that one parent has paid the other. It counts toward the statement for `quarter`, though
// it's usually paid after that has ended.
pub data Transfer { key id: Int, payer: Side, amount: Cents, day: Day, quarter: Quarter }

// What it takes off a parent's debt, up to the end of a quarter.
pub fn Transfer.paid_by(self, side: Side, through: Quarter) -> Cents {
  if @payer == side and @quarter <= through { @amount } else { 0 }
}

pub type Ledger {
  pub readonly names: Pair<Text>,
  pub currency: Text = "USD",
  pub readonly categories: List<Category> = [],
  pub readonly expenses: List<Expense> = [],
  pub transfers: List<Transfer> = [],
  unrelated: List<(Int, Int)> = [],  // Items that look alike but aren't, with the lower id first.
  separate_bills: List<(Int, Int)> = [],  // The same, for those that only aren't one bill.
  two_bills: List<(Int, Int)> = [],  // Those that the parents themselves have said aren't.
  pub readonly next_id: Int = 1,
  pub is_example: Bool = false,
  pub readonly closed: Closed = Closed(),
}
  // The shares that an expense's refunds follow are those of its earliest payment.
  claim every expense in @expenses { starts_with_its_cost(expense.items) }
  // The balance is summed by category, so an expense that had none would drop out of it.
  // allow(slow-guard): a family has few categories.
  claim every expense in @expenses {
    any terms in @categories { terms.id == expense.category }
  }
  // A new item's id is never one that's in use.
  claim every expense in @expenses {
    every item in expense.items { item.id < @next_id }
  }
  // Only marking an item agrees it or ends its question. It has to be agreed again if its figures
  // or its terms change. Pairing by hand may agree one listing, as its own claims say.
  claim every pub method except [mark, agree_unreviewed, pair_by_hand] {
    keeps_marks(old @expenses, @expenses, old @next_id, old @categories)
  }
  // No edit loses or repeats an item. Those that add or delete one say so in their own claims.
  claim every pub method except [add, save_item, remove] {
    every id: Int { listings(@expenses, id) == listings(old @expenses, id) }
  }
  // Consent for one cost never becomes consent for two. A copy that's taken apart may get back what
  // it had before it was paired, as the claims of `unlink` and `correct` say.
  claim every pub method except [set_consent, save_item, unlink, correct] {
    @expenses.count(it => it.has_consent) <= (old @expenses).count(it => it.has_consent)
  }
  // A list stays on its side, so an edit that moved a name across would reverse the debt.
  claim every pub method { moves_no_name(old @names, @names) }
  // No edit touches what's kept of the closed quarters.
  claim every pub method except [close, reopen] { identical(@closed, old @closed) }

pub Ledger is Json

pub fn Ledger.new(names: Pair<Text>) -> Ledger { Ledger { names } }

// What there is before the parents have been named.
pub fn blank() -> Ledger { Ledger { names: Pair { left: "", right: "" } } }

// The same ledger, as it would be if the parents had been entered the other way round.
pub fn Ledger.swapped(self) -> Ledger {
  claim swaps_just_the_sides(@expenses, result.expenses)
  claim have_same_words(@closed, result.closed)

  Ledger {
    ..copy self,
    names: @names.swapped(),
    categories: @categories.map(category => category.swapped()),
    expenses: @expenses.map(expense => expense.swapped()),
    transfers: @transfers.map(transfer => Transfer { ..transfer, payer: transfer.payer.other() }),
    closed: @closed.swapped(),
  }
}

pub fn Ledger.can_rename(self, names: Pair<Text>) -> Bool {
  not text_search.equals_no_case(names.left, @names.right)
    and not text_search.equals_no_case(names.right, @names.left)
}

// Each list stays with the parent who's renamed.
pub fn Ledger.rename(edit self, names: Pair<Text>) {
  claim if moves_no_name(old @names, names) { @names == names }
  claim identical(self, Ledger { ..old self, names: @names })

  if @can_rename(names) { @names = names }
}

// A statement names the parents in alphabetical order, so it reads the same from either side.
pub fn Ledger.sides_by_name(self) -> [Side; 2] {
  is_in_order = text_search.fold(@names.left) <= text_search.fold(@names.right)
  if is_in_order { [:left, :right] } else { [:right, :left] }
}

pub fn Ledger.items(self) -> List<Item> { @expenses.flat_map(expense => expense.items) }

pub fn Ledger.expense_of(self, id: Int) -> Expense? { @expenses.first_where(it => it.has(id)) }

pub fn Ledger.item(self, id: Int) -> Item? {
  (at, index) = try @locate(id)
  @expenses[at].items[index]
}

fn Ledger.has_category(self, id: Int) -> Bool { @categories.any(it => it.id == id) }

pub fn Ledger.terms_of(self, expense: Expense) -> Category {
  claim result.id == expense.category and @categories.has(result)

  @categories.first_where(it => it.id == expense.category) else panic("a category has gone")
}

// The position of an item's expense, and the item's position in that.
fn Ledger.locate(self, id: Int) -> (Size, Size)? {
  at = try @expenses.find_where(expense => expense.has(id))
  (at, try @expenses[at].items.find_where(item => item.id == id))
}

fn Ledger.take_id(edit self) -> Int {
  @next_id += 1
  @next_id - 1
}

// Adds an item as an expense of its own, and returns the id that it's given.
// allow(slow-guard): a family has few categories.
pub fn Ledger.add(edit self, item: Item, category: Int) -> ignorable Int {
  require @has_category(category)
  claim result == old @next_id
  claim @expenses == old @expenses + [Expense { category, items: [Item { ..item, id: result }] }]

  id = @take_id()
  @expenses.push(Expense { category, items: [Item { ..item, id }] })
  id
}

// Only `pair` makes a copy, and a copy can't be marked.
pub fn Ledger.mark(edit self, id: Int, mark: Mark, question: Str = "") {
  require mark is not :copy_of(_)
  claim marks_just_one(old @expenses, @expenses, id, mark)
  claim if any expense in old @expenses { is_listed_in(expense, id) } {
    any expense in @expenses {
      any item in expense.items {
        item.id == id and (item.mark == mark or item.mark is :copy_of(_))
      }
    }
  }

  (at, index) = @locate(id) else return
  edit item = @expenses[at].items[index]
  if not item.is_copy() { (item.mark, item.question) = (mark, question) }
}

// Agrees several items at once. Another tab may have questioned one since they were picked.
pub fn Ledger.agree_unreviewed(edit self, ids: [Int]) {
  claim agrees_just_the_unreviewed(old @expenses, @expenses, ids)

  @expenses = @expenses.map(expense => Expense {
    ..expense,
    items: expense.items.map(item => {
      if item.mark == :unreviewed and ids.has(item.id) {
        Item { ..item, mark: :agreed }
      } else {
        item
      }
    }),
  })
}

// Consent that's noted here is the cost's own. A form that leaves its box as it was notes nothing.
pub fn Ledger.set_consent(edit self, id: Int, has_consent: Bool) {
  (at, _) = @locate(id) else return
  if @expenses[at].has_consent == has_consent { return }
  @expenses[at].has_consent = has_consent
  @expenses[at].consent_lenders.clear()
}

// Corrects an item. What was agreed was the old figure, so a new one has to be agreed again. A copy
// with new figures is taken apart first, and has its own category back unless another is chosen.
// allow(slow-guard): a family has few categories.
pub fn Ledger.correct(edit self, corrected: Item, category: Int) {
  require @has_category(category)
  claim keeps_own_consent(old @expenses, @expenses)
  claim has_copy_with_consent(old @expenses) or adds_no_consent(old @expenses, @expenses)

  shown = copy @draft_of(corrected.id) else return
  if shown.item.is_parted_by(corrected) { @stand_apart(corrected.id) }

  (at, index) = @locate(corrected.id) else return
  var expense = copy @expenses[at]
  was = copy expense.items[index]
  item = Item {
    ..corrected,
    mark: was.mark,
    question: was.question,
    was_questioned: was.was_questioned,
    former_category: was.former_category,
    origin: was.origin,
  }

  expense.items[index] = if item.has_figures_of(was) { item } else { item.reopened() }
  if category != shown.category {
    expense.category = category
    expense.formers = formers.refiled(expense.formers, expense.items, category)
  }

  prove carries_over(@expenses[at].items, expense.items)
  prove has_same_ids(@expenses[at].items, expense.items)
  @expenses[at] = @regrouped(expense)
}

// Makes an expense that's about to be stored. An item that it puts under other terms than it has
// now has to be agreed again.
fn Ledger.regrouped(self, changed: Expense) -> Expense {
  claim result.category == changed.category and result.has_consent == changed.has_consent
  claim changed.consent_lenders.size > 0 or result.consent_lenders.size == 0
  claim if any item in result.items { had_consent(item) } {
    any item in changed.items { had_consent(item) }
  }

  claim starts_with_its_cost(result.items)
  claim result.items[0].id == in_order(changed.items)[0].id
  claim result.items[0].kind == in_order(changed.items)[0].kind
  claim has_same_ids(changed.items, result.items)
  claim carries_over(changed.items, result.items)
  claim keeps_the_unagreed(changed.items, result.items)
  claim every item in result.items {
    every former in @expenses {
      if item.mark == :agreed and is_listed_in(former, item.id) {
        are_on_same_terms(@categories, former, result)
      }
    }
  }

  expense = Expense { ..changed, items: in_order(changed.items) }
  basis = @basis_of(expense)
  checked = expense.items.map(item => {
    is_moved = @expenses.any(former => former.has(item.id) and @basis_of(former) != basis)
    if is_moved { item.reopened() } else { item }
  })

  // Consent becomes the cost's own once there's no pair to take apart that would give it back.
  is_lent = expense.consent_lenders.all(id => checked.any(item => item.lenders().has(id)))
  Expense {
    ..expense,
    consent_lenders: if is_lent { expense.consent_lenders } else { [] },
    formers: formers.within(expense.formers, checked),
    items: checked,
  }
}

// What decides how an expense's items are shared.
fn Ledger.basis_of(self, expense: Expense) -> (Int, Int, Int, Kind) {
  original = expense.original()
  left_share = @terms_of(expense).left_share_on(original.day)
  (expense.category, left_share, original.day.year, original.kind)
}

// Puts the earliest payment first. A copy whose twin isn't among the items stands by itself again.
pub fn in_order(items: [Item]) -> List<Item> {
  claim starts_with_its_cost(result)
  claim has_same_ids(items, result) and carries_over(items, result)
  claim keeps_the_unagreed(items, result)
  claim if any item in result { had_consent(item) } {
    any item in items { had_consent(item) }
  }

  var ordered = items.map(item => {
    is_orphan = item.mark is :copy_of(twin) and not items.any(other => other.id == twin)
    if is_orphan { item.reinstated() } else { item }
  })

  ordered.sort_by(item => (item.is_copy(), Int(item.kind), item.sequence()))
  ordered
}

// Makes an item, with all that's linked to it, part of the expense that has the item `target`.
pub fn Ledger.link(edit self, id: Int, target: Int) {
  (source_at, _) = @locate(id) else return
  (target_at, _) = @locate(target) else return
  if source_at != target_at {
    @join(source_at, copy @expenses[source_at], target_at, is_pair: false)
  }
}

// Merges `source` into the expense at `target_at`, and removes the one that it was made from. They
// have the target's category, unless they're a pair whose earliest payment is in `source`.
fn Ledger.join(edit self, source_at: Size, source: Expense, target_at: Size, is_pair: Bool) {
  proved require source_at != target_at and source_at < @expenses.size
  proved require source.category == @expenses[source_at].category
  proved require source.has_consent == @expenses[source_at].has_consent
  proved require has_same_ids(@expenses[source_at].items, source.items)
  proved require carries_over(@expenses[source_at].items, source.items)
  claim keeps_marks(old @expenses, @expenses, old @next_id, old @categories)
  claim every id: Int { listings(@expenses, id) == listings(old @expenses, id) }
  claim @expenses.count(it => it.has_consent) <= (old @expenses).count(it => it.has_consent)
  claim if is_pair { follows_earliest_payments(old @expenses, @expenses) }
  claim any joined in @expenses {
    keeps_the_unagreed((old @expenses)[target_at].items + source.items, joined.items)
  }

  kept = copy @expenses[target_at]
  items = kept.items + source.items
  first = copy in_order(items)[0]
  is_source_first = is_pair and first.kind == :payment and source.has(first.id)
  category = if is_source_first { source.category } else { kept.category }
  consent = kept.consent().plus(source.consent())
  costs = if is_pair { formers.after_pair(source, kept) } else { formers.after_link(source, kept) }
  @expenses[target_at] = @regrouped(Expense(category, consent, costs, items))
  _ = @expenses.remove(source_at)
}

// Records that two items are the same bill, of which only `kept` is to count.
pub fn Ledger.pair(edit self, id: Int, kept: Int) {
  claim follows_earliest_payments(old @expenses, @expenses)
  claim if (old self).item(id) is some(one)
      and (old self).item(kept) is some(other)
      and id != kept
      and one.mark is not :withdrawn | :copy_of(_)
      and other.mark is not :copy_of(_) {
    has_mark(@expenses, id, :copy_of(kept))
      and (other.mark == :agreed or has_mark(@expenses, kept, other.mark))
  }

  (at, index) = @locate(id) else return
  (kept_at, kept_index) = @locate(kept) else return
  var expense = copy @expenses[at]
  twin = copy @expenses[kept_at].items[kept_index]
  if id == kept or not expense.items[index].is_live() or twin.is_copy() { return }

  origin: Origin = if at == kept_at {
    :twins_cost
  } else {
    :own_cost(expense.ids(), expense.consent())
  }

  expense.items[index] = expense.items[index].as_copy_of(kept, expense.category, origin)
  prove carries_over(@expenses[at].items, expense.items)
  prove has_same_ids(@expenses[at].items, expense.items)
  if at == kept_at {
    @expenses[at] = @regrouped(expense)
  } else {
    lent = expense.consent().lent_by(id)
    @join(
      at,
      Expense(expense.category, lent, expense.formers, expense.items),
      kept_at,
      is_pair: true,
    )
  }
}

// Pairs two listings that the parents have picked, whatever they've answered about them before.
// They needn't agree one bill twice, so `kept` is agreed if it's only waiting for review.
pub fn Ledger.pair_by_hand(edit self, id: Int, kept: Int) {
  // It keeps the marks as any edit does, unless the bill that's waiting has been agreed already.
  claim is_agreed_already(old @expenses, id, kept)
    or keeps_marks(old @expenses, @expenses, old @next_id, old @categories)

  // Even then it agrees no other item, ends no question and puts nothing back.
  claim agrees_at_most(old @expenses, @expenses, kept, old @categories)

  // It puts no cost's earliest payment in another category.
  claim follows_earliest_payments(old @expenses, @expenses)

  // Any two that the form offers are paired, and that bill doesn't have to be agreed again.
  claim if (old self).item(id) is some(one)
      and (old self).item(kept) is some(other)
      and id != kept
      and one.kind == other.kind
      and one.mark is not :withdrawn | :copy_of(_)
      and other.mark is not :withdrawn | :copy_of(_) {
    has_mark(@expenses, id, :copy_of(kept))
      and if one.mark == :agreed and other.mark == :unreviewed and one.amount == other.amount {
        has_mark(@expenses, kept, :agreed)
      }
  }

  aside = copy @item(id) else return
  twin = copy @item(kept) else return
  if not aside.can_pair_with(twin) { return }

  answered = (min(id, kept), max(id, kept))
  @unrelated.retain(it => it != answered)
  @separate_bills.retain(it => it != answered)
  @two_bills.retain(it => it != answered)
  @pair(id, kept)

  // One that the pairing has just reopened was agreed under other terms, so it has to wait.
  if aside.mark == :agreed and twin.mark == :unreviewed and aside.amount == twin.amount {
    @agree_unreviewed([kept])
  }
}

// The parents' word that a copy isn't the same bill as its twin, or that any other item isn't part
// of its expense.
pub fn Ledger.unlink(edit self, id: Int) {
  // The cost keeps its own consent. What leaves it has none, unless it's a copy that had some.
  claim only_parts(old self, self)
  claim if (old self).item(id)?.origin is none or not has_copy_with_consent(old @expenses) {
    adds_no_consent(old @expenses, @expenses)
  }

  if copy @item(id)?.mark is some(:copy_of(twin)) { @count_both(id, twin) }
  @leave(id)
}

// Takes an item out of its pair or its expense, and ends the page's guesses that it belongs there.
fn Ledger.leave(edit self, id: Int) {
  claim only_parts(old self, self)
  claim if (old self).item(id)?.origin is none or not has_copy_with_consent(old @expenses) {
    adds_no_consent(old @expenses, @expenses)
  }

  (at, index) = @locate(id) else return
  expense = copy @expenses[at]
  @stand_apart(id)
  item = expense.items[index]
  own = expense.with_copies(id) + item.brought()
  for other in expense.items {
    if own.has(other.id) { continue }
    if item.origin is none {
      @keep_apart(id, other.id)
    } else if not @are_separate_bills(id, other.id) {
      @separate_bills.push((min(id, other.id), max(id, other.id)))
    }
  }
}

// Only a copy that knows where it came from can go back there.
fn Ledger.stand_apart(edit self, id: Int) {
  if @item(id)?.origin is none { @detach(id) } else { @take_apart(id) }
}

// Makes an item an expense of its own, with any copies of it and all that they brought.
fn Ledger.detach(edit self, id: Int) {
  claim only_parts(old self, self) and adds_no_consent(old @expenses, @expenses)

  (at, index) = @locate(id) else return
  expense = copy @expenses[at]
  copies = expense.with_copies(id)
  var ids = expense.with_all_brought(copies)
  cost = expense.original().id

  // If they brought the very cost that it's leaving, or half of another pair, that stays for good.
  if ids.has(cost) != copies.has(cost) or expense.copies_parted_by(ids).any(it => it.id != id) {
    ids = copies
    @forget_origins(at, ids)
  }

  @split(at, ids, expense.items[index], Consent {})
}

fn Ledger.forget_origins(edit self, at: Size, ids: [Int]) {
  proved require at < @expenses.size
  claim only_parts(old self, self) and @expenses.size == (old @expenses).size

  var expense = copy @expenses[at]
  expense.items =
    expense.items.map(it => if ids.has(it.id) { Item { ..it, origin: none } } else { it })
  prove carries_over(@expenses[at].items, expense.items)
  @expenses[at] = expense
}

// Puts a copy back in the cost that it came from.
fn Ledger.take_apart(edit self, id: Int) {
  claim only_parts(old self, self)
  claim has_copy_with_consent(old @expenses) or adds_no_consent(old @expenses, @expenses)

  while @locate(id) is some((at, index)) and @expenses[at].items[index].is_copy() {
    invariant only_parts(old self, self)
    invariant has_copy_with_consent(old @expenses) or adds_no_consent(old @expenses, @expenses)

    expense = copy @expenses[at]
    if expense.first_to_leave(expense.items[index]) is some(first)
        and first.origin is some(:own_cost(_, consent)) {
      @split(at, expense.with_all_brought([first.id]), first, consent)
    } else {
      @reinstate(at, index)
    }
  }
}

fn Ledger.reinstate(edit self, at: Size, index: Size) {
  proved require at < @expenses.size and index < @expenses[at].items.size
  proved require @expenses[at].items[index].is_copy()
  claim only_parts(old self, self) and @expenses.size == (old @expenses).size

  var expense = copy @expenses[at]
  expense.items[index] = expense.items[index].reinstated()
  @expenses[at] = @regrouped(expense)
}

// Moves `item` to a new expense, with the others that have these ids. If it's a copy, both expenses
// go back to their own categories.
fn Ledger.split(edit self, at: Size, ids: [Int], item: Item, consent: Consent) {
  proved require at < @expenses.size
  claim only_parts(old self, self)
  claim consent.is_noted or adds_no_consent(old @expenses, @expenses)

  whole = copy @expenses[at]
  leaving = whole.items.filter(it => ids.has(it.id))
  lenders = leaving.flat_map(it => it.lenders())
  others = whole.items.filter(it => not ids.has(it.id))
  staying = others.map(it => it.forgetting(ids, lenders))
  prove has_same_ids(others, staying)
  if leaving.is_empty() or staying.is_empty() { return }

  // An item with no origin leaves its former cost, and a copy that has one goes back to it.
  costs = whole.formers.filter(it => item.origin is none or not it.is_divided_by(ids))
  restored = if item.origin is none { none } else { formers.category_for(costs, in_order(leaving)) }
  own = if restored is none { item.former_category } else { restored }
  twins = if item.is_copy() { formers.category_for(costs, in_order(staying)) } else { none }
  separate = @regrouped(Expense(@category_or(own, whole), consent, costs, leaving))
  rest = @regrouped(
    Expense(@category_or(twins, whole), whole.consent().without(lenders), costs, staying)
  )
  prove every id: Int {
    leaving.count(it => it.id == id) + others.count(it => it.id == id)
      == whole.items.count(it => it.id == id)
  }

  prove every id: Int {
    separate.items.count(it => it.id == id) + rest.items.count(it => it.id == id)
      == whole.items.count(it => it.id == id)
  }

  @expenses[at] = rest
  @expenses.push(separate)
}

// A category may have been removed while no expense was in it.
fn Ledger.category_or(self, former: Int?, expense: Expense) -> Int {
  if former is some(id) and @has_category(id) { id } else { expense.category }
}

// What each step of taking items apart leaves alone.
spec fn only_parts(before: Ledger, after: Ledger) -> Bool {
  after.next_id == before.next_id
    and identical(after.categories, before.categories)
    and identical(after.closed, before.closed)
    and keeps_marks(before.expenses, after.expenses, before.next_id, before.categories)
    and every id: Int {
      listings(after.expenses, id) == listings(before.expenses, id)
    }
    and keeps_own_consent(before.expenses, after.expenses)
    and (has_copy_with_consent(before.expenses) or not has_copy_with_consent(after.expenses))
}

pub fn Ledger.are_unrelated(self, a: Int, b: Int) -> Bool { @unrelated.has((min(a, b), max(a, b))) }

pub fn Ledger.keep_apart(edit self, a: Int, b: Int) {
  if not @are_unrelated(a, b) { @unrelated.push((min(a, b), max(a, b))) }
}

// Whether anything that the parents have done rules out a guess that these are one bill.
pub fn Ledger.are_separate_bills(self, a: Int, b: Int) -> Bool {
  @separate_bills.has((min(a, b), max(a, b))) or @are_unrelated(a, b) or @are_two_bills(a, b)
}

// Whether they've said so of these very two.
pub fn Ledger.are_two_bills(self, a: Int, b: Int) -> Bool { @two_bills.has((min(a, b), max(a, b))) }

// Records their answer that two items aren't one bill. They may still be parts of one cost.
pub fn Ledger.count_both(edit self, a: Int, b: Int) {
  if not @are_two_bills(a, b) { @two_bills.push((min(a, b), max(a, b))) }
}

pub fn Ledger.remove(edit self, id: Int) {
  claim every other: Int {
    other == id or listings(@expenses, other) == listings(old @expenses, other)
  }

  claim if listings(old @expenses, id) <= 1 { listings(@expenses, id) == 0 }

  (at, index) = @locate(id) else return
  expense = copy @expenses[at]
  staying = without(expense.items, expense.items[index])
  if staying.is_empty() {
    _ = @expenses.remove(at)
    return
  }

  // A copy that takes its twin's place has the category for good.
  costs = if expense.items.any(it => it.mark == :copy_of(id)) {
    formers.refiled(expense.formers, in_order(staying), expense.category)
  } else {
    expense.formers
  }

  @expenses[at] = @regrouped(Expense { ..expense, formers: costs, items: staying })
}

// The items that outlast one that's deleted. Its copies pass to its own twin, or else to the first
// of them, so that a bill which was listed three times still counts once.
fn without(items: [Item], gone: Item) -> List<Item> {
  claim carries_over(items, result)
  claim every id: Int {
    result.count(item => item.id == id)
      == if id == gone.id { 0 } else { items.count(item => item.id == id) }
  }

  first_copy = copy items.first_where(item => item.mark == :copy_of(gone.id))
  heir = if gone.mark is :copy_of(twin) { twin } else { first_copy?.id else gone.id }
  items.filter(item => item.id != gone.id).map(item => {
    is_passed_on = item.mark == :copy_of(gone.id) and item.id != heir
    if is_passed_on { Item { ..item, mark: :copy_of(heir) } } else { item }
  })
}

// The id of something that isn't in a ledger yet.
pub const unsaved = 0

// An item as its form has it. `belongs_to` is the id of an earlier cost.
pub data ItemDraft { item: Item, category: Int, belongs_to: Int? = none, has_consent: Bool = false }

pub fn Ledger.draft_of(self, id: Int) -> ItemDraft? {
  expense = try @expense_of(id)
  ItemDraft {
    item: try @item(id),
    category: expense.category,
    belongs_to: if expense.original().id == id { none } else { expense.original().id },
    has_consent: expense.has_consent,
  }
}

// What an item's form has if the item belongs to no earlier cost.
pub fn Ledger.draft_apart(self, id: Int) -> ItemDraft? {
  var apart = copy self
  apart.move_out(id, none)
  apart.draft_of(id)
}

// Unlinks an item until it belongs to no cost, or to this one. Once a copy is taken apart, it may
// be an installment of the cost that it came from.
fn Ledger.move_out(edit self, id: Int, cost: Int?) {
  claim only_parts(old self, self)

  while @draft_of(id)?.belongs_to is some(former) and former != cost { @leave(id) }
}

pub fn Ledger.save_item(edit self, draft: ItemDraft) {
  claim every other: Int {
    spec is_added = draft.item.id == unsaved and other == old @next_id
    listings(@expenses, other) == listings(old @expenses, other) + if is_added { 1 } else { 0 }
  }

  id = if draft.item.id == unsaved { @add(draft.item, draft.category) } else { draft.item.id }
  was = copy @draft_of(id) else return
  @move_out(id, draft.belongs_to)
  @correct(Item { ..draft.item, id }, draft.category)

  // The form of a copy shows its twin's cost and consent, which it mustn't be given again.
  is_leaving_pair = was.item.is_parted_by(draft.item) and draft.belongs_to == was.belongs_to
  if not is_leaving_pair and draft.belongs_to is some(cost) { @link(id, cost) }
  if not is_leaving_pair or draft.has_consent != was.has_consent {
    @set_consent(id, draft.has_consent)
  }
}

// Replaces the category that has this one's id, or else adds it under a new id, which it returns.
pub fn Ledger.save_category(edit self, category: Category) -> ignorable Int {
  if @categories.find_where(it => it.id == category.id) is some(at) {
    @categories[at] = category
    return category.id
  }

  id = @take_id()
  @categories.push(Category { ..category, id })
  id
}

// Every expense needs its terms, and a new one needs some to choose from.
pub fn Ledger.can_remove_category(self, id: Int) -> Bool {
  @categories.size > 1 and not @expenses.any(expense => expense.category == id)
}

pub fn Ledger.remove_category(edit self, id: Int) {
  if @can_remove_category(id) { @categories.retain(category => category.id != id) }
}

pub fn Ledger.add_transfer(edit self, transfer: Transfer) {
  id = @take_id()
  @transfers.push(Transfer { ..transfer, id })
}

// Closes a quarter that has begun, and all earlier ones. `sheet_of` gives each one's statement.
pub fn Ledger.close(edit self, through: Quarter, today: Day, sheet_of: fn(Quarter) -> Sheet) {
  claim identical(self, Ledger { ..old self, closed: @closed })
  claim every quarter: Quarter {
    if (old @closed).has(quarter) { stays_closed(old @closed, @closed, quarter) }
  }

  // It's closed at what's owed, so there's no change to account for.
  claim if (old @closed).can_close(through, today) and working.has_distinct_ids(old self) {
    @closed.through == through and @closed.total() == exact.balance(old self, Counting { through })
  }

  if not @closed.can_close(through, today) { return }
  entries = review.entries(self, [])
  var closed = copy @closed
  while closed.first_open() is some(quarter) and quarter <= through {
    invariant not closed.has(through)
      or (closed.through == through
        and if working.has_distinct_ids(self) {
          closed.total() == exact.balance(self, Counting { through })
        })

    closed.close_next(sheet_of(quarter), working.postings(self, entries, quarter), today, @next_id)
  }

  @closed = closed
}

pub fn Ledger.reopen(edit self, quarter: Quarter) {
  claim identical(self, Ledger { ..old self, closed: @closed })
  claim if old @closed.through == quarter {
    not @closed.has(quarter)
  } else {
    identical(self, old self)
  }

  claim every other: Quarter {
    if (old @closed).has(other) and other != quarter { stays_closed(old @closed, @closed, other) }
  }

  @closed.reopen(quarter)
}
