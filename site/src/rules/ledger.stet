// All that the parents have entered, and the ways in which it can be changed. A change that names
// an item which has gone, as it may have in another tab, does nothing.
import format
import json { Json }
import text_search
import ./agreement { Category }
import ./answers { Answer, Answers, Question }
import ./closings { Closed, have_same_words, stays_closed }
import ./consent { Consent }
import ./dates { Day, Quarter }
import ./edits {
  adds_no_consent, had_consent, remembers_consent, keeps_own_consent, agrees_just_the_unreviewed,
  are_on_same_terms, carries_over, has_same_ids, is_listed_in, keeps_marks, listings,
  marks_just_one, swaps_just_the_sides, agrees_at_most, has_mark, is_agreed_already,
  keeps_the_unagreed, follows_earliest_payments, moves_no_name, has_origin,
}
import ./exact
import ./expenses { Counting, Expense, Item, Mark, Origin, starts_with_its_cost }
import ./formers { Former }
import ./review
import ./sheet { Sheet }
import ./sides { Pair, Side }
import ./transfers { Transfer }
import ./working

// The edits are in these files, and are all methods, so the claims below cover each of them.
part ledger/items, ledger/joining, ledger/parting, ledger/regrouping, ledger/drafts, ledger/closing

// The id of something that isn't in a ledger yet.
pub const unsaved = 0

pub type Ledger {
  pub readonly names: Pair<Text>,
  pub currency: Text = "USD",
  pub readonly categories: List<Category> = [],
  pub readonly expenses: List<Expense> = [],
  pub transfers: List<Transfer> = [],
  answers: format.Flat<Answers> = format.Flat(Answers()),
  pub readonly next_id: Int = 1,
  pub is_example: Bool = false,
  pub readonly closed: Closed = Closed(),
}
  // The shares that an expense's refunds follow are those of its earliest payment.
  claim every expense in @expenses { starts_with_its_cost(expense.items) }
  // The balance is summed by category, so an expense that had none would drop out of it.
  // allow(slow-guard): a family has few categories.
  claim every expense in @expenses {
    any terms in @categories { terms.id == expense.category }
  }
  // A new item's id is never one that's in use.
  claim every expense in @expenses {
    every item in expense.items { item.id < @next_id }
  }
  // Only marking an item agrees it or ends its question. It has to be agreed again if its figures
  // or its terms change. Pairing by hand may agree one listing, as its own claims say.
  claim every pub method except [mark, agree_unreviewed, pair_by_hand] {
    keeps_marks(old @expenses, @expenses, old @next_id, old @categories)
  }
  // No edit loses or repeats an item. Those that add or delete one say so in their own claims.
  claim every pub method except [add, save_item, remove] {
    every id: Int { listings(@expenses, id) == listings(old @expenses, id) }
  }
  // Consent for one cost never becomes consent for two. A second listing that's taken apart may
  // get back what it had before it was paired, as the claims of `unlink` and `correct` say.
  claim every pub method except [set_consent, save_item, unlink, correct] {
    @expenses.count(it => it.consent.is_noted) <= (old @expenses).count(it => it.consent.is_noted)
  }
  // A list stays on its side, so an edit that moved a name across would reverse the debt.
  claim every pub method { moves_no_name(old @names, @names) }
  // No edit touches what's kept of the closed quarters.
  claim every pub method except [close, reopen] { identical(@closed, old @closed) }

pub Ledger is Json

pub fn Ledger.new(names: Pair<Text>) -> Ledger { Ledger { names } }

// What there is before the parents have been named.
pub fn blank() -> Ledger { Ledger { names: Pair { left: "", right: "" } } }

// The same ledger, as it would be if the parents had been entered the other way round.
pub fn Ledger.swapped(self) -> Ledger {
  claim swaps_just_the_sides(@expenses, result.expenses)
  claim have_same_words(@closed, result.closed)

  Ledger {
    ..copy self,
    names: @names.swapped(),
    categories: @categories.map(category => category.swapped()),
    expenses: @expenses.map(expense => expense.swapped()),
    transfers: @transfers.map(transfer => transfer.swapped()),
    closed: @closed.swapped(),
  }
}

pub fn Ledger.can_rename(self, names: Pair<Text>) -> Bool {
  not text_search.equals_no_case(names.left, @names.right)
    and not text_search.equals_no_case(names.right, @names.left)
}

// Each list stays with the parent who's renamed.
pub fn Ledger.rename(edit self, names: Pair<Text>) {
  claim if moves_no_name(old @names, names) { @names == names }
  claim identical(self, Ledger { ..old self, names: @names })

  if @can_rename(names) { @names = names }
}

// A statement names the parents in alphabetical order, so it reads the same from either side.
pub fn Ledger.sides_by_name(self) -> [Side; 2] {
  is_in_order = text_search.fold(@names.left) <= text_search.fold(@names.right)
  if is_in_order { [:left, :right] } else { [:right, :left] }
}

pub fn Ledger.items(self) -> List<Item> { @expenses.flat_map(expense => expense.items) }

pub fn Ledger.expense_of(self, id: Int) -> Expense? { @expenses.first_where(it => it.has(id)) }

pub fn Ledger.item(self, id: Int) -> Item? {
  (at, index) = try @locate(id)
  @expenses[at].items[index]
}

fn Ledger.has_category(self, id: Int) -> Bool { @categories.any(it => it.id == id) }

pub fn Ledger.terms_of(self, expense: Expense) -> Category {
  claim result.id == expense.category and @categories.has(result)

  @categories.first_where(it => it.id == expense.category) else panic("a category has gone")
}

// The position of an item's expense, and the item's position in that.
fn Ledger.locate(self, id: Int) -> (Size, Size)? {
  at = try @expenses.find_where(expense => expense.has(id))
  (at, try @expenses[at].items.find_where(item => item.id == id))
}

fn Ledger.take_id(edit self) -> Int {
  @next_id += 1
  @next_id - 1
}

pub fn Ledger.answer(edit self, answer: Answer, a: Int, b: Int) { @answers.value.add(answer, a, b) }

pub fn Ledger.is_answered(self, question: Question, a: Int, b: Int) -> Bool {
  @answers.value.has_ended(question, a, b)
}

// Replaces the category that has this one's id, or else adds it under a new id, which it returns.
pub fn Ledger.save_category(edit self, category: Category) -> ignorable Int {
  if @categories.find_where(it => it.id == category.id) is some(at) {
    @categories[at] = category
    return category.id
  }

  id = @take_id()
  @categories.push(Category { ..category, id })
  id
}

// Every expense needs its terms, and a new one needs some to choose from.
pub fn Ledger.can_remove_category(self, id: Int) -> Bool {
  @categories.size > 1 and not @expenses.any(expense => expense.category == id)
}

pub fn Ledger.remove_category(edit self, id: Int) {
  if @can_remove_category(id) { @categories.retain(category => category.id != id) }
}

pub fn Ledger.add_transfer(edit self, transfer: Transfer) {
  id = @take_id()
  @transfers.push(Transfer { ..transfer, id })
}
