// Reads a ledger from the browser's storage, or from a file that the other parent has sent.
import json
import text_search
import unicode
import ./agreement { Category }
import ./closings { Closing }
import ./dates
import ./expenses { Expense }
import ./ledger { Ledger }
import ./money

// Only a file that was changed by hand gets near this. One far past it would run out of ids.
const max_next_id = 1_000_000_000

pub fn read(text: Str) -> Ledger? { read_up_to(text, max_next_id) }

// A file that was opened at the limit goes past it with the next item, and mustn't be lost for
// that.
pub fn read_stored(text: Str) -> Ledger? { read_up_to(text, 2 * max_next_id) }

// It may have been changed by hand, so this checks what the types can't.
fn read_up_to(text: Str, last_id: Int) -> Ledger? {
  found = try json.try_decode<Ledger>(text)
  if found == ledger.blank() or (is_sound(found) and found.next_id <= last_id) {
    found
  } else {
    none
  }
}

pub fn is_sound(found: Ledger) -> Bool {
  ids = found.categories.map(it => it.id)
    + found.expenses.flat_map(it => it.ids())
    + found.transfers.map(it => it.id)
  are_distinct(ids)
    and ids.all(id => ledger.unsaved < id < found.next_id)
    and [found.names.left, found.names.right].all(name => unicode.trim(name) != "")
    and text_search.fold(found.names.left) != text_search.fold(found.names.right)
    and money.currencies.has(found.currency)
    and not found.categories.is_empty()
    and found.categories.all(category => has_changes_in_order(category))
    and found.expenses.all(expense => is_sound_in(found, expense))
    and has_sound_closings(found)
}

fn are_distinct(ids: [Int]) -> Bool { Set.of(ids).size == ids.size }

fn has_changes_in_order(category: Category) -> Bool {
  caps = [category.caps.left, category.caps.right].filter_map(cap => cap)
  is_rising(category.changes.map(it => it.since.day_number()))
    and caps.all(cap => is_rising(cap.changes.map(it => Int(it.since))))
}

fn is_rising(numbers: [Int]) -> Bool {
  for i in 1..numbers.size {
    if numbers[i] <= numbers[i - 1] { return false }
  }

  true
}

fn is_sound_in(found: Ledger, expense: Expense) -> Bool {
  // Second listings that only lead to each other would hide a bill, and say that it's counted once.
  reached = expense.items.sum(item => {
    if item.is_second_listing() { 0 } else { expense.with_second_listings(item.id).size }
  })

  found.categories.any(it => it.id == expense.category)
    and expense.items == ledger.in_order(expense.items)
    and expense.items.all(item => item.is_second_listing() or item.before_pairing is none)
    and reached == expense.items.size
}

// No lists come to a hundred trillion, and the sums on much more than that would overflow.
const max_kept_cents = 10_000_000_000_000_000

fn has_sound_closings(found: Ledger) -> Bool {
  closings = found.closed.closings
  if found.closed.through is none { return true }
  if closings.first()?.since != dates.first_quarter { return false }
  if not is_rising(closings.map(it => it.since.year * 4 + it.since.number)) { return false }

  amounts = closings.flat_map(it => it.postings.map(posting => posting.amount))
  if amounts.sum(amount => i128(amount).abs()) > max_kept_cents { return false }

  var kept_lines = Set<Int>()
  for closing in closings {
    for line in closing.sheet.lines { kept_lines.add(line.id) }
    if not closing.line_ids.all(id => kept_lines.has(id)) or not is_sound_closing(found, closing) {
      return false
    }
  }

  true
}

fn is_sound_closing(found: Ledger, closing: Closing) -> Bool {
  standing = closing.sheet.summary.standing
  ids = closing.line_ids + closing.sheet.receipts.map(it => it.id)
  -max_kept_cents <= standing.low <= standing.agreed <= standing.high <= max_kept_cents
    and standing.agreed.abs() == found.closed.amount(closing.since).abs()
    and are_distinct(ids)
    and ids.all(id => id < closing.next_id)
    and closing.next_id <= found.next_id
}
