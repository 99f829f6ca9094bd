// Reads a ledger from the browser's storage, or from a file that the other parent has sent.
import json
import text_search
import ./agreement { Category }
import ./expenses { Expense }
import ./ledger { Ledger }

// It may have been changed by hand, so this checks what the types can't.
pub fn read(text: Str) -> Ledger? {
  found = try json.try_decode<Ledger>(text)
  if found == ledger.blank() or is_sound(found) { found } else { none }
}

pub fn is_sound(found: Ledger) -> Bool {
  ids = found.categories.map(it => it.id)
    + found.items().map(it => it.id)
    + found.transfers.map(it => it.id)
  Set.of(ids).size == ids.size
    and ids.all(id => ledger.unsaved < id < found.next_id)
    and text_search.fold(found.names.left) != text_search.fold(found.names.right)
    and not found.categories.is_empty()
    and found.categories.all(category => has_changes_in_order(category))
    and found.expenses.all(expense => is_sound_in(found, expense))
}

fn has_changes_in_order(category: Category) -> Bool {
  category.changes == category.changes.sorted_by(change => change.since)
}

fn is_sound_in(found: Ledger, expense: Expense) -> Bool {
  found.categories.any(it => it.id == expense.category)
    and expense.items == ledger.in_order(expense.items)
}
