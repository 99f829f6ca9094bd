// The costs that pairs have joined into one expense, so that each can have its category back. They
// decide nothing else. expenses/pairs.stet has the rest of what a pair remembers.
import ./expenses { Expense, Item }

// A cost as it was just before it was paired. In a list, it comes after any that it was made from.
pub data Former { ids: List<Int>, category: Int }

pub fn Former.is_divided_by(self, ids: [Int]) -> Bool {
  @ids.any(id => ids.has(id)) and not @ids.all(id => ids.has(id))
}

// What to remember of an expense that's about to be joined to another.
fn with_present(expense: Expense) -> List<Former> {
  earlier = if expense.formers.is_empty() { from_origins(expense) } else { expense.formers }
  earlier + [Former { ids: expense.ids(), category: expense.category }]
}

// This is only for older lists, which have no formers. Their second listings' origins stand in.
fn from_origins(expense: Expense) -> List<Former> {
  var found = List<Former>(), rest = expense.ids()
  for item in expense.items.filter(it => it.brought().size > 0).sorted_by(it => it.brought().size) {
    brought = item.brought()
    category = item.before_pairing?.fallback_category else expense.category
    found.push(Former { ids: rest.filter(id => brought.has(id)), category })
    rest.retain(id => not brought.has(id))
  }

  if not found.is_empty() { found.push(Former { ids: rest, category: expense.category }) }
  found
}

pub fn after_pair(source: Expense, target: Expense) -> List<Former> {
  with_present(target) + with_present(source)
}

// A link is for good, so of `source` it remembers only the costs that second listings came from.
pub fn after_link(source: Expense, target: Expense) -> List<Former> {
  brought = source.items.flat_map(item => item.brought())
  if brought.is_empty() { return target.formers }
  with_present(target) + with_present(source).filter(it => it.ids.all(id => brought.has(id)))
}

// What's left of them among these items. One that has shrunk to a cost that it was made from goes.
fn among(formers: [Former], items: [Item]) -> List<Former> {
  present = Set.of(items.map(item => item.id))
  var found = List<Former>()
  for former in formers {
    ids = former.ids.filter(id => present.has(id)).sorted()
    if not ids.is_empty() and not found.any(it => it.ids == ids) {
      found.push(Former { ..former, ids })
    }
  }

  found
}

// Those that an expense with these items could still come apart into.
pub fn within(formers: [Former], items: [Item]) -> List<Former> {
  if not items.any(item => item.is_second_listing()) { return [] }
  among(formers, items).filter(it => it.ids.size < items.size)
}

// The earliest payment decides, but not if it has been linked since and so is in none of them.
fn deciding_id(formers: [Former], ordered: [Item]) -> Int? {
  ordered.first_where(item => formers.any(it => it.ids.has(item.id)))?.id
}

// The category that these items go back to, when a pair leaves them an expense of their own.
pub fn category_for(formers: [Former], ordered: [Item]) -> Int? {
  id = try deciding_id(formers, ordered)
  among(formers, ordered).last_where(it => it.ids.has(id))?.category
}

// Gives the cost of the earliest payment a category to keep, whichever pairs come apart.
pub fn refiled(formers: [Former], ordered: [Item], category: Int) -> List<Former> {
  id = deciding_id(formers, ordered) else return formers
  formers.map(it => if it.ids.has(id) { Former { ..it, category } } else { it })
}
