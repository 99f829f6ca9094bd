// Finds the entries that have the same kind, title, date and amount. This is no guess, so nothing
// ends the question but the parents' word that those two are two bills.
import text_search
import ./answers { lower_first }
import ./expenses { Item, Kind }
import ./ledger { Ledger }

// Two listings that count, and may be one bill. `other` is the earlier, or else the counted
// listing of an entry that `item` repeats.
pub data Repeat { item: Item, other: Item }

// An entry and its counted listing, which is itself unless it's a second listing.
data Listing { entry: Item, counted: Item }

fn identity(item: Item) -> (Kind, Text, Int, Int) {
  (item.kind, text_search.fold(item.title), item.day.day_number(), item.amount)
}

// There are just enough to name each bill that's in doubt, so a hundred of one entry don't raise
// thousands of questions. The rest follow as these are answered.
pub fn unanswered(ledger: Ledger) -> List<Repeat> {
  var found = Map<(Int, Int), Repeat>()
  for group in identical_listings(ledger) {
    for repeat in repeats_in(ledger, group) {
      found[lower_first(repeat.item.id, repeat.other.id)] = repeat
    }
  }

  found.values()
}

fn repeats_in(ledger: Ledger, group: [Listing]) -> List<Repeat> {
  var found = List<Repeat>()
  for at, one in group {
    earlier = group[..at].last_where(it => is_in_doubt(ledger, one, it)) else continue
    found.push(Repeat { item: one.counted, other: earlier.counted })
  }

  // Each later listing may have been matched with a nearer one.
  named = Set.of(found.flat_map(it => [it.item.id, it.other.id]))
  for at, one in group {
    if named.has(one.counted.id) { continue }
    later = group[at + 1..].first_where(it => is_in_doubt(ledger, one, it)) else continue
    found.push(Repeat { item: later.counted, other: one.counted })
  }

  found
}

// In each group, a bill that's there only through its second listing comes first.
fn identical_listings(ledger: Ledger) -> List<List<Listing>> {
  var groups = Map<(Kind, Text, Int, Int), List<Listing>>()
  for expense in ledger.expenses {
    for counted in expense.items {
      if not counted.is_live() { continue }
      ids = expense.with_second_listings(counted.id)
      for entry in expense.items {
        if ids.has(entry.id) {
          groups.get_or_insert(identity(entry), []).push(Listing { entry, counted })
        }
      }
    }
  }

  groups.values().filter(group => group.size > 1).map(group => {
    group.sorted_by(it => (identity(it.counted) == identity(it.entry), it.counted.sequence()))
  })
}

fn is_in_doubt(ledger: Ledger, a: Listing, b: Listing) -> Bool {
  a.counted.can_pair_with(b.counted)
    and not ledger.is_answered(:repeated_entry, a.entry.id, b.entry.id)
    and not ledger.is_answered(:repeated_entry, a.counted.id, b.counted.id)
}
