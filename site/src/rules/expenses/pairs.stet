// What a pair remembers, so that it can come apart again.
//
// A *pair* is one bill that's listed twice. Its *counted listing* is the one that counts, and its
// *second listing* is the one that's set aside. Both are in one expense. A counted listing may have
// several second listings, and may later become a second listing itself.
//
// When a pair comes apart, each thing that goes back is decided by one record:
// - The second listing's `Origin` decides which items go back with it, and with what consent.
// - `Expense.formers` decides the categories. Its ids only say which items a category is for.
// - `BeforePairing.fallback_category` is used only where `formers` can't decide, as in lists that
//   were saved before there were any formers, or where the origin is `:forgotten`.
part of expenses

// A second listing as it was until it was paired. The earliest versions saved none of this.
pub data BeforePairing {
  was_questioned: Bool = false,
  origin: Origin = :forgotten,
  fallback_category: Int? = none,
}

// Where a second listing was. If that's forgotten, it can only leave as a cost of its own. Early
// versions didn't save it, and it's dropped when two costs are joined for good.
pub type Origin =
  | same_cost                                   // It was in its counted listing's expense.
  | own_cost(ids: List<Int>, consent: Consent)  // Its expense had these items, itself among them.
  | forgotten

pub fn Item.is_second_listing(self) -> Bool { @mark is :second_listing_of(_) }

fn Item.is_second_listing_of_any(self, ids: [Int]) -> Bool {
  @mark is :second_listing_of(counted) and ids.has(counted)
}

// Whether it's a second listing that knows where it came from.
pub fn Item.can_go_back(self) -> Bool {
  @before_pairing?.origin is some(:same_cost | :own_cost(_, _))
}

// Whether the parents may say that the two are one bill.
pub fn Item.can_pair_with(self, other: Item) -> Bool {
  @id != other.id and @kind == other.kind and @is_live() and other.is_live()
}

// Whether it's a second listing that this correction would make a different bill.
pub fn Item.is_parted_by(self, corrected: Item) -> Bool {
  @is_second_listing() and not @has_figures_of(corrected)
}

pub fn Item.as_second_listing_of(self, counted: Int, origin: Origin, category: Int) -> Item {
  was_questioned = @mark == :questioned
  before_pairing = BeforePairing { was_questioned, origin, fallback_category: category }
  Item { ..self, mark: :second_listing_of(counted), before_pairing }
}

// A second listing that counts by itself again, and has any question that it had before.
pub fn Item.reinstated(self) -> Item {
  was_questioned = @before_pairing is some(before) and before.was_questioned
  Item {
    ..self,
    mark: if was_questioned { :questioned } else { :unreviewed },
    before_pairing: none,
  }
}

pub fn Item.with_origin(self, origin: Origin) -> Item {
  before = @before_pairing else return self
  Item { ..self, before_pairing: BeforePairing { ..before, origin } }
}

// The ids of the items that a second listing brought into the pair's expense, with its own.
pub fn Item.brought(self) -> List<Int> {
  if @before_pairing?.origin is some(:own_cost(ids, _)) { ids } else { [] }
}

// The lenders of the consent that a second listing would take back.
pub fn Item.lenders(self) -> List<Int> {
  some(:own_cost(_, consent)) = @before_pairing?.origin else return []
  consent.lent_by(@id).lenders
}

// Items that have left a second listing's expense are no longer part of what it would go back to.
pub fn Item.forgetting(self, gone: [Int], lenders: [Int]) -> Item {
  some(:own_cost(ids, consent)) = @before_pairing?.origin else return self
  @with_origin(:own_cost(ids.filter(id => not gone.has(id)), consent.without(lenders)))
}

// An item's id, with those of its second listings, and of any second listings of those.
pub fn Expense.with_second_listings(self, id: Int) -> List<Int> {
  var ids: List<Int> = [id]
  while @items.first_where(it => it.is_second_listing_of_any(ids) and not ids.has(it.id))
      is some(next) {
    ids.push(next.id)
  }

  ids
}

// These ids, with all that came into the expense through them: what the second listings among them
// brought, and their own second listings that came from other expenses.
pub fn Expense.with_all_brought(self, ids: [Int]) -> List<Int> {
  var found = Set.of(ids), size = 0
  while size < found.size {
    size = found.size
    for item in @items {
      is_following = item.mark is :second_listing_of(counted)
        and found.has(counted)
        and item.before_pairing?.origin != :same_cost
      if not (is_following or found.has(item.id)) { continue }
      for id in [item.id] + item.brought() { found.add(id) }
    }
  }

  found.keys()
}

// The second listings that would be parted from their counted ones if these items left.
pub fn Expense.second_listings_parted_by(self, ids: [Int]) -> List<Item> {
  @items.filter(it => it.mark is :second_listing_of(counted) and ids.has(it.id) != ids.has(counted))
}

// The second listing that leaves first when this one goes back. That's itself, unless something
// that it brought has since been paired with another cost. None leaves if it came from this one.
pub fn Expense.first_to_leave(self, item: Item) -> Item? {
  if item.before_pairing?.origin == :same_cost { return none }
  ids = @with_all_brought([item.id])
  @second_listings_parted_by(ids)
    .filter(it => ids.has(it.id) and it.before_pairing?.origin is some(:own_cost(_, _)))
    .min_by(it => it.id == item.id)
}

// Whether the item is withdrawn, or is a second listing of one that is.
pub fn Expense.is_bill_withdrawn(self, id: Int) -> Bool {
  @items.any(item => item.mark == :withdrawn and @with_second_listings(item.id).has(id))
}
