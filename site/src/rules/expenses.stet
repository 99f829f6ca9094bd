// The items on the parents' lists, and the expenses that they make up.
import json { Json }
import ./agreement { Category }
import ./consent { Consent }
import ./dates { Day, Quarter }
import ./exact
import ./formers { Former }
import ./money { Cents }
import ./shares { Tally }
import ./sides { Pair, Side }

part expenses/layout

pub type Kind = payment | refund

// An item that's a `copy_of` another, by its id, is the same bill listed a second time.
pub type Mark = unreviewed | agreed | questioned | withdrawn | copy_of(Int)

// Where a copy was until it was paired: in its twin's expense, or in another, which had the items
// with these ids, its own among them.
pub type Origin = twins_cost | own_cost(ids: List<Int>, consent: Consent)

// One line of a parent's list. `side` is the parent who paid, or who was sent the refund.
pub data Item {
  key id: Int,
  side: Side,
  kind: Kind = :payment,
  day: Day,
  title: Text,
  amount: Cents,
  mark: Mark = :unreviewed,
  question: Text = "",
  was_questioned: Bool = false,  // Whether a copy was questioned when it became one.
  former_category: Int? = none,  // The category that a copy had until then.
  origin: Origin? = none,        // A copy has none if it was made before these were recorded.
}

pub fn Item.is_open(self) -> Bool { @mark is :unreviewed | :questioned }

// Whether it counts now, or still might.
pub fn Item.is_live(self) -> Bool { @mark == :agreed or @is_open() }

pub fn Item.is_copy(self) -> Bool { @mark is :copy_of(_) }

pub fn Item.quarter(self) -> Quarter { Quarter.containing(@day) }

pub fn Item.signed_amount(self) -> Int {
  if @kind == :refund { -@amount } else { @amount }
}

// The parent who is better off if this item counts.
pub fn Item.favors(self) -> Side {
  if @kind == :refund { @side.other() } else { @side }
}

pub fn Item.has_figures_of(self, other: Item) -> Bool {
  @side == other.side and @kind == other.kind and @day == other.day and @amount == other.amount
}

// Whether the parents may say that the two are one bill.
pub fn Item.can_pair_with(self, other: Item) -> Bool {
  @id != other.id and @kind == other.kind and @is_live() and other.is_live()
}

// Whether it's a copy that this correction would make a different bill.
pub fn Item.is_parted_by(self, corrected: Item) -> Bool {
  @is_copy() and not @has_figures_of(corrected)
}

pub fn Item.reopened(self) -> Item {
  Item { ..self, mark: if @mark == :agreed { :unreviewed } else { @mark } }
}

pub fn Item.as_copy_of(self, twin: Int, former_category: Int, origin: Origin) -> Item {
  was_questioned = @mark == :questioned
  Item { ..self, mark: :copy_of(twin), was_questioned, former_category, origin }
}

// The ids of the items that a copy brought into its twin's expense, with its own.
pub fn Item.brought(self) -> List<Int> {
  if @origin is some(:own_cost(ids, _)) { ids } else { [] }
}

// The lenders of the consent that a copy would take back.
pub fn Item.lenders(self) -> List<Int> {
  if @origin is some(:own_cost(_, consent)) { consent.lent_by(@id).lenders } else { [] }
}

// Items that have left a copy's expense are no longer part of what it would go back to.
pub fn Item.forgetting(self, gone: [Int], lenders: [Int]) -> Item {
  some(:own_cost(ids, consent)) = @origin else return self
  Item { ..self, origin: :own_cost(ids.filter(id => not gone.has(id)), consent.without(lenders)) }
}

// A copy that counts by itself again, and has any question that it had before.
pub fn Item.reinstated(self) -> Item {
  Item {
    ..self,
    mark: if @was_questioned { :questioned } else { :unreviewed },
    was_questioned: false,
    former_category: none,
    origin: none,
  }
}

pub fn Item.swapped(self) -> Item { Item { ..self, side: @side.other() } }

// Which items a sum counts. It has the agreed ones up to the end of a quarter, and to find one end
// of the open range, also the open ones that favor a parent.
pub data Counting { through: Quarter, favoring: Side? = none }

// What an item adds to a parent's spending.
pub fn Counting.amount(self, item: Item, side: Side) -> Int {
  claim if item.mark != :agreed and @favoring is none { result == 0 }
  claim if item.mark is :withdrawn | :copy_of(_) or item.side != side { result == 0 }
  claim if item.mark == :agreed and item.side == side {
    spec is_due = (item.day.year, item.day.month) <= (@through.year, @through.number * 3)
    result
      == if not is_due { 0 } else if item.kind == :payment { item.amount } else { -item.amount }
  }

  is_counted = item.mark == :agreed or (item.is_open() and @favoring == item.favors())
  if is_counted and item.side == side and item.quarter() <= @through {
    item.signed_amount()
  } else {
    0
  }
}

// A cost, with its installments, its refunds and any second listing of them. The first item is the
// original cost, whose date fixes the shares and the cap's year for all the others.
pub data Expense {
  category: Int,
  consent: Consent = Consent {},
  formers: List<Former> = [],
  items: List<Item>,
} where items.size >= 1

// Leaving copies aside, the first item is the earliest payment, if there's any payment at all.
pub spec fn starts_with_its_cost(items: [Item]) -> Bool {
  every item in items {
    if item.kind == :payment and item.mark is not :copy_of(_) {
      items[0].kind == :payment and items[0].mark is not :copy_of(_) and items[0].day <= item.day
    }
  }
}

pub fn Expense.original(self) -> read Item { @items[0] }

pub fn Expense.has(self, id: Int) -> Bool { @items.any(item => item.id == id) }

pub fn Expense.ids(self) -> List<Int> { @items.map(item => item.id) }

// An item's id, with those of its copies, and of any copies of those.
pub fn Expense.with_copies(self, id: Int) -> List<Int> {
  var ids: List<Int> = [id]
  while @items.first_where(it => it.mark is :copy_of(twin) and ids.has(twin) and not ids.has(it.id))
      is some(next) {
    ids.push(next.id)
  }

  ids
}

// These ids, with all that came into the expense through them: what the copies among them brought,
// and the copies of those that came from other expenses.
pub fn Expense.with_all_brought(self, ids: [Int]) -> List<Int> {
  var found = Set.of(ids), size = 0
  while size < found.size {
    size = found.size
    for item in @items {
      is_following = item.mark is :copy_of(twin) and found.has(twin) and item.origin != :twins_cost
      if not (is_following or found.has(item.id)) { continue }
      for id in [item.id] + item.brought() { found.add(id) }
    }
  }

  found.keys()
}

// The copies that would be parted from their twins if the items with these ids left.
pub fn Expense.copies_parted_by(self, ids: [Int]) -> List<Item> {
  @items.filter(item => item.mark is :copy_of(twin) and ids.has(item.id) != ids.has(twin))
}

// The copy that leaves first when this one is taken apart. That's itself, unless something that it
// brought has since been paired with another cost. None leaves if it came from its twin's cost.
pub fn Expense.first_to_leave(self, item: Item) -> Item? {
  if item.origin == :twins_cost { return none }
  ids = @with_all_brought([item.id])
  @copies_parted_by(ids)
    .filter(it => ids.has(it.id) and it.origin is some(:own_cost(_, _)))
    .min_by(it => it.id == item.id)
}

// Whether the item is withdrawn, or is a copy of one that is.
pub fn Expense.is_bill_withdrawn(self, id: Int) -> Bool {
  @items.any(item => item.mark == :withdrawn and @with_copies(item.id).has(id))
}

// Whether it's under this category's cap for this year.
pub fn Expense.is_in(self, category: Int, year: Int) -> Bool {
  @category == category and @original().day.year == year
}

// The payments, or the refunds, that count or still might.
pub fn Expense.total(self, kind: Kind) -> Int {
  @items.sum(item => if item.kind == kind and item.is_live() { item.amount } else { 0 })
}

pub fn Expense.tally(self, terms: Category, counting: Counting) -> Tally {
  Tally {
    left_share: terms.left_share_on(@original().day),
    net: Pair {
      left: @items.sum(item => counting.amount(item, :left)),
      right: @items.sum(item => counting.amount(item, :right)),
    },
  }
}

// On any one day payments come before refunds, so that a refund finds what it refunds.
pub fn Item.sequence(self) -> (Int, Int, Int) { (@day.day_number(), Int(@kind), @id) }

// Where the expense stood just before one of its items. An agreed item follows only agreed ones,
// and an open one is shown as it would be if the open ones before it were agreed too.
pub fn Expense.tally_before(self, terms: Category, item: Item) -> Tally {
  claim result.left_share == terms.left_share_on(@items[0].day)
  claim result.net.left == exact.net_behind(self, item, :left)
  claim result.net.right == exact.net_behind(self, item, :right)

  earlier = @items.filter(other => {
    is_counted = other.mark == :agreed or (other.is_open() and item.is_open())
    is_counted and other.sequence() < item.sequence()
  })

  Tally {
    left_share: terms.left_share_on(@original().day),
    net: Pair {
      left: earlier.filter(it => it.side == :left).sum(it => it.signed_amount()),
      right: earlier.filter(it => it.side == :right).sum(it => it.signed_amount()),
    },
  }
}

pub fn Expense.swapped(self) -> Expense {
  Expense { ..self, items: @items.map(item => item.swapped()) }
}
