// The items on the parents' lists, and the expenses that they make up.
import json { Json }
import ./agreement { Category }
import ./consent { Consent }
import ./dates { Day, Quarter }
import ./exact
import ./formers { Former }
import ./money { Cents }
import ./shares { Tally }
import ./sides { Pair, Side }

part expenses/pairs, expenses/layout

pub type Kind = payment | refund

// A second listing's mark has the id of its counted listing. expenses/pairs.stet defines both
// terms.
pub type Mark = unreviewed | agreed | questioned | withdrawn | second_listing_of(Int)

// One line of a parent's list. `side` is the parent who paid, or who was sent the refund.
pub data Item {
  key id: Int,
  side: Side,
  kind: Kind = :payment,
  day: Day,
  title: Text,
  amount: Cents,
  mark: Mark = :unreviewed,
  question: Text = "",
  before_pairing: BeforePairing? = none,  // Every second listing has one, and no other item does.
}

pub fn Item.is_open(self) -> Bool { @mark is :unreviewed | :questioned }

// Whether it counts now, or still might.
pub fn Item.is_live(self) -> Bool { @mark == :agreed or @is_open() }

pub fn Item.quarter(self) -> Quarter { Quarter.containing(@day) }

pub fn Item.signed_amount(self) -> Int {
  if @kind == :refund { -@amount } else { @amount }
}

// The parent who is better off if this item counts.
pub fn Item.favors(self) -> Side {
  if @kind == :refund { @side.other() } else { @side }
}

pub fn Item.has_figures_of(self, other: Item) -> Bool {
  @side == other.side and @kind == other.kind and @day == other.day and @amount == other.amount
}

pub fn Item.reopened(self) -> Item {
  Item { ..self, mark: if @mark == :agreed { :unreviewed } else { @mark } }
}

pub fn Item.swapped(self) -> Item { Item { ..self, side: @side.other() } }

// Which items a sum counts. It has the agreed ones up to the end of a quarter, and to find one end
// of the open range, also the open ones that favor a parent.
pub data Counting { through: Quarter, favoring: Side? = none }

// What an item adds to a parent's spending.
pub fn Counting.amount(self, item: Item, side: Side) -> Int {
  claim if item.mark != :agreed and @favoring is none { result == 0 }
  claim if item.mark is :withdrawn | :second_listing_of(_) or item.side != side { result == 0 }
  claim if item.mark == :agreed and item.side == side {
    spec is_due = (item.day.year, item.day.month) <= (@through.year, @through.number * 3)
    result
      == if not is_due { 0 } else if item.kind == :payment { item.amount } else { -item.amount }
  }

  is_counted = item.mark == :agreed or (item.is_open() and @favoring == item.favors())
  if is_counted and item.side == side and item.quarter() <= @through {
    item.signed_amount()
  } else {
    0
  }
}

// A cost, with its installments, its refunds and any second listing of them. The first item is the
// original cost, whose date fixes the shares and the cap's year for all the others.
pub data Expense {
  category: Int,
  consent: Consent = Consent {},
  formers: List<Former> = [],
  items: List<Item>,
} where items.size >= 1

// Apart from second listings, the first item is the earliest payment, if there's any at all.
pub spec fn starts_with_its_cost(items: [Item]) -> Bool {
  every item in items {
    if item.kind == :payment and item.mark is not :second_listing_of(_) {
      items[0].kind == :payment
        and items[0].mark is not :second_listing_of(_)
        and items[0].day <= item.day
    }
  }
}

pub fn Expense.original(self) -> read Item { @items[0] }

pub fn Expense.has(self, id: Int) -> Bool { @items.any(item => item.id == id) }

pub fn Expense.ids(self) -> List<Int> { @items.map(item => item.id) }

// Whether it's under this category's cap for this year.
pub fn Expense.is_in(self, category: Int, year: Int) -> Bool {
  @category == category and @original().day.year == year
}

// The payments, or the refunds, that count or still might.
pub fn Expense.total(self, kind: Kind) -> Int {
  @items.sum(item => if item.kind == kind and item.is_live() { item.amount } else { 0 })
}

pub fn Expense.tally(self, terms: Category, counting: Counting) -> Tally {
  Tally {
    left_share: terms.left_share_on(@original().day),
    net: Pair {
      left: @items.sum(item => counting.amount(item, :left)),
      right: @items.sum(item => counting.amount(item, :right)),
    },
  }
}

// On any one day payments come before refunds, so that a refund finds what it refunds.
pub fn Item.sequence(self) -> (Int, Int, Int) { (@day.day_number(), Int(@kind), @id) }

// Where the expense stood just before one of its items. An agreed item follows only agreed ones,
// and an open one is shown as it would be if the open ones before it were agreed too.
pub fn Expense.tally_before(self, terms: Category, item: Item) -> Tally {
  claim result.left_share == terms.left_share_on(@items[0].day)
  claim result.net.left == exact.net_behind(self, item, :left)
  claim result.net.right == exact.net_behind(self, item, :right)

  earlier = @items.filter(other => {
    is_counted = other.mark == :agreed or (other.is_open() and item.is_open())
    is_counted and other.sequence() < item.sequence()
  })

  Tally {
    left_share: terms.left_share_on(@original().day),
    net: Pair {
      left: earlier.filter(it => it.side == :left).sum(it => it.signed_amount()),
      right: earlier.filter(it => it.side == :right).sum(it => it.signed_amount()),
    },
  }
}

pub fn Expense.swapped(self) -> Expense {
  Expense { ..self, items: @items.map(item => item.swapped()) }
}
