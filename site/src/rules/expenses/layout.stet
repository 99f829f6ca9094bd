// How items and expenses are saved, in the browser and in a file. The layout grew a field at a
// time, and keeps its first names so that every earlier version's lists still open.
part of expenses

pub Mark is Json { second_listing_of as "copy_of" }

// A forgotten origin is left out.
pub type SavedOrigin = twins_cost | own_cost(ids: List<Int>, consent: Consent)

// The last three fields are a second listing's `BeforePairing`.
pub data SavedItem {
  id: Int,
  side: Side,
  kind: Kind = :payment,
  day: Day,
  title: Text,
  amount: Cents,
  mark: Mark = :unreviewed,
  question: Text = "",
  was_questioned: Bool = false,
  former_category: Int? = none,
  origin: SavedOrigin? = none,
}

pub data SavedExpense {
  category: Int,
  has_consent: Bool = false,
  consent_lenders: List<Int> = [],
  formers: List<Former> = [],
  items: List<SavedItem>,
} where items.size >= 1

// A closed quarter keeps items outside any expense.
pub Item is StandIn {
  fn stand_in(self) -> SavedItem { saved_item(self) }
  fn from_stand_in(take saved: SavedItem) -> Item? { read_item(saved) }
}

pub Expense is StandIn {
  fn stand_in(self) -> SavedExpense {
    SavedExpense {
      category: @category,
      has_consent: @consent.is_noted,
      consent_lenders: @consent.lenders,
      formers: @formers,
      items: @items.map(item => saved_item(item)),
    }
  }

  fn from_stand_in(take saved: SavedExpense) -> Expense? {
    SavedExpense { category, has_consent, consent_lenders, formers, items } = take saved
    consent = Consent { is_noted: has_consent, lenders: consent_lenders }
    var read_items = List<Item>()
    for item in take items { read_items.push(read_item(item)) }
    Expense { category, consent, formers, items: read_items }
  }
}

fn saved_item(item: Item) -> SavedItem {
  Item { id, side, kind, day, title, amount, mark, question, before_pairing } = item
  var saved = SavedItem { id, side, kind, day, title, amount, mark, question }
  if before_pairing is some(before) {
    saved.was_questioned = before.was_questioned
    saved.former_category = before.fallback_category
    saved.origin = match before.origin {
      :same_cost => :twins_cost
      :own_cost(ids, consent) => :own_cost(ids, consent)
      :forgotten => none
    }
  }

  saved
}

fn read_item(take saved: SavedItem) -> Item {
  before_pairing = read_before_pairing(saved)
  SavedItem { id, side, kind, day, title, amount, mark, question, .. } = take saved
  Item { id, side, kind, day, title, amount, mark, question, before_pairing }
}

// An origin is read even where it doesn't belong, so that saved.stet can refuse the damaged lists.
fn read_before_pairing(saved: SavedItem) -> BeforePairing? {
  if saved.mark is not :second_listing_of(_) and saved.origin is none { return none }
  origin: Origin = match saved.origin {
    some(:twins_cost) => :same_cost
    some(:own_cost(ids, consent)) => :own_cost(ids, consent)
    none => :forgotten
  }

  BeforePairing {
    was_questioned: saved.was_questioned,
    origin,
    fallback_category: saved.former_category,
  }
}
