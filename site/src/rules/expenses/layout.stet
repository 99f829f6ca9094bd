// How an expense is saved, in the browser and in a file. The layout grew a field at a time, and
// keeps its first names so that every earlier version's lists still open.
part of expenses

data SavedExpense {
  category: Int,
  has_consent: Bool = false,
  consent_lenders: List<Int> = [],
  formers: List<Former> = [],
  items: List<Item>,
} where items.size >= 1

pub SavedExpense is Json

pub Expense is StandIn {
  fn stand_in(self) -> SavedExpense {
    SavedExpense {
      category: @category,
      has_consent: @consent.is_noted,
      consent_lenders: @consent.lenders,
      formers: @formers,
      items: @items,
    }
  }

  fn from_stand_in(take saved: SavedExpense) -> Expense? {
    SavedExpense { category, has_consent, consent_lenders, formers, items } = take saved
    consent = Consent { is_noted: has_consent, lenders: consent_lenders }
    Expense { category, consent, formers, items }
  }
}
