// An item as its form has it, and saving that form.
part of ledger

// `belongs_to` is the id of an earlier cost.
pub data ItemDraft { item: Item, category: Int, belongs_to: Int? = none, has_consent: Bool = false }

pub fn Ledger.draft_of(self, id: Int) -> ItemDraft? {
  expense = try @expense_of(id)
  ItemDraft {
    item: try @item(id),
    category: expense.category,
    belongs_to: if expense.original().id == id { none } else { expense.original().id },
    has_consent: expense.consent.is_noted,
  }
}

// What an item's form has if the item belongs to no earlier cost.
pub fn Ledger.draft_apart(self, id: Int) -> ItemDraft? {
  var apart = copy self
  apart.leave_costs_except(id, none)
  apart.draft_of(id)
}

// Takes an item out until it belongs to no cost, or to this one. Once a second listing is taken
// apart, it may be an installment of the cost that it came from.
fn Ledger.leave_costs_except(edit self, id: Int, cost: Int?) {
  claim only_parts(old self, self)

  while @draft_of(id)?.belongs_to is some(former) and former != cost {
    @take_out_and_stop_asking(id)
  }
}

pub fn Ledger.save_item(edit self, draft: ItemDraft) {
  claim every other: Int {
    spec is_added = draft.item.id == unsaved and other == old @next_id
    listings(@expenses, other) == listings(old @expenses, other) + if is_added { 1 } else { 0 }
  }

  id = if draft.item.id == unsaved { @add(draft.item, draft.category) } else { draft.item.id }
  was = copy @draft_of(id) else return
  @leave_costs_except(id, draft.belongs_to)
  @correct(Item { ..draft.item, id }, draft.category)

  // A second listing's form shows the pair's cost and consent, which it mustn't be given again.
  is_leaving_pair = was.item.is_parted_by(draft.item) and draft.belongs_to == was.belongs_to
  if not is_leaving_pair and draft.belongs_to is some(cost) { @link(id, cost) }
  if not is_leaving_pair or draft.has_consent != was.has_consent {
    @set_consent(id, draft.has_consent)
  }
}
