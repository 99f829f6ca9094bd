// Saving an item's form.
import ../random_edits { Draw, Edit, Id, edited, with_links }

// Saves an item's form, with nothing changed but the item's own fields.
fn save_own_fields(edit ledger: Ledger, item: Item) {
  draft = ledger.draft_of(item.id) else panic("the item has gone")
  ledger.save_item(ItemDraft { ..draft, item })
}

test "a form that's saved untouched changes nothing" (draws: [Draw; 6], edits: List<Edit>) {
  before = edited(draws, edits)
  for item in before.items() {
    var ledger = copy before
    ledger.save_item(before.draft_of(item.id) else panic("the item has gone"))
    expect ledger == before
  }
}

test "saving a second listing with other figures is the same as taking it apart first" (
  draws: [Draw; 6],
  links: [(Id, Id); 2],
  consents: [Id; 2],
  pairs: [(Id, Id); 3],
  typed: Draw,
) {
  paired = with_links(draws, links, consents, pairs.map(((id, counted)) => Edit.pair(id, counted)))
  for item in paired.items().filter(it => it.is_second_listing()) {
    if figures(typed.item(0)) == figures(item) { continue }
    var at_once = copy paired, in_turn = copy paired
    save_own_fields(edit at_once, typed.item(item.id))
    in_turn.unlink(item.id)
    save_own_fields(edit in_turn, typed.item(item.id))
    expect at_once.expenses == in_turn.expenses
  }
}
