// The edits as README.md describes them, on one flat list. It calls none of the ledger's helpers.
import ./dates { day }
import ./expenses { Item, Kind, Mark }
import ./fixtures { health }
import ./ledger { Ledger }
import ./random_edits { Draw, Edit, Id, apply, edited }

// The rows of one expense have the same `group`.
data Row { item: Item, group: Int, category: Int, has_consent: Bool = false }
data Model { rows: List<Row> }

fn Model.row(self, id: Int) -> Row? { @rows.first_where(it => it.item.id == id) }

// The earliest payment, or failing that the earliest refund. A tie goes to the first one entered.
fn earliest(rows: [Row]) -> Item? {
  payments = rows.filter(it => it.item.kind == :payment)
  found = try (payments.min_by(it => it.item.day) else rows.min_by(it => it.item.day))
  found.item
}

fn Model.cost(self, group: Int) -> Item {
  earliest(@rows.filter(it => it.group == group and it.item.mark is not :copy_of(_)))
    else panic("an expense has nothing but copies")
}

fn Model.terms(self, id: Int) -> (Int, Bool, Int, Kind)? {
  row = try @row(id)
  cost = @cost(row.group)
  has_new_shares = row.category == health and cost.day >= day("2026-10-01")
  (row.category, has_new_shares, cost.day.year, cost.kind)
}

// Makes a change, and reopens each agreed item that has other figures or terms after it.
fn Model.change(edit self, change_row: fn(edit Row)) {
  before = copy self
  for edit row in @rows { change_row(edit row) }
  @reopen_since(before)
}

fn Model.reopen_since(edit self, before: Model) {
  after = copy self
  for edit row in @rows {
    id = row.item.id
    is_same = before.row(id)?.item == row.item and before.terms(id) == after.terms(id)
    if row.item.mark == :agreed and not is_same { row.item.mark = :unreviewed }
  }
}

fn Model.mark(edit self, mark: Mark, is_picked: fn(Item) -> Bool) {
  for edit row in @rows {
    if is_picked(row.item) and row.item.mark is not :copy_of(_) { row.item.mark = mark }
  }
}

fn Model.set_consent(edit self, id: Int, has_consent: Bool) {
  own = copy @row(id) else return
  @change(row => if row.group == own.group { row.has_consent = has_consent })
}

fn Model.correct(edit self, id: Int, draw: Draw) {
  own = copy @row(id) else return
  typed = draw.item(id)
  corrected = Item {
    ..own.item,
    side: typed.side,
    kind: typed.kind,
    day: typed.day,
    amount: typed.amount,
  }

  @change(row => {
    if row.group == own.group { row.category = draw.category }
    if row.item.id == id { row.item = corrected }
  })
}

fn Model.link(edit self, id: Int, target: Int, as_copy: Bool = false) {
  own = copy @row(id) else return
  other = copy @row(target) else return
  can_pair = id != target
    and own.item.mark is not :withdrawn | :copy_of(_)
    and other.item.mark is not :copy_of(_)
  if as_copy and not can_pair { return }

  @change(row => {
    if row.group == own.group or row.group == other.group {
      row = Row { ..other, item: copy row.item, has_consent: own.has_consent or other.has_consent }
    }

    if as_copy and row.item.id == id {
      row.item.was_questioned = row.item.mark == :questioned
      row.item.former_category = own.category
      row.item.mark = :copy_of(target)
    }
  })
}

fn stand_again(edit item: Item) {
  item.mark = if item.was_questioned { :questioned } else { :unreviewed }
  (item.was_questioned, item.former_category) = (false, none)
}

// Whether following twins from the item `id` comes to the item `goal`.
fn Model.leads_to(self, id: Int, goal: Int) -> Bool {
  id == goal or (@row(id)?.item.mark is some(:copy_of(twin)) and @leads_to(twin, goal))
}

fn Model.unlink(edit self, id: Int) {
  before = copy self
  own = before.row(id) else return
  if before.rows.all(it => it.group != own.group or before.leads_to(it.item.id, id)) { return }

  unused_group = (before.rows.map(it => it.group).max() else 0) + 1
  @change(row => {
    if before.leads_to(row.item.id, id) {
      (row.group, row.has_consent) = (unused_group, false)
      row.category = own.item.former_category else own.category
    }

    if row.item.id == id and row.item.mark is :copy_of(_) { stand_again(edit row.item) }
  })
}

fn Model.remove(edit self, id: Int) {
  before = copy self
  gone = before.row(id) else return
  first_copy = earliest(before.rows.filter(it => it.item.mark == :copy_of(id)))
  @rows.retain(it => it.item.id != id)
  for edit row in @rows {
    if row.item.mark != :copy_of(id) { continue }
    if gone.item.mark is :copy_of(twin) {
      row.item.mark = :copy_of(twin)
    } else if first_copy is some(heir) and heir.id != row.item.id {
      row.item.mark = :copy_of(heir.id)
    } else {
      stand_again(edit row.item)
    }
  }

  @reopen_since(before)
}

fn Model.apply(edit self, change: Edit) {
  match change {
    :question(id) => @mark(:questioned, it => it.id == id)
    :withdraw(id) => @mark(:withdrawn, it => it.id == id)
    :link(id, target) => @link(id, target)
    :pair(id, kept) => @link(id, kept, as_copy: true)
    :unlink(id) => @unlink(id)
    :remove(id) => @remove(id)
    :correct(id, draw) => @correct(id, draw)
    :consent(id, has_consent) => @set_consent(id, has_consent)
    :save(id, draw, belongs_to, has_consent) => {
      cost = @cost(@row(id)?.group else return).id
      if cost != id and belongs_to != cost { @unlink(id) }
      @correct(id, draw)
      if belongs_to is some(target) { @link(id, target) }
      @set_consent(id, has_consent)
    }
    :agree_all => @mark(:agreed, _ => true)
    :agree_unreviewed(one, other) => {
      @mark(:agreed, it => it.mark == :unreviewed and (it.id == one or it.id == other))
    }
    :pay(_, _) => {}
  }
}

// Each item in order of id, with the id of its cost, its category and its consent.
fn Model.outline(self) -> List<(Item, Int, Int, Bool)> {
  @rows.map(row => (row.item, @cost(row.group).id, row.category, row.has_consent))
}

fn outline(ledger: Ledger) -> List<(Item, Int, Int, Bool)> {
  ledger.expenses
    .flat_map(it => it.items.map(item => (item, it.items[0].id, it.category, it.has_consent)))
    .sorted_by(row => row.0.id)
}

fn compare(draws: [Draw], edits: [Edit]) {
  var ledger = edited(draws, [])
  var model = Model {
    rows: ledger.expenses.map(it => Row {
      item: it.items[0],
      group: it.items[0].id,
      category: it.category,
    }),
  }

  for change in edits {
    apply(edit ledger, change)
    model.apply(change)
    expect outline(ledger) == model.outline()
  }
}

test "every edit does just what the model does" (draws: [Draw; 6], edits: List<Edit>) {
  compare(draws, edits)
}

// Random edits seldom build an expense that has several copies, so this starts with some.
test "so does an edit of a tangled expense" (
  draws: [Draw; 6],
  pairs: [(Id, Id); 3],
  links: [(Id, Id); 2],
  id: Id,
  last: Edit,
) {
  tangling: List<Edit> = pairs.map(((copied, kept)) => Edit.pair(copied, kept))
    + links.map(((part, cost)) => Edit.link(part, cost))
    + [Edit.consent(id, true), Edit.agree_all]
  for change in [Edit.remove(id), Edit.unlink(id), last] { compare(draws, tangling + [change]) }
}
