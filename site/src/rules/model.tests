// The edits as README.md describes them, on one flat list. It calls none of the ledger's helpers.
import ./dates { day }
import ./expenses { BeforePairing, Item, Kind, Mark }
import ./fixtures { health }
import ./ledger { Ledger }
import ./random_edits { Draw, Edit, Id, apply, edited }

// The rows of one expense have the same `group`, and the same `consents`. Those are the ids of the
// second listings that brought one, or 0 for a consent that's the expense's own.
data Row { item: Item, group: Int, category: Int, consents: List<Int> = [], before: Before? = none }

// A second listing's expense when it was paired. It has no ids if the counted one was in it too.
data Before { ids: List<Int> = [], consents: List<Int> = [] }

// The rows of an expense just before a pairing, and the category that they had.
data Remembered { ids: List<Int>, category: Int }

data Model { rows: List<Row>, costs: List<Remembered> = [] }

fn Model.row(self, id: Int) -> Row? { @rows.first_where(it => it.item.id == id) }

// The earliest payment, or failing that the earliest refund. A tie goes to the first one entered.
fn earliest(rows: [Row]) -> Item? {
  payments = rows.filter(it => it.item.kind == :payment)
  found = try (payments.min_by(it => it.item.day) else rows.min_by(it => it.item.day))
  found.item
}

fn Model.cost(self, group: Int) -> Item {
  earliest(@rows.filter(it => it.group == group and it.item.mark is not :second_listing_of(_)))
    else panic("an expense has nothing but second listings")
}

// The costs that have the earliest of these rows, apart from rows that are in no remembered cost.
fn Model.leading_costs(self, group: Int) -> List<Remembered> {
  remembered = @rows.filter(row => row.group == group and @costs.any(it => it.ids.has(row.item.id)))
  first = earliest(remembered.filter(it => it.item.mark is not :second_listing_of(_)))
    else earliest(remembered)
    else return []
  @costs.filter(it => it.ids.has(first.id))
}

// A category that's chosen now stays with the earliest payment when a pair comes apart.
fn Model.refile(edit self, group: Int, category: Int) {
  leading = @leading_costs(group)
  for edit cost in @costs {
    if leading.has(cost) { cost.category = category }
  }
}

fn Model.terms(self, id: Int) -> (Int, Bool, Int, Kind)? {
  row = try @row(id)
  cost = @cost(row.group)
  has_new_shares = row.category == health and cost.day >= day("2026-10-01")
  (row.category, has_new_shares, cost.day.year, cost.kind)
}

// Makes a change, and reopens each agreed item that has other figures or terms after it.
fn Model.change(edit self, change_row: fn(edit Row)) {
  before = copy self
  for edit row in @rows { change_row(edit row) }
  @reopen_since(before)
}

fn Model.reopen_since(edit self, before: Model) {
  after = copy self

  // A cost is forgotten once it's a whole expense again, or no pair is left to part it from one.
  @costs.retain(cost => {
    if after.costs.first_where(it => it.ids == cost.ids) != cost { return false }
    group = after.row(cost.ids.first() else return false)?.group else return false
    members = after.rows.filter(it => it.group == group)
    cost.ids.size < members.size and members.any(it => it.item.mark is :second_listing_of(_))
  })

  for edit row in @rows {
    // A consent that no second listing could take back is the expense's own.
    row.consents = row.consents.map(id => {
      if after.rows.any(it => it.group == row.group and it.lent().has(id)) { id } else { 0 }
    })

    id = row.item.id
    is_same = before.row(id)?.item == row.item and before.terms(id) == after.terms(id)
    if row.item.mark == :agreed and not is_same { row.item.mark = :unreviewed }
  }
}

fn Model.mark(edit self, mark: Mark, is_picked: fn(Item) -> Bool) {
  for edit row in @rows {
    if is_picked(row.item) and row.item.mark is not :second_listing_of(_) { row.item.mark = mark }
  }
}

fn Model.set_consent(edit self, id: Int, has_consent: Bool) {
  own = copy @row(id) else return
  if own.consents.is_empty() != has_consent { return }
  @change(row => if row.group == own.group {
    row.consents = if has_consent { [0] } else { [] }
  })
}

fn Model.is_parted_by(self, id: Int, draw: Draw) -> Bool {
  was = @row(id)?.item else return false
  was.mark is :second_listing_of(_) and retyped(was, draw) != was
}

fn retyped(item: Item, draw: Draw) -> Item {
  typed = draw.item(item.id)
  Item { ..item, side: typed.side, kind: typed.kind, day: typed.day, amount: typed.amount }
}

fn Model.correct(edit self, id: Int, draw: Draw) {
  shown = copy @row(id) else return
  if @is_parted_by(id, draw) { @unlink(id) }
  own = copy @row(id) else return
  if draw.category != shown.category { @refile(own.group, draw.category) }
  @change(row => {
    if row.group == own.group and draw.category != shown.category { row.category = draw.category }
    if row.item.id == id { row.item = retyped(own.item, draw) }
  })
}

fn Model.link(edit self, id: Int, target: Int, as_pair: Bool = false) {
  own = copy @row(id) else return
  other = copy @row(target) else return
  can_pair = id != target
    and own.item.mark is not :withdrawn | :second_listing_of(_)
    and other.item.mark is not :second_listing_of(_)
  if as_pair and not can_pair { return }

  before = if own.group == other.group {
    Before {}
  } else {
    Before { ids: @ids_in(own.group), consents: own.consents }
  }

  brought = @rows.filter(it => it.group == own.group).flat_map(it => it.brought())
  if own.group != other.group {
    if as_pair or not brought.is_empty() {
      for row in [other, own] {
        @costs.push(Remembered { ids: @ids_in(row.group), category: row.category })
      }
    }

    linked = @ids_in(own.group).filter(it => not as_pair and not brought.has(it))
    @costs.retain(cost => not cost.ids.any(it => linked.has(it)))
  }

  payments = @rows.filter(it => {
    is_counted = it.item.id != id and it.item.mark is not :second_listing_of(_)
    is_counted and it.item.kind == :payment and (it.group == own.group or it.group == other.group)
  })

  category = if as_pair and payments.min_by(it => it.item.day) is some(first) {
    first.category
  } else {
    other.category
  }

  lends = as_pair and own.group != other.group and own.consents.has(0)
  consents = Set.of(other.consents + if lends { [id] } else { own.consents }).keys()
  @change(row => {
    if row.group == own.group or row.group == other.group {
      (row.group, row.category, row.consents) = (other.group, category, consents)
    }

    if as_pair and row.item.id == id {
      was_questioned = row.item.mark == :questioned
      row.item.before_pairing = BeforePairing { was_questioned, fallback_category: own.category }
      row.item.mark = :second_listing_of(target)
      row.before = before
    }
  })
}

fn Model.pair_by_hand(edit self, id: Int, counted_id: Int) {
  second = copy @row(id)?.item else return
  counted = copy @row(counted_id)?.item else return
  is_offered = [second, counted].all(it => it.mark is not :withdrawn | :second_listing_of(_))
  if id == counted_id or second.kind != counted.kind or not is_offered { return }

  @link(id, counted_id, as_pair: true)
  if second.amount == counted.amount and (second.mark, counted.mark) == (:agreed, :unreviewed) {
    @mark(:agreed, it => it.id == counted_id)
  }
}

fn Model.ids_in(self, group: Int) -> List<Int> {
  @rows.filter(it => it.group == group).map(it => it.item.id)
}

fn Row.brought(self) -> List<Int> {
  if @before is some(before) { before.ids } else { [] }
}

fn Row.lent(self) -> List<Int> {
  before = @before else return []
  if before.consents.has(0) { [@item.id] } else { before.consents }
}

fn stand_again(edit row: Row) {
  was_questioned = row.item.before_pairing?.was_questioned == true
  row.item.mark = if was_questioned { :questioned } else { :unreviewed }
  (row.item.before_pairing, row.before) = (none, none)
}

// Whether following counted listings from the item `id` comes to the item `goal`.
fn Model.leads_to(self, id: Int, goal: Int) -> Bool {
  id == goal
    or (@row(id)?.item.mark is some(:second_listing_of(counted)) and @leads_to(counted, goal))
}

// These items, what any of them brought, and whatever was paired with those from another expense.
fn Model.dependents(self, ids: List<Int>) -> List<Int> {
  next = @rows.first_where(row => {
    is_brought = @rows.any(it => ids.has(it.item.id) and it.brought().has(row.item.id))
    is_paired_in = row.item.mark is :second_listing_of(counted)
      and ids.has(counted)
      and row.before != Before {}
    not ids.has(row.item.id) and (is_brought or is_paired_in)
  })

  if next is some(row) { @dependents(ids + [row.item.id]) } else { ids }
}

fn is_parted(row: Row, leaving: [Int]) -> Bool {
  row.item.mark is :second_listing_of(counted) and leaving.has(counted) != leaving.has(row.item.id)
}

// Makes an expense of these items. If `first` is a second listing, each has its former category.
fn Model.move(edit self, leaving: [Int], first: Row, consents: List<Int>) {
  lenders = @rows.filter(it => leaving.has(it.item.id)).flat_map(it => it.lent())
  unused_group = (@rows.map(it => it.group).max() else 0) + 1
  whole = copy self
  for edit row in @rows {
    if is_parted(row, leaving) { stand_again(edit row) }
    if leaving.has(row.item.id) {
      (row.group, row.consents) = (unused_group, consents)
      row.category = first.item.before_pairing?.fallback_category else first.category
    } else if row.group == first.group {
      row.consents.retain(id => not lenders.has(id))
      if edit row.before is some(before) {
        before.ids.retain(id => not leaving.has(id))
        before.consents.retain(id => not lenders.has(id))
      }
    }
  }

  @costs = @costs.flat_map(cost => {
    parts = [true, false]
      .map(is_leaving => Remembered {
        ..cost,
        ids: cost.ids.filter(it => leaving.has(it) == is_leaving),
      })
      .filter(it => not it.ids.is_empty())
    if parts.size == 2 and first.before is not none { [] } else { parts }
  })

  if first.before is not none { @restore_category(unused_group) }
  if first.item.mark is :second_listing_of(_) { @restore_category(first.group) }
  @reopen_since(whole)
}

fn Model.restore_category(edit self, group: Int) {
  leading = @leading_costs(group)
  former = copy leading.max_by(it => it.ids.size) else return
  for edit row in @rows {
    if row.group == group { row.category = former.category }
  }
}

fn Model.take_apart(edit self, id: Int) {
  own = copy @row(id) else return
  before = own.before else return
  leaving = @dependents([id])
  later = copy @rows.first_where(it => {
    it.item.id != id
      and leaving.has(it.item.id)
      and is_parted(it, leaving)
      and it.brought().size > 0
  })

  if before.ids.is_empty() or (later is none and not is_parted(own, leaving)) {
    @change(row => if row.item.id == id { stand_again(edit row) })
  } else if later is some(pair) and pair.before is some(its) {
    @move(@dependents([pair.item.id]), pair, its.consents)
    @take_apart(id)
  } else {
    @move(leaving, own, before.consents)
  }
}

fn Model.unlink(edit self, id: Int) {
  own = copy @row(id) else return
  if own.before is not none { return @take_apart(id) }

  own_ids = @ids_in(own.group).filter(it => @leads_to(it, id))
  var leaving = @dependents(own_ids)
  cost = @cost(own.group).id
  if (cost != id and leaving.has(cost))
      or @rows.any(it => it.item.id != id and is_parted(it, leaving)) {
    leaving = own_ids
    @change(row => if own_ids.has(row.item.id) { row.before = none })
  }

  if leaving.size < @ids_in(own.group).size { @move(leaving, own, []) }
}

fn Model.remove(edit self, id: Int) {
  before = copy self
  gone = before.row(id) else return
  first_heir = earliest(before.rows.filter(it => it.item.mark == :second_listing_of(id)))
  @rows.retain(it => it.item.id != id)
  for edit row in @rows {
    if row.item.mark != :second_listing_of(id) { continue }
    if gone.item.mark is :second_listing_of(counted) {
      row.item.mark = :second_listing_of(counted)
    } else if first_heir is some(heir) and heir.id != row.item.id {
      row.item.mark = :second_listing_of(heir.id)
    } else {
      stand_again(edit row)
    }
  }

  for edit cost in @costs { cost.ids.retain(it => it != id) }
  if first_heir is not none { @refile(gone.group, gone.category) }
  @reopen_since(before)
}

fn Model.apply(edit self, change: Edit) {
  match change {
    :question(id) => @mark(:questioned, it => it.id == id)
    :withdraw(id) => @mark(:withdrawn, it => it.id == id)
    :link(id, target) => @link(id, target)
    :pair(id, counted) => @link(id, counted, as_pair: true)
    :pair_by_hand(id, counted) => @pair_by_hand(id, counted)
    :unlink(id) => @unlink(id)
    :remove(id) => @remove(id)
    :correct(id, draw) => @correct(id, draw)
    :consent(id, has_consent) => @set_consent(id, has_consent)
    :save(id, draw, belongs_to, has_consent) => {
      shown = copy @row(id) else return
      if @is_parted_by(id, draw) and belongs_to == @cost(shown.group).id {
        @correct(id, draw)
        if has_consent == shown.consents.is_empty() { @set_consent(id, has_consent) }
        return
      }

      loop {
        cost = @cost(@row(id)?.group else return).id
        if cost == id or belongs_to == cost { break }
        @unlink(id)
      }

      @correct(id, draw)
      if belongs_to is some(target) { @link(id, target) }
      @set_consent(id, has_consent)
    }
    :agree_all => @mark(:agreed, _ => true)
    :agree_unreviewed(one, other) => {
      @mark(:agreed, it => it.mark == :unreviewed and (it.id == one or it.id == other))
    }
    :pay(_, _) => {}
  }
}

// Each item in order of id, with the id of its cost, its category and its consent.
fn Model.placed_items(self) -> List<(Item, Int, Int, Bool)> {
  @rows.map(row => (row.item, @cost(row.group).id, row.category, not row.consents.is_empty()))
}

// The model keeps that in a shape of its own.
fn without_origin(item: Item) -> Item {
  before = item.before_pairing else return item
  Item { ..item, before_pairing: BeforePairing { ..before, origin: :forgotten } }
}

fn placed_items_of(ledger: Ledger) -> List<(Item, Int, Int, Bool)> {
  ledger.expenses
    .flat_map(
      it => it.items.map(
        item => (without_origin(item), it.items[0].id, it.category, it.consent.is_noted)
      )
    )
    .sorted_by(row => row.0.id)
}

fn compare(draws: [Draw], edits: [Edit]) {
  var ledger = edited(draws, [])
  var model = Model {
    rows: ledger.expenses.map(it => Row {
      item: it.items[0],
      group: it.items[0].id,
      category: it.category,
    }),
  }

  for change in edits {
    apply(edit ledger, change)
    model.apply(change)
    expect placed_items_of(ledger) == model.placed_items()
  }
}

test "every edit does just what the model does" (draws: [Draw; 6], edits: List<Edit>) {
  compare(draws, edits)
}

// Random edits seldom build an expense that has several pairs, so this starts with some.
test "an edit of a tangled expense does just what the model does" (
  draws: [Draw; 6],
  pairs: [(Id, Id); 3],
  links: [(Id, Id); 2],
  id: Id,
  last: Edit,
) {
  tangling: List<Edit> = pairs.map(((second, counted)) => Edit.pair(second, counted))
    + links.map(((part, cost)) => Edit.link(part, cost))
    + [Edit.consent(id, true), Edit.agree_all]
  for change in [Edit.remove(id), Edit.unlink(id), last] { compare(draws, tangling + [change]) }
}

// Random amounts are seldom equal, so these are 1 or 2. Correcting an item leaves it unreviewed.
test "pairing by hand does just what the model does" (
  draws: [Draw; 6],
  links: [(Id, Id); 2],
  doubted: Id,
  counted: Id,
) {
  alike = draws.map(it => Draw { ..it, amount: it.amount % 2 + 1 })
  own = alike[counted - 3]
  start: List<Edit> = links.map(((part, cost)) => Edit.link(part, cost))
    + [Edit.agree_all, Edit.correct(counted, Draw { ..own, side: own.side.other() })]
    + [Edit.question(doubted)]
  for other in 3..=8 {
    compare(alike, start + [Edit.pair_by_hand(other, counted), Edit.pair_by_hand(other, doubted)])
    compare(alike, start + [Edit.pair_by_hand(counted, other), Edit.unlink(counted)])
  }
}
