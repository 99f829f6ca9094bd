// Ledgers that are built by random edits. There are few ids and dates, so that edits often meet.
import ./agreement { Cap, CapChange, ShareChange }
import ./dates { Quarter, day }
import ./expenses { Item, Kind }
import ./fixtures { amend, ann_and_bo, close, pay }
import ./ledger { ItemDraft, Ledger }
import ./sides { Pair, Side }

pub type Id = Int where 3 <= it <= 8
pub type Amount = Int where 1 <= it <= 3000
pub type DateIndex = Int where 0 <= it <= 3
pub type CategoryId = Int where 1 <= it <= 2
pub data Draw { side: Side, date: DateIndex, amount: Amount, kind: Kind, category: CategoryId }

pub type Edit =
  | question(Id)
  | withdraw(Id)
  | link(Id, Id)
  | pair(Id, Id)
  | pair_by_hand(Id, Id)
  | unlink(Id)
  | remove(Id)
  | correct(Id, Draw)
  | consent(Id, Bool)
  | save(id: Id, draw: Draw, belongs_to: Id?, has_consent: Bool)
  | agree_all
  | agree_unreviewed(Id, Id)
  | pay(Side, Amount)

// What else can happen to lists whose quarters get closed.
pub type Move =
  | change(Edit)
  | add(Draw)
  | remove_payment
  | set_share(Amount)
  | set_cap(Side, Amount)
  | swap
  | close(DateIndex)
  | reopen

pub const some_dates: List<Text> = ["2025-12-31", "2026-09-30", "2026-10-01", "2027-01-01"]

pub const some_quarters: List<Quarter> = some_dates.map(date => Quarter.containing(day(date)))

pub fn Draw.item(self, id: Int) -> Item {
  Item { id, side: @side, kind: @kind, day: day(some_dates[@date]), title: "x", amount: @amount }
}

// Health has caps, one of which changes in 2027, and its shares change on 2026-10-01. Each item
// starts out agreed.
pub fn edited(draws: [Draw], edits: [Edit]) -> Ledger {
  var ledger = ann_and_bo()
  amend(edit ledger, health => {
    health.caps = Pair {
      left: Cap { limit: 700 },
      right: Cap { limit: 300, changes: [CapChange { since: 2027, limit: 450 }] },
    }

    health.changes.push(ShareChange { since: day("2026-10-01"), left_share: 3333 })
  })

  for draw in draws {
    ledger.add(Item { ..draw.item(0), mark: :agreed }, draw.category)
  }

  for change in edits { apply(edit ledger, change) }

  ledger
}

// Random edits seldom leave an expense with both consent and linked items, so this starts with
// some.
pub fn with_links(draws: [Draw], links: [(Id, Id)], consents: [Id], edits: [Edit]) -> Ledger {
  edited(
    draws,
    links.map(((part, cost)) => Edit.link(part, cost))
      + consents.map(id => Edit.consent(id, true))
      + edits,
  )
}

pub fn apply(edit ledger: Ledger, change: Edit) {
  match change {
    :question(id) => ledger.mark(id, :questioned)
    :withdraw(id) => ledger.mark(id, :withdrawn)
    :link(id, target) => ledger.link(id, target)
    :pair(id, counted) => ledger.pair(id, counted)
    :pair_by_hand(id, counted) => ledger.pair_by_hand(id, counted)
    :unlink(id) => ledger.unlink(id)
    :remove(id) => ledger.remove(id)
    :correct(id, draw) => ledger.correct(draw.item(id), draw.category)
    :consent(id, has_consent) => ledger.set_consent(id, has_consent)
    :save(id, draw, belongs_to, has_consent) => {
      ledger.save_item(ItemDraft {
        item: draw.item(id),
        category: draw.category,
        belongs_to,
        has_consent,
      })
    }
    :agree_all => for item in ledger.items() { ledger.mark(item.id, :agreed) }
    :agree_unreviewed(one, other) => ledger.agree_unreviewed([one, other])
    :pay(side, amount) => pay(edit ledger, side, amount)
  }
}

pub fn make(edit ledger: Ledger, move: Move) {
  match move {
    :change(change) => apply(edit ledger, change)
    :add(draw) => ledger.add(Item { ..draw.item(0), mark: :agreed }, draw.category)
    :remove_payment => _ = ledger.transfers.pop()
    :set_share(share) => amend(edit ledger, it => it.left_share = share)
    :set_cap(:left, limit) => amend(edit ledger, it => it.caps.left = Cap { limit })
    :set_cap(:right, limit) => amend(edit ledger, it => it.caps.right = Cap { limit })
    :swap => ledger = ledger.swapped()
    :close(date) => close(edit ledger, some_quarters[date])
    :reopen => if copy ledger.closed.through is some(latest) { ledger.reopen(latest) }
  }
}

pub fn is_second_listing_in(ledger: Ledger, id: Int) -> Bool {
  ledger.item(id)?.is_second_listing() else false
}
