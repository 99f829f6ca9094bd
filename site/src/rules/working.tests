import ./agreement { Cap, ShareChange }
import ./dates { day }
import ./expenses { Item }
import ./fixtures { amend, ann_and_bo, autumn, enter, link_and_agree }
import ./ledger { Transfer }
import ./matching
import ./saved
import ./sides { Pair }

test "the steps show what was brought forward, shared, refunded, capped and paid" {
  var ledger = ann_and_bo()
  amend(edit ledger, it => it.caps.right = Cap { limit: 10_000, used: 1000, used_in: 2026 })
  enter(edit ledger, :left, "2026-09-01", "Dentist", 10_000, mark: :agreed)
  glasses = enter(edit ledger, :left, "2026-10-01", "Glasses", 20_000, mark: :agreed)
  refund = enter(edit ledger, :right, "2026-10-09", "Insurer", -5000)
  link_and_agree(edit ledger, refund, glasses)
  enter(edit ledger, :right, "2026-10-10", "Drops", 1000, mark: :agreed)
  enter(edit ledger, :left, "2026-10-11", "Massage", 9900, mark: :questioned)
  pay(edit ledger, :right, 2500)

  expect steps(ledger, review.entries(ledger, []), autumn) == [
    Step { source: :brought_forward, amount: 4000 },
    Step { source: :costs(:left), amount: 8000 },
    Step { source: :over_cap(:right), amount: -1000 },
    Step { source: :costs(:right), amount: -600 },
    Step { source: :refunds(:right), amount: 3000 },
    Step { source: :transfers(:right), amount: -2500 },
  ]
  expect cap_uses(ledger, autumn)
    == [CapUse { category: "Health", side: :right, limit: 10_000, used: 10_000, over: 1000 }]
}

// Bo's 40% of the glasses is $80, which the cap cuts to $50. After the refund it's $40.
test "a refund that frees a cap takes back an earlier quarter's adjustment" {
  var ledger = ann_and_bo()
  amend(edit ledger, it => it.caps.right = Cap { limit: 5000 })
  glasses = enter(edit ledger, :left, "2026-09-01", "Glasses", 20_000, mark: :agreed)
  refund = enter(edit ledger, :left, "2026-10-09", "Insurer", -10_000)
  link_and_agree(edit ledger, refund, glasses)

  expect steps(ledger, review.entries(ledger, []), autumn) == [
    Step { source: :brought_forward, amount: 5000 },
    Step { source: :refunds(:left), amount: -4000 },
    Step { source: :over_cap(:right), amount: 3000 },
  ]
  expect settlement.standing(ledger, autumn).agreed == 4000
}

fn pay(edit ledger: Ledger, payer: Side, amount: Amount) {
  ledger.add_transfer(Transfer { id: 0, payer, amount, day: day("2027-01-08"), quarter: autumn })
}

// The rest is tried on ledgers that are built by random edits. There are few ids and dates, so that
// edits often meet.
type Id = Int where 3 <= it <= 8
type Amount = Int where 1 <= it <= 3000
type DateIndex = Int where 0 <= it <= 3
type CategoryId = Int where 1 <= it <= 2
data Draw { side: Side, date: DateIndex, amount: Amount, kind: Kind, category: CategoryId }

type Edit =
  | question(Id)
  | withdraw(Id)
  | link(Id, Id)
  | pair(Id, Id)
  | unlink(Id)
  | remove(Id)
  | correct(Id, Draw)
  | agree_all
  | pay(Side, Amount)

const some_dates: List<Text> = ["2025-12-31", "2026-09-30", "2026-10-01", "2027-01-01"]

fn Draw.item(self, id: Int) -> Item {
  Item { id, side: @side, kind: @kind, day: day(some_dates[@date]), title: "x", amount: @amount }
}

fn edited(draws: [Draw], edits: [Edit]) -> Ledger {
  var ledger = ann_and_bo()
  amend(edit ledger, it => it.caps = Pair { left: Cap { limit: 700 }, right: Cap { limit: 300 } })
  amend(edit ledger, it => it.changes.push(ShareChange {
    since: day("2026-10-01"),
    left_share: 3333,
  }))

  for draw in draws {
    ledger.add(Item { ..draw.item(0), mark: :agreed }, draw.category)
  }

  for change in edits {
    match change {
      :question(id) => ledger.mark(id, :questioned)
      :withdraw(id) => ledger.mark(id, :withdrawn)
      :link(id, target) => ledger.link(id, target)
      :pair(id, kept) => ledger.pair(id, kept)
      :unlink(id) => ledger.unlink(id)
      :remove(id) => ledger.remove(id)
      :correct(id, draw) => ledger.correct(draw.item(id), draw.category)
      :agree_all => for item in ledger.items() { ledger.mark(item.id, :agreed) }
      :pay(side, amount) => pay(edit ledger, side, amount)
    }
  }

  ledger
}

test "the steps always add up to the agreed amount" (draws: [Draw; 6], edits: List<Edit>) {
  ledger = edited(draws, edits)
  total = steps(ledger, review.entries(ledger, []), autumn).sum(step => step.amount)
  expect total == settlement.standing(ledger, autumn).agreed
}

test "no edit loses or repeats an item" (draws: [Draw; 6], edits: List<Edit>) {
  kept = [3, 4, 5, 6, 7, 8].filter(id => not edits.any(it => it is :remove(gone) and gone == id))
  expect edited(draws, edits).items().map(item => item.id).sorted() == kept
}

test "no edit leaves a ledger that can't be opened again" (draws: [Draw; 6], edits: List<Edit>) {
  expect saved.is_sound(edited(draws, edits))
}

test "swapping sides changes no share or suggestion" (draws: [Draw; 6], edits: List<Edit>) {
  ledger = edited(draws, edits)
  swapped = ledger.swapped()
  before = review.entries(ledger, matching.suggestions(ledger))
  after = review.entries(swapped, matching.suggestions(swapped))
  expect before.map(it => (it.shares, it.effect, it.concerns))
    == after.map(it => (it.shares.swapped(), -it.effect, it.concerns))
}
