// Small ledgers for the rules' tests.
import json
import ./agreement { Category }
import ./dates { Quarter, day }
import ./expenses { Item, Mark }
import ./ledger { Ledger }
import ./money { Cents }
import ./saved
import ./settlement
import ./sheet { Figure, Line, Sheet, Summary }
import ./sides { Pair, Side }
import ./transfers { Transfer }

pub const summer = Quarter { year: 2026, number: 3 }
pub const autumn = Quarter { year: 2026, number: 4 }
pub const health = 1
pub const school = 2

// Ann, on the left, bears 60% of health costs and half of school costs.
pub fn ann_and_bo() -> Ledger {
  var ledger = Ledger(Pair { left: "Ann", right: "Bo" })
  ledger.save_category(Category { id: 0, name: "Health", left_share: 6000 })
  ledger.save_category(Category { id: 0, name: "School" })
  ledger
}

// Changes the terms for health costs.
pub fn amend(edit ledger: Ledger, change: fn(edit Category)) {
  var terms = copy ledger.categories[0]
  change(edit terms)
  ledger.save_category(terms)
}

// Adds a payment, or a refund if `cents` is negative.
pub fn enter(
  edit ledger: Ledger,
  side: Side,
  date: Str,
  title: Str,
  cents: Int,
  mark: Mark = :unreviewed,
  category: Int = health,
) -> ignorable Int {
  item = Item { id: 0, side, day: day(date), title, amount: cents.abs(), mark }
  ledger.add(Item { ..item, kind: if cents < 0 { :refund } else { :payment } }, category)
}

// Links an item to an earlier cost, and agrees it under that cost's terms.
pub fn link_and_agree(edit ledger: Ledger, id: Int, target: Int) {
  ledger.link(id, target)
  ledger.mark(id, :agreed)
}

pub fn pay(edit ledger: Ledger, payer: Side, amount: Cents) {
  ledger.add_transfer(Transfer { id: 0, payer, amount, day: day("2027-01-08"), quarter: autumn })
}

// A statement with its figures, and hardly any of the words that the page would give it.
pub fn sheet_of(ledger: Ledger, quarter: Quarter) -> Sheet {
  listed = ledger.items()
    .filter(it => it.quarter() == quarter or (it.quarter() < quarter and it.is_open()))
  summary = Summary {
    names: ledger.names,
    standing: settlement.standing(ledger, quarter),
    agreed: "",
    range: "",
    open_items: 0,
    unanswered: 0,
    stray_refunds: 0,
  }

  Sheet {
    summary,
    steps: [],
    total: Figure { label: "", amount: "" },
    receipts: [],
    caps: [],
    lines: listed.map(item => Line {
      id: item.id,
      part: if item.is_open() { :open } else { :agreed },
      title: item.title,
      about: "",
      remarks: if item.mark == :questioned { "Questioned" } else { "" },
      day: "{item.day}",
      parent: ledger.names.on(item.side),
      amount: "{item.signed_amount()}",
      first: "",
      second: "",
    }),
  }
}

pub fn close(edit ledger: Ledger, quarter: Quarter) {
  before = copy ledger
  ledger.close(quarter, day("2027-01-08"), it => sheet_of(before, it))
}

pub fn reloaded(ledger: Ledger) -> Ledger {
  saved.read(json.encode(ledger)) else panic("the lists didn't open")
}

// As in "first+second other", where the first two items are in one expense.
pub fn titles_by_expense(ledger: Ledger) -> Text {
  ledger.expenses.map(expense => expense.items.map(item => item.title).join("+")).join(" ")
}

pub fn categories_of(ledger: Ledger, ids: [Int]) -> List<Int> {
  ids.filter_map(id => ledger.expense_of(id)?.category)
}

pub fn category_of(ledger: Ledger, id: Int) -> Int? { ledger.expense_of(id)?.category }
