// The ledgers that someone can start from.
import ./agreement { Cap, Category, ShareChange }
import ./dates { Quarter, day }
import ./expenses { Item, Mark }
import ./ledger { Ledger, unsaved }
import ./money { Cents }
import ./sides { Pair, Side }
import ./transfers { Transfer }

// Empty lists, with the usual categories shared equally.
pub fn fresh(names: Pair<Text>) -> Ledger {
  var ledger = Ledger(names)
  for name in ["Health", "School", "Activities", "Childcare", "Other"] {
    ledger.save_category(Category { id: unsaved, name })
  }

  ledger
}

// A made-up family, partway through settling a quarter.
pub fn example() -> Ledger {
  var ledger = Ledger(Pair { left: "Alex", right: "Sam" })
  ledger.is_example = true
  health = ledger.save_category(Category {
    id: unsaved,
    name: "Health",
    left_share: 6000,
    consent_over: 30_000,
  })

  school = ledger.save_category(Category { id: unsaved, name: "School", consent_over: 15_000 })
  activities = ledger.save_category(Category {
    id: unsaved,
    name: "Activities",
    caps: Pair {
      left: Cap { limit: 40_000 },
      right: Cap { limit: 40_000, used: 22_000, used_in: 2026 },
    },
    consent_over: 25_000,
  })

  childcare = ledger.save_category(Category {
    id: unsaved,
    name: "Childcare",
    changes: [ShareChange { since: day("2026-10-01"), left_share: 6000 }],
  })

  braces = ledger.add(paid(:left, "08-20", "Mia's braces 1/3", 45_000, :agreed), health)
  ledger.set_consent(braces, true)
  ledger.add(paid(:right, "09-02", "After-school club, fall term", 64_000, :agreed), childcare)
  summer = Quarter { year: 2026, number: 3 }
  ledger.add_transfer(Transfer {
    id: unsaved,
    payer: :left,
    amount: 14_000,
    day: day("2026-10-04"),
    quarter: summer,
  })

  ledger.add(paid(:left, "10-06", "Leo's dentist checkup", 18_500, :unreviewed), health)
  ledger.add(paid(:right, "10-08", "Dentist, Leo", 18_500, :unreviewed), health)
  ledger.add(paid(:right, "10-12", "School photos", 4599, :agreed), school)
  second_part = ledger.add(paid(:left, "10-20", "Mia's braces 2/3", 45_000, :agreed), health)
  ledger.link(second_part, braces)
  ledger.add(paid(:left, "11-03", "Piano lessons", 24_000, :agreed), activities)
  ledger.add(paid(:right, "11-14", "Class trip to the coast", 12_000, :agreed), school)
  skiing = ledger.add(paid(:left, "11-21", "Ski weekend", 38_000, :unreviewed), activities)
  ledger.mark(skiing, :questioned, question: "This wasn't discussed beforehand.")
  closure = paid(:right, "12-02", "After-school club, week closed", 8000, :unreviewed)
  ledger.add(Item { ..closure, kind: :refund }, childcare)
  ledger.add(paid(:right, "12-09", "Mia's glasses", 21_240, :unreviewed), health)
  ledger.add(paid(:left, "12-18", "Mia's braces 3/3", 45_000, :unreviewed), health)
  ledger
}

fn paid(side: Side, month_and_day: Str, title: Str, amount: Cents, mark: Mark) -> Item {
  Item { id: unsaved, side, day: day("2026-{month_and_day}"), title, amount, mark }
}
