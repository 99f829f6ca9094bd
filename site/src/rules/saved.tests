import ./dates { day }
import ./sides { Pair }
import ./starting

// A ledger's file, without the rules that a Ledger keeps.
data Contents {
  names: Pair<Text>,
  categories: List<Category>,
  expenses: List<Expense>,
  transfers: List<ledger.Transfer>,
  next_id: Int,
}

Contents is json.Json

fn reads_after(damage: fn(edit Contents)) -> Bool {
  var damaged = json.decode<Contents>(json.encode(starting.example()))
  damage(edit damaged)
  read(json.encode(damaged)) is not none
}

test "a ledger reads back as it was" {
  for each_ledger in [starting.example(), ledger.blank()] {
    expect read(json.encode(each_ledger)) == each_ledger
  }
}

test "a damaged ledger is refused" {
  expect reads_after(it => it.names.right = "Kim")
  expect not reads_after(it => it.expenses[0].category = 99)
  expect not reads_after(it => it.categories.push(copy it.categories[0]))
  expect not reads_after(it => it.next_id = 2)
  expect not reads_after(it => it.names.right = "ALEX")
  expect not reads_after(it => it.expenses[0].items.reverse())
  expect not reads_after(it => it.expenses[1].items[0].mark = :copy_of(99))
  expect read(json.encode(starting.example()).replace("45000", "-45000")) is none
}

test "a file from before copies remembered their questions still opens" {
  older = json.encode(starting.example()).replace(`,"was_questioned":false`, "")
  expect not older.contains("was_questioned") and read(older) == starting.example()
}

test "a file is refused if an id is used twice, or could be given to something new" {
  expect not reads_after(it => it.expenses[0].items[1].id = it.expenses[0].items[0].id)
  expect not reads_after(it => it.expenses[1].items[0].id = it.expenses[0].items[0].id)
  expect not reads_after(it => it.transfers.push(copy it.transfers[0]))
  expect not reads_after(it => it.expenses[1].items[0].id = ledger.unsaved)
  expect not reads_after(it => it.transfers[0].id = it.next_id)
}

test "a file is refused if it has no terms, or its changes of shares are out of order" {
  expect not reads_after(it => {
    it.expenses.clear()
    it.categories.clear()
  })

  earlier = agreement.ShareChange { since: day("2026-01-01"), left_share: 1000 }
  expect not reads_after(it => it.categories[3].changes.push(earlier))
}

test "a file is refused if it has what no form would have let through" {
  text = json.encode(starting.example())
  change = `{"since":"2026-10-01","left_share":6000}`
  (good, bad) = each(
    (`"Alex"`, `" "`),
    (`"USD"`, `""`),
    (change, change + `,{"since":"2026-10-01","left_share":100}`),
    (`24000,"mark":"agreed"`, `24000,"mark":{"copy_of":12}`),
  )

  expect text.contains(good) and read(text.replace(good, bad)) is none
}
