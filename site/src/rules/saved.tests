import ./dates { day }
import ./expenses { BeforePairing }
import ./fixtures { autumn, close, health }
import ./random_edits { Draw, Edit, edited }
import ./sides { Pair }
import ./starting
import ./transfers { Transfer }
import ./typed_terms

// A ledger's file, without the rules that a Ledger keeps.
data Contents {
  names: Pair<Text>,
  categories: List<Category>,
  expenses: List<Expense>,
  transfers: List<Transfer>,
  next_id: Int,
}

Contents is json.Json

fn reads_after(damage: fn(edit Contents)) -> Bool {
  var damaged = json.decode<Contents>(json.encode(starting.example()))
  damage(edit damaged)
  read(json.encode(damaged)) is not none
}

type Place = Int where 0 <= it <= 3

test "a ledger reads back as it was" {
  for each_ledger in [starting.example(), ledger.blank()] {
    expect read(json.encode(each_ledger)) == each_ledger
  }
}

test "no edit leaves a ledger that can't be opened again" (draws: [Draw; 6], edits: List<Edit>) {
  ledger = edited(draws, edits)
  expect is_sound(ledger) and read(json.encode(ledger)) == ledger
}

test "a damaged ledger is refused" {
  expect reads_after(it => it.names.right = "Kim")
  expect not reads_after(it => it.expenses[0].category = 99)
  expect not reads_after(it => it.categories.push(copy it.categories[0]))
  expect not reads_after(it => it.next_id = 2)
  expect not reads_after(it => it.names.right = "ALEX")
  expect not reads_after(it => it.expenses[0].items.reverse())
  expect not reads_after(it => it.expenses[1].items[0].mark = :second_listing_of(99))
  expect not reads_after(it => {
    it.expenses[0].items[1].before_pairing = BeforePairing { origin: :same_cost }
  })

  expect read(json.encode(starting.example()).replace("45000", "-45000")) is none
}

test "a file is refused if an id is used twice, or could be given to something new" {
  expect not reads_after(it => it.expenses[0].items[1].id = it.expenses[0].items[0].id)
  expect not reads_after(it => it.expenses[1].items[0].id = it.expenses[0].items[0].id)
  expect not reads_after(it => it.transfers.push(copy it.transfers[0]))
  expect not reads_after(it => it.expenses[1].items[0].id = ledger.unsaved)
  expect not reads_after(it => it.transfers[0].id = it.next_id)
}

test "a file whose next id is the largest whole number is refused" {
  expect not reads_after(it => it.next_id = Int.max_value())
}

test "a file opens just when its next id is above those in use, and at most a billion" (
  drawn: Int,
) {
  for next_id in [drawn, 1_000_000_000, 1_000_000_001] {
    expect reads_after(it => it.next_id = next_id)
      == (starting.example().next_id <= next_id <= 1_000_000_000)
  }
}

test "a file is refused if it has no terms, or its changes of shares are out of order" {
  expect not reads_after(it => {
    it.expenses.clear()
    it.categories.clear()
  })

  earlier = agreement.ShareChange { since: day("2026-01-01"), left_share: 1000 }
  expect not reads_after(it => it.categories[3].changes.push(earlier))
}

test "a file opens just when its changes of shares are as their form would save them" (
  months: List<Place>,
) {
  changes =
    months.map(it => agreement.ShareChange { since: day("2026-0{it + 1}-01"), left_share: 1000 })
  terms = Category { id: health, name: "Health", changes }
  is_as_typed = (typed_terms.TypedTerms(terms, 2026).read([], ".") == terms) catch _ { false }
  expect reads_after(it => it.categories[0] = terms) == is_as_typed
}

test "a file opens just when its caps' changes are in order, with one for a year" (
  years: List<Place>,
  is_left: Bool,
) {
  changes = years.map(it => agreement.CapChange { since: 2026 + it, limit: 100 })
  cap = agreement.Cap { limit: none, changes }
  opens = reads_after(it => if is_left {
    it.categories[0].caps.left = cap
  } else {
    it.categories[0].caps.right = cap
  })

  expect opens == (years == Set.of(years).keys().sorted())
}

test "a file is refused if it has what no form would have let through" {
  text = json.encode(starting.example())
  change = `{"since":"2026-10-01","left_share":6000}`
  (good, bad) = each(
    (`"Alex"`, `" "`),
    (`"USD"`, `""`),
    (change, change + `,{"since":"2026-10-01","left_share":100}`),
    (`24000,"mark":"agreed"`, `24000,"mark":{"copy_of":12}`),
  )

  expect text.contains(good) and read(text.replace(good, bad)) is none
}

test "a file opens just when each second listing leads to one that can count" (
  counted: [Place?; 4],
) {
  var items = List.filled_by(4, i => expenses.Item {
    id: 100 + i,
    side: :left,
    day: day("2026-10-01"),
    title: "x",
    amount: 1000,
    mark: if counted[i] is some(place) { :second_listing_of(100 + place) } else { :agreed },
  })

  items.sort_by(item => item.is_second_listing())
  ends = List.filled_by(4, i => {
    var at: Int? = i
    for _ in 0..4 { at = at.map(it => counted[it]) else none }
    at
  })

  opens = reads_after(it => {
    it.expenses.push(Expense { category: health, items })
    it.next_id = 200
  })

  expect opens == ends.all(end => end is none)
}

test "a file is refused if what's kept of its closed quarters is damaged" {
  var example = starting.example()
  close(edit example, autumn)
  text = json.encode(example)
  (good, bad) = each(
    (`"through":{"year":2026,"number":4},`, ""),
    (`"through":{"year":2026,"number":4}`, `"through":{"year":2026,"number":3}`),
    (`"since":{"year":2000,"number":1}`, `"since":{"year":2001,"number":1}`),
    (`"since":{"year":2026,"number":3}`, `"since":{"year":2026,"number":4}`),
    (`"closed_on":"2027-01-08","next_id":18`, `"closed_on":"2027-01-08","next_id":19`),
    (`"line_ids":[5,6]`, `"line_ids":[5,8]`),
    (`"line_ids":[5,6]`, `"line_ids":[5,5]`),
    (`"amount":12000}`, `"amount":12001}`),
    (`"amount":12000}`, `"amount":-9223372036854775808}`),
    (`"high":53101`, `"high":9223372036854775807`),
  )

  expect read(text) == example
  expect text.contains(good) and read(text.replace(good, bad)) is none
}
