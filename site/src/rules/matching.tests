import ./fixtures { ann_and_bo, enter, school }
import ./random_edits { Draw, Edit, edited }
import ./sides { Side }

const titles: List<Text> = ["Camp deposit", "Camp balance", "Camp", "Braces 1/2", "Braces 2/2"]

pub data Payment { side: Side, title: Int where 0 <= it <= 4, day: Int where 1 <= it <= 3 }

type Figure = Int where 1 <= it <= 12

pub fn spotted(ledger: Ledger) -> List<Text> {
  suggestions(ledger).map(it => "{it.item.title}: {it.relation.name} of {it.other.title}")
}

// What's made of one more item, after Ann's $180 for "Mia's dentist" on October 10.
fn after_dentist(side: Side, date: Str, title: Str, cents: Int) -> Relation? {
  var ledger = ann_and_bo()
  enter(edit ledger, :left, "2026-10-10", "Mia's dentist", 18_000)
  enter(edit ledger, side, date, title, cents)
  suggestions(ledger).first()?.relation
}

// Each payment is `step` cents more than the one before.
pub fn with_payments(payments: [Payment], step: Int) -> Ledger {
  var ledger = ann_and_bo()
  for i, it in payments {
    enter(edit ledger, it.side, "2026-10-0{it.day}", titles[it.title], 1000 + i * step)
  }

  ledger
}

// What's made of two payments of Ann's, each given as its date and its title.
fn spotted_in(first: (Str, Str), second: (Str, Str)) -> List<Text> {
  var ledger = ann_and_bo()
  for (date, title) in [first, second] { enter(edit ledger, :left, date, title, 4000) }
  spotted(ledger)
}

fn offered(ledger: Ledger, id: Int) -> List<Text> {
  item = ledger.item(id) else panic("the item has gone")
  found = pairing_candidates(ledger, item)
  expect has_pairing_candidate(ledger, item) == not found.is_empty()
  found.map(it => it.title)
}

test "a bill on both lists is spotted, though it's named, dated or rounded differently" {
  expect after_dentist(:right, "2026-10-24", "Dentist bill", 18_000) == :same_bill
  expect after_dentist(:right, "2026-10-07", "Dr. Okafor", 18_000) == :same_bill
  expect after_dentist(:right, "2026-10-11", "dentist", 17_950) == :same_bill
}

test "a large bill may be rounded by up to 2%" {
  expect after_dentist(:right, "2026-10-11", "Dentist", 18_360) == :same_bill
  expect after_dentist(:right, "2026-10-11", "Dentist", 18_361) is none
}

test "one amount on one day is spotted on both lists, under any name or category" {
  var ledger = ann_and_bo()
  enter(edit ledger, :left, "2026-10-10", "Eye test", 18_000)
  enter(edit ledger, :right, "2026-10-10", "Nurse", 18_000, category: school)
  expect spotted(ledger) == ["Nurse: same_bill of Eye test"]
}

test "bills that only look a little alike are left alone" {
  expect after_dentist(:right, "2026-10-25", "Dentist bill", 18_000) is none
  expect after_dentist(:right, "2026-10-14", "Dr. Okafor", 18_000) is none
  expect after_dentist(:right, "2026-10-10", "Dentist", 9000) is none
}

test "a bill typed twice on one list is spotted, but a weekly one isn't" {
  expect after_dentist(:left, "2026-10-10", "Dentist", 18_000) == :same_bill
  expect after_dentist(:left, "2026-10-17", "Mia's dentist", 18_000) is none
}

test "installments are traced to the first payment, whoever made them" {
  var ledger = ann_and_bo()
  enter(edit ledger, :right, "2026-10-03", "Braces 2/3", 5000)
  enter(edit ledger, :left, "2026-10-01", "Mia braces 1/3", 5000)
  enter(edit ledger, :left, "2026-10-20", "Mia glasses", 7000)
  enter(edit ledger, :left, "2025-06-01", "Camp deposit", 900)
  enter(edit ledger, :left, "2026-06-01", "Camp deposit", 900)
  expect spotted(ledger) == ["Braces 2/3: installment of Mia braces 1/3"]
}

test "a payment isn't taken for an installment of a refund" {
  var ledger = ann_and_bo()
  enter(edit ledger, :left, "2026-10-01", "Camp deposit returned", -900)
  enter(edit ledger, :left, "2026-11-01", "Camp deposit", 900)
  expect spotted(ledger).is_empty()
}

test "weekly lessons with their dates in their titles aren't taken for installments" {
  (first, second) = each(
    ("Piano 10/7", "Piano 10/14"),
    ("Piano 7/10", "Piano 14/10"),
    ("Piano 07/10", "Piano 14/10"),
    ("Piano 10/7/26", "Piano 10/14/2026"),
    ("Piano 2026/10/07", "Piano 2026/10/14"),
    ("Piano payment 10/7", "Piano payment 14.10."),
  )

  expect spotted_in(("2026-10-07", first), ("2026-10-14", second)).is_empty()
}

test "figures that aren't the item's own date are still an installment's number" {
  (first, second) = each(
    ("Braces 1/3", "Braces 2/3"),
    ("Braces 10/21", "Braces 11/21"),
    ("Braces 10/20 1/3", "Braces 2/3 20/11"),
  )

  expect spotted_in(("2026-10-20", first), ("2026-11-20", second))
    == ["{second}: installment of {first}"]
}

test "a title's figures name a part just when they count up and aren't its date" (
  a: Figure,
  b: Figure,
) {
  for month in 1..=12 {
    for number in 1..=12 {
      own = dates.day("2026-{month.zero_pad(2)}-{number.zero_pad(2)}")
      is_date = (a, b) == (month, number) or (b, a) == (month, number)
      expect Wording("Piano {a}/{b}", day: own).names_a_part == (a <= b and not is_date)
    }
  }
}

test "a refund goes to the likeliest earlier cost that's large enough, and then to the next" {
  var ledger = ann_and_bo()
  enter(edit ledger, :left, "2026-08-01", "Rain boots", 6000, category: school)
  boots = enter(edit ledger, :left, "2026-07-01", "Ski boots", 9000)
  enter(edit ledger, :left, "2026-09-01", "Ski boots laces", 500)
  enter(edit ledger, :left, "2026-12-01", "Ski boots again", 9000)
  refund = enter(edit ledger, :right, "2026-10-01", "Ski boots returned", -4000)
  expect spotted(ledger) == ["Ski boots returned: refund of Ski boots"]
  ledger.answer(:two_costs, boots, refund)
  expect spotted(ledger) == ["Ski boots returned: refund of Rain boots"]
  ledger.link(refund, boots)
  expect spotted(ledger).is_empty()
}

test "a refund that names no cost is matched to what's left of one" {
  var ledger = ann_and_bo()
  dentist = enter(edit ledger, :left, "2026-10-10", "Dentist", 18_000)
  first = enter(edit ledger, :left, "2026-10-20", "Discount", -3000)
  ledger.link(first, dentist)
  enter(edit ledger, :left, "2026-11-01", "Insurer", -15_000)
  expect spotted(ledger) == ["Insurer: refund of Dentist"]
}

test "a pair that has been answered, or taken apart, isn't suggested again" {
  var ledger = ann_and_bo()
  first = enter(edit ledger, :left, "2026-10-10", "Dentist", 18_000)
  second = enter(edit ledger, :right, "2026-10-10", "Dentist", 18_000)
  ledger.pair(first, second)
  expect spotted(ledger).is_empty()
  ledger.unlink(first)
  expect spotted(ledger).is_empty()
}

test "a second listing that's taken apart from an installment isn't suggested again" {
  var ledger = ann_and_bo()
  deposit = enter(edit ledger, :left, "2026-09-01", "Braces", 5000)
  first = enter(edit ledger, :left, "2026-10-10", "Dentist", 18_000)
  second = enter(edit ledger, :right, "2026-10-10", "Dentist", 18_000)
  ledger.link(first, deposit)
  ledger.pair(second, first)
  ledger.unlink(second)
  expect spotted(ledger).is_empty()
}

test "bills that aren't the same are asked about just as if their amounts had never matched" (
  payments: [Payment; 4],
  is_paired_first: Bool,
) {
  var ledger = with_payments(payments, 0)
  while suggestions(ledger).first_where(it => it.relation == :same_bill) is some(asked) {
    if is_paired_first {
      ledger.pair(asked.item.id, asked.other.id)
      ledger.unlink(asked.item.id)
    } else {
      ledger.answer(:two_bills, asked.item.id, asked.other.id)
    }
  }

  expect spotted(ledger) == spotted(with_payments(payments, 5000))
}

test "a suggestion is about two items that may count, and never links what's linked" (
  draws: [Draw; 6],
  edits: List<Edit>,
) {
  ledger = edited(draws.map(draw => Draw { ..draw, amount: 1000 }), edits)
  for found in suggestions(ledger) {
    expect found.item.is_live() and found.other.is_live()
    expect found.item.id != found.other.id
    expect found.relation == :same_bill
      or ledger.expense_of(found.item.id) != ledger.expense_of(found.other.id)
    expect (found.item.kind == found.other.kind) == (found.relation != :refund)
  }
}

test "listings to pair with are offered by equal amount, then nearest date, then order of entry" {
  var ledger = ann_and_bo()
  first = enter(edit ledger, :left, "2026-10-23", "3 days on", 9900)
  enter(edit ledger, :right, "2026-10-17", "3 days back", 100, category: school)
  enter(edit ledger, :left, "2025-01-01", "equal, long ago", 10_000, mark: :questioned)
  visit = enter(edit ledger, :left, "2026-10-20", "visit", 10_000)
  enter(edit ledger, :right, "2027-02-01", "equal, later", 10_000, mark: :agreed)
  same_day = enter(edit ledger, :right, "2026-10-20", "same day", 10_001)
  ledger.link(first, same_day)
  expect offered(ledger, visit)
    == ["equal, later", "equal, long ago", "same day", "3 days on", "3 days back"]
}

test "a withdrawn item or a second listing is never offered, and is offered nothing" {
  var ledger = ann_and_bo()
  visit = enter(edit ledger, :left, "2026-10-20", "visit", 10_000)
  withdrawn = enter(edit ledger, :right, "2026-10-20", "withdrawn", 10_000, mark: :withdrawn)
  second = enter(edit ledger, :right, "2026-10-20", "second", 10_000)
  refund = enter(edit ledger, :right, "2026-10-20", "refund", -10_000)
  expect offered(ledger, visit) == ["second"]
  ledger.pair(second, visit)
  for id in [visit, withdrawn, second, refund] { expect offered(ledger, id).is_empty() }

  enter(edit ledger, :left, "2026-12-20", "other refund", -500)
  expect offered(ledger, refund) == ["other refund"]
}
