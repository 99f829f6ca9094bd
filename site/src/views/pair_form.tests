import clock { FakeClock }
import test_tabs { BrowserTab, css, open_tab }
import ../rules/agreement { Category }
import ../rules/expenses { Mark }
import ../rules/fixtures { amend, enter, health, link_and_agree, school }
import ../rules/ledger { Ledger }
import ../visits {
  activities, agreed, choose, close_quarter, equal_shares, january_8, open_range, open_saved,
  other_costs, paste_list, row_text, text_of,
}

with test_tabs
with Clock = FakeClock { ms: january_8 }

const visit = "Noah ER visit"
const bill = "Noah ER bill"
const same_bill = "It's the same bill as…"
const save = "Count it once"

fn er_bills(anns: Mark = :agreed, bos: Mark = :agreed, bos_cents: Int = 124_050) -> Ledger {
  var ledger = equal_shares()
  enter(edit ledger, :left, "2026-10-20", visit, 124_050, mark: anns)
  enter(edit ledger, :right, "2026-11-25", bill, bos_cents, mark: bos)
  ledger
}

fn pick(tab: BrowserTab, title: Str) { tab.click(css(".offered label", showing: title)) }

fn count(tab: BrowserTab, title: Str) { tab.click(css(".counting label", showing: title)) }

// Fills in the form from the menu of `own`, and doesn't save it.
fn fill_in(tab: BrowserTab, counted: Str, own: Str = visit, other: Str = bill) {
  choose(tab, own, same_bill)
  pick(tab, other)
  count(tab, counted)
}

fn pair_up(tab: BrowserTab, second: Str, counted: Str) {
  fill_in(tab, counted, own: second, other: counted)
  tab.click(save)
}

fn offers_pairing(tab: BrowserTab, title: Str) -> Bool {
  tab.click("More: {title}")
  is_offered = tab.is_visible(same_bill)
  expect tab.is_visible("Delete")
  tab.press("escape")
  is_offered
}

fn with_others() -> Ledger {
  var ledger = er_bills()
  enter(edit ledger, :left, "2026-10-22", "Copay", 3500, mark: :agreed)
  camp = enter(edit ledger, :right, "2026-08-03", "Camp", 40_000, mark: :agreed)
  enter(edit ledger, :right, "2026-10-21", "Shoes", 6000, mark: :withdrawn)
  refund = enter(edit ledger, :right, "2026-10-20", "Money back", -5000)
  link_and_agree(edit ledger, refund, camp)
  ledger
}

// Bo bears 80% of the $1,900 that it comes to, and passes on any refund that he was sent.
fn open_surgery() -> BrowserTab {
  var ledger = equal_shares()
  amend(edit ledger, terms => terms.left_share = 2000)
  surgery = enter(edit ledger, :left, "2026-10-05", "Noah surgery", 200_000, mark: :agreed)
  refund = enter(edit ledger, :left, "2026-11-02", "Surgery refund", -10_000)
  link_and_agree(edit ledger, refund, surgery)
  open_saved(ledger)
}

test "a bill that's paired by hand counts once, for the parent who's chosen, from either menu" {
  set_time_limit(120s)
  (own, other) = each((visit, bill), (bill, visit))
  (counted, second, debt) =
    each((visit, bill, "Bo owes Ann $620.25"), (bill, visit, "Ann owes Bo $620.25"))
  tab = open_saved(er_bills())
  expect agreed(tab) == "Nothing is owed" and tab.count(css(".suggestion")) == 0

  choose(tab, own, same_bill)
  expect tab.is_disabled(save) and tab.count(css("dialog input:checked")) == 0
  pick(tab, other)
  expect tab.is_disabled(save) and tab.count(css("dialog input:checked")) == 1
  count(tab, counted)
  expect text_of(tab, ".outcome") == "“{counted}” stays agreed."
  tab.click(save)

  expect agreed(tab) == debt and row_text(tab, second, ".about") == "Listed twice, and counted once"
  expect not offers_pairing(tab, second) and not offers_pairing(tab, counted)
  tab.click("Swap sides")
  tab.reload()
  expect agreed(tab) == debt and row_text(tab, second, ".about") == "Listed twice, and counted once"
}

test "the form offers the other items of the same kind that may count, likeliest first" {
  tab = open_saved(with_others())
  expect offers_pairing(tab, "Copay")
  expect not offers_pairing(tab, "Shoes") and not offers_pairing(tab, "Money back")
  choose(tab, visit, same_bill)
  expect tab.texts(css(".offered label")) == [
    "Noah ER bill Bo · Nov 25, 2026 $1,240.50",
    "Copay Ann · Oct 22, 2026 $35.00",
    "Camp Bo · Aug 3, 2026 $400.00",
  ]
}

test "picking another listing clears the choice of which counts, and cancelling changes nothing" {
  tab = open_saved(with_others())
  before = tab.stored(:unsent, "ledger")
  fill_in(tab, visit)
  pick(tab, "Copay")
  expect tab.is_disabled(save) and tab.count(css(".counting input:checked")) == 0
  count(tab, "Copay")
  if each(true, false) { tab.click("Cancel") } else { tab.press("escape") }
  expect tab.stored(:unsent, "ledger") == before and tab.is_disabled("Undo")

  choose(tab, visit, same_bill)
  expect tab.is_disabled(save) and tab.count(css("dialog input:checked")) == 0
}

test "an agreed bill isn't agreed twice, and one undo takes back all that saving did" {
  tab = open_saved(er_bills(bos: :unreviewed))
  before = tab.stored(:unsent, "ledger")
  expect agreed(tab) == "Bo owes Ann $620.25"
  fill_in(tab, bill)
  expect text_of(tab, ".outcome")
    == "“{bill}” will be agreed, since the other listing was agreed for the same amount."
  tab.click(save)
  expect agreed(tab) == "Ann owes Bo $620.25" and open_range(tab) == "Nothing to discuss"

  tab.click("Undo")
  expect agreed(tab) == "Bo owes Ann $620.25" and tab.is_visible("Agree: {bill}")
  expect tab.stored(:unsent, "ledger") == before and tab.is_disabled("Undo")
}

test "the counted listing stays open if amounts differ, neither was agreed, or it's questioned" {
  (ledger, state, most) = each(
    (er_bills(bos: :unreviewed, bos_cents: 120_000), "unreviewed", "$600.00"),
    (er_bills(anns: :unreviewed, bos: :unreviewed), "unreviewed", "$620.25"),
    (er_bills(bos: :questioned), "questioned", "$620.25"),
  )

  tab = open_saved(ledger)
  fill_in(tab, bill)
  expect text_of(tab, ".outcome") == "“{bill}” stays {state}, and out of the agreed amount."
  tab.click(save)
  expect agreed(tab) == "Nothing is owed"
  expect open_range(tab) == "Ann owes Bo between $0.00 and {most}"
  expect tab.is_visible("Questioned: {bill}") == (state == "questioned")
}

test "the form says if the pair will put an agreed listing under other terms" {
  var ledger = er_bills()
  deposit = enter(edit ledger, :left, "2025-12-01", "Deposit", 10_000, mark: :agreed)
  link_and_agree(edit ledger, ledger.items()[0].id, deposit)
  tab = open_saved(ledger)
  fill_in(tab, bill)
  expect text_of(tab, ".outcome")
    == "“{bill}” will have to be agreed again, since the pair puts it under other terms."
  tab.click(save)
  expect agreed(tab) == "Bo owes Ann $50.00" and tab.is_visible("Agree: {bill}")
}

test "two bills that were both counted can still be paired by hand" {
  var ledger = equal_shares()
  enter(edit ledger, :left, "2026-10-20", visit, 124_050, mark: :agreed)
  enter(edit ledger, :right, "2026-10-21", bill, 124_050, mark: :agreed)
  tab = open_saved(ledger)
  tab.click("Count both")
  fill_in(tab, visit)
  tab.click(save)
  expect agreed(tab) == "Bo owes Ann $620.25"
}

test "a second listing that was paired by hand is asked about when its list is pasted again" {
  set_time_limit(120s)
  tab = open_saved(equal_shares())
  bos_list = "Nov 25, {bill}, 1240.50\nDec 1, Shoes, 60"
  paste_list(tab, "Ann", "Oct 20, {visit}, 1240.50")
  paste_list(tab, "Bo", bos_list)
  pair_up(tab, bill, visit)
  tab.click("Agree 2 unflagged items")
  expect agreed(tab) == "Bo owes Ann $590.25"

  paste_list(tab, "Bo", bos_list)
  expect tab.count(css(".suggestion")) == 2
  expect tab.texts(css(".item-row:has(.badge) .headline"))
    == ["{visit} $1,240.50", "{bill} $1,240.50", "Shoes $60.00", "Shoes $60.00"]
  tab.click("Count Ann's")
  tab.click("Yes, count it once")
  expect agreed(tab) == "Bo owes Ann $590.25" and open_range(tab) == "Nothing to discuss"
}

test "a cost stays agreed and in its category when its refund is paired by hand" {
  tab = open_surgery()
  paste_list(tab, "Bo", "Dec 10, Insurer check, -100")
  pair_up(tab, "Surgery refund", "Insurer check")
  expect row_text(tab, "Noah surgery", ".about") == "Health"
  expect tab.is_visible("Agreed: Noah surgery")
  expect agreed(tab) == "Bo owes Ann $1,620.00" and open_range(tab) == "Nothing to discuss"
}

test "a cost stays agreed and in its category when its refund is paired from the page's question" {
  tab = open_surgery()
  paste_list(tab, "Bo", "Nov 3, Surgery refund check, -100")
  tab.click("Count Bo's")
  expect agreed(tab) == "Bo owes Ann $1,600.00"
  tab.click("Agree: Surgery refund check")
  expect agreed(tab) == "Bo owes Ann $1,620.00"
}

test "a cost keeps its consent flag when its refund is paired with one that has no cost" {
  var ledger = equal_shares()
  amend(edit ledger, terms => terms.left_share = 8000)
  ledger.save_category(Category { id: activities, name: "Activities", consent_over: 25_000 })
  camp =
    enter(edit ledger, :left, "2026-10-01", "Camp", 40_000, mark: :agreed, category: activities)
  refund = enter(edit ledger, :left, "2026-10-20", "Money back", -10_000)
  link_and_agree(edit ledger, refund, camp)
  enter(edit ledger, :right, "2026-12-20", "Cheque", -10_000, mark: :agreed, category: health)

  tab = open_saved(ledger)
  pair_up(tab, "Money back", "Cheque")
  expect row_text(tab, "Camp", ".about") == "Activities" and tab.is_visible("Agreed: Camp")
  expect row_text(tab, "Camp", ".badge") == "No prior consent noted"
  expect agreed(tab) == "Bo owes Ann $200.00"
  tab.click("Agree: Cheque")
  expect agreed(tab) == "Bo owes Ann $250.00"
}

test "of two costs that start on one date, a pair has the category of the one entered first" {
  set_time_limit(120s)
  is_camp_first = each(true, false)
  (second, counted) = each(("Camp bus", "Coach"), ("Coach", "Camp bus"))
  var ledger = equal_shares()
  for is_camp in [is_camp_first, not is_camp_first] {
    if is_camp {
      camp = enter(edit ledger, :left, "2026-10-05", "Camp", 30_000, category: activities)
      bus = enter(edit ledger, :left, "2026-10-20", "Camp bus", 5000)
      ledger.link(bus, camp)
    } else {
      week = enter(edit ledger, :right, "2026-10-05", "Field week", 50_000, category: school)
      coach = enter(edit ledger, :right, "2026-11-25", "Coach", 5000)
      ledger.link(coach, week)
    }
  }

  tab = open_saved(ledger)
  pair_up(tab, second, counted)
  (first, category) = if is_camp_first { ("Camp", "Activities") } else { ("Field week", "School") }
  expect row_text(tab, first, ".about") == category
  expect row_text(tab, counted, ".about") == "{category} · Installment of “{first}”"
}

test "pairing the refunds of two costs makes the later cost an installment of the earlier" {
  var ledger = equal_shares()
  amend(edit ledger, terms => terms.left_share = 2000)
  surgery = enter(edit ledger, :left, "2026-10-05", "Noah surgery", 200_000, mark: :agreed)
  refund = enter(edit ledger, :left, "2026-11-02", "Surgery refund", -10_000)
  link_and_agree(edit ledger, refund, surgery)
  camp =
    enter(edit ledger, :right, "2026-10-20", "Camp", 20_000, mark: :agreed, category: activities)
  check = enter(edit ledger, :right, "2026-12-10", "Check", -10_000)
  link_and_agree(edit ledger, check, camp)

  tab = open_saved(ledger)
  expect agreed(tab) == "Bo owes Ann $1,470.00"
  pair_up(tab, "Check", "Surgery refund")
  expect row_text(tab, "Camp", ".about") == "Health · Installment of “Noah surgery”"
  expect tab.is_visible("Agree: Camp") and agreed(tab) == "Bo owes Ann $1,520.00"
}

test "a pair that was made by hand comes apart, and the refund goes back with its bill" {
  var ledger = er_bills()
  refund = enter(edit ledger, :right, "2026-12-10", "Insurer", -20_000)
  link_and_agree(edit ledger, refund, ledger.items()[1].id)
  tab = open_saved(ledger)
  expect agreed(tab) == "Bo owes Ann $100.00"
  fill_in(tab, visit)
  tab.click(save)
  expect agreed(tab) == "Bo owes Ann $720.25"

  choose(tab, bill, "It isn't the same bill")
  expect row_text(tab, "Insurer", ".about") == "Health · Refund of “{bill}”"
  tab.click("Agree: {bill}")
  expect agreed(tab) == "Bo owes Ann $100.00"
}

test "a pair in a closed quarter leaves its statement alone, and is a change on the next" {
  tab = open_saved(er_bills())
  close_quarter(tab)
  kept = text_of(tab, ".statement")
  tab.click("Lists")
  fill_in(tab, visit)
  tab.click(save)
  tab.click("Statement")
  expect agreed(tab) == "Nothing is owed" and text_of(tab, ".statement") == kept

  tab.click("Next quarter")
  expect tab.texts(css(".working div")) == [
    "Brought forward, as closed $0.00",
    "Noah ER bill Nov 25, 2026 · no longer agreed $620.25",
    "Bo owes Ann $620.25",
  ]
}

test "pairing an installment leaves a closed quarter alone, and each gets its category back" {
  set_time_limit(120s)
  var ledger = equal_shares()
  amend(edit ledger, terms => terms.left_share = 2000)
  first = enter(edit ledger, :left, "2026-08-20", "Braces 1/3", 100_000, mark: :agreed)
  second = enter(edit ledger, :left, "2026-10-20", "Braces 2/3", 100_000)
  link_and_agree(edit ledger, second, first)
  enter(edit ledger, :right, "2026-11-25", "Orthodontist", 100_000, category: other_costs)
  tab = open_saved(ledger)
  tab.click("Previous quarter")
  close_quarter(tab)
  tab.click("Next quarter")
  tab.click("Lists")

  pair_up(tab, "Braces 2/3", "Orthodontist")
  tab.click("Statement")
  expect agreed(tab) == "Bo owes Ann $600.00" and tab.count(css(".change")) == 0

  tab.reload()
  choose(tab, "Braces 2/3", "It isn't the same bill")
  expect row_text(tab, "Braces 1/3", ".about") == "Listed in Jul–Sep 2026 · Agreed"
  expect row_text(tab, "Braces 2/3", ".about") == "Health · Installment of “Braces 1/3”"
  expect row_text(tab, "Orthodontist", ".about") == "Other"
  for title in ["Braces 2/3", "Orthodontist"] { tab.click("Agree: {title}") }
  expect agreed(tab) == "Bo owes Ann $1,100.00"
}

test "the form isn't saved if another tab has changed either listing, and says so" {
  set_time_limit(120s)
  (changed, choice) = (each(visit, bill, "Copay"), each("Withdraw", "Delete", "Agreed"))
  first = open_saved(with_others())
  second = open_tab("/")
  fill_in(first, bill)
  if choice == "Agreed" {
    second.click("Agreed: {changed}")
  } else {
    choose(second, changed, choice)
  }

  before = text_of(second, ".lists")
  if not first.is_disabled(save) { first.click(save) }

  if changed == "Copay" {
    expect row_text(second, visit, ".about") == "Listed twice, and counted once"
  } else {
    expect text_of(second, ".lists") == before
      and first.has_text(css("dialog .alert"), "another tab")
  }
}

test "the form fits a phone, with many items and a long title" {
  set_time_limit(120s)
  var ledger = er_bills(bos: :unreviewed)
  for i in 1..=20 {
    enter(edit ledger, :left, "2026-08-03", "Ski-weekend-".repeat(10), 100 * i)
  }

  tab = open_saved(ledger)
  tab.resize(360, 740)
  fill_in(tab, bill)
  for part in ["html", "dialog", ".offered"] { expect not tab.overflows_horizontally(css(part)) }
  expect tab.bounding_box(css(".counting label", showing: bill)).height >= 44
  button = tab.bounding_box(save)
  expect button.y + button.height <= 740
}
