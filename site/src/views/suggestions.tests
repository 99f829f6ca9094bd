import test_tabs { BrowserTab, css }
import ../rules/agreement { Category }
import ../rules/fixtures { amend, ann_and_bo, enter, link_and_agree, school }
import ../visits {
  add_item, agreed, choose, edit_field, equal_shares, open_example, open_fresh, open_range,
  open_saved, paste_list, row_text, text_of,
}

with test_tabs

const twice = "May be listed twice"
const one_bill = "Is this one bill, listed twice?"

// Each is under the threshold for consent, and together they're over it.
fn open_deposit_and_balance() -> BrowserTab {
  var ledger = ann_and_bo()
  activities = ledger.save_category(Category { id: 0, name: "Activities", consent_over: 25_000 })
  enter(edit ledger, :left, "2026-10-06", "Camp deposit", 20_000, category: activities)
  enter(edit ledger, :right, "2026-10-08", "Camp balance", 20_000, category: activities)
  open_saved(ledger)
}

// Bo's listing of a title that both parents have.
fn edit_bos(tab: BrowserTab, title: Str) {
  tab.click(css(".right [aria-label=\"More: {title}\"]"))
  tab.click("Edit")
}

test "a bill that's on both lists is counted once, for the parent who's chosen" {
  tab = open_example()
  expect text_of(tab, ".same_bill small") == "Alex · Oct 6, 2026 | Sam · Oct 8, 2026"
  tab.click("Count Sam's")
  expect row_text(tab, "Leo's dentist checkup", ".about") == "Listed twice, and counted once"
  expect open_range(tab) == "From Alex owing $21.43 to Sam owing $457.01"
  choose(tab, "Leo's dentist checkup", "It isn't the same bill")
  expect open_range(tab) == "From Alex owing $21.43 to Sam owing $531.01"
}

test "a bill that's typed twice on one list is counted once" {
  tab = open_fresh()
  tab.click("Swap sides")
  for _ in 0..2 { add_item(tab, "Ann", "Shoes", "50", "2026-11-02") }
  expect open_range(tab) == "Bo owes Ann between $0.00 and $50.00"
  tab.click("Yes, count it once")
  expect open_range(tab) == "Bo owes Ann between $0.00 and $25.00"
}

// The camp cost $400, of which $100 came back. Ann paid, so Bo owes half of $300.
test "a refund that both parents listed is still asked about once its cost is paired" {
  tab = open_fresh()
  for parent in ["Ann", "Bo"] {
    add_item(tab, parent, "Camp, {parent}", "400", "2026-10-01")
    tab.click("Add to {parent}'s list")
    tab.type("What it was for", "Camp refund")
    tab.type("Amount", "100")
    tab.type("Date", "2026-11-01")
    tab.type("Kind", "A refund")
    tab.type("Refund of", "Camp, {parent}, $400.00, Oct 1, 2026")
    tab.click("Save")
  }

  tab.click(css(".suggestion:first-child button", text: "Count Ann's"))
  expect text_of(tab, ".same_bill .amount") == "−$100.00 | −$100.00"
  tab.click("Count Ann's")
  tab.click("Agree 2 unflagged items")
  expect agreed(tab) == "Bo owes Ann $150.00"
}

test "the statement doesn't say that a bill is counted once if its other listing is withdrawn" {
  tab = open_example()
  tab.click("Count Alex's")
  choose(tab, "Leo's dentist checkup", "Withdraw")
  tab.click("Statement")
  expect tab.texts(css(".part-left_out .remarks"))[..2]
    == ["Withdrawn", "Listed twice, and the other listing is withdrawn"]
}

test "a bill is said to be counted once just when it's in the agreed amount or the range" {
  set_time_limit(120s)
  tab = open_fresh()
  paste_list(
    tab,
    "Ann",
    "2026-09-29, Shoes a, 50\n2026-09-30, Shoes b, 50\n2026-10-01, Shoes c, 50",
  )

  // Shoes c becomes a second listing of b, and b becomes one of a.
  tab.click(css(".suggestion:last-child button", text: "Yes, count it once"))
  tab.click("Yes, count it once")
  tab.click("Previous quarter")
  choice = each("Agree", "Question", "Withdraw", "Put back")
  if choice is "Withdraw" | "Put back" { choose(tab, "Shoes a", "Withdraw") }
  if choice == "Put back" { choose(tab, "Shoes a", "Put back") }
  if choice is "Agree" | "Question" { tab.click("{choice}: Shoes a") }
  if choice == "Question" { tab.click("Mark as questioned") }

  is_counted = "{agreed(tab)} {open_range(tab)}".contains("$25.00")
  expect is_counted == (choice != "Withdraw")
  for step in ["Lists", "Statement", "Next quarter", "Lists"] {
    tab.click(step)
    expect tab.has_text(css("main"), "Listed twice")
    expect tab.has_text(css("main"), "counted once") == is_counted
  }
}

test "two bills that only look alike both count, and aren't asked about again" {
  tab = open_example()
  tab.click("Count both")
  tab.reload()
  expect tab.count(css(".suggestion")) == 2 and tab.is_visible("Agree 3 unflagged items")
}

test "two bills that both count are still asked about as parts of one cost" {
  tab = open_deposit_and_balance()
  if each(true, false) {
    tab.click("Count both")
  } else {
    tab.click("Count Ann's")
    choose(tab, "Camp balance", "It isn't the same bill")
  }

  tab.reload()
  expect text_of(tab, ".suggestion h2") == "Are these parts of one cost?"
  is_one_cost = each(true, false)
  tab.click(if is_one_cost { "Yes, link the installment" } else { "No" })
  expect tab.texts(css(".badge"))
    == List.filled(if is_one_cost { 2 } else { 0 }, "No prior consent noted".text())
  expect tab.count(css(".suggestion")) == 0
}

test "a linked installment has the consent that was given for its cost" {
  tab = open_example()
  tab.click("Yes, link the installment")
  expect row_text(tab, "Mia's braces 3/3", ".about") == "Health · Installment of “Mia's braces 1/3”"
  tab.click("Agree: Mia's braces 3/3")
  expect agreed(tab) == "Sam owes Alex $397.01"
}

// Childcare has been 60/40 since October, but the club was paid for in September.
test "a linked refund is split by the shares that its cost had" {
  tab = open_example()
  refund = "After-school club, week closed"
  expect tab.is_disabled("Agree: {refund}")
  tab.click("Yes, link the refund")
  expect tab.is_visible("With 6 items still open") and tab.count(css(".caveat")) == 0
  tab.click("Agree: {refund}")
  expect row_text(tab, refund, ".shares p") == "Alex 50% −$40.00 | Sam 50% −$40.00"
  expect agreed(tab) == "Sam owes Alex $257.01"
}

test "a listing that isn't the same bill after all goes back to its own category" {
  tab = open_example()
  choose(tab, "Dentist, Leo", "Edit")
  tab.type("Category", "School")
  tab.click("Save")
  tab.click("Count Alex's")
  tab.reload()
  choose(tab, "Dentist, Leo", "It isn't the same bill")
  expect row_text(tab, "Dentist, Leo", ".about") == "School"
  expect row_text(tab, "Dentist, Leo", ".shares p") == "Alex 50% $92.50 | Sam 50% $92.50"
  expect row_text(tab, "Dentist, Leo", ".badge") == "No prior consent noted"
}

test "each bill has its own consent again once a pair is taken apart" {
  (ski_has_consent, camp_has_consent) = (each(false, true), each(true, false))
  var ledger = ann_and_bo()
  activities = ledger.save_category(Category { id: 0, name: "Activities", consent_over: 25_000 })
  ski = enter(edit ledger, :left, "2026-11-21", "Ski weekend", 38_000, category: activities)
  camp = enter(edit ledger, :right, "2026-11-22", "Soccer camp", 38_000, category: activities)
  ledger.set_consent(ski, ski_has_consent)
  ledger.set_consent(camp, camp_has_consent)

  tab = open_saved(ledger)
  tab.click("Count Ann's")
  tab.reload()
  choose(tab, "Soccer camp", "It isn't the same bill")
  flag = "No prior consent noted"
  expect row_text(tab, "Ski weekend", ".badge") == if ski_has_consent { "" } else { flag }
  expect row_text(tab, "Soccer camp", ".badge") == if camp_has_consent { "" } else { flag }
}

// Bo owes 20% of the glasses, and Ann owes half of the $100 that the trip came to.
test "a refund goes back to its own bill when a pair is taken apart" {
  var ledger = ann_and_bo()
  amend(edit ledger, health => health.left_share = 8000)
  enter(edit ledger, :left, "2026-10-05", "Glasses", 20_000, mark: :agreed)
  trip =
    enter(edit ledger, :right, "2026-10-05", "Class trip", 20_000, mark: :agreed, category: school)
  refund = enter(edit ledger, :right, "2026-11-10", "Trip refund", -10_000)
  link_and_agree(edit ledger, refund, trip)

  tab = open_saved(ledger)
  expect agreed(tab) == "Ann owes Bo $10.00"
  tab.click("Count Ann's")
  choose(tab, "Class trip", "It isn't the same bill")
  tab.click("Agree 2 unflagged items")
  expect row_text(tab, "Trip refund", ".about") == "School · Refund of “Class trip”"
  expect agreed(tab) == "Ann owes Bo $10.00"
}

test "a questioned bill isn't agreed with the rest after it's been paired and taken apart" {
  tab = open_example()
  tab.click("Question: Dentist, Leo")
  tab.click("A receipt would help.")
  tab.click("Mark as questioned")
  tab.click("Count Alex's")
  tab.reload()
  choose(tab, "Dentist, Leo", "It isn't the same bill")
  tab.click("Agree 2 unflagged items")
  expect tab.is_visible("Questioned: Dentist, Leo")
  expect row_text(tab, "Dentist, Leo", ".question") == "“A receipt would help.”"
  expect agreed(tab) == "Sam owes Alex $163.57"
}

test "every line of a list that's pasted twice is asked about, however short its title" {
  tab = open_fresh()
  for _ in 0..2 {
    paste_list(tab, "Ann", "2026-10-03, Bus, 60\n2026-10-09, GP, 45\n2026-10-20, Fees, 90")
  }

  expect tab.count(css(".same_bill")) == 3
}

test "two entries that a correction makes identical are asked about, even after a No" {
  tab = open_fresh()
  paste_list(tab, "Ann", "Oct 5, Camp deposit, 150")
  paste_list(tab, "Bo", "Oct 5, Camp deposit, 510")
  tab.click("No")
  edit_bos(tab, "Camp deposit")
  tab.type("Amount", "150")
  tab.click("Save")
  expect text_of(tab, ".badge") == "{twice} | {twice}"
    and text_of(tab, ".suggestion h2") == one_bill

  if each(true, false) {
    tab.click("Count Ann's")
    tab.click("Agree: Camp deposit")
    expect agreed(tab) == "Bo owes Ann $75.00"
  } else {
    tab.click("Count both")
    expect tab.count(css(".suggestion")) == 0
    tab.reload()
    expect tab.count(css(".suggestion")) == 0 and tab.count(css(".badge")) == 0
  }
}

test "a second listing that its form moves to another cost is asked about again" {
  tab = open_fresh()
  paste_list(tab, "Ann", "Oct 5, Braces 1/3, 1000\nNov 5, Braces 2/3, 1000")
  paste_list(tab, "Bo", "Nov 5, Braces 2/3, 1000")
  tab.click("Count Ann's")
  edit_bos(tab, "Braces 2/3")
  tab.type("Installment of", "Braces 1/3, $1,000.00, Oct 5, 2026")
  tab.click("Save")
  tab.click("Yes, link the installment")
  expect text_of(tab, ".suggestion h2") == one_bill
}

test "taking a wrong link or a wrong pair apart leaves the question about an identical entry" {
  var ledger = equal_shares()
  first = enter(edit ledger, :left, "2026-10-05", "Camp, first week", 30_000)
  anns = enter(edit ledger, :left, "2026-10-12", "Camp", 30_000)
  bos = enter(edit ledger, :right, "2026-10-12", "Camp", 30_000)
  ledger.link(anns, first)
  is_paired = each(true, false)
  if is_paired { ledger.pair_by_hand(bos, first) } else { ledger.link(bos, first) }

  tab = open_saved(ledger)
  tab.click(css(".right [aria-label=\"More: Camp\"]"))
  tab.click(if is_paired { "It isn't the same bill" } else { "Unlink from its cost" })
  expect text_of(tab, ".same_bill small") == "Ann · Oct 12, 2026 | Bo · Oct 12, 2026"
}

test "unlinking ends a guess that two items are one bill, but not a question about identical ones" {
  (line, title, is_identical) = each(
    ("Oct 6, Piano lesson, 40", "Piano lesson", false),
    ("Oct 5, ZOE PIANO, 40", "ZOE PIANO", true),
  )

  tab = open_fresh()
  paste_list(tab, "Ann", "Oct 5, Zoë piano, 40")
  paste_list(tab, "Bo", line)
  expect text_of(tab, ".suggestion h2") == one_bill
  edit_field(tab, title, "Installment of", "Zoë piano, $40.00, Oct 5, 2026")
  choose(tab, title, "Unlink from its cost")
  tab.reload()
  expect text_of(tab, ".suggestion h2") == if is_identical { one_bill } else { "" }
  expect text_of(tab, ".badge") == if is_identical { "{twice} | {twice}" } else { "" }
}
