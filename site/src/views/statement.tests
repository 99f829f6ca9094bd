import json
import test_tabs { css, open_tab }
import ../rules/agreement { Cap, CapChange, ShareChange }
import ../rules/dates { day }
import ../rules/expenses { Mark }
import ../rules/fixtures { amend, ann_and_bo, enter, link_and_agree }
import ../rules/starting
import ../visits {
  add_item, agreed, choose, open_example, open_fresh, open_range, open_saved, paste_list, row_text,
  text_of,
}

with test_tabs

test "the working, the caps and the tables are as worked out by hand" {
  tab = open_example()
  tab.click("Count Alex's")
  tab.click("Yes, link the refund")
  tab.click("Agree: After-school club, week closed")
  tab.click("Agree anyway: Ski weekend")
  tab.click("Statement")
  expect tab.texts(css(".working div")) == [
    "Sam's share of what Alex paid $490.00",
    "Adjustment for Sam's yearly caps −$130.00",
    "Alex's share of what Sam paid −$82.99",
    "Alex's share of refunds to Sam $40.00",
    "Sam owes Alex $317.01",
  ]
  expect tab.texts(css(".cap"))
    == ["Activities, Alex $0.00 of $400.00", "Activities, Sam $400.00 of $400.00, and $130.00 over"]
  expect text_of(tab, ".part-agreed th")
    == "Item | Date | Listed by | Amount | Alex's share | Sam's share"
  expect text_of(tab, ".part-agreed td:nth-child(5)")
    == "$22.99 | $270.00 | $120.00 | $60.00 | $190.00 | −$40.00"
  expect text_of(tab, ".part-agreed td:nth-child(6)")
    == "$23.00 | $180.00 | $120.00 | $60.00 | $190.00 | −$40.00"
  expect text_of(tab, ".part-open b") == "Leo's dentist checkup | Mia's glasses | Mia's braces 3/3"
  expect text_of(tab, ".part-left_out b") == "Dentist, Leo"
}

test "a cap's gauge is filled as far as it's used" {
  tab = open_example()
  tab.click("Statement")
  expect tab.attribute(css(".cap.second-parent .gauge div"), "style") == "width: 85%;"
}

test "the statement is word for word the same after a swap" {
  tab = open_example()
  tab.click("Statement")
  before = text_of(tab, ".statement")
  tab.click("Lists")
  tab.click("Swap sides")
  tab.click("Statement")
  expect before.contains("$217.01") and text_of(tab, ".statement") == before
}

test "the copied text is the same after a swap, even if nothing is owed" {
  tab = open_example()
  if each(true, false) { tab.click("Previous quarter") }
  tab.click("Statement")
  tab.click("Copy as text")
  before = tab.copied()
  tab.click("Lists")
  tab.click("Swap sides")
  tab.click("Statement")
  tab.click("Copy as text")
  expect tab.copied() == before
}

test "the next quarter brings forward the debt and the open items" {
  tab = open_example()
  tab.click("Next quarter")
  expect tab.is_visible("Go to Oct–Dec 2026")
  tab.click("Statement")
  expect text_of(tab, ".working div")
    == "Brought forward from earlier quarters Sam owed Alex $217.01 | Sam owes Alex $217.01"
  expect tab.count(css(".part-agreed")) == 0 and tab.count(css(".part-open b")) == 5
}

test "an empty statement has no tables" {
  tab = open_fresh()
  tab.click("Statement")
  expect text_of(tab, ".working div") == "Nothing is owed $0.00" and tab.count(css("table")) == 0
}

test "the statement can be copied as text" {
  tab = open_example()
  tab.click("Statement")
  tab.click("Copy as text")
  expect tab.copied() == """
    Children's costs, Oct–Dec 2026
    Between Alex and Sam

    Agreed: Sam owes Alex $217.01
    - Sam's share of what Alex paid: $300.00
    - Alex's share of what Sam paid: −$82.99

    Once the open items are decided: From Alex owing $21.43 to Sam owing $531.01

    3 questions are unanswered, and 1 refund isn't linked to a cost.

    Agreed this quarter
    - Oct 12, 2026, School photos: $45.99 on Sam's list (Alex $22.99, Sam $23.00)
    - Oct 20, 2026, Mia's braces 2/3: $450.00 on Alex's list (Alex $270.00, Sam $180.00)
    - Nov 3, 2026, Piano lessons: $240.00 on Alex's list (Alex $120.00, Sam $120.00)
    - Nov 14, 2026, Class trip to the coast: $120.00 on Sam's list (Alex $60.00, Sam $60.00)

    Still to discuss
    - Oct 6, 2026, Leo's dentist checkup: $185.00 on Alex's list (Alex $111.00, Sam $74.00). Not reviewed yet · May be listed twice
    - Oct 8, 2026, Dentist, Leo: $185.00 on Sam's list (Alex $111.00, Sam $74.00). Not reviewed yet · May be listed twice
    - Nov 21, 2026, Ski weekend: $380.00 on Alex's list (Alex $190.00, Sam $190.00). Questioned · “This wasn't discussed beforehand.” · No prior consent noted
    - Dec 9, 2026, Mia's glasses: $212.40 on Sam's list (Alex $127.44, Sam $84.96). Not reviewed yet
    - Dec 18, 2026, Mia's braces 3/3: $450.00 on Alex's list (Alex $270.00, Sam $180.00). Not reviewed yet · May be an installment · No prior consent noted

    Not counted
    - Dec 2, 2026, After-school club, week closed: −$80.00 on Sam's list. Not reviewed yet · Not counted until it's linked to a cost

    """
}

test "a long statement has every row" {
  tab = open_fresh()
  paste_list(tab, "Ann", List.filled_by(120, i => "2026-10-01, Lunch, {2 * (i + 1)}").join("\n"))
  tab.click("Agree 120 unflagged items")
  tab.click("Statement")
  expect tab.count(css(".part-agreed b")) == 120
  expect text_of(tab, ".working .total") == "Bo owes Ann $7,260.00"
}

test "a printout fits the paper, and has no buttons" {
  set_time_limit(120s)
  tab = open_example()
  tab.click("Statement")
  tab.resize(700, 1000)
  expect tab.is_visible("Record a payment")
  tab.set_printing(true)
  expect not tab.overflows_horizontally(css("html")) and not tab.is_visible("Record a payment")
  expect tab.is_visible("3 questions are unanswered, so these figures may change.")
}

test "an earlier quarter shows nothing from a later one" {
  tab = open_example()
  tab.click("Previous quarter")
  expect tab.count(css(".suggestion")) == 0
  tab.click("Statement")
  expect text_of(tab, ".what b") == "Mia's braces 1/3 | After-school club, fall term"
  expect text_of(tab, ".working dd") == "−$180.00 | $320.00 | −$140.00 | $0.00"
}

test "the caps start afresh in a new year" {
  tab = open_example()
  tab.click("Next quarter")
  tab.click("Statement")
  expect text_of(tab, ".cap .muted") == "$0.00 of $400.00 | $0.00 of $400.00"
}

test "a withdrawn item is listed as not counted" {
  tab = open_example()
  choose(tab, "Piano lessons", "Withdraw")
  tab.click("Statement")
  expect text_of(tab, ".part-agreed b")
    == "School photos | Mia's braces 2/3 | Class trip to the coast"
  expect text_of(tab, ".part-left_out b") == "Piano lessons | After-school club, week closed"
  expect tab.texts(css(".part-left_out .remarks"))[0] == "Withdrawn"
}

// The page doesn't offer to agree such a refund, but a file can have one.
test "an agreed refund that has no cost is listed as not counted" {
  var ledger = starting.example()
  ledger.agree_unreviewed(ledger.items().filter(it => it.kind == :refund).map(it => it.id))
  tab = open_tab("/")
  tab.store(:unsent, "ledger", json.encode(ledger))
  tab.click("Statement")
  expect text_of(tab, ".part-left_out b") == "After-school club, week closed"
  expect text_of(tab, ".part-left_out .remarks") == "Not counted until it's linked to a cost"
  expect text_of(tab, ".working .total") == "Sam owes Alex $217.01"
}

test "there's nothing to discuss only once each question is answered and each refund is linked" {
  tab = open_fresh()
  for _ in 0..2 {
    add_item(tab, "Ann", "Dentist", "185", "2026-10-06")
    tab.click("Agree: Dentist")
  }

  expect agreed(tab) == "Bo owes Ann $185.00" and open_range(tab) == "1 question is unanswered"
  tab.click("Statement")
  tab.click("Copy as text")
  expect open_range(tab) == "1 question is unanswered"
  expect (tab.copied() else "").lines().has("1 question is unanswered.")

  tab.click("Lists")
  tab.click("Yes, count it once")
  expect agreed(tab) == "Bo owes Ann $92.50" and open_range(tab) == "Nothing to discuss"
  paste_list(tab, "Ann", "2026-12-06, Aetna, -80")
  expect open_range(tab) == "1 refund isn't linked to a cost"
}

test "an installment says so if its shares come from a questioned or withdrawn payment" {
  mark = each(Mark.withdrawn, Mark.questioned, Mark.agreed)
  do_shares_change = each(true, false)
  var ledger = ann_and_bo()
  amend(edit ledger, health => {
    health.left_share = 5000
    if do_shares_change {
      health.changes = [ShareChange { since: day("2026-11-01"), left_share: 8000 }]
    }
  })

  deposit = enter(edit ledger, :left, "2026-10-20", "Braces deposit", 100, mark: mark)
  balance = enter(edit ledger, :left, "2026-11-20", "Braces balance", 100_000)
  link_and_agree(edit ledger, balance, deposit)
  remark: Text = match mark {
    :withdrawn if do_shares_change => "Shared as on Oct 20, the date of a withdrawn payment"
    :questioned if do_shares_change => "Shared as on Oct 20, the date of a questioned payment"
    else => ""
  }

  tab = open_saved(ledger)
  expect agreed(tab) == if mark == :agreed { "Bo owes Ann $500.50" } else { "Bo owes Ann $500.00" }
  expect row_text(tab, "Braces balance", ".terms-remark") == remark
  tab.click("Statement")
  expect text_of(tab, ".part-agreed .remarks") == remark
  tab.click("Copy as text")
  line = "- Nov 20, 2026, Braces balance: $1,000.00 on Ann's list (Ann $500.00, Bo $500.00)"
  expect (tab.copied() else "").lines().has(if remark == "" { line } else { "{line}. {remark}" })
}

test "an installment says so if a withdrawn payment puts it under another year's cap" {
  var ledger = ann_and_bo()
  amend(edit ledger, health => health.caps.right = Cap { limit: 10_000 })
  deposit = enter(edit ledger, :left, "2026-12-20", "Braces deposit", 100, mark: :withdrawn)
  balance = enter(edit ledger, :left, "2027-01-05", "Braces balance", 100_000)
  ledger.link(balance, deposit)

  tab = open_saved(ledger)
  tab.click("Agree 1 unflagged item")
  expect row_text(tab, "Braces balance", ".terms-remark")
    == "Shared as on Dec 20, 2026, the date of a withdrawn payment, and under the cap for 2026"
}

test "a row speaks of a cap only if its cost's year has one" {
  var ledger = ann_and_bo()
  amend(edit ledger, health => {
    health.caps.right = Cap { limit: none, changes: [CapChange { since: 2027, limit: 10_000 }] }
  })

  deposit = enter(edit ledger, :left, "2026-12-20", "Braces deposit", 100, mark: :withdrawn)
  balance = enter(edit ledger, :left, "2027-01-05", "Braces balance", 100_000)
  ledger.link(balance, deposit)
  enter(edit ledger, :left, "2027-01-06", "Drops", 1000)

  tab = open_saved(ledger)
  expect row_text(tab, "Braces balance", ".terms-remark")
    == "Shared as on Dec 20, 2026, the date of a withdrawn payment, and under no cap, as in 2026"
  expect row_text(tab, "Braces balance", ".shares small") == ""
  expect row_text(tab, "Drops", ".shares small") == "Before the yearly cap"
}
