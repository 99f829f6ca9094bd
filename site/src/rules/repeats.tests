// Identical entries. On random lists, what the parents have said is noted here, and not asked of
// the ledger.
import ./expenses { Item }
import ./fixtures { ann_and_bo, enter, reloaded, summer }
import ./ledger { Ledger }
import ./matching { Payment, spotted, with_payments }
import ./random_edits { Draw, Edit, Id, apply, edited }
import ./review

type Step = change(Edit) | count_both(Id, Id) | say_no(Id, Id)

// Each pair that the parents have called two bills is there both ways round.
data Session { ledger: Ledger, two_bills: List<(Int, Int)> = [] }

fn Session.take_step(edit self, step: Step) {
  match step {
    :say_no(a, b) => @ledger.answer(:two_costs, a, b)
    :count_both(a, b) => @count_both(a, b)
    :change(change) => {
      before = copy @ledger
      apply(edit @ledger, change)
      if change is :unlink(id) and before.item(id)?.mark is some(:second_listing_of(counted)) {
        @two_bills += [(id, counted), (counted, id)]
      }

      if change is :pair_by_hand(id, counted) and @ledger != before {
        @two_bills.retain(it => it != (id, counted) and it != (counted, id))
      }
    }
  }
}

fn Session.count_both(edit self, a: Int, b: Int) {
  @ledger.answer(:two_bills, a, b)
  @two_bills += [(a, b), (b, a)]
}

fn Session.counted_as(self, item: Item) -> Item {
  :second_listing_of(counted) = item.mark else return item
  @counted_as(@ledger.item(counted) else panic("a counted listing has gone"))
}

fn are_identical(a: Item, b: Item) -> Bool {
  (a.kind, a.title, a.day, a.amount) == (b.kind, b.title, b.day, b.amount)
}

// The listings that count, of each two identical entries that the parents haven't spoken of.
fn Session.unanswered(self) -> List<(Int, Int)> {
  var found = List<(Int, Int)>()
  for a in @ledger.items() {
    for b in @ledger.items() {
      if not are_identical(a, b) { continue }
      (one, other) = (@counted_as(a), @counted_as(b))
      is_answered = @two_bills.has((a.id, b.id)) or @two_bills.has((one.id, other.id))
      may_both_count = one.mark != :withdrawn and other.mark != :withdrawn
      if one.id != other.id and one.kind == other.kind and may_both_count and not is_answered {
        found.push((one.id, other.id))
      }
    }
  }

  found
}

// The entries that may count, and repeat one that was entered before them and may count too.
fn Session.repeating(self) -> List<Int> {
  counting = @ledger.items().filter(it => it.mark is not :withdrawn | :second_listing_of(_))
  counting
    .filter(
      b => counting.any(
        a => a.id < b.id and are_identical(a, b) and not @two_bills.has((a.id, b.id))
      )
    )
    .map(it => it.id)
}

fn expect_questions(draws: [Draw], steps: [Step], title: Str) {
  var session = Session { ledger: edited(draws, []) }
  for step in steps { session.take_step(step) }
  for expense in copy session.ledger.expenses {
    for item in expense.items {
      session.ledger.correct(Item { ..item, title }, expense.category)
    }
  }

  session.ledger = reloaded(session.ledger)

  // The parents go on to answer each question with "Count both".
  loop {
    found = matching.suggestions(session.ledger)
    flagged = review.entries(session.ledger, found).filter(it => it.concerns.has(:may_be_twice))
    for (id, _) in session.unanswered() { expect flagged.any(it => it.item.id == id) }

    asked = found.filter(it => it.relation == :same_bill).map(it => (it.item.id, it.other.id))
    for (a, b) in asked {
      expect not session.two_bills.has((a, b))
      expect asked.count(it => it == (a, b) or it == (b, a)) == 1
    }

    for id in session.repeating() { expect asked.any(it => it.0 == id) }

    (a, b) = asked.first() else break
    session.count_both(a, b)
  }
}

// Six entries that are each one of these, on either list.
fn repeated(bills: [Draw], picks: [Draw]) -> List<Draw> {
  picks.map(it => Draw { ..bills[it.amount % bills.size], side: it.side })
}

// Ann's visit counts for Bo's bill, which is then entered again.
fn bill_entered_again(visit_date: Str) -> (Ledger, Int) {
  var ledger = ann_and_bo()
  visit = enter(edit ledger, :left, visit_date, "ER visit", 9000)
  bill = enter(edit ledger, :right, "2026-09-25", "ER bill", 9000)
  ledger.pair_by_hand(bill, visit)
  enter(edit ledger, :right, "2026-09-25", "er bill", 9000)
  (ledger, visit)
}

test "identical entries are flagged until the parents say that those two are two bills" (
  bills: [Draw; 3],
  picks: [Draw; 6],
  steps: List<Step>,
  title: Text,
) {
  expect_questions(repeated(bills, picks), steps, title)
}

// Random edits seldom take a pair apart, or leave several standing.
test "identical entries are still flagged after pairs and links have been made and taken apart" (
  bills: [Draw; 3],
  picks: [Draw; 6],
  pairs: [(Id, Id); 3],
  link: (Id, Id),
  last: Step,
  id: Id,
) {
  edits = pairs.map(((second, counted)) => Edit.pair_by_hand(second, counted))
    + [Edit.link(link.0, link.1), Edit.unlink(id)]
  expect_questions(repeated(bills, picks), edits.map(change => Step.change(change)) + [last], "x")
}

test "a repeat of a second listing is asked about once, with the counted one, from its quarter" {
  (ledger, _) = bill_entered_again(each("2026-07-01", "2026-09-27", "2027-01-05"))
  expect spotted(ledger) == ["er bill: same_bill of ER visit"]
  expect matching.suggestions(ledger)[0].first_quarter() == summer
}

test "a repeat of a second listing isn't asked about if the counted one is withdrawn" {
  (paired, visit) = bill_entered_again("2026-07-01")
  var ledger = copy paired
  ledger.mark(visit, :withdrawn)
  expect spotted(ledger).is_empty()
}

test "many of one entry raise a question each, and not one for each two" {
  expect spotted(with_payments(List.filled(30, Payment { side: :left, title: 2, day: 1 }), 0)).size
    == 29
}
