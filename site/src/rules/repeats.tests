// Identical entries, on random lists. What the parents have said is noted here, and not asked of
// the ledger.
import json
import ./expenses { Item }
import ./ledger { Ledger }
import ./matching
import ./random_edits { Draw, Edit, Id, apply, edited }
import ./review
import ./saved

type Step = change(Edit) | count_both(Id, Id) | say_no(Id, Id)

// Each pair that the parents have called two bills is there both ways round.
data Session { ledger: Ledger, two_bills: List<(Int, Int)> = [] }

fn Session.take_step(edit self, step: Step) {
  match step {
    :say_no(a, b) => @ledger.answer(:two_costs, a, b)
    :count_both(a, b) => @count_both(a, b)
    :change(change) => {
      before = copy @ledger
      apply(edit @ledger, change)
      if change is :unlink(id) and before.item(id)?.mark is some(:second_listing_of(counted)) {
        @two_bills += [(id, counted), (counted, id)]
      }

      if change is :pair_by_hand(id, counted) and @ledger != before {
        @two_bills.retain(it => it != (id, counted) and it != (counted, id))
      }
    }
  }
}

fn Session.count_both(edit self, a: Int, b: Int) {
  @ledger.answer(:two_bills, a, b)
  @two_bills += [(a, b), (b, a)]
}

fn Session.counted_as(self, item: Item) -> Item {
  :second_listing_of(counted) = item.mark else return item
  @counted_as(@ledger.item(counted) else panic("a counted listing has gone"))
}

fn are_identical(a: Item, b: Item) -> Bool {
  (a.kind, a.title, a.day, a.amount) == (b.kind, b.title, b.day, b.amount)
}

// The listings that count, of each two identical entries that the parents haven't spoken of.
fn Session.unanswered(self) -> List<(Int, Int)> {
  var found = List<(Int, Int)>()
  for a in @ledger.items() {
    for b in @ledger.items() {
      if not are_identical(a, b) { continue }
      (one, other) = (@counted_as(a), @counted_as(b))
      is_answered = @two_bills.has((a.id, b.id)) or @two_bills.has((one.id, other.id))
      may_both_count = one.mark != :withdrawn and other.mark != :withdrawn
      if one.id != other.id and one.kind == other.kind and may_both_count and not is_answered {
        found.push((one.id, other.id))
      }
    }
  }

  found
}

// The entries that may count, and repeat one that was entered before them and may count too.
fn Session.repeating(self) -> List<Int> {
  counting = @ledger.items().filter(it => it.mark is not :withdrawn | :second_listing_of(_))
  counting
    .filter(
      b => counting.any(
        a => a.id < b.id and are_identical(a, b) and not @two_bills.has((a.id, b.id))
      )
    )
    .map(it => it.id)
}

fn expect_questions(draws: [Draw], steps: [Step], title: Str) {
  var session = Session { ledger: edited(draws, []) }
  for step in steps { session.take_step(step) }
  for expense in copy session.ledger.expenses {
    for item in expense.items {
      session.ledger.correct(Item { ..item, title }, expense.category)
    }
  }

  session.ledger = saved.read(json.encode(session.ledger)) else panic("the lists didn't open")

  // The parents go on to answer each question with "Count both".
  loop {
    found = matching.suggestions(session.ledger)
    flagged = review.entries(session.ledger, found).filter(it => it.concerns.has(:may_be_twice))
    for (id, _) in session.unanswered() { expect flagged.any(it => it.item.id == id) }

    asked = found.filter(it => it.relation == :same_bill).map(it => (it.item.id, it.other.id))
    for (a, b) in asked {
      expect not session.two_bills.has((a, b))
      expect asked.count(it => it == (a, b) or it == (b, a)) == 1
    }

    for id in session.repeating() { expect asked.any(it => it.0 == id) }

    (a, b) = asked.first() else break
    session.count_both(a, b)
  }
}

// Six entries that are each one of these, on either list.
fn repeated(bills: [Draw], picks: [Draw]) -> List<Draw> {
  picks.map(it => Draw { ..bills[it.amount % bills.size], side: it.side })
}

test "identical entries are flagged until the parents say that those two are two bills" (
  bills: [Draw; 3],
  picks: [Draw; 6],
  steps: List<Step>,
  title: Text,
) {
  expect_questions(repeated(bills, picks), steps, title)
}

// Random edits seldom take a pair apart, or leave several standing.
test "identical entries are still flagged after pairs and links have been made and taken apart" (
  bills: [Draw; 3],
  picks: [Draw; 6],
  pairs: [(Id, Id); 3],
  link: (Id, Id),
  last: Step,
  id: Id,
) {
  edits = pairs.map(((second, counted)) => Edit.pair_by_hand(second, counted))
    + [Edit.link(link.0, link.1), Edit.unlink(id)]
  expect_questions(repeated(bills, picks), edits.map(change => Step.change(change)) + [last], "x")
}
