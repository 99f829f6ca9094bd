// What an edit may do to the items. Only proofs use it, in the claims of ledger.stet. It reads the
// items' fields itself, so a slip in one of the edits' helpers can't be in these rules too.
import text_search
import ./agreement { Category }
import ./expenses { Expense, Item, Mark }
import ./sides { Pair }

// How many times an id is on the lists.
pub spec fn listings(expenses: [Expense], id: Int) -> Int {
  expenses.sum(expense => expense.items.count(item => item.id == id))
}

pub spec fn is_listed_in(expense: Expense, id: Int) -> Bool {
  any item in expense.items { item.id == id }
}

// Whether it's questioned, or will be if it stops being a second listing.
pub spec fn is_in_question(item: Item) -> Bool {
  item.mark == :questioned
    or (item.mark is :second_listing_of(_) and item.before_pairing?.was_questioned == true)
}

pub spec fn has_same_figures(a: Item, b: Item) -> Bool {
  a.side == b.side and a.kind == b.kind and a.day == b.day and a.amount == b.amount
}

// What an item may become if no parent marks it. It keeps its question, or stays withdrawn. And
// it's agreed only if it already was, with the same figures.
pub spec fn keeps_its_mark(was: Item, now: Item) -> Bool {
  now.id == was.id
    and is_in_question(now) == is_in_question(was)
    and now.question == was.question
    and (now.mark == :withdrawn) == (was.mark == :withdrawn)
    and (now.mark != :agreed or (was.mark == :agreed and has_same_figures(was, now)))
}

// Each item of `after` is one of `before`, and has kept its mark.
pub spec fn carries_over(before: [Item], after: [Item]) -> Bool {
  every now in after {
    any was in before { keeps_its_mark(was, now) }
  }
}

// Regrouping leaves an item just as it is, unless it's agreed or its counted listing has gone.
pub spec fn keeps_the_unagreed(before: [Item], after: [Item]) -> Bool {
  every item in before {
    spec is_orphan = item.mark is :second_listing_of(counted)
      and every other in before { other.id != counted }
    item.mark == :agreed or is_orphan or after.has(item)
  }
}

pub spec fn has_same_ids(before: [Item], after: [Item]) -> Bool {
  every id: Int {
    after.count(item => item.id == id) == before.count(item => item.id == id)
  }
}

// Whether two expenses are shared alike: in one category and one cap's year, by the same shares,
// and both with a cost or both without.
pub spec fn are_on_same_terms(categories: [Category], a: Expense, b: Expense) -> Bool {
  a.category == b.category
    and a.items[0].day.year == b.items[0].day.year
    and a.items[0].kind == b.items[0].kind
    and categories.first_where(it => it.id == a.category) is some(terms)
    and terms.left_share_on(a.items[0].day) == terms.left_share_on(b.items[0].day)
}

// Each item that isn't new has kept its mark, and if it's still agreed, its terms too.
pub spec fn keeps_marks(
  before: [Expense],
  after: [Expense],
  first_new_id: Int,
  categories: [Category],
) -> Bool {
  every expense in after {
    every now in expense.items {
      now.id >= first_new_id or any former in before {
        (now.mark != :agreed or are_on_same_terms(categories, former, expense))
          and any was in former.items { keeps_its_mark(was, now) }
      }
    }
  }
}

// Whether the bill that's waiting for review as `counted` has been agreed as `second`, for the same
// amount.
pub spec fn is_agreed_already(expenses: [Expense], second: Int, counted: Int) -> Bool {
  any one in expenses {
    any agreed in one.items {
      agreed.id == second and agreed.mark == :agreed and any other in expenses {
        any waiting in other.items {
          waiting.id == counted
            and waiting.mark == :unreviewed
            and waiting.kind == agreed.kind
            and waiting.amount == agreed.amount
        }
      }
    }
  }
}

// As `keeps_marks`, except that the item `counted` may be agreed if it would have been unreviewed.
pub spec fn agrees_at_most(
  before: [Expense],
  after: [Expense],
  counted: Int,
  categories: [Category],
) -> Bool {
  every expense in after {
    every now in expense.items {
      any former in before {
        any was in former.items {
          if now.id == counted and now.mark == :agreed {
            keeps_its_mark(was, Item { ..now, mark: :unreviewed })
          } else {
            keeps_its_mark(was, now)
              and (now.mark != :agreed or are_on_same_terms(categories, former, expense))
          }
        }
      }
    }
  }
}

// Each expense that has a payment is in the category that its earliest one was in before.
pub spec fn follows_earliest_payments(before: [Expense], after: [Expense]) -> Bool {
  every expense in after {
    spec first = expense.items[0]
    first.kind == :refund or first.mark is :second_listing_of(_) or any former in before {
      former.category == expense.category and is_listed_in(former, first.id)
    }
  }
}

pub spec fn has_mark(expenses: [Expense], id: Int, mark: Mark) -> Bool {
  any expense in expenses {
    any item in expense.items { item.id == id and item.mark == mark }
  }
}

// No expense has gained consent, and none has lost it unless it was only lent by second listings.
pub spec fn keeps_own_consent(before: [Expense], after: [Expense]) -> Bool {
  before.size <= after.size and every e in 0..before.size {
    if before[e].consent.lenders.size == 0 {
      after[e].consent.is_noted == before[e].consent.is_noted and after[e].consent.lenders.size == 0
    } else {
      before[e].consent.is_noted or not after[e].consent.is_noted
    }
  }
}

// The expenses that have been added at the end have no consent.
pub spec fn adds_no_consent(before: [Expense], after: [Expense]) -> Bool {
  every e in before.size..after.size { not after[e].consent.is_noted }
}

// Whether it's a second listing that remembers where it came from.
pub spec fn has_origin(item: Item?) -> Bool {
  item?.before_pairing is some(before) and before.origin is not :forgotten
}

pub spec fn had_consent(item: Item) -> Bool {
  item.before_pairing?.origin is some(:own_cost(_, consent)) and consent.is_noted
}

// Whether any second listing had consent before it was paired.
pub spec fn remembers_consent(expenses: [Expense]) -> Bool {
  any expense in expenses {
    any item in expense.items { had_consent(item) }
  }
}

// The expenses are in the same places, with the same categories, consent and numbers of items.
spec fn line_up(before: [Expense], after: [Expense]) -> Bool {
  after.size == before.size and every e in 0..before.size {
    after[e].category == before[e].category
      and after[e].consent.is_noted == before[e].consent.is_noted
      and after[e].items.size == before[e].items.size
  }
}

// Nothing has changed but the mark and the question of the item with this id.
pub spec fn marks_just_one(before: [Expense], after: [Expense], id: Int, mark: Mark) -> Bool {
  line_up(before, after) and every e in 0..before.size {
    every i, was in before[e].items {
      spec now = after[e].items[i]
      now == was or (was.id == id and now == Item { ..was, mark, question: now.question })
    }
  }
}

// Nothing has changed, except that the unreviewed items with these ids are agreed.
pub spec fn agrees_just_the_unreviewed(before: [Expense], after: [Expense], ids: [Int]) -> Bool {
  line_up(before, after) and every e in 0..before.size {
    every i, was in before[e].items {
      spec is_picked = was.mark == :unreviewed and ids.has(was.id)
      after[e].items[i] == if is_picked { Item { ..was, mark: :agreed } } else { was }
    }
  }
}

// Nothing has changed, except that each item is on the other side.
pub spec fn swaps_just_the_sides(before: [Expense], after: [Expense]) -> Bool {
  line_up(before, after) and every e in 0..before.size {
    every i, was in before[e].items {
      after[e].items[i] == Item { ..was, side: if was.side == :left { :right } else { :left } }
    }
  }
}

// Neither parent has been given the name that the other had, in any case.
pub spec fn moves_no_name(before: Pair<Text>, after: Pair<Text>) -> Bool {
  after == before
    or not (text_search.equals_no_case(after.left, before.right)
      or text_search.equals_no_case(after.right, before.left))
}

// Two edits in a row keep the marks if each of them does.
proof fn marks_are_kept_in_turn(
  first: [Expense],
  second: [Expense],
  third: [Expense],
  id: Int,
  later_id: Int,
  categories: [Category],
) {
  require id <= later_id
  require keeps_marks(first, second, id, categories)
  require keeps_marks(second, third, later_id, categories)

  about keeps_marks(first, second, id, categories), keeps_marks(second, third, later_id, categories)
  claim keeps_marks(first, third, id, categories)
}
