// What the parents have answered about two items, and which of the page's questions each answer
// ends.
import json { Json }

pub type Question =
  | repeated_entry  // Are these identical entries one bill?
  | same_bill       // Are these items, which only look alike, one bill?
  | same_cost       // Is one of them an installment or a refund of the other?

pub type Answer =
  | two_bills    // "Count both", or "It isn't the same bill" on this very pair.
  | two_costs    // "No", or taking one of them out of the other's cost.
  | taken_apart  // One was a second listing in the other's expense, and went back where it was.

// Only the parents' own word ends the question about identical entries, since that's no guess. And
// two bills may still be parts of one cost.
table ends(answer: Answer, question: Question) -> Bool {
  _          | :same_bill      => true
  :two_bills | :repeated_entry => true
  :two_costs | :same_cost      => true
  _          | _               => false
}

// Two items' ids, in the one order that doesn't depend on which was named first.
pub fn lower_first(a: Int, b: Int) -> (Int, Int) { (min(a, b), max(a, b)) }

// The items that each answer was given for. Older versions saved "Count both" in the first list,
// and later in the second, so there it doesn't end the question about identical entries.
pub type Answers {
  two_costs: List<(Int, Int)> = [],
  taken_apart: List<(Int, Int)> = [],
  two_bills: List<(Int, Int)> = [],
}

pub Answers is Json {
  two_costs as "unrelated"
  taken_apart as "separate_bills"
}

pub fn Answers.new() -> Answers { Answers {} }

fn Answers.given(self, answer: Answer) -> edit List<(Int, Int)> {
  match answer {
    :two_costs => @two_costs
    :taken_apart => @taken_apart
    :two_bills => @two_bills
  }
}

pub fn Answers.has_ended(self, question: Question, a: Int, b: Int) -> Bool {
  Answer.all.any(answer => ends(answer, question) and @given(answer).has(lower_first(a, b)))
}

// An answer is left out if it would end no question that's still open.
pub fn Answers.add(edit self, answer: Answer, a: Int, b: Int) {
  if Question.all.any(question => ends(answer, question) and not @has_ended(question, a, b)) {
    @given(answer).push(lower_first(a, b))
  }
}

pub fn Answers.forget(edit self, a: Int, b: Int) {
  for answer in Answer.all { @given(answer).retain(ids => ids != lower_first(a, b)) }
}
