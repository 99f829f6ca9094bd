fn ended(answers: Answers, a: Int, b: Int) -> List<Question> {
  Question.all.filter(question => answers.has_ended(question, a, b))
}

test "each answer ends its own questions about those two items, whichever is named first" {
  (answer, questions) = each(
    (Answer.two_bills, "repeated_entry same_bill"),
    (Answer.two_costs, "same_bill same_cost"),
    (Answer.taken_apart, "same_bill"),
  )

  (a, b) = each((3, 4), (4, 3))
  var answers = Answers()
  answers.add(answer, a, b)
  expect ended(answers, 3, 4).map(it => it.name).join(" ") == questions
  expect ended(answers, 4, 3) == ended(answers, 3, 4) and ended(answers, 3, 5).is_empty()
}

test "forgetting two items takes back every answer about them, and no other" (given: List<Answer>) {
  var answers = Answers(), others = Answers()
  for answer in given {
    answers.add(answer, 3, 4)
    answers.add(answer, 3, 5)
    others.add(answer, 3, 5)
  }

  answers.forget(4, 3)
  expect answers == others
}

test "answers are saved once each, under the names that they've always had" {
  var answers = Answers()
  for _ in 0..2 {
    answers.add(:two_costs, 4, 3)
    answers.add(:taken_apart, 4, 3)
    answers.add(:taken_apart, 5, 3)
    answers.add(:two_bills, 5, 3)
  }

  expect json.encode(answers)
    == `{"unrelated":[[3,4]],"separate_bills":[[3,5]],"two_bills":[[3,5]]}`
}
