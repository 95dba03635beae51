import ./desk { Desk }

test "the question that settles the most comes first, whatever its term" {
  var desk = Desk.new(["体质量大，装软件，软件包", "品质量差，务质量好，品质量好"])
  expect desk.review.questions(0).is_empty() and desk.review.questions(1).size == 1
  expect desk.agenda().first() == (5, :open, 3)

  desk.answer(5, "品質")
  expect desk.agenda() == [(1, :open, 2), (2, :open, 2), (0, :open, 1)]

  desk.answer(1, "軟體")
  desk.answer(0, "質量")
  expect desk.agenda().is_empty()
}

test "a question says where the passage is, and what it may become" {
  var desk = Desk.new(["", "好质量"])
  [question] = desk.review.questions(5) else panic("there's one passage")
  expect Int(question.passage.document) == 1
  expect (question.passage.start, question.passage.end) == (3, 9)
  expect question.choices == ["品質", "質量", "质量"] and question.suggestion is none
}

test "a reopened group is asked about by both neighbors" {
  var desk = Desk.new(["的质量好，的质量大，的质量为，的质量差，的质量差"])
  desk.answer(0, "品質")
  desk.answer(1, "質量")
  expect desk.agenda() == [(3, :reopened, 2), (2, :reopened, 1)]
}

test "where the same neighbors got different answers, each passage is asked about" {
  var desk = Desk.new(["质量，质量，质量，质量"])
  desk.answer(0, "品質")
  desk.answer(1, "質量")
  expect desk.agenda() == [(2, :reopened, 1)]
  desk.answer(2, "品質")
  expect desk.agenda() == [(3, :reopened, 1)]
}

test "earlier answers are suggested in a new document" {
  var desk = Desk.new(["品质量"])
  desk.answer(0, "品質")
  desk.add("品质量好")
  expect desk.review.questions(5).map(question => question.suggestion else "") == ["品質"]
}
