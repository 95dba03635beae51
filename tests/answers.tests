import /src/ids { DocumentId, PassageId }
import ./desk { Desk }

test "an answer replaces its passage, and moves those after it" {
  var desk = Desk.new(["内存和软件"])
  desk.answer(0, "記憶體")
  expect desk.texts == ["記憶體和软件"]

  places = desk.review.passages(DocumentId(0)).map(passage => (passage.start, passage.end))
  expect places == [(0, 9), (12, 18)]
}

test "a passage can be answered again, and the term can always be kept" {
  var desk = Desk.new(["内存"])
  desk.answer(0, "記憶體")
  desk.answer(0, "内存")
  expect desk.texts == ["内存"]
}

test "a bad call is refused, and changes nothing" {
  var desk = Desk.new(["质量"])
  before = desk.review
  bad = each(-1, 1)
  expect desk.review.text(DocumentId(bad)) fails :unknown_document
  expect desk.review.passages(DocumentId(bad)) fails :unknown_document
  expect desk.answer(bad, "品質") fails :unknown_passage
  expect desk.answer(0, "軟體") fails :not_a_choice
  expect desk.review.passages(DocumentId(0)) == before.passages(DocumentId(0))
}
