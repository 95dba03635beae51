// Adding to the glossary in the middle of a review.

import /src/glossary { Entry }
import /wording { Review }
import ./desk { Desk }

fn entry(term: Str, wording: Str) -> Entry { Entry { term, wordings: [wording] } }

fn desk_with(term: Str, wording: Str, text: Str, names: List<Text> = []) -> Desk {
  var desk = Desk { review: Review.new([entry(term, wording)], names), texts: [] }
  desk.add(text)
  desk
}

fn terms(desk: Desk) -> List<Text> { desk.passages().map(passage => passage.term) }

test "a second wording reopens the guesses that rested on there being just one" {
  var desk = desk_with("质量", "品質", "图像质量。图像质量。物体质量。")
  desk.answer(0, "品質")
  expect desk.agenda().is_empty()
  expect desk.add_to_glossary([entry("质量", "質量")]).is_empty()
  expect desk.statuses() == [:by_hand, :inferred, :reopened]

  [question] = desk.review.questions(10) else panic("there's one question")
  expect question.choices == ["品質", "質量", "质量"] and question.suggestion is none

  desk.answer(2, "質量")
  expect desk.texts == ["图像品質。图像品質。物体質量。"] and desk.agenda().is_empty()
}

test "a new wording doesn't take the place of a term that was kept" {
  var desk = desk_with("质量", "品質", "图像质量。图像质量。物体质量。")
  desk.answer(0, "质量")
  expect desk.add_to_glossary([entry("质量", "質量")]).is_empty()
  expect desk.passages().map(passage => passage.wording) == ["质量", "质量", "质量"]

  desk.add("图像质量")
  expect desk.review.questions(10).map(question => question.suggestion else "") == ["", "质量"]
}

test "the term counts as a second wording, and a repeated one doesn't" {
  var desk = desk_with("质量", "品質", "图像质量。物体质量。")
  desk.answer(0, "品質")
  desk.add_to_glossary([entry("质量", "品質")])
  expect desk.agenda().is_empty()

  desk.add_to_glossary([Entry { term: "质量", wordings: ["质量", "質量"] }])
  expect desk.review.questions(10).map(question => question.choices) == [["品質", "质量", "質量"]]
}

test "what's added holds for later documents and later typing" {
  var desk = desk_with("质量", "品質", "的质量好。")
  desk.answer(0, "品質")
  desk.add_to_glossary([entry("软件", "軟體"), entry("质量", "品質感")], ["金山软件"])
  desk.add("金山软件的软件")
  desk.type_after("。", "", "金山软件，软件")
  desk.type_after("品質", "", "感")
  expect terms(desk) == ["质量", "软件", "软件"] and desk.passages()[0].wording == "品質感"
}

test "a new name protects a guess that spells it, which can still be undone" {
  var desk = desk_with("质量", "品質", "图像质量。金山质量。")
  decision = desk.answer(0, "品質")
  expect desk.add_to_glossary([], ["金山品質"]).is_empty()
  expect desk.statuses() == [:by_hand, :protected]

  desk.undo(decision)
  expect desk.texts == ["图像质量。金山质量。"] and desk.statuses() == [:open, :open]
}

test "a new wording with a name in it is never guessed" {
  var desk = desk_with("苹果", "蘋果", "的苹果，的苹果")
  desk.add_to_glossary([entry("苹果", "Apple")], ["Apple"])
  desk.answer(0, "Apple")
  expect desk.texts == ["的Apple，的苹果"]
}

test "an addition is refused for what a new review would be" {
  var desk = desk_with("质量", "品質", "质量")
  term = each("质量", "图像")
  expect desk.add_to_glossary([Entry { term, wordings: [] }]) fails :no_wordings(_)
  expect desk.add_to_glossary([entry(term, "甲"), entry(term, "乙")]) fails :repeated_term(_)
  expect desk.add_to_glossary([entry(term, "甲\n")]) fails :not_a_phrase("甲\n")
  expect desk.add_to_glossary([entry(term, "甲")], [""]) fails :not_a_phrase("")
  expect desk.answer(0, "甲") fails :not_a_choice
}
