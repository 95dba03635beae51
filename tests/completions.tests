// Typing at a passage's edge that completes it as one of its choices.

import /src/glossary { Entry }
import ./desk { Desk, desk_with }

fn three_defaults() -> Desk {
  desk_with(
    [Entry { term: "默认", wordings: ["預設", "預設值", "原預設"] }],
    "恢复默认。恢复默认。恢复默认。",
  )
}

test "typing the end of another choice is an answer, which no guess or undo changes" {
  var desk = three_defaults()
  first = desk.answer(0, "預設")
  desk.type_after("。恢复預設", "", "值")
  expect desk.statuses() == [:by_hand, :by_hand, :reopened]
  expect desk.passages()[1].wording == "預設值"

  second = desk.answer(0, "預設值")
  expect desk.texts == ["恢复預設值。恢复預設值。恢复預設值。"]
  expect desk.agenda().is_empty()

  desk.undo(second)
  desk.undo(first)
  expect desk.texts == ["恢复默认。恢复預設值。恢复默认。"]
}

test "typing the start of another choice is an answer too" {
  var desk = three_defaults()
  decision = desk.answer(0, "預設")
  desk.type_after("。恢复", "", "原")
  expect desk.statuses() == [:by_hand, :by_hand, :reopened]
  expect desk.passages()[1].wording == "原預設"

  desk.undo(decision)
  expect desk.texts == ["恢复默认。恢复原預設。恢复默认。"]
}

test "other typing beside a guess leaves it a guess" {
  var desk = three_defaults()
  decision = desk.answer(0, "預設")
  desk.type_after("。恢复預設", "", "后")
  expect desk.statuses() == [:by_hand, :inferred, :inferred]
  expect desk.agenda().is_empty()

  desk.undo(decision)
  expect desk.texts == ["恢复默认。恢复默认后。恢复默认。"]
}

test "an edit that also deletes, or types more than the choice, completes nothing" {
  var desk = three_defaults()
  desk.answer(0, "預設")
  (old_text, new_text) = each(("。", "值"), ("", "值后"))
  desk.type_after("。恢复預設", old_text, new_text)
  expect desk.passages()[1].wording == "預設"
}

test "typing that could complete the passages on both sides belongs to the earlier one" {
  var desk = desk_with(
    [Entry { term: "默认", wordings: ["預設", "預設值", "值預設", "原預設"] }],
    "默认默认",
  )
  desk.answer(0, "預設")
  desk.answer(1, "預設")
  (typed, wordings) = each(("值", "預設值|預設"), ("原", "預設|原預設"))
  desk.type_after("預設", "", typed)
  expect desk.passages().map(passage => passage.wording).join("|") == wordings
}
