// Wordings that have a protected name in them.

import /src/glossary { Entry }
import ./desk { Desk, desk_with }

fn apples(names: List<Text> = ["Apple"]) -> Desk {
  entry = Entry { term: "苹果", wordings: ["蘋果", "Apple", "Apple 牌"] }
  desk_with([entry], "新的苹果手机，甜的苹果汁，红的苹果皮", names)
}

test "a wording that's a protected name is suggested, and not guessed" {
  var desk = apples()
  desk.answer(0, "Apple")
  expect desk.texts == ["新的Apple手机，甜的苹果汁，红的苹果皮"]
  expect desk.agenda() == [(1, :open, 1), (2, :open, 1)]
  expect desk.suggestions() == [(1, "Apple"), (2, "Apple")]
  expect desk.review.extend_answers().replacements.is_empty()

  desk.answer(1, "蘋果")
  expect desk.statuses() == [:protected, :by_hand, :open]
  expect desk.suggestions() == [(2, "")]
}

test "a wording spreads if its name is left off the list" {
  var desk = apples(names: [])
  desk.answer(0, "Apple")
  expect desk.texts == ["新的Apple手机，甜的Apple汁，红的Apple皮"]
}

test "a wording with a name in it reopens the guesses that it would have replaced" {
  var desk = apples()
  desk.answer(0, "蘋果")
  decision = desk.answer(0, "Apple 牌")
  expect desk.texts == ["新的Apple 牌手机，甜的蘋果汁，红的蘋果皮"]
  expect desk.agenda() == [(1, :reopened, 1), (2, :reopened, 1)]
  expect desk.suggestions() == [(1, "Apple 牌"), (2, "Apple 牌")]

  desk.undo(decision)
  expect desk.texts == ["新的蘋果手机，甜的蘋果汁，红的蘋果皮"]
  expect desk.agenda().is_empty()
}

test "a guess may still spell a name together with the text beside it" {
  var desk = apples(names: ["蘋果汁"])
  desk.answer(0, "蘋果")
  expect desk.statuses() == [:by_hand, :protected, :inferred]
}

test "typing just part of a wording's name is an answer too" {
  entry = Entry { term: "苹果", wordings: ["蘋果", "蘋果公司", "蘋果電腦"] }
  var desk = desk_with([entry], "的苹果，的苹果，的苹果", ["蘋果公司"])
  (guess, old_text) = each(("蘋果", ""), ("蘋果電腦", "電腦"))
  decision = desk.answer(0, guess)
  desk.type_after("，的蘋果", old_text, "公司")
  expect desk.statuses() == [:by_hand, :protected, :reopened]

  desk.undo(decision)
  expect desk.texts == ["的苹果，的蘋果公司，的苹果"]
}
