// Answers for everywhere.

import /src/ids { PassageId }
import ./desk { Desk, desk_with, entry }

test "an answer for everywhere reaches every document, and one undo takes it back" {
  originals: List<Text> = ["删除文件。打开文件时出错。", "软件的配置文件已损坏。"]
  var desk = Desk.new(originals)
  decision = desk.answer(0, "檔案", :everywhere)
  expect desk.texts == ["删除檔案。打开檔案时出错。", "软件的配置檔案已损坏。"]
  expect desk.statuses() == [:by_hand, :inferred, :open, :inferred]
  expect desk.agenda() == [(2, :open, 1)]

  desk.undo(decision)
  expect desk.texts == originals and desk.statuses() == [:open, :open, :open, :open]
  expect desk.answer(0, "卷宗", :everywhere) fails :not_a_choice
}

test "it's suggested in a later document, and extending the answers applies it there" {
  var desk = Desk.new(["删除文件。"])
  decision = desk.answer(0, "檔案", :everywhere)
  desk.add("保存文件。")
  expect desk.statuses() == [:by_hand, :open] and desk.suggestions() == [(1, "檔案")]

  desk.extend_answers()
  expect desk.texts[1] == "保存檔案。" and desk.agenda().is_empty()

  desk.undo(decision)
  expect desk.texts == ["删除文件。", "保存檔案。"] and desk.statuses() == [:open, :reopened]
  expect desk.suggestions() == [(0, ""), (1, "")]
}

test "a later answer for similar passages makes an exception of just those" {
  var desk = Desk.new(["图像质量。物体质量。刚体质量。声音质量。"])
  desk.answer(0, "品質", :everywhere)
  exception = desk.answer(1, "質量")
  expect desk.texts == ["图像品質。物体質量。刚体質量。声音品質。"] and desk.agenda().is_empty()

  desk.undo(exception)
  expect desk.texts == ["图像品質。物体品質。刚体品質。声音品質。"] and desk.agenda().is_empty()
}

test "it can be a change of mind, and undoing it brings the earlier answer back" {
  var desk = Desk.new(["图像质量。图像质量。声音质量。"])
  desk.answer(0, "質量")
  expect desk.texts == ["图像質量。图像質量。声音质量。"]
  decision = desk.answer(0, "品質", :everywhere)
  expect desk.texts == ["图像品質。图像品質。声音品質。"] and desk.agenda().is_empty()

  desk.undo(decision)
  expect desk.texts == ["图像質量。图像質量。声音质量。"] and desk.agenda() == [(2, :open, 1)]
}

test "it stands only while it's its passage's latest answer, and that's under review" {
  var desk = Desk.new(["图像质量。图像质量。声音质量。"])
  desk.answer(0, "品質", :everywhere)
  narrower = desk.review.answer(PassageId(0), "品質", :similar_passages)
  expect narrower.replacements.is_empty()
  expect desk.statuses() == [:by_hand, :inferred, :reopened] and desk.suggestions() == [(2, "")]

  desk.undo(narrower.decision)
  expect desk.agenda().is_empty()

  desk.type_after("图像", "品質", "清晰度")
  expect desk.texts == ["图像清晰度。图像品質。声音品質。"]
  expect desk.statuses() == [:reopened, :reopened]
}

test "it counts before answers that only share the term, and outlasts a second wording" {
  var desk = desk_with([entry("质量", "品質")], "图像质量。物体质量。声音质量。")
  desk.answer(0, "品質", :everywhere)
  desk.answer(1, "质量")
  expect desk.texts == ["图像品質。物体质量。声音品質。"] and desk.agenda().is_empty()

  expect desk.add_to_glossary([entry("质量", "質量")]).is_empty()
  expect desk.agenda().is_empty()
}

test "a question counts just the passages that an answer for similar ones would settle" {
  var desk = desk_with([entry("质量", "品質")], "图像质量。")
  desk.answer(0, "品質", :everywhere)
  desk.add("物体质量。物体质量大。声音质量。")
  expect desk.agenda() == [(1, :open, 2), (2, :open, 2), (3, :open, 1)]

  desk.answer(1, "品質")
  expect desk.statuses() == [:by_hand, :by_hand, :inferred, :open]
}

test "only the latest of several counts, even if an earlier one is moved or brought back" {
  var desk = Desk.new(["图像质量。物体质量。声音质量。"])
  desk.answer(0, "品質", :everywhere)
  latest = desk.answer(1, "質量", :everywhere)
  desk.undo(desk.answer(0, "品質", :only_here))
  desk.type_after("图", "像", "片")
  expect desk.texts == ["图片品質。物体質量。声音質量。"] and desk.agenda().is_empty()

  desk.undo(latest)
  expect desk.texts == ["图片品質。物体品質。声音品質。"] and desk.agenda().is_empty()
}

test "it leaves what I picked or typed" {
  var desk = Desk.new(["图像质量。物体质量。声音质量。水的质量。空气质量。"])
  desk.answer(1, "質量", each(:only_here, :similar_passages, :everywhere))
  desk.type_after("声音", desk.passages()[2].wording, "質量")
  desk.answer(3, "质量", :only_here)
  desk.type_after("", "", "服务质量。")
  desk.answer(0, "品質", :everywhere)
  expect desk.texts == ["服务质量。图像品質。物体質量。声音質量。水的质量。空气品質。"]
  expect desk.suggestions() == [(5, "品質")]
}

test "it leaves a protected passage, and is refused there" {
  var desk = Desk.new(["软件质量。声音质量。"])
  desk.answer(0, "軟體")  // This spells the name 體质.
  expect desk.answer(1, "品質", :everywhere) fails :protected
  desk.answer(2, "品質", :everywhere)
  expect desk.texts == ["軟體质量。声音品質。"]
}

test "a wording with a name in it is only suggested" {
  var desk = Desk.new(["买苹果。卖苹果。"])
  desk.answer(0, "Apple", :everywhere)
  expect desk.texts == ["买Apple。卖苹果。"] and desk.suggestions() == [(1, "Apple")]
}

test "a guess that follows a closer answer gets the wording too, and is put to me again" {
  var desk = Desk.new(["图像质量。物体质量。刚体质量。声音质量。"])
  desk.answer(1, "質量")
  decision = desk.answer(0, "品質", :everywhere)
  expect desk.texts == ["图像品質。物体質量。刚体品質。声音品質。"]
  expect desk.agenda() == [(2, :reopened, 1)] and desk.suggestions() == [(2, "質量")]

  desk.undo(decision)
  expect desk.texts == ["图像质量。物体質量。刚体質量。声音质量。"]
  expect desk.statuses() == [:open, :by_hand, :inferred, :open]
}

test "passages that are inferred with its wording get no spot checks" {
  (wording, replacements) = each(("檔案", 25), ("文件", 0))
  var desk = Desk.new(["删除文件。".repeat(20) + "保存文件。".repeat(5)])
  outcome = desk.review.answer(PassageId(0), wording, :everywhere)
  expect outcome.replacements.size == replacements and desk.agenda().is_empty()
}

test "an exception is spot checked, and so is the rest once the answer no longer stands" {
  var desk = Desk.new(["图像质量。".repeat(5) + "物体质量。".repeat(5)])
  desk.answer(0, "品質", :everywhere)
  desk.answer(5, "質量")
  expect desk.agenda() == [(9, :spot_check, 4)]

  desk.answer(0, "品質")
  expect desk.agenda() == [(4, :spot_check, 4), (9, :spot_check, 4)]
}

test "one that stands spares its wording from spot checks, though it isn't the latest" {
  var desk = Desk.new(["图像质量。".repeat(5) + "物体质量。"])
  desk.answer(0, "品質", :everywhere)
  desk.answer(5, "質量", :everywhere)
  desk.extend_answers()
  expect desk.texts == ["图像品質。".repeat(5) + "物体質量。"] and desk.agenda().is_empty()
}
