// Answers that could surprise an editor. README.md lists them as limits, with their remedies.

import /src/glossary { Entry }
import /src/ids { PassageId }
import ./desk { Desk, desk_with, entry }

test "one dissenting answer disputes an answer for everywhere, until it's for only here" {
  var desk = Desk.new(["删除文件。".repeat(6)])
  desk.answer(0, "文件")
  desk.answer(1, "檔案", :everywhere)
  expect desk.statuses() == [:by_hand, :by_hand, :reopened, :reopened, :reopened, :reopened]
  expect desk.agenda() == [(2, :reopened, 1)]

  expect desk.review.answer(PassageId(0), "文件", :only_here).replacements.is_empty()
  expect desk.texts == ["删除文件。" + "删除檔案。".repeat(5)]
  expect desk.statuses() == [:by_hand, :by_hand, :inferred, :inferred, :inferred, :inferred]
  expect desk.agenda().is_empty()
}

test "an undo takes back what an answer for everywhere agrees with, until that's extended" {
  var desk = Desk.new(["删除文件。删除文件。保存文件。"])
  first = desk.answer(0, "檔案")
  desk.answer(2, "檔案", :everywhere)
  desk.undo(first)
  expect desk.texts == ["删除文件。删除文件。保存檔案。"]
  expect desk.agenda() == [(0, :open, 2)] and desk.suggestions() == [(0, "檔案")]

  desk.extend_answers()
  expect desk.texts == ["删除檔案。删除檔案。保存檔案。"] and desk.agenda().is_empty()
}

test "a name that's added over a picked wording protects nothing, until the pick is undone" {
  var desk = desk_with([entry("支持", "支援"), entry("软件", "軟體")], "支持中文。软件支持中心。")
  picked = desk.answer(1, "軟體")
  desk.answer(0, "支援")
  expect desk.add_to_glossary([], ["软件支持中心"]).is_empty()
  expect desk.texts == ["支援中文。軟體支援中心。"] and desk.agenda().is_empty()

  desk.undo(picked)
  desk.add_to_glossary([], ["软件支持中心"])
  expect desk.texts == ["支援中文。软件支持中心。"]
  expect desk.statuses() == [:by_hand] and desk.agenda().is_empty()
}

test "a guess that's cut and pasted leaves the review" {
  var desk = Desk.new(["的质量好。的质量大。"])
  decision = desk.answer(0, "品質")
  desk.type_after("好。", "的品質大。", "")
  desk.type_after("", "", "的品質大。")
  expect desk.statuses() == [:by_hand]

  desk.undo(decision)
  expect desk.texts == ["的品質大。的质量好。"] and desk.agenda() == [(0, :open, 1)]
}

test "U+200C hides a term, and a name that's wrapped isn't protected" {
  var desk = Desk.new(["安装软件。更新软件\u{200c}。金山\n软件。"])
  expect desk.passages().size == 2

  desk.answer(0, "軟體", :everywhere)
  expect desk.texts == ["安装軟體。更新软件\u{200c}。金山\n軟體。"] and desk.agenda().is_empty()
}

test "text that an earlier review adapted can be adapted again" {
  entries: List<Entry> = [entry("文档", "文件"), entry("文件", "檔案")]
  var earlier = desk_with(entries, "阅读文档。")
  earlier.answer(0, "文件")

  var desk = desk_with(entries, "打开文件。")
  desk.add(earlier.texts[0])
  desk.answer(0, "檔案")
  expect desk.texts == ["打开檔案。", "阅读檔案。"] and desk.agenda().is_empty()
}

test "a guess that I answer by hand keeps the typing beside it from being doubled" {
  var desk = Desk.new(["恢复默认。恢复默认。"])
  desk.answer(0, "預設")
  desk.type_after("。恢复預設", "", "值后")
  (is_answered, second) = each((false, "恢复預設值值后。"), (true, "恢复預設值后。"))
  if is_answered { desk.answer(1, "預設", :only_here) }
  desk.answer(0, "預設值")
  expect desk.texts == ["恢复預設值。" + second]
}
