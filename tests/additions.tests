// Adding to the glossary in the middle of a review.

import /src/glossary { Entry }
import ./desk { Desk, desk_with, entry }

test "a second wording reopens the guesses that rested on there being just one" {
  var desk = desk_with([entry("质量", "品質")], "图像质量。图像质量。物体质量。")
  desk.answer(0, "品質")
  expect desk.agenda().is_empty()
  expect desk.add_to_glossary([entry("质量", "質量")]).is_empty()
  expect desk.statuses() == [:by_hand, :inferred, :reopened]

  [question] = desk.review.questions(10) else panic("there's one question")
  expect question.choices == ["品質", "質量", "质量"] and question.suggestion is none

  desk.answer(2, "質量")
  expect desk.texts == ["图像品質。图像品質。物体質量。"] and desk.agenda().is_empty()
}

test "a new wording doesn't take the place of a term that was kept" {
  var desk = desk_with([entry("质量", "品質")], "图像质量。图像质量。物体质量。")
  desk.answer(0, "质量")
  expect desk.add_to_glossary([entry("质量", "質量")]).is_empty()
  expect desk.passages().map(passage => passage.wording) == ["质量", "质量", "质量"]

  desk.add("图像质量")
  expect desk.suggestions() == [(2, ""), (3, "质量")]
}

test "the term counts as a second wording, and a repeated one doesn't" {
  var desk = desk_with([entry("质量", "品質")], "图像质量。物体质量。")
  desk.answer(0, "品質")
  desk.add_to_glossary([entry("质量", "品質")])
  expect desk.agenda().is_empty()

  desk.add_to_glossary([Entry { term: "质量", wordings: ["质量", "質量"] }])
  expect desk.review.questions(10).map(question => question.choices) == [["品質", "质量", "質量"]]
}

test "what's added holds for later documents and later typing" {
  var desk = desk_with([entry("质量", "品質")], "的质量好。")
  desk.answer(0, "品質")
  desk.add_to_glossary([entry("软件", "軟體"), entry("质量", "品質感")], ["金山软件"])
  desk.add("金山软件的软件")
  desk.type_after("。", "", "金山软件，软件")
  desk.type_after("品質", "", "感")
  expect desk.terms() == ["质量", "软件", "软件"] and desk.passages()[0].wording == "品質感"
}

test "a new name protects a guess that spells it, which can still be undone" {
  var desk = desk_with([entry("质量", "品質")], "图像质量。金山质量。")
  decision = desk.answer(0, "品質")
  expect desk.add_to_glossary([], ["金山品質"]).is_empty()
  expect desk.statuses() == [:by_hand, :protected]

  desk.undo(decision)
  expect desk.texts == ["图像质量。金山质量。"] and desk.statuses() == [:open, :open]
}

test "a new wording with a name in it is never guessed" {
  var desk = desk_with([entry("苹果", "蘋果")], "的苹果，的苹果")
  desk.add_to_glossary([entry("苹果", "Apple")], ["Apple"])
  desk.answer(0, "Apple")
  expect desk.texts == ["的Apple，的苹果"]
}

test "an addition is refused for what a new review would be" {
  var desk = desk_with([entry("质量", "品質")], "质量")
  term = each("质量", "图像")
  expect desk.add_to_glossary([Entry { term, wordings: [] }]) fails :no_wordings(_)
  expect desk.add_to_glossary([entry(term, "甲"), entry(term, "乙")]) fails :repeated_term(_)
  expect desk.add_to_glossary([entry(term, "甲\n")]) fails :not_a_phrase("甲\n")
  expect desk.add_to_glossary([entry(term, "甲")], [""]) fails :not_a_phrase("")
  expect desk.answer(0, "甲") fails :not_a_choice
}

test "a new term isn't found in a wording that I picked" {
  var desk = desk_with([entry("文档", "文件")], "阅读文档。删除文件。")
  desk.add("删除文件。")
  first = desk.answer(0, "文件")
  expect desk.add_to_glossary([entry("文件", "檔案")]).is_empty()
  expect desk.terms() == ["文档", "文件", "文件"] and desk.statuses() == [:by_hand, :open, :open]
  expect desk.agenda() == [(1, :open, 2)]

  desk.answer(1, "檔案")
  expect desk.texts == ["阅读文件。删除檔案。", "删除檔案。"] and desk.agenda().is_empty()

  desk.undo(first)
  expect desk.texts[0] == "阅读文档。删除檔案。"
}

test "a new name takes back a false match, and uncovers the term that it hid" {
  original = "不支持此项。分支持续更新。支持中文。"
  var desk = desk_with([entry("支持", "支援"), entry("持续", "持續")], original)
  decision = desk.answer(0, "支援")
  expect desk.texts == ["不支援此项。分支援续更新。支援中文。"]

  desk.add_to_glossary([], ["分支"])
  expect desk.texts == ["不支援此项。分支持续更新。支援中文。"]
  expect desk.passages().map(passage => Int(passage.id)) == [0, 3, 2]
  expect desk.terms() == ["支持", "持续", "支持"]
    and desk.statuses() == [:by_hand, :open, :inferred]
  expect desk.agenda() == [(3, :open, 1)]
  expect desk.answer(1, "支援") fails :rewritten

  desk.undo(decision)
  expect desk.texts == [original]

  desk.add("分支持有")
  expect desk.passages().size == 3
}

test "a longer term takes the place of a guess, and of a picked wording only once that's undone" {
  var desk = desk_with([entry("文件", "檔案")], "删除文件夹。新建文件夹。保存文件。")
  first = desk.answer(0, "檔案")
  desk.add_to_glossary([entry("文件夹", "資料夾")])
  expect desk.texts == ["删除檔案夹。新建文件夹。保存檔案。"] and desk.agenda() == [(3, :open, 1)]

  desk.answer(3, "資料夾")
  desk.undo(first)
  expect desk.texts == ["删除文件夹。新建資料夾。保存文件。"] and desk.terms()[0] == "文件"

  expect desk.add_to_glossary([entry("文件夹", "資料夾")]).is_empty()
  expect desk.terms()[0] == "文件夹" and desk.statuses()[0] is :open
  expect desk.suggestions() == [(2, ""), (4, "資料夾")]
}

test "a new term that I typed, or joined by deleting, is never guessed at" {
  var desk = desk_with([entry("软件", "軟體")], "删除文件。阅读说明。文本件。保存文件。")
  desk.type_after("阅读", "说明", "文件")
  desk.type_after("文", "本", "")
  desk.add_to_glossary([entry("文件", "檔案")])
  desk.answer(0, "檔案")
  expect desk.texts == ["删除檔案。阅读文件。文件。保存檔案。"]
  expect desk.agenda() == [(1, :open, 1), (2, :open, 1)]
  expect desk.suggestions() == [(1, "檔案"), (2, "檔案")]
  expect desk.review.extend_answers().replacements.is_empty()
}

test "a term that I kept gives way to a longer one, which is never guessed at" {
  var desk = desk_with([entry("文件", "檔案")], "旧文件夹。新文件夹。删除文件。")
  desk.answer(0, "文件")
  expect desk.add_to_glossary([entry("文件夹", "資料夾")]).is_empty()
  expect desk.terms() == ["文件夹", "文件夹", "文件"]
    and desk.statuses() == [:open, :open, :reopened]

  desk.answer(4, "資料夾")
  expect desk.texts == ["旧文件夹。新資料夾。删除文件。"] and desk.statuses()[0] is :open
}

test "a protected guess stays, and a refused call adds nothing" {
  var desk = desk_with([entry("质量", "品質")], "图像质量。金山质量奖。最佳质量奖。", ["金山品質"])
  desk.answer(0, "品質")
  expect desk.statuses() == [:by_hand, :protected, :inferred]

  desk.add_to_glossary([entry("质量奖", "品質獎")])
  expect desk.texts == ["图像品質。金山品質奖。最佳质量奖。"] and desk.agenda() == [(3, :open, 1)]

  expect desk.add_to_glossary([entry("图像", "影像")], ["品質"]) fails :name_in_entry("品質")
  desk.add("图像")
  expect desk.terms() == ["质量", "质量", "质量奖"]
}

test "only the lines that have something from the call are searched again" {
  var desk = desk_with([entry("文件", "檔案")], "文件夹\n文件夹，软件")
  decisions = [desk.answer(0, "檔案"), desk.answer(1, "檔案")]
  desk.add_to_glossary([entry("文件夹", "資料夾")])
  for decision in decisions { desk.undo(decision) }
  desk.add_to_glossary([entry("软件", "軟體")])
  expect desk.terms() == ["文件", "文件夹", "软件"]
}

test "what's left of a wording that I rewrote is never guessed at as another term" {
  var desk = desk_with([entry("文档", "说明文件")], "文档，文档，文件")
  desk.answer(0, "说明文件")
  desk.type_after("，", "说明", "")
  desk.add_to_glossary([entry("文件", "檔案")])
  desk.answer(3, "檔案")
  expect desk.texts == ["说明文件，文件，檔案"]
}

test "nor is a wording that my typing took out of the review" {
  var desk = desk_with([entry("文档", "文件")], "文档，文档，文件", ["金山文件"])
  desk.answer(0, "文件")
  desk.type_after("，", "", "金山")
  desk.type_after("，", "金山", "")
  desk.add_to_glossary([entry("文件", "檔案")])
  desk.answer(3, "檔案")
  expect desk.texts == ["文件，文件，檔案"]
}

test "a term that I kept is remembered after it has left the review" {
  var desk = desk_with([entry("文件夹", "資料夾")], "旧文件夹子，旧文")
  desk.answer(0, "文件夹")
  desk.add_to_glossary([], ["夹子"])
  expect desk.passages().is_empty()

  desk.add_to_glossary([entry("旧文", "舊文")])
  desk.answer(2, "舊文")
  expect desk.texts == ["旧文件夹子，舊文"]
}

test "a protected passage that reads as its term isn't fixed" {
  var desk = Desk.new(["软件质量好"])
  decision = desk.answer(0, "軟體")
  expect desk.add_to_glossary([entry("质量好", "品質好")]).is_empty()
  expect desk.terms() == ["软件", "质量好"] and desk.statuses() == [:protected, :protected]

  desk.undo(decision)
  expect desk.texts == ["软件质量好"] and desk.statuses() == [:open, :open]
}

test "a passage is regrouped when its neighbor leaves the review" {
  entries: List<Entry> = [entry(" ", "·"), Entry { term: "质量", wordings: ["品質", "質量"] }]
  var desk = desk_with(entries, "图像质量，图像 质量")
  desk.add_to_glossary([], ["像 "])
  desk.answer(0, "品質")
  expect desk.texts == ["图像品質，图像 品質"]
}
