import /src/document { Replacement }
import /src/ids { DocumentId }
import ./desk { Desk, desk_with, entry }

test "undo leaves what the editor has rewritten, and restores the rest" {
  var desk = Desk.new(["内存，内存，内存，内存"])
  decision = desk.answer(0, "記憶體")
  desk.type_after("", "", "主")
  desk.type_after("主記憶體", "", "容量")
  desk.type_after("，記", "憶", "忆")
  desk.type_after("忆體，記憶", "", "-")
  desk.undo(decision)
  expect desk.texts == ["主内存容量，記忆體，記憶-體，内存"]
  expect desk.answer(1, "記憶體") fails :rewritten
}

test "a term that the editor typed is asked about, and never inferred" {
  var desk = Desk.new(["软件，软件，"])
  desk.type_after("软件，软件，", "", "软件")
  expect desk.agenda() == [(2, :open, 3)]

  desk.answer(0, "軟體")
  desk.extend_answers()
  expect desk.texts == ["軟體，軟體，软件"]
  expect desk.agenda() == [(2, :open, 1)]
}

test "typing can lengthen a term, and deleting can join one or uncover one" {
  var desk = Desk.new(["文件，软的件，金山软件"])
  desk.type_after("文件", "", "夹")
  desk.type_after("软", "的", "")
  desk.type_after("，", "金山", "")
  expect desk.terms() == ["文件夹", "软件", "软件"]
}

test "a passage that's typed into a protected name is left alone, even by undo" {
  var desk = Desk.new(["软件，软件"])
  desk.type_after("，", "", "金山")
  decision = desk.answer(0, "軟體")
  desk.type_after("", "", "趨勢")
  desk.undo(decision)
  expect desk.texts == ["趨勢軟體，金山软件"]
}

test "a passage whose last character gets a variation selector is left alone" {
  var desk = Desk.new(["软件，软件"])
  decision = desk.answer(0, "軟體")
  desk.type_after("軟體", "", "\u{e0100}")
  desk.undo(decision)
  expect desk.texts == ["軟體\u{e0100}，软件"]
}

test "an inferred passage is reopened when its neighbor changes, or its answer is deleted" {
  var desk = Desk.new(["品质量，品质量，品质量"])
  desk.answer(0, "品質")
  desk.type_after("，", "品", "体")
  expect desk.statuses() == [:by_hand, :reopened, :inferred]
  desk.type_after("", "品品質，", "")
  expect desk.statuses() == [:reopened, :reopened]
}

test "an edit of nothing rewrites nothing" {
  var desk = Desk.new(["软件"])
  desk.type_after("软", "", "")
  expect desk.agenda() == [(0, :open, 1)]
}

test "an edit that doesn't match the text is refused" {
  var desk = Desk.new(["软件"])
  (start, old_text) = each((0, "硬"), (1, ""), (3, "件夹"), (7, ""), (1 << 56, "软"))
  change = Replacement { document: DocumentId(0), start, old_text, new_text: "x" }
  expect desk.edit_by_hand(change) fails :out_of_step
  expect desk.edit_by_hand(Replacement {
    ..change,
    document: DocumentId(1),
  }) fails :unknown_document

  expect desk.review.text(DocumentId(0)) == "软件"
}

test "typing another choice over an inferred one reopens its group, and outlasts undo" {
  var desk = Desk.new(["的质量好，的质量大，的质量为"])
  decision = desk.answer(0, "品質")
  desk.type_after("好，的", "品質", "質量")
  expect desk.statuses() == [:by_hand, :by_hand, :reopened]

  desk.undo(decision)
  desk.undo(desk.answer(1, "品質", :only_here))
  expect desk.texts == ["的质量好，的質量大，的质量为"]
}

test "deleting a guess and then typing another choice is no answer" {
  var desk = Desk.new(["的质量好，的质量大，的质量为"])
  decision = desk.answer(0, "品質")
  desk.type_after("好，的", "品質", "")
  desk.type_after("好，的", "", "質量")
  expect desk.statuses() == [:by_hand, :inferred]

  desk.undo(decision)
  expect desk.texts == ["的质量好，的質量大，的质量为"]
}

test "typing the term back is a choice to keep it" {
  var desk = Desk.new(["质量，质量"])
  desk.answer(0, "品質")
  desk.type_after("，", "品質", "质量")
  desk.answer(0, "質量")
  expect desk.texts == ["質量，质量"]
  expect desk.agenda().is_empty()
}

test "a term that was kept gives way when typing lengthens it" {
  var desk = Desk.new(["打开文件，打开文件。"])
  if each(false, true) { desk.answer(0, "檔案") }
  desk.answer(0, "文件")
  desk.type_after("，打开文件", "", "夹")
  expect desk.agenda() == [(2, :open, 1)]

  desk.answer(0, "檔案")
  expect desk.texts == ["打开檔案，打开文件夹。"]
}

test "a passage with another wording doesn't give way to a term, so it can still be undone" {
  var desk = desk_with([entry("文档", "文件"), entry("文件夹", "資料夾")], "文档")
  decision = desk.answer(0, "文件")
  desk.type_after("文件", "", "夹")
  desk.undo(decision)
  expect desk.texts == ["文档夹"]
}

test "a term that a replacement spelled doesn't cost a kept passage its undo" {
  var desk = Desk.new(["文件。"])
  desk.answer(0, "檔案")
  desk.type_after("檔案", "", "夹")
  decision = desk.answer(0, "文件")
  desk.type_after("", "", "打开")
  desk.type_after("夹", "。", "！")
  desk.undo(decision)
  expect desk.texts == ["打开檔案夹！"]
}

test "a term that an undo spelled is found at the next edit, however far along its line" {
  var desk = Desk.new(["文件。请检查设置是否正确。"])
  decision = desk.answer(0, "檔案")
  desk.type_after("檔案", "", "夹")
  desk.undo(decision)
  expect desk.passages()[0].term == "文件"

  desk.type_after("正确", "。", "！")
  expect desk.passages()[0].term == "文件夹"
}
