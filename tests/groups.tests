import /src/glossary { Entry }
import ./desk { Desk, desk_with }

test "an answer extends to passages that share a neighbor, in every document" {
  var desk = Desk.new(["产品质量好，物品质量差", "服务质量好，物体质量大"])
  desk.answer(0, "品質")
  expect desk.texts == ["产品品質好，物品品質差", "服务品質好，物体质量大"]
  expect desk.statuses() == [:by_hand, :inferred, :inferred, :open]
}

test "punctuation on one side isn't a shared neighbor" {
  var desk = Desk.new(["产品质量。物体质量。"])
  desk.answer(0, "品質")
  expect desk.statuses() == [:by_hand, :open]
}

test "a term with one wording is settled everywhere by one answer" {
  var desk = Desk.new(["安装软件，软件更新"])
  desk.answer(0, "軟體")
  expect desk.texts == ["安装軟體，軟體更新"]
}

test "a contradiction reopens the group, apart from exact matches of either answer" {
  var desk = Desk.new(["的质量好，的质量大，的质量好，的质量大，的质量为"])
  desk.answer(0, "品質")
  contradiction = desk.answer(1, "質量")
  expect desk.texts == ["的品質好，的質量大，的品質好，的質量大，的品質为"]
  expect desk.statuses() == [:by_hand, :by_hand, :inferred, :inferred, :reopened]

  desk.undo(contradiction)
  expect desk.texts == ["的品質好，的品質大，的品質好，的品質大，的品質为"]
  expect desk.statuses() == [:by_hand, :inferred, :inferred, :inferred, :inferred]
}

test "a passage whose two neighbors disagree is reopened" {
  var desk = Desk.new(["品质量好，体质量大，品质量大"])
  desk.answer(0, "品質")
  desk.answer(1, "質量")
  expect desk.statuses() == [:by_hand, :by_hand, :reopened]
}

test "no answer is extended over one that was given by hand" {
  var desk = Desk.new(["质量，质量，质量"])
  desk.answer(0, "质量")
  desk.answer(1, "品質")
  expect desk.texts == ["质量，品質，质量"]
  expect desk.statuses() == [:by_hand, :by_hand, :reopened]
}

test "a change of mind corrects the group" {
  var desk = Desk.new(["品质量好，品质量差"])
  desk.answer(0, "質量")
  desk.answer(0, "品質")
  expect desk.texts == ["品品質好，品品質差"]
  expect desk.statuses() == [:by_hand, :inferred]
}

test "undo restores what an answer inferred, but not what the editor has confirmed" {
  var desk = Desk.new(["质量，质量，质量"])
  first = desk.answer(0, "品質")
  desk.answer(1, "品質")
  desk.undo(first)
  expect desk.texts == ["质量，品質，质量"]
}

test "an exception neither extends nor reopens, and later answers leave it alone" {
  var desk = Desk.new(["软件，软件，软件"])
  desk.answer(0, "软件", :only_here)
  expect desk.statuses() == [:by_hand, :open, :open]
  desk.answer(1, "軟體")
  expect desk.texts == ["软件，軟體，軟體"]
  expect desk.agenda().is_empty()
}

test "earlier answers can be extended to a new document, and that can be undone" {
  var desk = Desk.new(["品质量，软件"])
  desk.answer(0, "品質")
  desk.answer(1, "軟體")
  desk.add("软件产品质量，体质量")
  extension = desk.extend_answers()
  expect desk.texts == ["品品質，軟體", "軟體产品品質，体质量"]
  desk.undo(extension)
  expect desk.texts == ["品品質，軟體", "软件产品质量，体质量"]
}

test "all digits are the same neighbor, even past a space" {
  var desk = Desk.new(["质量 3 公斤，质量５０克，质量 B 级"])
  desk.answer(0, "質量")
  expect desk.statuses() == [:by_hand, :inferred, :open]
}

test "a wording with spaces around it doesn't regroup the passages beside it" {
  entries: List<Entry> = [
    Entry { term: "质量", wordings: ["品質", "質量"] },
    Entry { term: "处理器", wordings: [" CPU "] },
  ]

  var desk = desk_with(entries, each("器质量，处理器质量好", "质量处，好质量处理器"))
  desk.answer(0, "品質")
  processor =
    desk.passages().first_where(passage => passage.term == "处理器") else panic("it's there")
  desk.answer(Int(processor.id), " CPU ")
  expect desk.agenda().is_empty()
}
