import ./desk { Desk, desk_with, entries }

test "no answer reaches into a protected name" {
  var desk = Desk.new(["金山软件的软件，微软件"])
  desk.answer(0, "軟體")
  expect desk.texts == ["金山软件的軟體，微软件"]
}

test "a name that a replacement spells is protected until that's undone" {
  var desk = Desk.new(["软件质量好，质量好"])
  decision = desk.answer(0, "軟體")
  expect desk.statuses() == [:protected, :protected, :open]
  expect desk.agenda() == [(2, :open, 1)]
  expect desk.answer(1, "品質") fails :protected

  desk.answer(2, "品質")
  desk.type_after("好", "，", "。")
  expect desk.texts == ["軟體质量好。品質好"]

  desk.undo(decision)
  desk.extend_answers()
  expect desk.texts == ["软件品質好。品質好"]
}

test "an undo wins over a name that a replacement spelled, even after typing beside it" {
  var desk = Desk.new(["趨勢软件"])
  decision = desk.answer(0, "軟體")
  desk.type_after("", "", "由")
  desk.type_after("軟體", "", "提供")
  desk.undo(decision)
  expect desk.texts == ["由趨勢软件提供"]
}

test "a name wins over an undo if a deletion spelled it" {
  var desk = Desk.new(["趨勢的软件，软件"])
  decision = desk.answer(0, "軟體")
  desk.type_after("趨勢", "的", "")
  desk.undo(decision)
  expect desk.texts == ["趨勢軟體，软件"]
}

test "a name that an undo spells is protected" {
  var desk = Desk.new(["软件"])
  decision = desk.answer(0, "軟體")
  desk.type_after("", "", "微")
  desk.undo(decision)
  expect desk.texts == ["微软件"]
  expect desk.answer(0, "軟體") fails :protected
}

test "a term that's typed under a name that a replacement spells is found once that's undone" {
  var desk = Desk.new(["软件质地"])
  decision = desk.answer(0, "軟體")
  desk.type_after("质", "地", "量")
  desk.undo(decision)
  expect desk.terms() == ["软件", "质量"]
}

test "a name still hides a term when a replacement makes it the start of a longer name" {
  var desk = desk_with(entries, "金山软件内存", ["金山软件", "金山软件記憶體"])
  desk.answer(0, "記憶體")
  desk.type_after("記憶體", "", "。")
  expect desk.terms() == ["内存"]
}
