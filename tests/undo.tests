import /src/ids { DecisionId }
import ./desk { Desk }

test "undo restores the text, wherever it has moved to" {
  var desk = Desk.new(["内存和软件"])
  software = desk.answer(1, "軟體")
  desk.answer(0, "記憶體")
  desk.undo(software)
  expect desk.texts == ["記憶體和软件"]
}

test "undoing a second answer goes back to the first" {
  var desk = Desk.new(["质量"])
  desk.answer(0, "品質")
  desk.undo(desk.answer(0, "質量"))
  expect desk.texts == ["品質"]
}

test "undoing a first answer leaves the second, and the first never comes back" {
  var desk = Desk.new(["质量"])
  first = desk.answer(0, "品質")
  second = desk.answer(0, "質量")
  desk.undo(first)
  expect desk.texts == ["質量"]
  desk.undo(second)
  expect desk.texts == ["质量"]
}

test "only a decision that stands can be undone" {
  var desk = Desk.new(["质量"])
  decision = desk.answer(0, "品質")
  desk.undo(decision)
  expect desk.undo(decision) fails :already_undone
  expect desk.undo(DecisionId(each(-1, 1))) fails :unknown_decision
}
