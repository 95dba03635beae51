import ./desk { Desk }

test "a small group needs no spot check" {
  var desk = Desk.new(["软件，".repeat(4)])
  desk.answer(0, "軟體")
  expect desk.agenda().is_empty()
}

test "a larger group needs more spot checks" {
  var desk = Desk.new(["软件，".repeat(20)])
  desk.answer(0, "軟體")
  expect desk.agenda() == [(19, :spot_check, 19)]
  expect desk.review.questions(1)[0].suggestion == "軟體"
  desk.answer(19, "軟體")
  expect desk.agenda() == [(10, :spot_check, 18)]
  desk.answer(10, "軟體")
  expect desk.agenda().is_empty()
}

test "a spot check is of a context that nobody has answered, and failing it reopens the group" {
  var desk = Desk.new(["的质量好，的质量差，的质量高，的质量低，的质量为，的质量好"])
  desk.answer(0, "品質")
  expect desk.agenda() == [(4, :spot_check, 4)]
  desk.answer(4, "質量")
  expect desk.agenda() == [(1, :reopened, 1), (2, :reopened, 1), (3, :reopened, 1)]
}

test "undoing a spot check's answer asks for the check again" {
  var desk = Desk.new(["软件，".repeat(5)])
  desk.answer(0, "軟體")
  desk.undo(desk.answer(4, "軟體"))
  expect desk.agenda() == [(4, :spot_check, 4)]
}

test "a passage that stands for two groups is checked once, for the larger" {
  var desk = Desk.new([
    "品质量好，" + "品质量差，".repeat(4) + "的质量高，" + "很质量高，".repeat(3) + "品质量高",
  ])
  desk.answer(0, "品質")
  desk.answer(5, "品質")
  expect desk.agenda() == [(9, :spot_check, 5)]
}

test "one answer is trusted for 3 passages, two for 15, three for 63 and four for 255" {
  (answers, trusted) = each((1, 3), (2, 15), (3, 63), (4, 255))
  extra = each(0, 1)
  var desk = Desk.new(["软件，".repeat(answers + trusted + extra)])
  for passage in 0..answers { desk.answer(passage, "軟體") }
  expect desk.agenda()
    == if extra == 0 { [] } else { [(answers + trusted, :spot_check, trusted + 1)] }
}

test "a chapter between two that were checked gets a spot check of its own" {
  images = "请检查图像的质量。\n".repeat(10)
  var desk = Desk.new([images, "请测量物体的质量。\n".repeat(100), images])
  desk.answer(0, "品質")
  expect desk.agenda() == [(119, :spot_check, 119)]
  desk.answer(119, "品質")
  expect desk.agenda() == [(60, :spot_check, 118)]
  desk.answer(60, "質量")
  expect desk.statuses().count(status => status is :reopened) == 117
}

test "a spot check is on the guess that's farthest from the answer, or the later of two" {
  var desk = Desk.new(["的质量。".repeat(9)])
  (answered, checked) = each((6, 0), (4, 8))
  desk.answer(answered, "品質")
  expect desk.agenda() == [(checked, :spot_check, 8)]
}

test "no guess is farther from the answers than the one that's checked, wherever they are" {
  size = 20
  (first, second) = (each(0..size), each(0..size))

  // Another term's passages, and an exception, take up no places in the list.
  var desk = Desk.new(["软件，".repeat(7), "内存，".repeat(9), "软件，".repeat(size - 7 + 1)])
  ids = desk.passages().filter(passage => passage.term == "软件").map(passage => Int(passage.id))
  listed = ids[..3] + ids[4..]
  desk.answer(ids[3], "软件", :only_here)
  for at in [first, second] { desk.answer(listed[at], "軟體") }

  check =
    desk.agenda().first_where(((_, reason, _)) => reason is :spot_check) else panic("it's due")
  checked = listed.find(check.0) else panic("it's on a guess")
  for at in 0..size {
    expect (min((at - first).abs(), (at - second).abs()), at)
      <= (min((checked - first).abs(), (checked - second).abs()), checked)
  }
}
