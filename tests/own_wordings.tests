// A term that stands inside one of its own longer wordings, as 算法 does in 演算法.

import /src/glossary { Entry }
import /src/history { Scope }
import ./desk { Desk, desk_with, entry }

fn algorithms(text: Str) -> Desk { desk_with([entry("算法", "演算法")], text) }

test "a wording that's already there isn't replaced again" {
  var desk = algorithms("这个算法很快。那个演算法很慢。")
  scope: Scope = each(:similar_passages, :everywhere)
  expect desk.passages().size == 1 and desk.agenda() == [(0, :open, 1)]

  decision = desk.answer(0, "演算法", scope)
  expect desk.texts == ["这个演算法很快。那个演算法很慢。"] and desk.agenda().is_empty()
  expect algorithms(desk.texts[0]).passages().is_empty()

  desk.undo(decision)
  expect desk.texts == ["这个算法很快。那个演算法很慢。"]
}

test "typing can put a term inside its wording, and can uncover one" {
  var desk = algorithms("甲算法。乙算法。丙演算法。")
  expect desk.passages().size == 2
  desk.type_after("甲", "", "演")
  desk.type_after("乙", "", "的演")
  expect desk.statuses() == [:by_hand] and desk.agenda().is_empty()

  desk.type_after("丙", "演", "")
  desk.extend_answers()
  expect desk.statuses() == [:by_hand, :open] and desk.texts == ["甲演算法。乙的演算法。丙算法。"]
}

test "adding the longer wording takes back a guess inside it" {
  var desk = desk_with([entry("包", "套件")], "安装包。网络封包。")
  decision = desk.answer(0, "套件")
  expect desk.texts == ["安装套件。网络封套件。"]

  desk.add_to_glossary([entry("包", "封包")])
  expect desk.texts == ["安装套件。网络封包。"]
  expect desk.statuses() == [:by_hand] and desk.agenda().is_empty()

  desk.undo(decision)
  expect desk.texts == ["安装包。网络封包。"] and desk.statuses() == [:open]
}

test "the term may be anywhere in its wording, and a word that only looks like it is left alone too" {
  entries: List<Entry> = [Entry { term: "包", wordings: ["包", "封包", "包裹", "小包包袋"] }]
  expect desk_with(entries, "封包，包裹，小包包袋").passages().is_empty()
  expect desk_with(entries, "封\n包，包封，小包包").passages().size == 4
  expect algorithms("推演算法").passages().is_empty()
}

test "other terms are found inside the wording, and hidden by the term, as they would be" {
  var desk =
    desk_with([entry("算法", "演算法"), entry("演", "表"), entry("法很", "甲")], "演算法很快")
  expect desk.terms() == ["演"]

  desk.type_after("快", "", "，演算法很慢")
  desk.add_to_glossary([entry("快", "乙")])
  expect desk.terms() == ["演", "快", "演"]
}

test "a wording counts even if a passage that I kept is part of it" {
  var desk = desk_with([entry("算法", "演算法"), entry("演", "表")], "演算法。")
  desk.answer(0, "演")
  desk.type_after("。", "", "好")
  expect desk.passages().size == 1
}

test "a wording that a replacement helps to spell doesn't count, but one that I correct does" {
  var desk = desk_with([entry("算法", "演算法"), entry("表", "演")], "表算法。表")
  desk.answer(0, "演")
  desk.type_after("。演", "", "算法")
  desk.add_to_glossary([entry("算法", "演算法")])
  expect desk.texts == ["演算法。演算法"] and desk.statuses() == [:by_hand, :open, :inferred, :open]

  desk.type_after("", "演", "表")
  desk.type_after("", "表", "演")
  desk.add_to_glossary([entry("算法", "演算法")])
  expect desk.statuses() == [:by_hand, :inferred, :open]
}

test "a term that was kept leaves the review when my typing puts it inside its wording" {
  var desk = algorithms("算法，算法，演的算法")
  decision = desk.answer(0, "算法")
  desk.type_after("，", "", "的演")
  desk.type_after("演", "的", "")
  desk.type_after("", "", "的演")
  expect desk.passages().is_empty()

  desk.undo(decision)
  expect desk.texts == ["的演算法，的演算法，演算法"]
}

test "a guess with another wording stays, and a correction inside the wording is an answer" {
  var desk = algorithms("算法，算法，算法")
  desk.answer(0, "演算法")
  desk.type_after("，", "", "演")
  expect desk.statuses() == [:by_hand, :inferred, :inferred]

  (old_text, new_text) = each(("演算法", "算法"), ("演", ""))
  desk.type_after("，演", old_text, new_text)
  desk.type_after("", "", "好")
  expect desk.statuses() == [:by_hand, :by_hand, :reopened]
}

test "a wording that my picked one hid when it was added isn't guessed at after an undo" {
  var desk = desk_with([entry("包", "套件")], "安装包。\n网络封包。")
  picked = desk.answer(1, "套件", :only_here)
  desk.add_to_glossary([entry("包", "封包")])
  desk.undo(picked)
  desk.answer(0, "封包", each(Scope.similar_passages, :everywhere))
  desk.extend_answers()
  expect desk.texts == ["安装封包。\n网络封包。"] and desk.agenda() == [(1, :open, 1)]
}

test "a sheltered passage leaves the review if its entry is added again after the undo" {
  var desk = desk_with([entry("包", "套件")], "网络封包。")
  picked = desk.answer(0, "套件")
  desk.add_to_glossary([entry("包", "封包")])
  desk.undo(picked)
  expect desk.texts == ["网络封包。"] and desk.agenda() == [(0, :open, 1)]

  expect desk.add_to_glossary([entry("包", "封包")]).is_empty()
  expect desk.passages().is_empty() and desk.agenda().is_empty()
}

test "an earlier guess there is reopened when the undo brings it back" {
  var desk = desk_with([entry("包", "套件")], "安装包。网络封包。")
  desk.answer(0, "套件")
  picked = desk.answer(1, "套件")
  desk.add_to_glossary([entry("包", "封包")])
  desk.undo(picked)
  expect desk.texts == ["安装套件。网络封套件。"] and desk.agenda() == [(1, :reopened, 1)]
}

test "nor is a term guessed at if another term's picked wording hides the one around it" {
  var desk = desk_with([entry("算法", "演算法"), entry("演", "表")], "算法。演算法。")
  picked = desk.answer(1, "表")
  desk.add_to_glossary([entry("算法", "演算法")])
  desk.answer(0, "演算法")
  desk.undo(picked)
  expect desk.texts == ["演算法。演算法。"]
}
