// A term that stands inside one of its own longer wordings, as 算法 does in 演算法.

import /src/glossary { Entry }
import /src/history { Scope }
import /wording { Review }
import ./desk { Desk }

fn entry(term: Str, wording: Str) -> Entry { Entry { term, wordings: [wording] } }

fn desk_with(entries: List<Entry>, text: Str) -> Desk {
  var desk = Desk { review: Review.new(entries, []), texts: [] }
  desk.add(text)
  desk
}

fn algorithms(text: Str) -> Desk { desk_with([entry("算法", "演算法")], text) }

test "a wording that's already there isn't replaced again" {
  var desk = algorithms("这个算法很快。那个演算法很慢。")
  scope: Scope = each(:similar_passages, :everywhere)
  expect desk.passages().size == 1 and desk.agenda() == [(0, :open, 1)]

  decision = desk.answer(0, "演算法", scope)
  expect desk.texts == ["这个演算法很快。那个演算法很慢。"] and desk.agenda().is_empty()
  expect algorithms(desk.texts[0]).passages().is_empty()

  desk.undo(decision)
  expect desk.texts == ["这个算法很快。那个演算法很慢。"]
}

test "typing can put a term inside its wording, and can uncover one" {
  var desk = algorithms("甲算法。乙算法。丙演算法。")
  expect desk.passages().size == 2
  desk.type_after("甲", "", "演")
  desk.type_after("乙", "", "的演")
  expect desk.statuses() == [:by_hand] and desk.agenda().is_empty()

  desk.type_after("丙", "演", "")
  desk.extend_answers()
  expect desk.statuses() == [:by_hand, :open] and desk.texts == ["甲演算法。乙的演算法。丙算法。"]
}

test "adding the longer wording takes back a guess inside it" {
  var desk = desk_with([entry("包", "套件")], "安装包。网络封包。")
  decision = desk.answer(0, "套件")
  expect desk.texts == ["安装套件。网络封套件。"]

  desk.add_to_glossary([entry("包", "封包")])
  expect desk.texts == ["安装套件。网络封包。"]
  expect desk.statuses() == [:by_hand] and desk.agenda().is_empty()

  desk.undo(decision)
  expect desk.texts == ["安装包。网络封包。"] and desk.statuses() == [:open]
}
