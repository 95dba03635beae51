// Random glossaries and texts, made of code points that join with their neighbors.

import random
import unicode
import /src/document { Replacement }
import /src/glossary { Entry }
import /src/ids { DecisionId }
import /wording { Review }
import ./desk { Desk, desk_with, entry }
import ./drawing { some_edit, some_text }
import ./model { completes, places_around, places_of, touches_name }
import ./places { Place, replaced_by, written_by }

// A flag's half, two Hangul jamo, an emoji, a joiner, an accent and a prefix are among these.
const code_points: List<Text> = [
  "件",
  "件",
  "a",
  " ",
  "\r",
  "\n",
  "🇹",
  "\u{1100}",
  "\u{1161}",
  "👩",
  "\u{200d}",
  "\u{301}",
  "\u{600}",
]

fn some_phrase(edit rng: random.Rng) -> Text {
  loop {
    phrase = some_text(edit rng, code_points, 1, 2)
    _ = Review.new([], [phrase]) catch _ { continue }
    return phrase
  }
}

fn character_edges(text: Str) -> List<Int> {
  var edges: List<Int> = [0], at = 0
  for character in unicode.graphemes(text) {
    at += character.size
    edges.push(at)
  }

  edges
}

// Some text that a decision wrote, and that undoing it has to take back.
data Written {
  decision: DecisionId,
  place: Place,
  old_text: Text,
  // Whether replacements have ever left it as part of a larger character.
  was_joined: Bool = false,
}

// Only open passages are answered, so no text is written by two decisions.
data Session {
  desk: Desk,
  // Each term's one wording.
  wordings: Map<Text, Text>,
  names: List<Text>,
  rng: random.Rng,
  standing: List<DecisionId> = [],
  written: List<Written> = [],
}

fn Session.new(seed: u64) -> Session {
  var rng = random.new(seed), entries = List<Entry>()
  terms = Set.of([some_phrase(edit rng), some_phrase(edit rng), some_phrase(edit rng)]).keys()
  for term in terms { entries.push(entry(term, some_phrase(edit rng))) }

  names: List<Text> = [some_phrase(edit rng) + some_phrase(edit rng), entries[0].wordings[0] + "件"]
  desk = desk_with(entries, some_text(edit rng, code_points, 40, 40), names)
  wordings = Map.of(entries, each => (each.term, each.wordings[0]))
  Session { desk, wordings, names, rng }
}

fn Session.text(self) -> Text { @desk.texts[0] }

fn Session.is_whole(self, start: Int, end: Int) -> Bool {
  edges = character_edges(@text())
  edges.has(start) and edges.has(end)
}

fn Session.is_clear(self, start: Int, end: Int) -> Bool {
  @is_whole(start, end) and not touches_name(@text(), start, end, @names)
}

fn Session.answer(edit self) {
  asked = @desk.review.questions(1000).first_where(each => each.reason is :open) else return
  outcome = @desk.review.answer(asked.passage.id, asked.choices[0], :similar_passages)
  for each in outcome.replacements {
    expect @is_clear(each.start, replaced_by(each).end)
    @follow(each)
    @written.push(Written {
      decision: outcome.decision,
      place: written_by(each),
      old_text: each.old_text,
    })
  }

  @apply(outcome.replacements)
  @standing.push(outcome.decision)
}

fn Session.undo(edit self) {
  if @standing.is_empty() { return }
  decision = @standing.remove(@rng.below(@standing.size))
  taken_back = @written.filter(each => each.decision == decision)
  @written.retain(each => each.decision != decision)

  var restored = @text()
  for each in taken_back.sorted_by(each => -each.place.start) {
    expect each.was_joined or @is_whole(each.place.start, each.place.end)
    restored.replace_range(each.place.start, each.place.end, each.old_text)
  }

  replacements = @desk.review.undo(decision)
  for each in replacements {
    expect taken_back.any(written => written.place == replaced_by(each))
    @follow(each)
  }

  @apply(replacements)
  expect @text() == restored
}

// Moves what's written past a replacement, which mustn't touch any of it.
fn Session.follow(edit self, change: Replacement) {
  for edit each in @written {
    each.place = each.place.after(change) else panic("it was touched")
  }
}

fn Session.apply(edit self, replacements: [Replacement]) {
  @desk.apply(replacements)
  for at in 0..@written.size {
    place = @written[at].place
    if not @is_whole(place.start, place.end) { @written[at].was_joined = true }
  }
}

fn Session.edit_by_hand(edit self) {
  change = some_edit(edit @rng, @desk.texts[0], code_points, most_deleted: 1, most_typed: 1)
  if change.old_text.is_empty() and change.new_text.is_empty() { return }
  old_edges = character_edges(@text())
  completed = @desk.passages()
    .first_where(each => completes(change, each, [each.term, @wordings[each.term]]))?.start
  @desk.edit_by_hand(change)
  @written = @written.filter_map(each => {
    place = try each.place.after(change)
    is_rewritten = each.place.start == completed
      or @is_in_typed_name(place, change)
      or @is_joined_by(change, place.start, was_an_edge: old_edges.has(each.place.start))
      or @is_joined_by(change, place.end, was_an_edge: old_edges.has(each.place.end))
    if is_rewritten { none } else { Written { ..each, place } }
  })
}

fn Session.is_in_typed_name(self, place: Place, change: Replacement) -> Bool {
  places_of(@text(), @names).any(((start, end)) => {
    name = Place { ..place, start, end }
    name.overlaps(place) and name.overlaps(written_by(change))
  })
}

// Whether a position is inside a character that the edit has formed, or has a part in.
fn Session.is_joined_by(self, change: Replacement, at: Int, was_an_edge: Bool) -> Bool {
  edges = character_edges(@text())
  if edges.has(at) { return false }
  next = edges.find_where(edge => edge > at) else panic("the text ends at an edge")
  character = Place { document: change.document, start: edges[next - 1], end: edges[next] }
  was_an_edge or character.overlaps(written_by(change))
}

fn Session.check_marks(self) {
  for passage in @desk.passages() {
    expect (passage.status is :protected) == not @is_clear(passage.start, passage.end)
  }
}

test "names and characters are spared, and undo restores the text, whatever the glossary" (
  seed: u64,
) {
  var session = Session.new(seed)
  for _ in 0..16 {
    match session.rng.below(6) {
      0 | 1 => session.answer()
      2 => session.undo()
      else => session.edit_by_hand()
    }

    session.check_marks()
  }

  while not session.standing.is_empty() { session.undo() }
  session.check_marks()

  // No term has dropped out of the review, unless it's inside its own wording. A replacement can
  // make a new one, by pairing the halves of the flags after it differently, and the library
  // doesn't look for those.
  passages = session.desk.passages()
  for (start, end) in places_of(session.text(), session.wordings.keys()) {
    is_among_flags =
      session.text()[..start].ends_with("🇹") and session.text()[start..].starts_with("🇹")
    wording = session.wordings[session.text()[start..end]]
    expect not session.is_clear(start, end)
      or is_among_flags
      or not places_around(session.text(), start, end, [wording]).is_empty()
      or passages.any(each => each.start < end and start < each.end)
  }
}

// Two Hangul jamo, which make one syllable when they meet.
const lead = "\u{1100}"
const vowel = "\u{1161}"

test "an undo wins over a character that a replacement formed, even after typing on its line" {
  var desk = desk_with([entry("甲", lead), entry(vowel, "乙")], "甲{vowel}。")
  decision = desk.answer(0, lead)
  desk.type_after("", "", "好")
  desk.type_after("。", "", "好")
  expect desk.statuses() == [:protected, :protected]

  desk.undo(decision)
  expect desk.texts == ["好甲{vowel}。好"]
  expect desk.statuses() == [:open, :open]
}

test "a character wins over an undo once the editor has typed a part of it" {
  var desk = desk_with([entry("甲", lead), entry(vowel, "乙")], "甲{vowel}")
  decision = desk.answer(0, lead)
  desk.type_after(vowel, "", "\u{301}")
  desk.undo(decision)
  expect desk.texts == ["{lead}{vowel}\u{301}"]
}

test "a flag wins over an undo if typing further back has paired its halves" {
  var desk = desk_with([entry("甲", "🇹🇼"), entry(vowel, "乙")], "🇯🇵甲")
  decision = desk.answer(0, "🇹🇼")
  desk.type_after("", "", "🇺")
  desk.undo(decision)
  expect desk.texts == ["🇺🇯🇵🇹🇼"]
}

test "typing that completes a passage as its term wins over an undo" {
  var desk = desk_with([entry("🇹件", "件"), entry(vowel, "乙")], "🇹件")
  decision = desk.answer(0, "件")
  desk.type_after("", "", "🇹")
  desk.undo(decision)
  expect desk.texts == ["🇹件"] and desk.statuses() == [:by_hand]
}
