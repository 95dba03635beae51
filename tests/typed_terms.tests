// Whatever the editor types, the review has the terms that it would find in that text if it were a
// new document, and keeps each choice whose passage is still one of them.

import random
import /wording { Passage, Review }
import ./desk { Desk, desk_with, entry }
import ./drawing { some_edit, some_text }
import ./places { place_of }

// Few enough that terms often overlap, and contain each other.
const letters: List<Text> = ["文", "件", "夹"]
const pieces: List<Text> = letters.repeat(7) + ["，", "\n", "\u{e0100}"]

// Every term's one wording. It's in no term or name, so no replacement can spell one.
const new_wording = "甲"

data Session { desk: Desk, empty_review: Review, rng: random.Rng }

fn Session.new(seed: u64) -> Session {
  var rng = random.new(seed), terms = Set<Text>()
  for _ in 0..4 { terms.add(some_text(edit rng, letters, 1, 3)) }
  entries = terms.map(term => entry(term, new_wording))
  names: List<Text> = [some_text(edit rng, letters, 3, 5)]
  desk = desk_with(entries, some_text(edit rng, pieces, 24, 24), names)
  Session { desk, empty_review: Review.new(entries, names), rng }
}

fn is_unchanged(passage: Passage) -> Bool { passage.wording == passage.term }

// Replaces a passage, keeps its term, or does one and then the other.
fn Session.answer(edit self) {
  passage = copy @rng.choice(@desk.passages().filter(is_unchanged)) else return
  kind = @rng.below(4)
  if kind <= 1 { @desk.answer(Int(passage.id), new_wording, :only_here) }
  if kind >= 1 { @desk.answer(Int(passage.id), passage.term) }
}

fn Session.edit_by_hand(edit self) {
  change = some_edit(edit @rng, @desk.texts[0], pieces)
  before = @desk.passages()
  @desk.edit_by_hand(change)
  after = @desk.passages()

  var fresh = copy @empty_review
  expected = fresh.passages(fresh.add_document(@desk.texts[0]))
  expect after.filter(is_unchanged).map(place_of) == expected.map(place_of)

  for passage in before {
    place = place_of(passage).after(change) else continue
    if after.first_where(each => place_of(each) == place) is some(now) {
      expect now.id == passage.id and now.wording == passage.wording
    }
  }
}

test "after any edit, the terms under review are those of a new document" (seed: u64) {
  var session = Session.new(seed)
  for _ in 0..24 {
    if session.rng.below(2) == 0 { session.answer() } else { session.edit_by_hand() }
  }
}
