// Whatever the editor types, the review has the terms that it would find in that text if it were a
// new document, and keeps each choice whose passage is still one of them.

import random
import /src/document { Replacement }
import /src/glossary { Entry }
import /src/ids { DocumentId }
import /wording { Passage, Review }
import ./desk { Desk }
import ./places { place_of }

// Few enough that terms often overlap, and contain each other.
const letters: List<Text> = ["文", "件", "夹"]
const others: List<Text> = ["，", "\n", "\u{e0100}"]

// Every term's one wording. It's in no term or name, so no replacement can spell one.
const new_wording = "甲"

data Session { desk: Desk, empty_review: Review, rng: random.Rng }

fn some_phrase(edit rng: random.Rng, least_size: Int) -> Text {
  var phrase = ""
  for _ in 0..least_size + rng.below(3) { phrase.add(letters[rng.below(letters.size)]) }
  phrase
}

fn Session.new(seed: u64) -> Session {
  var rng = random.new(seed), terms = Set<Text>()
  for _ in 0..4 { terms.add(some_phrase(edit rng, 1)) }
  entries = terms.map(term => Entry { term, wordings: [new_wording] })
  review = Review.new(entries, [some_phrase(edit rng, 3)])
  var session = Session { desk: Desk { review, texts: [] }, empty_review: review, rng }
  session.desk.add(session.some_text(24))
  session
}

fn Session.some_text(edit self, size: Int) -> Text {
  var text = ""
  for _ in 0..size {
    pieces = if @rng.below(8) == 0 { others } else { letters }
    text.add(pieces[@rng.below(pieces.size)])
  }

  text
}

fn is_unchanged(passage: Passage) -> Bool { passage.wording == passage.term }

// Replaces a passage, keeps its term, or does one and then the other.
fn Session.answer(edit self) {
  passage = copy @rng.choice(@desk.passages().filter(is_unchanged)) else return
  kind = @rng.below(4)
  if kind <= 1 { @desk.answer(Int(passage.id), new_wording, :only_here) }
  if kind >= 1 { @desk.answer(Int(passage.id), passage.term) }
}

fn Session.edit_by_hand(edit self) {
  chars = @desk.texts[0].char_list()
  from = @rng.below(chars.size + 1)
  size = @rng.below(3)
  change = Replacement {
    document: DocumentId(0),
    start: Text.from_chars(chars[..from]).size,
    old_text: Text.from_chars(chars[from..].first_items(@rng.below(3))),
    new_text: @some_text(size),
  }

  before = @desk.passages()
  @desk.edit_by_hand(change)
  after = @desk.passages()

  var fresh = copy @empty_review
  expected = fresh.passages(fresh.add_document(@desk.texts[0]))
  expect after.filter(is_unchanged).map(place_of) == expected.map(place_of)

  for passage in before {
    place = place_of(passage).after(change) else continue
    if after.first_where(each => place_of(each) == place) is some(now) {
      expect now.id == passage.id and now.wording == passage.wording
    }
  }
}

test "after any edit, the terms under review are those of a new document" (seed: u64) {
  var session = Session.new(seed)
  for _ in 0..24 {
    if session.rng.below(2) == 0 { session.answer() } else { session.edit_by_hand() }
  }
}
