// Random glossaries and texts, made of code points that join with their neighbors.

import random
import unicode
import /src/document { Replacement }
import /src/glossary { Entry }
import /src/ids { DecisionId, DocumentId }
import /wording { Review }
import ./desk { Desk }
import ./model { touches_name }

// A flag's half, two Hangul jamo, an emoji, a joiner, an accent and a prefix are among these.
const code_points: List<Text> = [
  "件",
  "件",
  "a",
  " ",
  "\r",
  "\n",
  "🇹",
  "\u{1100}",
  "\u{1161}",
  "👩",
  "\u{200d}",
  "\u{301}",
  "\u{600}",
]

fn some_text(edit rng: random.Rng, size: Int) -> Text {
  var text = ""
  for _ in 0..size { text.add(code_points[rng.below(code_points.size)]) }
  text
}

fn some_phrase(edit rng: random.Rng) -> Text {
  loop {
    size = 1 + rng.below(2)
    phrase = some_text(edit rng, size)
    _ = Review.new([], [phrase]) catch _ { continue }
    return phrase
  }
}

fn character_edges(text: Str) -> List<Int> {
  var edges: List<Int> = [0], at = 0
  for character in unicode.graphemes(text) {
    at += character.size
    edges.push(at)
  }

  edges
}

test "no answer splits a character or touches a name, whatever the glossary" (seed: u64) {
  var rng = random.new(seed)
  terms = Set.of([some_phrase(edit rng), some_phrase(edit rng), some_phrase(edit rng)])
  var entries = List<Entry>()
  for term in terms {
    entries.push(Entry { term, wordings: [some_phrase(edit rng)] })
  }

  names: List<Text> = [some_phrase(edit rng) + some_phrase(edit rng)]

  var desk = Desk { review: Review.new(entries, names), texts: [] }, decisions = List<DecisionId>()
  desk.add(some_text(edit rng, 40))
  for _ in 0..6 {
    chars = desk.texts[0].char_list()
    from = rng.below(chars.size + 1)
    old_text = Text.from_chars(chars[from..].first_items(rng.below(2)))
    start = Text.from_chars(chars[..from]).size
    desk.edit_by_hand(Replacement {
      document: DocumentId(0),
      start,
      old_text,
      new_text: some_text(edit rng, 1),
    })

    [question] = desk.review.questions(1) else continue
    outcome = desk.review.answer(question.passage.id, question.choices[0], :similar_passages)
    edges = character_edges(desk.texts[0])
    for each in outcome.replacements {
      end = each.start + each.old_text.size
      expect edges.has(each.start) and edges.has(end)
      expect not touches_name(desk.texts[0], each.start, end, names)
    }

    desk.apply(outcome.replacements)
    decisions.push(outcome.decision)
  }

  for decision in decisions { desk.undo(decision) }
}
