// An edit searches just as far as the nearest seams, once its line has been searched. These
// sessions compare that with a twin review, which searches the whole line each time.

import random
import /tests/drawing { some_edit, some_piece, some_text }

// Terms, wordings and names overlap, and some of these code points join with their neighbors.
const code_points: List<Text> = [
  "文",
  "件",
  "夹",
  "档",
  "7",
  " ",
  "。",
  "\n",
  "🇹",
  "👩",
  "\u{200d}",
  "\u{301}",
  "\u{600}",
]

data Twins {
  quick: Review,
  plain: Review,
  rng: random.Rng,
  alphabet: List<Text>,
  decisions: List<DecisionId> = [],
}

const only = DocumentId(0)

fn Twins.new(seed: u64) -> Twins {
  var rng = random.new(seed)
  alphabet =
    code_points[..2] + List.filled_by(1 + rng.below(6), _ => some_piece(edit rng, code_points))
  text = some_text(edit rng, alphabet, 60, 60)
  var twins = Twins { quick: Review.new([], []), plain: Review.new([], []), rng, alphabet }
  _ = twins.quick.add_document(text)
  _ = twins.plain.add_document(text)
  for _ in 0..4 { twins.add_to_glossary() }
  twins
}

fn Twins.some_phrase(edit self, least: Int, most: Int) -> Text {
  some_text(edit @rng, @alphabet, least, most)
}

fn Twins.add_to_glossary(edit self) {
  term = @some_phrase(1, 3)
  wordings: List<Text> = [@some_phrase(1, 3), some_piece(edit @rng, @alphabet) + term]
  entries: List<Entry> = [Entry { term, wordings: wordings[..1 + @rng.below(2)] }]
  names = List.filled_by(@rng.below(2), _ => @some_phrase(3, 4))
  replacements = @plain.add_to_glossary(entries, names) catch _ { return }
  expect @quick.add_to_glossary(entries, names) == replacements
}

fn Twins.answer(edit self) {
  question = copy @rng.choice(@plain.questions(1000)) else return
  wording = question.choices[@rng.below(question.choices.size)]
  outcome = @plain.answer(question.passage.id, wording, :similar_passages)
  expect @quick.answer(question.passage.id, wording, :similar_passages) == outcome
  @decisions.push(outcome.decision)
}

fn Twins.undo(edit self) {
  if @decisions.is_empty() { return }
  decision = @decisions.remove(@rng.below(@decisions.size))
  expect @quick.undo(decision) == @plain.undo(decision)
}

fn Twins.edit_by_hand(edit self) {
  change = some_edit(edit @rng, @plain.text(only), @alphabet)
  @plain.forget_searches()
  @plain.report_edit(change)
  @quick.report_edit(change)
}

test "an edit leaves the passages and groups that a search of its whole line would" (seed: u64) {
  set_time_limit(120s)
  var twins = Twins.new(seed)
  for _ in 0..50 {
    match twins.rng.below(12) {
      0 | 1 => twins.answer()
      2 => twins.undo()
      3 => twins.add_to_glossary()
      else => twins.edit_by_hand()
    }

    passages = twins.plain.passages(only)
    expect twins.quick.passages(only) == passages
    for passage in passages {
      expect twins.quick.tracked(passage.id).context == twins.plain.tracked(passage.id).context
    }
  }
}
