// Makes random calls, good and bad, and then resumes the review from the log of the good ones.

import random
import /src/document { Replacement }
import /src/glossary { Entry }
import /src/history { Scope }
import /src/ids { DecisionId, DocumentId, PassageId }
import /wording { Outcome, Passage, Question, Review }
import ./desk { entries, names }
import ./drawing { some_piece, some_text }

type Call =
  | add_document(Text)
  | add_to_glossary(Entry, List<Text>)
  | answer(PassageId, Text, Scope)
  | extend_answers
  | undo(DecisionId)
  | report_edit(Replacement)

type Reply = added(DocumentId) | decided(Outcome) | replaced(List<Replacement>) | noted

fn make(edit review: Review, call: Call) -> Reply {
  match call {
    :add_document(text) => :added(review.add_document(text))
    :add_to_glossary(entry, new_names) => :replaced(review.add_to_glossary([entry], new_names))
    :answer(passage, wording, scope) => :decided(review.answer(passage, wording, scope))
    :extend_answers => :decided(review.extend_answers())
    :undo(decision) => :replaced(review.undo(decision))
    :report_edit(change) => {
      review.report_edit(change)
      :noted
    }
  }
}

const pieces: List<Text> = ["软件", "软件", "质量", "质量", "品", "，", "微", "\n"]
const wordings: List<Text> = ["軟體", "軟體", "品質", "質量", "质量"]

// The ids and places are guesses, so that each kind of failure comes up.
fn some_call(edit rng: random.Rng) -> Call {
  match rng.below(17) {
    0 | 1 => :add_document(some_text(edit rng, pieces, 6, 6))
    2..=7 => {
      scope: Scope = match rng.below(5) {
        0 => :only_here
        1 => :everywhere
        else => :similar_passages
      }

      :answer(PassageId(rng.below(12) - 1), some_piece(edit rng, wordings), scope)
    }
    8 => :extend_answers
    9 | 10 => :undo(DecisionId(rng.below(8) - 1))
    11 => {
      entry = Entry {
        term: some_piece(edit rng, pieces) + "品",
        wordings: [some_piece(edit rng, wordings)],
      }

      name = some_piece(edit rng, pieces) + some_piece(edit rng, ["", "质", "品"])
      :add_to_glossary(entry, if rng.below(2) == 0 { [] } else { [name] })
    }
    else => :report_edit(Replacement {
      document: DocumentId(rng.below(4) - 1),
      start: rng.below(8) * 3,
      old_text: if rng.below(2) == 0 { "" } else { some_piece(edit rng, pieces) },
      new_text: some_piece(edit rng, pieces),
    })
  }
}

// All that a host can read.
data View { texts: List<Text>, passages: List<Passage>, questions: List<Question> }

fn view(take review: Review) -> View {
  var texts = List<Text>(), passages = List<Passage>()
  loop {
    id = DocumentId(texts.size)
    texts.push(review.text(id) catch _ { break })
    passages.append(review.passages(id))
  }

  View { texts, passages, questions: review.questions(1000) }
}

test "a log of the calls that succeeded resumes a review, with the same ids" (seed: u64) {
  var rng = random.new(seed), review = Review.new(entries, names), log = List<(Call, Reply)>()
  for _ in 0..80 {
    call = some_call(edit rng)
    before = view(review)
    reply = make(edit review, call) catch _ {
      expect view(review) == before
      continue
    }

    log.push((call, reply))

    // This fills the ranking's cache, which the resumed review goes without.
    _ = review.questions(rng.below(3))
  }

  var resumed = Review.new(entries, names)
  for (call, reply) in log { expect make(edit resumed, call) == reply }
  expect view(resumed) == view(review)
}

// A host's saved log names these ids, so numbering them another way would break it.
test "ids count up in the order that things are found and decided" {
  var review = Review.new(entries, names)
  expect review.add_document("质量，软件") == DocumentId(0)
  expect review.add_document("软件") == DocumentId(1)
  review.report_edit(Replacement {
    document: DocumentId(0),
    start: 0,
    old_text: "质量",
    new_text: "内存，文件",
  })

  expect view(review).passages.map(passage => Int(passage.id)) == [3, 4, 1, 2]

  first = review.answer(PassageId(2), "軟體", :similar_passages)
  expect first.decision == DecisionId(0)
  expect first.replacements.map(each => (Int(each.document), Int(each.start))) == [(1, 0), (0, 18)]

  _ = review.undo(first.decision)
  expect review.answer(PassageId(2), "品質", :only_here) fails :not_a_choice
  expect review.extend_answers().decision == DecisionId(1)
}
