// Undoing a decision straight after it's made gives back every document, byte for byte, and every
// passage's history.

part of wording

fn answer_and_undo(edit review: Review, passage: PassageId, wording: Str, scope: Scope)
    fails ReviewError {
  claim succeeds == (old review).can_answer(passage, wording)
  claim if (old review).is_sound() {
    review.texts() == (old review).texts() and review.has_histories_of(old review)
  }

  outcome = review.answer(passage, wording, scope)
  spec decided = review
  _ = review.undo(outcome.decision)
  proof if (old review).is_sound() {
    undoing_restores_all(old review, decided, review, outcome.decision)
  }
}

fn extend_and_undo(edit review: Review) fails ReviewError {
  claim succeeds
  claim if (old review).is_sound() {
    review.texts() == (old review).texts() and review.has_histories_of(old review)
  }

  outcome = review.extend_answers()
  spec decided = review
  _ = review.undo(outcome.decision)
  proof if (old review).is_sound() {
    undoing_restores_all(old review, decided, review, outcome.decision)
  }
}

spec fn Review.has_histories_of(self, before: Review) -> Bool {
  every document in before.documents {
    every slot in document.slots {
      @record(slot.passage)?.history == before.record(slot.passage)?.history
    }
  }
}

proof fn undoing_restores_all(
  before: Review,
  decided: Review,
  after: Review,
  decision: DecisionId,
) {
  require before.is_sound() and Int(decision) == before.decisions.size
  require decided.has_gaps_of(before) and decided.differs_only_by(before, decision)
  require after.has_gaps_of(decided) and after.differs_only_by(decided, decision)
  require after.reads_without(decided, decision)
  claim after.texts() == before.texts() and after.has_histories_of(before)

  prove every document in before.documents {
    every slot in document.slots {
      before.record(slot.passage) is some(was)
        and was.history.without(decision) == was.history.choices
    }
  }

  prove every at, document in before.documents { after.documents[at].text == document.text } by {
    same_start(document, after.documents[at], document.slots.size)
  }
}

// Two documents with the same gaps and wordings are the same, as far as the slot at `count`.
proof fn same_start(a: Document, b: Document, count: Int) {
  require b.has_gaps_of(a) and 0 <= count <= a.slots.size
  require every at, slot in a.slots {
    b.slots[at].span.holds(b.text.bytes, a.text.bytes[slot.span.start..slot.span.end])
  }

  claim a.text.bytes[..a.slots.get(count)?.span.start else a.text.size]
    == b.text.bytes[..b.slots.get(count)?.span.start else b.text.size]

  if count > 0 { same_start(a, b, count - 1) }
}
