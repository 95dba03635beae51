// Terms and lemmas for `Review.add_to_glossary`.

part of wording

import /src/lines { Spot }

// Whether each passage is as it was in `before`, or has lost its guesses and wasn't fixed.
spec fn Review.only_forgets_guesses(self, before: Review) -> Bool {
  identical(self, Review { ..before, terms: @terms, documents: @documents })
    and every id: PassageId {
      identical(@record(id), before.record(id))
        or (@record(id) is some(now)
          and now.history.choices.is_empty()
          and before.record(id)?.document == now.document
          and not before.has_fixed_wording(id))
    }
}

// Whether a term has the passages that it had before, if any, and its choices are where they were.
spec fn follows(term: TermReview, before: TermReview?) -> Bool {
  was = before else return term.passages.is_empty()
  term.entry.term == was.entry.term
    and identical(term.passages, was.passages)
    and was.choices.is_prefix_of(term.choices)
}

// Whether the same passages are under review as in `before`, with the same choices on them.
spec fn Review.carries_all_over(self, before: Review) -> Bool {
  every id: PassageId {
    @record(id)?.document == before.record(id)?.document
      and (@record(id) is none or @carries_over(before, id))
  }
}

spec fn Review.only_changes_passages(self, before: Review) -> Bool {
  identical(@glossary, before.glossary)
    and @decisions == before.decisions
    and @texts() == before.texts()
}

// Whether the only records that differ from those in `before` are new, and have no choices.
spec fn Review.only_adds_open(self, before: Review) -> Bool {
  every id: PassageId {
    identical(@record(id), before.record(id))
      or (before.record(id) is none and @record(id) is some(now) and now.history.choices.is_empty())
  }
}

spec fn line_of(document: Document, slot: Slot) -> [u8] {
  spot = spot_of(document.text.bytes, slot.span)
  spot.before + spot.inside + spot.after
}

// Whether the marks are right, apart from those on the lines that have one of these names.
spec fn Review.has_right_marks_on_lines_without(self, names: [Text]) -> Bool {
  every document in @documents {
    every slot in document.slots {
      @has_right_mark(document, slot) or has_name(names, line_of(document, slot))
    }
  }
}

proof fn refreshing_keeps_the_rest(before: Review, after: Review) {
  require after.only_refreshes(before)
  claim if before.is_in_step() { after.is_in_step() }
  claim if before.lists_choices() { after.lists_choices() }
}

proof fn other_lines_keep_their_marks(before: Review, after: Review, names: [Text]) {
  require identical(after.documents, before.documents) and after.has_marks_of(before)
  require after.glossary.has_names_of(before.glossary.names, names)
  claim if before.has_right_marks() { after.has_right_marks_on_lines_without(names) }

  prove every document in before.documents {
    every slot in document.slots {
      spot = spot_of(document.text.bytes, slot.span)
      has_name(names, line_of(document, slot))
        or is_safe_spot(after.glossary.names, spot) == is_safe_spot(before.glossary.names, spot)
    }
  } by {
    absent_names_protect_nothing(
      after.glossary,
      before.glossary.names,
      names,
      spot_of(document.text.bytes, slot.span),
    )
  }
}

proof fn absent_names_protect_nothing(whole: Glossary, known: [Text], new: [Text], spot: Spot) {
  require whole.has_names_of(known, new)

  spec line = spot.before + spot.inside + spot.after
  claim has_name(new, line) or is_safe_spot(whole.names, spot) == is_safe_spot(known, spot)
}

proof fn slots_share_their_lines(document: Document) {
  claim every line: Stretch {
    if document.has_line(line) {
      every at in line.first_slot..line.end_slot {
        line_of(document, document.slots[at]) == document.text.bytes[line.span.start..line.span.end]
      }
    }
  }
}
