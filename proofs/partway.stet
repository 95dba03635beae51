// What holds partway through a call, for the claims of the review's private helpers.

part of wording

// ---- What a helper leaves alone

// Whether no record or decision differs from those in `before`.
spec fn Review.has_records_of(self, before: Review) -> Bool {
  identical(self, Review { ..before, terms: @terms, documents: @documents })
    and every id: PassageId { identical(@record(id), before.record(id)) }
}

// Whether at most the passages' neighbors and their protection differ from those in `before`.
spec fn Review.only_refreshes(self, before: Review) -> Bool {
  @has_records_of(before) and identical(@documents, before.documents)
}

spec fn Review.has_marks_of(self, before: Review) -> Bool {
  every id: PassageId { @is_marked_protected(id) == before.is_marked_protected(id) }
}

// Whether a passage has the same record and mark as in `before`.
spec fn Review.keeps(self, before: Review, id: PassageId) -> Bool {
  identical(@record(id), before.record(id))
    and @is_marked_protected(id) == before.is_marked_protected(id)
}

// Whether the only records that differ from those in `before` are of new passages.
spec fn Review.only_adds_to(self, before: Review) -> Bool {
  identical(self, Review { ..before, terms: @terms, passage_terms: @passage_terms })
    and @passage_terms.size >= before.passage_terms.size
    and every id: PassageId { Int(id) >= before.passage_terms.size or @keeps(before, id) }
}

spec fn Review.keeps_texts_and_slots(self, before: Review) -> Bool {
  identical(self, Review { ..before, documents: @documents })
    and @documents.size == before.documents.size
    and every at, document in @documents {
      document.text == before.documents[at].text and document.slots == before.documents[at].slots
    }
}

// Whether every passage is either just as it was in `before`, or is typed.
spec fn Review.only_adds_typed(self, before: Review) -> Bool {
  identical(@glossary, before.glossary)
    and @decisions == before.decisions
    and @texts() == before.texts()
    and every at, document in @documents {
      every slot in document.slots {
        (@is_typed(slot.passage) and @shows(document.text, slot))
          or (before.documents[at].slots.has(slot)
            and identical(@record(slot.passage), before.record(slot.passage)))
      }
    }
}

// ---- Rewording

// Whether each passage's text is what its record says, unless it's about to be reworded.
spec fn Review.is_in_step_except(self, pending: [PassageId]) -> Bool {
  every document in @documents {
    every slot in document.slots { pending.has(slot.passage) or @shows(document.text, slot) }
  }
}

// Whether `wordings` has each of these passages that's under review, and no wrong wording.
spec fn Review.lists_wordings(
  self,
  wordings: Map<DocumentId, Map<PassageId, Text>>,
  passages: [PassageId],
) -> Bool {
  every _, in_document in wordings {
    every id, wording in in_document {
      is_phrase(wording.bytes) and @record(id) is some(record) and record.wording() == wording.bytes
    }
  }
    and every id in passages {
      if @record(id) is some(record) {
        wordings.get(record.document) is some(in_document) and in_document.has(id)
      }
    }
}

// Whether a replacement changes one whole passage of `before`, to the wording that it now has.
spec fn Review.has_reason_for(self, before: Review, replacement: Replacement) -> Bool {
  document = before.documents.get(Int(replacement.document)) else return false
  any slot in document.slots {
    replacement.changes(slot, document.text)
      and @record(slot.passage) is some(record)
      and record.wording() == replacement.new_text.bytes
  }
}

// Whether the replacements leave alone each passage whose text in `before` is still its wording.
spec fn Review.spares_what_it_shows(self, before: Review, replacements: [Replacement]) -> Bool {
  every document in before.documents {
    every slot in document.slots {
      if @shows(document.text, slot) {
        every each in replacements { not touches(each, document, slot) }
      }
    }
  }
}

// ---- Refreshing

// Whether the slots in these stretches of a document have the right marks.
spec fn Review.has_right_marks_in(self, id: DocumentId, stretches: [Stretch]) -> Bool {
  document = @documents.get(Int(id)) else return false
  every at, slot in document.slots {
    if any_has_slot(stretches, at) { @has_right_mark(document, slot) }
  }
}

spec fn Review.keeps_right_marks(self, before: Review) -> Bool {
  every document in @documents {
    every slot in document.slots {
      if before.has_right_mark(document, slot) { @has_right_mark(document, slot) }
    }
  }
}

// Whether the marks are right, apart from those within the reach of the editor's typing.
spec fn Review.has_right_marks_outside(self, id: DocumentId, reach: Span) -> Bool {
  every document in @documents {
    every slot in document.slots {
      @has_right_mark(document, slot) or (document.id == id and slot.span.overlaps(reach))
    }
  }
}

// Whether the marks are right, apart from those on these lines of one document.
spec fn Review.has_right_marks_off_lines(self, id: DocumentId, lines: [Stretch]) -> Bool {
  every document in @documents {
    every at, slot in document.slots {
      @has_right_mark(document, slot) or (document.id == id and any_has_slot(lines, at))
    }
  }
}

// ---- Searching again

spec fn Review.has_seams_at(self, id: DocumentId, span: Span) -> Bool {
  @documents.get(Int(id)) is some(document) and @glossary.seams.bound(document.text.bytes, span)
}

// Whether each slot is ready to go into a document. It's either new since `before`, or was there
// then and has been taken out of `undecided`.
spec fn Review.has_found(
  self,
  before: Review,
  id: DocumentId,
  slots: [Slot],
  undecided: Map<Span, Slot>,
) -> Bool {
  document = before.documents.get(Int(id)) else return false
  @tracks(id, slots) and every slot in slots {
    slot.span.is_on_one_line(document.text.bytes)
      and not undecided.has(slot.span)
      and (document.slots.has(slot)
        or (Int(slot.passage) >= before.passage_terms.size
          and @is_typed(slot.passage)
          and @shows(document.text, slot)))
  }
}
