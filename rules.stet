// The terms in which the review's claims are stated. None of this is compiled.

part of wording

// What the review knows of a passage, apart from its surroundings.
spec data Record { document: DocumentId, term: Text, choices: List<Text>, history: History }

// Returns none if the passage isn't under review.
spec fn Review.record(self, id: PassageId) -> Record? {
  term = try @terms.get(try @passage_terms.get(Int(id)))
  tracked = try term.passages.get(id)
  Record {
    document: tracked.document,
    term: term.entry.term,
    choices: term.choices,
    history: tracked.history,
  }
}

// Whether each of these slots has a passage under review, which belongs to that document.
spec fn Review.tracks(self, document: DocumentId, slots: [Slot]) -> Bool {
  every slot in slots {
    @record(slot.passage) is some(record) and record.document == document
  }
}

// Whether the only records that differ from those in `before` are of new passages.
spec fn Review.only_adds_to(self, before: Review) -> Bool {
  identical(self, Review { ..before, terms: @terms, passage_terms: @passage_terms })
    and @passage_terms.size >= before.passage_terms.size
    and every id: PassageId {
      Int(id) >= before.passage_terms.size or identical(@record(id), before.record(id))
    }
}

// Whether each slot is ready to go into a document. It's either new since `before`, or was there
// then and has been taken out of `undecided`.
spec fn Review.has_found(
  self,
  before: Review,
  id: DocumentId,
  slots: [Slot],
  undecided: Map<Span, Slot>,
) -> Bool {
  document = before.documents.get(Int(id)) else return false
  @tracks(id, slots) and every slot in slots {
    slot.span.is_on_one_line(document.text.bytes)
      and not undecided.has(slot.span)
      and (document.slots.has(slot) or Int(slot.passage) >= before.passage_terms.size)
  }
}
