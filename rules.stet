// The terms in which the exports' claims are stated. None of this is compiled.

part of wording

import /src/characters { has_unicode_edges, max_text_size }

// ---- A passage

// What the review knows of a passage, apart from its surroundings.
spec data Record { document: DocumentId, term: Text, choices: List<Text>, history: History }

// Returns none if the passage isn't under review.
spec fn Review.record(self, id: PassageId) -> Record? {
  term = try @terms.get(try @passage_terms.get(Int(id)))
  tracked = try term.passages.get(id)
  Record {
    document: tracked.document,
    term: term.entry.term,
    choices: term.choices,
    history: tracked.history,
  }
}

// The wording that a passage has when these are the choices that stand on it.
spec fn Record.wording_after(self, choices: [Choice]) -> [u8] {
  latest = choices.last() else return @term.bytes
  if @choices.get(latest.wording) is some(wording) { wording.bytes } else { @term.bytes }
}

spec fn Record.wording(self) -> [u8] { @wording_after(@history.choices) }

spec fn Review.has_hand_choice(self, id: PassageId) -> Bool {
  @record(id) is some(record) and record.history.has_hand_choice()
}

// Whether a passage counts as chosen by hand, and has no choice that an undo could take back.
spec fn Review.is_typed(self, id: PassageId) -> Bool {
  @record(id) is some(record)
    and record.history.is_typed
    and every choice in record.history.choices { choice.decision is none }
}

spec fn Review.is_marked_protected(self, id: PassageId) -> Bool {
  at = @passage_terms.get(Int(id)) else return false
  @terms.get(at) is some(term) and term.passages.get(id)?.is_protected == true
}

spec fn Review.is_sheltered(self, id: PassageId) -> Bool {
  at = @passage_terms.get(Int(id)) else return false
  @terms.get(at) is some(term) and term.passages.get(id)?.is_sheltered == true
}

spec fn Review.can_answer(self, id: PassageId, wording: Str) -> Bool {
  @record(id) is some(record)
    and not @is_marked_protected(id)
    and any choice in record.choices { choice == wording }
}

// Whether what a host is told of a passage is what the other claims go by.
spec fn Review.describes(self, passage: Passage, slot: Slot) -> Bool {
  record = @record(slot.passage) else return false
  passage.id == slot.passage
    and passage.document == record.document
    and passage.start == slot.span.start
    and passage.end == slot.span.end
    and passage.term == record.term
    and passage.wording.bytes == record.wording()
    and (passage.status is :protected) == @is_marked_protected(slot.passage)
    and (passage.status is not :by_hand or record.history.has_hand_choice())
}

// ---- What holds between calls

// Whether each of these slots has a passage under review, which belongs to that document.
spec fn Review.tracks(self, document: DocumentId, slots: [Slot]) -> Bool {
  every slot in slots {
    @record(slot.passage) is some(record) and record.document == document
  }
}

// What a new review starts with, and every call keeps.
spec fn Review.is_sound(self) -> Bool { @is_in_step() and @lists_choices() and @has_right_marks() }

spec fn Review.is_in_step(self) -> Bool {
  every document in @documents {
    every slot in document.slots { @shows(document.text, slot) }
  }
}

// Whether the text in a slot is what its passage's record says.
spec fn Review.shows(self, text: Str, slot: Slot) -> Bool {
  @record(slot.passage) is some(record) and slot.span.holds(text.bytes, record.wording())
}

// Whether each choice that a decision made belongs to one that stands, and that lists its passage.
spec fn Review.lists_choices(self) -> Bool {
  every document in @documents {
    every slot in document.slots { @lists_choices_of(slot.passage) }
  }
}

spec fn Review.lists_choices_of(self, id: PassageId) -> Bool {
  record = @record(id) else return true
  every choice in record.history.choices {
    if choice.decision is some(decision) {
      @decisions.get(Int(decision)) is some(:standing(passages)) and passages.has(id)
    }
  }
}

spec fn Review.has_right_marks(self) -> Bool {
  every document in @documents {
    every slot in document.slots { @has_right_mark(document, slot) }
  }
}

// Whether a passage is marked as protected exactly if it's in a name, or a larger character.
spec fn Review.has_right_mark(self, document: Document, slot: Slot) -> Bool {
  @is_marked_protected(slot.passage)
    != is_safe_spot(@glossary.names, spot_of(document.text.bytes, slot.span))
}

// ---- The host's documents

spec fn Review.texts(self) -> [[u8]] { @documents.map(document => document.text.bytes) }

spec fn Review.texts_after(self, change: Replacement) -> [[u8]] {
  text = @texts().get(Int(change.document)) else return []
  if change.end() > text.size { return [] }
  changed = text[..change.start] + change.new_text.bytes + text[change.end()..]
  @texts().with_item_at(Int(change.document), changed)
}

// Whether these replacements, and nothing else, turn the documents of `before` into this review's.
spec fn Review.results_from(self, before: Review, replacements: [Replacement]) -> Bool {
  @has_gaps_of(before) and @has_texts_from(before, replacements)
}

// The same, though the documents may have other passages now.
spec fn Review.has_texts_from(self, before: Review, replacements: [Replacement]) -> Bool {
  @documents.size == before.documents.size
    and every each in replacements { 0 <= Int(each.document) < @documents.size }
    and every at, document in before.documents {
      document.becomes(@documents[at], of_document(replacements, at))
    }
}

spec fn of_document(replacements: [Replacement], at: Int) -> [Replacement] {
  replacements.filter(each => Int(each.document) == at)
}

// Whether the documents have the same passages as in `before`, and the same text between them.
spec fn Review.has_gaps_of(self, before: Review) -> Bool {
  @documents.size == before.documents.size
    and every at, document in @documents { document.has_gaps_of(before.documents[at]) }
}

// ---- Hand choices

// Whether no replacement touches a passage that the editor has picked or typed by hand, apart from
// the one that's being answered.
spec fn Review.spares_hand_choices(
  self,
  replacements: [Replacement],
  answered: PassageId?,
) -> Bool {
  every document in @documents {
    every slot in document.slots {
      if slot.passage != answered and @has_hand_choice(slot.passage) {
        every each in replacements { not touches(each, document, slot) }
      }
    }
  }
}

// Whether a replacement has any text in common with this slot of that document.
spec fn touches(replacement: Replacement, document: Document, slot: Slot) -> Bool {
  replacement.document == document.id
    and replacement.start < slot.span.end
    and slot.span.start < replacement.end()
}

// Whether each passage that had a choice by hand in `before` has the same record, apart from the
// one that's being answered.
spec fn Review.keeps_hand_choices(self, before: Review, answered: PassageId?) -> Bool {
  every id: PassageId {
    if id != answered and before.has_hand_choice(id) { identical(@record(id), before.record(id)) }
  }
}

// Whether each passage has the record that it had in `before`, unless it's typed.
spec fn Review.keeps_records(self, before: Review) -> Bool {
  every document in @documents {
    every slot in document.slots {
      @is_typed(slot.passage) or identical(@record(slot.passage), before.record(slot.passage))
    }
  }
}

// Whether all that's under review in the wording that this edit completed counts as typed.
spec fn Review.yields_to_completion(self, before: Review, change: Replacement) -> Bool {
  was = before.documents.get(Int(change.document)) else return false
  now = @documents.get(Int(change.document)) else return false
  every completed in was.slots {
    if before.completes_first(change, was, completed) {
      end = completed.span.end + change.new_text.size
      every slot in now.slots {
        if slot.span.start < end and completed.span.start < slot.span.end {
          @is_typed(slot.passage)
        }
      }
    }
  }
}

// An edit that could complete the passages on both sides belongs to the earlier one.
spec fn Review.completes_first(self, change: Replacement, document: Document, slot: Slot) -> Bool {
  @completes(change, document, slot) and every other in document.slots {
    if other.span.start < slot.span.start { not @completes(change, document, other) }
  }
}

// Whether an edit only inserts text, at a passage's start or end, and the two together are one of
// that passage's choices.
spec fn Review.completes(self, change: Replacement, document: Document, slot: Slot) -> Bool {
  record = @record(slot.passage) else return false
  if slot.span.end > document.text.size { return false }
  wording = document.text.bytes[slot.span.start..slot.span.end]
  change.old_text.is_empty() and not change.new_text.is_empty() and any choice in record.choices {
    (change.start == slot.span.start and choice.bytes == change.new_text.bytes + wording)
      or (change.start == slot.span.end and choice.bytes == wording + change.new_text.bytes)
  }
}

// ---- How far an answer goes

// Whether two passages were found as the same entry of the glossary.
spec fn Review.have_same_term(self, a: PassageId, b: PassageId) -> Bool {
  @passage_terms.get(Int(a)) == @passage_terms.get(Int(b))
}

spec fn Review.keeps_other_terms(self, before: Review, answered: PassageId) -> Bool {
  every id: PassageId {
    before.have_same_term(id, answered) or identical(@record(id), before.record(id))
  }
}

// Whether each other passage of the answered one's term has this wording as a guess, unless it was
// chosen by hand, protected or sheltered in `before`.
spec fn Review.infers_everywhere(self, before: Review, answered: PassageId, wording: Str) -> Bool {
  every id: PassageId {
    if id != answered
        and before.record(id) is not none
        and before.have_same_term(id, answered)
        and not before.has_hand_choice(id)
        and not before.is_marked_protected(id)
        and not before.is_sheltered(id) {
      @record(id) is some(now)
        and now.wording() == wording.bytes
        and now.history.choices.last()?.basis == :inferred
    }
  }
}

// ---- Undo

spec fn Review.stands(self, decision: DecisionId) -> Bool {
  @decisions.get(Int(decision)) is some(:standing(_))
}

// Whether this is the one decision that has been made since `before`.
spec fn Review.is_new(self, before: Review, decision: DecisionId) -> Bool {
  Int(decision) == before.decisions.size
    and @stands(decision)
    and @differs_only_by(before, decision)
}

// Whether the records are those of `before`, apart from what they have of this decision.
spec fn Review.differs_only_by(self, before: Review, decision: DecisionId) -> Bool {
  every id: PassageId {
    if before.record(id) is some(was) {
      @record(id) is some(now)
        and now.term == was.term
        and now.choices == was.choices
        and now.history.is_typed == was.history.is_typed
        and now.history.without(decision) == was.history.without(decision)
    }
  }
}

// Whether each passage reads as it would in `before` if that decision had never been made.
spec fn Review.reads_without(self, before: Review, decision: DecisionId) -> Bool {
  every document in @documents {
    every slot in document.slots {
      before.record(slot.passage) is some(was)
        and @record(slot.passage)?.history.choices == was.history.without(decision)
        and slot.span.holds(document.text.bytes, was.wording_after(was.history.without(decision)))
    }
  }
}

// Whether these replacements only touch passages whose latest choice this decision made.
spec fn Review.spares_other_choices(
  self,
  replacements: [Replacement],
  decision: DecisionId,
) -> Bool {
  every document in @documents {
    every slot in document.slots {
      if @record(slot.passage) is some(record)
          and record.history.choices.last()?.decision != decision {
        every each in replacements { not touches(each, document, slot) }
      }
    }
  }
}

// Whether no undo can change a passage that this edit has typed over, or has put in a name.
spec fn Review.yields_to(self, change: Replacement) -> Bool {
  document = @documents.get(Int(change.document)) else return false
  if change.start + change.new_text.size > document.text.size { return false }
  typed = Span { start: change.start, end: change.start + change.new_text.size }
  every slot in document.slots {
    if (slot.span.start < typed.end and typed.start < slot.span.end)
        or is_in_typed_name(@glossary.names, document.text.bytes, typed, slot.span) {
      @is_typed(slot.passage)
    }
  }
}

// Whether a span touches a name that has some, but not only, text that was just typed. A deletion
// counts as typed if it's inside the name.
spec fn is_in_typed_name(names: [Text], text: [u8], typed: Span, span: Span) -> Bool {
  any name in names {
    any start in 0..text.size {
      end = start + name.size
      appears_at(text, name.bytes, start)
        and start < span.end
        and span.start < end
        and start < typed.end
        and typed.start < end
        and (start < typed.start or typed.end < end)
    }
  }
}

// ---- Names and characters

// Whether each replacement is clear of every copy of every name in its document, and is of a
// passage that's made of whole characters.
spec fn Review.spares_names_and_characters(self, replacements: [Replacement]) -> Bool {
  every each in replacements {
    @documents.get(Int(each.document)) is some(document) and @is_safe_to_make(document, each)
  }
}

// The same, except for a passage that's marked as protected. An undo may take back the
// replacements that spelled a name, or formed a character.
spec fn Review.spares_all_but_marked(self, replacements: [Replacement]) -> Bool {
  every each in replacements {
    @documents.get(Int(each.document)) is some(document)
      and (@is_safe_to_make(document, each) or any slot in document.slots {
        each.changes(slot, document.text) and @is_marked_protected(slot.passage)
      })
  }
}

spec fn Review.is_safe_to_make(self, document: Document, replacement: Replacement) -> Bool {
  text = document.text.bytes
  every at in replacement.start..replacement.end() { not is_in_name(@glossary.names, text, at) }
    and any slot in document.slots {
      replacement.changes(slot, document.text)
        and is_safe_spot(@glossary.names, spot_of(text, slot.span))
        and splits_no_character(spot_of(text, slot.span))
    }
}

// Whether a span starts and ends between two characters, as `unicode.grapheme_start` judges its
// whole line. `has_unicode_edges` is the one thing about that which is taken on trust.
spec fn splits_no_character(spot: Spot) -> Bool {
  opaque

  bytes = spot.before + spot.inside + spot.after
  (start, end) = (spot.before.size, spot.before.size + spot.inside.size)
  bytes.size <= max_text_size
    and if bytes.utf8() is some(line) and has_unicode_edges(line) {
      unicode.grapheme_start(line, start) == start and unicode.grapheme_start(line, end) == end
    }
}

// Whether no passage has got a wording with a name in it since `before`, apart from the one that's
// being answered.
spec fn Review.guesses_no_name(self, before: Review, answered: PassageId?) -> Bool {
  every id: PassageId {
    if id != answered and @record(id) is some(record) {
      identical(@record(id), before.record(id)) or not has_name(@glossary.names, record.wording())
    }
  }
}

// Whether a passage stands inside none of its own term's longer wordings.
spec fn Review.is_clear_of_own_wordings(self, text: Str, slot: Slot) -> Bool {
  term = @passage_terms.get(Int(slot.passage)) else return false
  @glossary.entries.get(term) is some(entry) and not entry.is_in_own_wording(text.bytes, slot.span)
}

// ---- Adding to the glossary

// Whether a passage has a wording other than its term, and is either chosen by hand or protected.
spec fn Review.has_fixed_wording(self, id: PassageId) -> Bool {
  @record(id) is some(record)
    and record.wording() != record.term.bytes
    and (record.history.has_hand_choice() or @is_marked_protected(id))
}

// Whether a passage is under review as it was in `before`, though it may have more to choose from.
spec fn Review.carries_over(self, before: Review, id: PassageId) -> Bool {
  before.record(id) is some(was)
    and @record(id) is some(now)
    and now.term == was.term
    and now.history == was.history
    and now.wording() == was.wording()
}

spec fn Review.keeps_fixed_wordings(self, before: Review) -> Bool {
  every id: PassageId {
    if before.has_fixed_wording(id) { @carries_over(before, id) }
  }
}

// Whether each passage either has the choices that it had in `before`, or has none.
spec fn Review.guesses_nothing(self, before: Review) -> Bool {
  every id: PassageId {
    if @record(id) is some(now) { now.history.choices.is_empty() or @carries_over(before, id) }
  }
}

// Whether a wording that a passage had in `before` has a name in it only if it had one then.
spec fn Review.puts_no_name_in_wordings(self, before: Review) -> Bool {
  every id: PassageId {
    if before.record(id) is some(was) and has_name(@glossary.names, was.wording()) {
      has_name(before.glossary.names, was.wording())
    }
  }
}
