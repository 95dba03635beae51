// Keeps the review in step with what the editor types.

part of wording

// Reports a change that the editor has made by hand. It never leads to a replacement. Every passage
// that it overlaps counts as rewritten, so report just the text that the editor replaced. Report a
// run of typing in one place as one edit, or a correction won't count as an answer.
export fn Review.report_edit(edit self, change: Replacement) fails ReviewError uses nothing {
  claim succeeds
    == ((old @documents).get(Int(change.document)) is some(document) and change.fits(document.text))
  claim if succeeds { @texts() == (old self).texts_after(change) }
  claim @keeps_records(old self)
  claim if succeeds and not (change.old_text.is_empty() and change.new_text.is_empty()) {
    @yields_to(change)
  }

  claim if succeeds { @yields_to_completion(old self, change) }

  if not @document(change.document).has_old_text_of(change) { fail :out_of_step }
  if change.old_text.is_empty() and change.new_text.is_empty() { return }

  made = @make_edit(@completion(change) else change)
  spec edited = self
  @release_absorbed(made, typed: change.new_span())
  @search_again(change.document, made.reach)
  @regroup_beside(change.document, made.reach)
  prove @only_adds_typed(edited)
  proof typed_passages_fit_in(edited, self)
}

// An edit that's in the text, but whose effect on the passages beside it hasn't been worked out.
data MadeEdit {
  document: DocumentId,
  // The text that has to be searched again, and what that read before.
  reach: Span,
  old_text: Text,
  // The passage that it has left as one of its choices.
  corrected: PassageId?,
}

// Changes the text. The passages that the edit overlaps leave the review, unless it's a correction.
fn Review.make_edit(edit self, change: Replacement) -> MadeEdit {
  proved require @documents.get(Int(change.document)) is some(document)
    and change.fits(document.text)
  claim @texts() == (old self).texts_after(change) and @keeps_records(old self)
  claim identical(@glossary, old @glossary) and @decisions == old @decisions
  claim result.document == change.document and result.reach.contains(change.new_span())
  claim @has_seams_at(change.document, result.reach)
  claim @documents.get(Int(change.document)) is some(document) and every slot in document.slots {
    if slot.span.overlaps(change.new_span()) { @is_typed(slot.passage) }
  }

  claim if (old self).is_sound() {
    @is_in_step() and @lists_choices() and @has_right_marks_outside(change.document, result.reach)
  }

  edit document = @documents[Int(change.document)]
  old_reach = document.reach_of_edit(change.old_span(), @glossary.seams)
  reach = old_reach.grown(change.growth())
  old_text = copy document.text_at(old_reach)
  overlapped = document.splice(change.old_span(), change.new_text)
  spec spliced = self
  proof splicing_spares_the_rest(old self, self, change, old_reach, reach)

  var corrected: PassageId? = none
  if overlapped is [slot] and @accept_correction(change, slot, proof_only(reach)) {
    corrected = slot.passage
  } else {
    @release(overlapped)
  }

  proof typed_passages_fit_in(spliced, self)
  MadeEdit { document: change.document, reach, old_text, corrected }
}

// An insertion at a passage's edge counts as an edit inside it, if the two together are one of its
// choices. Returns the same edit as one of that whole passage, or of the earlier if there are two.
fn Review.completion(self, change: Replacement) -> Replacement? {
  proved require @documents.get(Int(change.document)) is some(document)
    and change.fits(document.text)
  claim if result is some(whole) {
    whole.document == change.document
      and whole.fits(@documents[Int(change.document)].text)
      and whole.new_span().contains(change.new_span())
      and @texts_after(whole) == @texts_after(change)
  }

  claim if @documents.get(Int(change.document)) is some(document) {
    every slot in document.slots {
      if @completes_first(change, document, slot) {
        result is some(whole)
          and whole.start == slot.span.start
          and whole.end() == slot.span.end
          and whole.new_text.size == whole.old_text.size + change.new_text.size
      }
    }
  }

  if not change.old_text.is_empty() { return none }

  document = @documents[Int(change.document)]
  first = document.slots.partition_point(slot => slot.span.end < change.start)
  for at in first..document.slots.size {
    invariant every earlier in 0..at { not @completes(change, document, document.slots[earlier]) }

    slot = document.slots[at]
    old_text = document.text_at(slot.span)
    new_text = if change.start == slot.span.end {
      old_text + change.new_text
    } else if change.start == slot.span.start {
      change.new_text + old_text
    } else {
      return none  // The edit is inside this passage, or before it.
    }

    if @terms[@term_of(slot.passage)].find_choice(new_text) is not none {
      return Replacement { document: change.document, start: slot.span.start, old_text, new_text }
    }
  }

  none
}

// If an edit inside a passage has left it as one of its choices, that counts as the editor's
// answer, and so can reopen a group. Returns whether it has. `slot` is where the passage was.
fn Review.accept_correction(
  edit self,
  change: Replacement,
  slot: Slot,
  reach: ProofOnly<Span>,
) -> Bool {
  proved require if slot.span.contains(change.old_span())
      and slot.span.start < slot.span.end + change.growth() {
    reach.start < slot.span.end + change.growth() and slot.span.start < reach.end
  }

  proved require @tracks(change.document, [slot])
    and @documents.get(Int(change.document)) is some(document)
    and every other in document.slots {
      other.passage != slot.passage
        and if slot.span.contains(change.old_span()) {
          other.span.end <= slot.span.start or slot.span.end + change.growth() <= other.span.start
        }
    }

  claim result or identical(self, old self)
  claim @only_adds_typed(old self)
  claim if (old self).has_right_marks_outside(change.document, reach) {
    @has_right_marks_outside(change.document, reach)
  }

  if not slot.span.contains(change.old_span()) { return false }
  span = slot.span.grown(change.growth())
  edit term = @terms[@term_of(slot.passage)]
  wording = term.find_choice(@documents[Int(change.document)].text_at(span)) else return false
  term.retype(slot.passage, wording)
  @documents[Int(change.document)].insert_slot(Slot { ..slot, span })
  true
}

// Takes passages out of the review. Their text is the editor's from now on.
fn Review.release(edit self, slots: [Slot]) {
  proved require every document in @documents {
    every kept in document.slots {
      every slot in slots { slot.passage != kept.passage }
    }
  }

  claim identical(self, Review { ..old self, terms: @terms })
  claim every id: PassageId {
    @keeps(old self, id) or (@record(id) is none and any slot in slots { slot.passage == id })
  }

  for term, of_term in slots.group_by(slot => @term_of(slot.passage)) {
    invariant every id: PassageId {
      @keeps(old self, id) or (@record(id) is none and any slot in slots { slot.passage == id })
    }

    @terms[term].remove(Set.of(of_term.map(slot => slot.passage)))
  }
}

// These passages are about to leave the review. If one was kept by hand, or has another wording, no
// guess may change it as part of a term that's added later.
fn Review.hand_over(edit self, id: DocumentId, slots: [Slot]) {
  claim @keeps_texts_and_slots(old self)

  for slot in slots {
    if @tracked(slot.passage).history.is_answered() or @is_reworded(slot.passage) {
      @documents[Int(id)].add_handwork(slot.span)
    }
  }
}

// Searches an edit's reach for terms. A passage that has a choice stays where it is. One that has
// none is kept only if it's found again.
fn Review.search_again(edit self, id: DocumentId, reach: Span) {
  proved require @has_seams_at(id, reach)
  claim @only_adds_typed(old self)
  claim if (old self).has_right_marks_outside(id, reach) { @has_right_marks() }

  stretch = @documents[Int(id)].stretch(reach)
  var decided = List<Slot>(), undecided = Map<Span, Slot>()
  nearby = @documents[Int(id)].slots_in(stretch)
  for at, slot in nearby {
    invariant are_in_order(decided, reach.start, reach.end)
    invariant every each in decided { nearby[..at].has(each) and not undecided.has(each.span) }
    invariant every span, each in undecided { each.span == span and nearby[..at].has(each) }

    if @tracked(slot.passage).history.current() is none {
      undecided[slot.span] = slot
    } else {
      decided.push(slot)
    }
  }

  // Each gap between decided passages is searched alone. A name or a character that reaches into
  // one of them mustn't hide a term, since an undo could take it away.
  var slots = List<Slot>(), start = reach.start
  spec was_undecided = undecided
  for at, slot in decided {
    invariant @only_adds_to(old self)
    invariant start == if at == 0 { reach.start } else { decided[at - 1].span.end }
    invariant are_in_order(slots, reach.start, start)
    invariant every span, each in undecided { was_undecided.get(span) == each }
    invariant @has_found(old self, id, slots, undecided)

    slots.append(@search_gap(id, Span { start, end: slot.span.start }, edit undecided))
    slots.push(slot)
    start = slot.span.end
  }

  slots.append(@search_gap(id, Span { start, end: reach.end }, edit undecided))
  lost = undecided.values()
  spec found_slots = slots
  @documents[Int(id)].set_slots_in(stretch, slots)
  @documents[Int(id)].mark_searched(reach)
  proof lost_passages_have_no_slot(old self, self, id, stretch, found_slots, undecided, lost)
  @release(lost)
  prove if (old self).has_right_marks_outside(id, reach) { @has_right_marks_outside(id, reach) }
  @refresh(id, @documents[Int(id)].stretch(reach))
}

// Returns a slot for each passage in the gap. One that's found again is taken out of `undecided`.
fn Review.search_gap(
  edit self,
  id: DocumentId,
  gap: Span,
  edit undecided: Map<Span, Slot>,
) -> List<Slot> {
  proved require @documents.get(Int(id)) is some(document)
    and every span, slot in undecided { slot.span == span and document.slots.has(slot) }
  claim @only_adds_to(old self) and @has_found(old self, id, result, undecided)
  claim are_in_order(result, gap.start, gap.end)
  claim every span, slot in undecided { (old undecided).get(span) == slot }

  var slots = List<Slot>()
  document = @documents[Int(id)]
  occurrences =
    @glossary.find_passages(document.text, gap, span => @has_replacement(document, span))
  for at, found in occurrences {
    invariant @only_adds_to(old self) and @has_found(old self, id, slots, undecided)
    invariant slots.size == at
      and every done in 0..at { slots[done].span == occurrences[done].span }
    invariant are_in_order(slots, gap.start, gap.end)
    invariant every span, slot in undecided { (old undecided).get(span) == slot }

    slot = undecided.swap_remove(found.span)
      else Slot { passage: @track(found.term, id, History.new(is_typed: true)), span: found.span }

    // It goes after the others, and has a passage of its own.
    prove gap.start <= slot.span.start < slot.span.end <= gap.end
    prove every earlier in slots { earlier.span.end <= slot.span.start }
    prove every earlier in slots { earlier.passage != slot.passage }
    slots.push(slot)
  }

  slots
}
