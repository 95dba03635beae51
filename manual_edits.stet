// Keeps the review in step with what the editor types.

part of wording

// Reports a change that the editor has made by hand. It never leads to a replacement. Every passage
// that it overlaps counts as rewritten, so report just the text that the editor replaced.
export fn Review.report_edit(edit self, change: Replacement) fails ReviewError uses nothing {
  text = @document(change.document).text
  if not text.is_boundary(change.start) or not text[change.start..].starts_with(change.old_text) {
    fail :out_of_step
  }

  if change.old_text.is_empty() and change.new_text.is_empty() { return }

  replaced = Span { start: change.start, end: change.start + change.old_text.size }
  typed = Span { start: change.start, end: change.start + change.new_text.size }
  overlapped = @documents[Int(change.document)].splice(replaced, change.new_text)
  is_correction = overlapped is [slot]
    and slot.span.contains(replaced)
    and @accept_correction(change.document, slot, growth: typed.end - replaced.end)
  if not is_correction { @release(overlapped) }

  @release_absorbed(change.document, typed)
  @search_again(change.document, typed)
}

// If an edit inside a passage has left it as one of its choices, that counts as the editor's
// answer, and so can reopen a group. Returns whether it has.
fn Review.accept_correction(edit self, id: DocumentId, slot: Slot, growth: Int) -> Bool {
  span = Span { ..slot.span, end: slot.span.end + growth }
  edit term = @terms[@term_of(slot.passage)]
  wording = term.find_choice(@documents[Int(id)].text_at(span)) else return false
  term.retype(slot.passage, wording)
  @documents[Int(id)].insert_slot(Slot { ..slot, span })
  true
}

// Takes passages out of the review. Their text is the editor's from now on.
fn Review.release(edit self, slots: [Slot]) {
  for term, of_term in slots.group_by(slot => @term_of(slot.passage)) {
    @terms[term].remove(Set.of(of_term.map(slot => slot.passage)))
  }
}

// Typing beside a passage can make it part of a protected name, or of a larger character.
fn Review.release_absorbed(edit self, id: DocumentId, typed: Span) {
  edit document = @documents[Int(id)]
  lines = document.lines_around(typed)
  new_names = @glossary.find_names(document.text_at(lines.span))
    .map(name => name.moved(lines.span.start))
    .filter(name => name.overlaps(typed) and not typed.contains(name))

  var kept = List<Slot>(), absorbed = List<Slot>()
  for slot in document.slots_on(lines) {
    is_absorbed = new_names.any(name => name.overlaps(slot.span))
      or not glossary.is_whole_characters(document.text, slot.span)
    if is_absorbed { absorbed.push(slot) } else { kept.push(slot) }
  }

  document.set_slots_on(lines, kept)
  @release(absorbed)
}

// Searches the edited lines for terms. A passage that has a choice stays where it is. One that has
// none can give way to a new term, as 文件 does when 夹 is typed after it.
fn Review.search_again(edit self, id: DocumentId, typed: Span) {
  lines = @documents[Int(id)].lines_around(typed)
  var slots = List<Slot>(), undecided = Map<Span, Slot>()
  for slot in @documents[Int(id)].slots_on(lines) {
    if @tracked(slot.passage).history.current() is none {
      undecided[slot.span] = slot
    } else {
      slots.push(slot)
    }
  }

  taken = slots.map(slot => slot.span.moved(-lines.span.start))
  for found in @glossary.find_terms(@documents[Int(id)].text_at(lines.span), taken) {
    span = found.span.moved(lines.span.start)
    slot = undecided.swap_remove(span)
      else Slot { passage: @track(found.term, id, History.new(is_typed: true)), span }
    slots.push(slot)
  }

  slots.sort_by(slot => slot.span.start)
  @documents[Int(id)].set_slots_on(lines, slots)
  @release(undecided.values())
  @read_surroundings(id, @documents[Int(id)].lines_around(typed))
}
