// Typing beside a passage can make it part of something larger: a protected name, a character,
// another term or one of its own wordings. The passage is then absorbed, and leaves the review. One
// that only replacements have done that to stays, so that they can be undone.

part of wording

// `typed` is where the editor's new text is, without any passage that it completed.
fn Review.release_absorbed(edit self, made: MadeEdit, typed: Span) {
  proved require @has_seams_at(made.document, made.reach) and made.reach.contains(typed)
  claim @only_adds_typed(old self)
  claim if (old self).has_right_marks_outside(made.document, made.reach) {
    @has_right_marks_outside(made.document, made.reach)
  }

  claim @documents.get(Int(made.document)) is some(document) and every slot in document.slots {
    slot.span.overlaps(typed)
      or not is_in_typed_name(@glossary.names, document.text.bytes, typed, slot.span)
  }

  document = @documents[Int(made.document)]
  stretch = document.stretch(made.reach)
  nearby = document.slots_in(stretch)
  typing = Typing {
    before: made.old_text,
    after: document.text_at(made.reach),
    typed: typed.moved(-made.reach.start),
  }

  // A passage that has another wording never gives way to a term, since undo has to restore it.
  reworded = nearby
    .filter(slot => document.text_at(slot.span) != @terms[@term_of(slot.passage)].entry.term)
    .map(slot => slot.span.moved(-made.reach.start))
  formed = typing.formed(@glossary, reworded)
  proof names_stay_between_seams(@glossary, document.text, made.reach)

  var kept = List<Slot>(), absorbed = List<Slot>()
  for at, slot in nearby {
    invariant every each in kept {
      nearby[..at].has(each)
        and (each.span.overlaps(typed)
          or not is_in_typed_name(@glossary.names, document.text.bytes, typed, each.span))
    }

    invariant every each in absorbed { nearby[..at].has(each) and not kept.has(each) }

    is_absorbed =
      formed.absorbs(slot.span.moved(-made.reach.start)) or @is_in_typed_wording(made, slot, typed)
    if is_absorbed { absorbed.push(slot) } else { kept.push(slot) }
  }

  @documents[Int(made.document)].set_slots_in(stretch, kept)
  @hand_over(made.document, absorbed)
  @release(absorbed)
}

// Whether an edit has put a passage that reads as its term inside one of its own wordings.
fn Review.is_in_typed_wording(self, made: MadeEdit, slot: Slot, typed: Span) -> Bool {
  if slot.passage == made.corrected { return false }  // A correction is an answer even there.

  document = @documents[Int(made.document)]
  found = Occurrence { term: @term_of(slot.passage), span: slot.span }
  is_in_wording = @glossary.wordings_around(document.text, found).any(wording => {
    wording.overlaps(typed) and not @has_replacement(document, wording)
  })

  is_in_wording and not @is_reworded(slot.passage)
}

// The text within an edit's reach, and where the new text is in that. From here on, positions count
// from the start of the reach.
data Typing { before: Str, after: Str, typed: Span }

// The names and terms that an edit has formed together with the text around it.
data Formed { typing: Typing, names: List<Span>, terms: List<Span> }

fn Typing.formed(self, glossary: Glossary, reworded: [Span]) -> Formed {
  Formed {
    typing: self,
    names: @new_names(glossary),
    terms: @new_terms(glossary, clear_of: reworded),
  }
}

fn Formed.absorbs(self, passage: Span) -> Bool {
  @puts_in_name(passage) or @puts_in_term(passage) or @puts_in_character(passage)
}

// A name that's all inside the passage doesn't count, so a correction that finishes one is still an
// answer.
fn Formed.puts_in_name(self, passage: Span) -> Bool {
  @names.any(name => name.overlaps(passage) and not passage.contains(name))
}

fn Formed.puts_in_term(self, passage: Span) -> Bool {
  @terms.any(term => term.overlaps(passage) and term != passage)
}

fn Formed.puts_in_character(self, passage: Span) -> Bool {
  @typing.joins_at(passage.start) or @typing.joins_at(passage.end)
}

// Returns the names that the edit has formed with text that was already there.
fn Typing.new_names(self, glossary: Glossary) -> List<Span> {
  glossary.find_names(@after).filter(name => name.overlaps(@typed) and not @typed.contains(name))
}

// Returns the terms that the edit has joined, lengthened or uncovered, as when 夹 is typed after
// 文件. It looks only as far as the nearest of these spans on each side.
fn Typing.new_terms(self, glossary: Glossary, clear_of: [Span]) -> List<Span> {
  if clear_of.any(span => span.overlaps(@typed)) { return [] }
  start = clear_of.last_where(span => span.end <= @typed.start)?.end else 0
  end = clear_of.first_where(span => @typed.end <= span.start)?.start else @after.size
  growth = @after.size - @before.size
  old_terms =
    Set.of(glossary.find_terms(@before[start..end - growth]).map(found => found.span.moved(start)))

  glossary.find_terms(@after[start..end]).map(found => found.span.moved(start)).filter(term => {
    if term.overlaps(@typed) { return not @typed.contains(term) }
    not old_terms.has(if term.end <= @typed.start { term } else { term.moved(-growth) })
  })
}

// Whether a position is inside a character that the edit has a part in, or has formed.
fn Typing.joins_at(self, at: Size) -> Bool {
  start = unicode.grapheme_start(@after, at)
  if start == at { return false }
  if at < @typed.start { return unicode.grapheme_start(@after, @typed.start) == start }

  // An edit can form a character further on, since the halves of flags pair up from the left.
  old_at = at + @before.size - @after.size
  start < @typed.end or unicode.grapheme_start(@before, old_at) == old_at
}
