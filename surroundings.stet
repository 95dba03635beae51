// Refreshes the passages' surroundings after their text changes. A passage's surroundings are its
// neighbors, and whether a name or a larger character protects it.

part of wording

import /src/characters { is_at_line_edge }

// Refreshes each passage in the text between two seams.
fn Review.refresh(edit self, id: DocumentId, stretch: Stretch) {
  proved require @documents.get(Int(id)) is some(document)
    and document.has_stretch(stretch)
    and @glossary.seams.bound(document.text.bytes, stretch.span)
  claim @only_refreshes(old self) and @keeps_right_marks(old self)
  claim @has_right_marks_in(id, [stretch])

  document = @documents[Int(id)]
  protection = @glossary.protection(document.text_at(stretch.span))
  for at in stretch.first_slot..stretch.end_slot {
    invariant @only_refreshes(old self) and @keeps_right_marks(old self)
    invariant every done in stretch.first_slot..at {
      @has_right_mark(document, document.slots[done])
    }

    slot = document.slots[at]
    context = @context(document, at)
    is_protected = not protection.allows(slot.span.moved(-stretch.span.start))
    proof part_is_as_safe(@glossary, document.text, stretch.span, slot.span)
    proof spot_is_as_safe(@glossary, document.text, slot.span)
    @terms[@term_of(slot.passage)].set_surroundings(slot.passage, context, is_protected)
  }
}

fn Review.refresh_lines(edit self, id: DocumentId, lines: [Stretch]) {
  proved require @documents.get(Int(id)) is some(document)
    and every line in lines { document.has_line(line) }
  claim @only_refreshes(old self) and @keeps_right_marks(old self)
  claim @has_right_marks_in(id, lines)

  for line in lines { @refresh(id, line) }
}

// Marks the passages that the names of `given` protect, once they're in the glossary.
fn Review.refresh_lines_with_names(edit self, given: Glossary) {
  claim @only_refreshes(old self)
  claim if (old self).has_right_marks_on_lines_without(given.names) { @has_right_marks() }

  for at in 0..@documents.size {
    invariant @only_refreshes(old self) and @keeps_right_marks(old self)
    invariant if (old self).has_right_marks_on_lines_without(given.names) {
      every done in 0..at {
        every slot in @documents[done].slots { @has_right_mark(@documents[done], slot) }
      }
    }

    document = @documents[at]
    lines =
      document.lines_with(_ => true).filter(line => given.has_name_in(document.text_at(line.span)))
    prove every index, slot in document.slots {
      if has_name(given.names, line_of(document, slot)) { any_has_slot(lines, index) }
    } by {
      slots_share_their_lines(document)
    }

    @refresh_lines(DocumentId(at), lines)
  }
}

// The nearest passage on each side of an edit's reach may have a neighbor inside it. No name or
// character crosses a seam, so its protection stays.
fn Review.regroup_beside(edit self, id: DocumentId, reach: Span) {
  claim @only_refreshes(old self) and @has_marks_of(old self)

  // A neighbor is never on another line, so a reach of whole lines has none to look up.
  document = @documents[Int(id)]
  if is_at_line_edge(document.text, reach.start) and is_at_line_edge(document.text, reach.end) {
    return
  }

  stretch = document.stretch(reach)
  for at in [stretch.first_slot - 1, stretch.end_slot] {
    invariant @only_refreshes(old self) and @has_marks_of(old self)

    slot = document.slots.get(at) else continue
    context = @context(document, at)
    is_protected = @tracked(slot.passage).is_protected
    @terms[@term_of(slot.passage)].set_surroundings(slot.passage, context, is_protected)
  }
}

// A passage that's next to this one is read as its term, so that no replacement regroups anything.
fn Review.context(self, document: Document, at: Size) -> Context {
  span = document.slots[at].span
  var left = document.text[..span.start], right = document.text[span.end..]
  if document.slots.get(at - 1) is some(previous) and are_neighbors(document, previous.span, span) {
    left = @terms[@term_of(previous.passage)].entry.term
  }

  if document.slots.get(at + 1) is some(next) and are_neighbors(document, span, next.span) {
    right = @terms[@term_of(next.passage)].entry.term
  }

  Context.between(left, right)
}

// Whether there's nothing but spaces between two passages.
fn are_neighbors(document: Document, first: Span, second: Span) -> Bool {
  document.text.bytes[first.end..second.start].all(byte => byte == ' ')
}
