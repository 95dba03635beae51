// Shelters the passages that an undo could leave inside one of their own wordings.
//
// Say that the editor picks 套件 in 封包, and then adds that 包 may be 封包. The pick is fixed, so
// its passage stays, and 封套件 hides the wording. An undo would bring back 封包 with that passage
// inside it. So from the addition on, the passage is asked about and never guessed at.

part of wording

import /src/span { any_overlaps }

fn Review.shelter_passages(edit self) {
  claim @only_refreshes(old self) and @has_marks_of(old self)

  if not @glossary.has_term_in_own_wording() { return }
  for id in @passages_to_shelter() {
    invariant @only_refreshes(old self) and @has_marks_of(old self)

    @terms[@term_of(id)].shelter(id)
  }
}

fn Review.passages_to_shelter(self) -> List<PassageId> {
  // This is quicker than looking up the passage of each slot.
  var fixed = Set<PassageId>()
  for term in @terms {
    for id, passage in term.passages {
      if term.is_fixed(passage) { fixed.add(id) }
    }
  }

  @documents.flat_map(document => {
    lines = document.lines_with(slot => fixed.has(slot.passage))
    lines.flat_map(line => @passages_in_hidden_wordings(document, line))
  })
}

// Reads a line as if every replacement were undone, and returns the passages that are then inside
// one of their own wordings which a fixed replacement hides.
fn Review.passages_in_hidden_wordings(self, document: Document, line: Stretch) -> List<PassageId> {
  var text = "", copied = line.span.start
  var terms = List<(PassageId, Occurrence)>(), hidden = List<Span>()
  for slot in document.slots_in(line) {
    hold = @hold(slot.passage)
    if hold is :fixed_typing { continue }  // No undo changes it.

    term = @term_of(slot.passage)
    text.add(document.text[copied..slot.span.start])
    span = Span { start: text.size, end: text.size + @terms[term].entry.term.size }
    text.add(@terms[term].entry.term)
    copied = slot.span.end
    terms.push((slot.passage, Occurrence { term, span }))
    if hold is :fixed_replacement { hidden.push(span) }
  }

  text.add(document.text[copied..line.span.end])
  terms.filter_map(((passage, found)) => {
    wordings = @glossary.wordings_around(text, found)
    if wordings.any(wording => any_overlaps(hidden, wording)) { passage } else { none }
  })
}
