// Adds to the glossary in the middle of a review.

part of wording

import /src/glossary { Occurrence }
import /src/reading { Piece, Reading }

// Adds entries and protected names, and searches again each line that has one of them. An entry for
// a known term adds its new wordings after the old ones. The replacements put the term back
// wherever a guess is no longer a passage. The call guesses nothing, and can't be undone.
export fn Review.add_to_glossary(
  edit self,
  entries: [Entry],
  protected_names: [Text],
) -> List<Replacement> fails GlossaryError uses nothing {
  given = Glossary.new(entries, protected_names)
  whole = @glossary.extended(given)
  surveys = @documents.map(document => @survey(document, whole, given))
  replacements = @put_back(surveys.flat_map(survey => survey.lost))
  @adopt(whole, given)
  for at, survey in surveys {
    if survey.lost.is_empty() and survey.found.is_empty() { continue }
    @drop_passages(DocumentId(at), Set.of(survey.lost))
    @add_passages(DocumentId(at), survey.found, survey.neighbors)
  }

  replacements
}

// What came of searching a document again.
data Survey {
  // The passages that weren't found again.
  lost: List<PassageId> = [],
  // The new ones, placed as they'll be once the lost ones have their terms back.
  found: List<Occurrence> = [],
  // The passages of each line that loses one, since they may have it as a neighbor.
  neighbors: Set<PassageId> = Set(),
}

// Searches with the `whole` glossary, on the lines that have a term or name of `given`.
fn Review.survey(self, document: Document, whole: Glossary, given: Glossary) -> Survey {
  var survey = Survey {}, start = 0, taken_back = 0
  while start < document.text.size {
    line = document.lines_around(Span { start, end: start })
    start = line.span.end + 1
    reading = @reading(document, line)
    if not given.appears_in(reading.text) { continue }

    findings = reading.search(whole)
    survey.found.append(findings.found.map(found => found.moved(line.span.start - taken_back)))
    if findings.lost.is_empty() { continue }

    survey.lost.append(findings.lost.map(piece => piece.passage))
    for piece in reading.pieces { survey.neighbors.add(piece.passage) }
    taken_back += findings.lost.sum(piece => piece.growth)
  }

  survey
}

fn Review.reading(self, document: Document, line: Lines) -> Reading {
  var text = "", pieces = List<Piece>(), copied = line.span.start
  for slot in document.slots_on(line) {
    wording = document.text_at(slot.span)
    is_fixed = @is_fixed(slot.passage)
    read_as = if is_fixed { wording } else { @terms[@term_of(slot.passage)].entry.term[..] }
    text.add(document.text[copied..slot.span.start])
    span = Span { start: text.size, end: text.size + read_as.size }
    pieces.push(Piece {
      passage: slot.passage,
      span,
      is_fixed,
      growth: wording.size - read_as.size,
    })

    text.add(read_as)
    copied = slot.span.end
  }

  text.add(document.text[copied..line.span.end])
  Reading { text, pieces }
}

// Whether putting a passage's term back would change a choice by hand, or touch a name.
fn Review.is_fixed(self, id: PassageId) -> Bool {
  tracked = @tracked(id)
  (tracked.history.is_answered() or tracked.is_protected) and @is_reworded(id)
}

// Gives these passages their terms again, if they have other wordings.
fn Review.put_back(edit self, lost: [PassageId]) -> List<Replacement> {
  guessed = lost.filter(id => @is_reworded(id))
  for id in guessed { @terms[@term_of(id)].forget_guesses(id) }
  @reword(guessed)
}

// Makes `whole` the glossary. It's the old one with `given` added.
fn Review.adopt(edit self, take whole: Glossary, given: Glossary) {
  for at, edit term in @terms { term.update(whole.entries[at], whole) }
  for entry in whole.entries[@terms.size..] {
    @terms.push(TermReview.new(entry, whole))
    @rankings.push(Ranking.new())
  }

  @glossary = whole
  if given.names.is_empty() { return }
  for at in 0..@documents.size { @read_lines_with_names(DocumentId(at), given) }
}

// Marks the passages that these names protect.
fn Review.read_lines_with_names(edit self, id: DocumentId, given: Glossary) {
  var at = 0
  while @documents[Int(id)].slots.get(at) is some(slot) {
    document = @documents[Int(id)]
    line = document.lines_around(slot.span)
    if given.has_name_in(document.text_at(line.span)) { _ = @read_line(id, at) }
    at = line.end_slot
  }
}

fn Review.drop_passages(edit self, id: DocumentId, lost: Set<PassageId>) {
  slots = @documents[Int(id)].remove_slots(lost)
  @hand_over(id, slots)
  @release(slots)
}

// Starts to review these occurrences, and reads their lines again, and those of the `neighbors`.
fn Review.add_passages(edit self, id: DocumentId, found: [Occurrence], neighbors: Set<PassageId>) {
  first_new = PassageId(@passage_terms.size)
  var slots = List<Slot>()
  for each in found {
    is_typed = @documents[Int(id)].handwork.overlaps(each.span)
    slots.push(Slot { passage: @track(each.term, id, History.new(is_typed)), span: each.span })
  }

  @documents[Int(id)].insert_slots(slots)
  var at = 0
  while @documents[Int(id)].slots.get(at) is some(slot) {
    is_stale = slot.passage >= first_new or neighbors.has(slot.passage)
    at = if is_stale { @read_line(id, at).end_slot } else { at + 1 }
  }
}
