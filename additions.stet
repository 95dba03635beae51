// Adds to the glossary in the middle of a review.

part of wording

import /src/glossary { Occurrence }
import /src/reading { Hold, Piece, Reading }

// Adds entries and protected names, and searches again each line that has one of them. An entry for
// a known term adds its new wordings after the old ones. The replacements put the term back
// wherever a guess is no longer a passage. The call guesses nothing, and can't be undone.
export fn Review.add_to_glossary(
  edit self,
  entries: [Entry],
  protected_names: [Text],
) -> List<Replacement> fails GlossaryError uses nothing {
  claim @decisions == old @decisions and @guesses_nothing(old self)
  claim @keeps_fixed_wordings(old self) and @puts_no_name_in_wordings(old self)
  claim if succeeds { @glossary.has_names_of(old @glossary.names, protected_names) }
  claim if succeeds { @has_texts_from(old self, result) }
  claim if succeeds and (old self).is_sound() {
    (old self).spares_hand_choices(result, answered: none)
      and (old self).spares_names_and_characters(result)
  }

  given = Glossary.new(entries, protected_names)
  whole = @glossary.extended(given)
  surveys = @documents.map(document => @survey(document, whole, given))
  replacements = @put_back(surveys.flat_map(survey => survey.lost))
  @adopt(whole, given)
  spec adopted = self
  for at, survey in surveys {
    invariant identical(@glossary, adopted.glossary) and @decisions == adopted.decisions
    invariant @texts() == adopted.texts()
    invariant @guesses_nothing(old self) and @keeps_fixed_wordings(old self)
    invariant if (old self).is_sound() { @is_sound() }

    if survey.lost.is_empty() and survey.found.is_empty() { continue }
    @drop_passages(DocumentId(at), Set.of(survey.lost))
    @add_passages(DocumentId(at), survey.found, survey.neighbors)
  }

  @forget_searches()
  @shelter_passages()
  replacements
}

// What came of searching a document again.
data Survey {
  // The passages that weren't found again.
  lost: List<PassageId> = [],
  // The new ones, placed as they'll be once the lost ones have their terms back.
  found: List<Occurrence> = [],
  // The passages of each line that loses one, since they may have it as a neighbor.
  neighbors: Set<PassageId> = Set(),
}

// Searches with the `whole` glossary, on the lines that have a term or name of `given`.
fn Review.survey(self, document: Document, whole: Glossary, given: Glossary) -> Survey {
  claim every id in result.lost { not @has_fixed_wording(id) }

  var survey = Survey {}, start = 0, taken_back = 0
  while start < document.text.size {
    line = document.lines_around(Span { start, end: start })
    start = line.span.end + 1
    reading = @reading(document, line)
    if not given.appears_in(reading.text) { continue }

    findings = reading.search(whole)
    survey.found.append(findings.found.map(found => found.moved(line.span.start - taken_back)))
    if findings.lost.is_empty() { continue }

    survey.lost.append(findings.lost.map(piece => piece.passage))
    for piece in reading.pieces { survey.neighbors.add(piece.passage) }
    taken_back += findings.lost.sum(piece => piece.growth)
  }

  survey
}

fn Review.reading(self, document: Document, line: Stretch) -> Reading {
  claim every piece in result.pieces { piece.is_fixed() == @has_fixed_wording(piece.passage) }

  var text = "", pieces = List<Piece>(), copied = line.span.start
  for slot in document.slots_in(line) {
    wording = document.text_at(slot.span)
    hold = @hold(slot.passage)
    read_as = if hold is :loose { @terms[@term_of(slot.passage)].entry.term[..] } else { wording }
    text.add(document.text[copied..slot.span.start])
    span = Span { start: text.size, end: text.size + read_as.size }
    pieces.push(Piece { passage: slot.passage, span, hold, growth: wording.size - read_as.size })
    text.add(read_as)
    copied = slot.span.end
  }

  text.add(document.text[copied..line.span.end])
  Reading { text, pieces }
}

fn Review.hold(self, id: PassageId) -> Hold {
  claim (result is not :loose) == @has_fixed_wording(id)

  if not @terms[@term_of(id)].is_fixed(@tracked(id)) { return :loose }
  if @is_replaced(id) { :fixed_replacement } else { :fixed_typing }
}

// Gives these passages their terms again, if they have other wordings.
fn Review.put_back(edit self, lost: [PassageId]) -> List<Replacement> {
  proved require every id in lost { not @has_fixed_wording(id) }
  claim @only_forgets_guesses(old self) and @results_from(old self, result)
  claim if (old self).is_sound() {
    @is_sound()
      and (old self).spares_hand_choices(result, answered: none)
      and (old self).spares_names_and_characters(result)
  }

  guessed = lost.filter(id => @is_reworded(id))
  prove every id in guessed { not @has_hand_choice(id) and not @is_marked_protected(id) }
  for id in guessed {
    invariant @only_forgets_guesses(old self)
    invariant every other: PassageId { guessed.has(other) or @keeps(old self, other) }

    @terms[@term_of(id)].forget_guesses(id)
  }

  replacements = @reword(guessed)
  proof unmarked_passages_are_safe(old self, self, replacements)
  replacements
}

// Makes `whole` the glossary. It's the old one with `given` added.
fn Review.adopt(edit self, take whole: Glossary, given: Glossary) {
  proved require whole.starts_with(@glossary.entries)
    and whole.has_names_of(@glossary.names, given.names)
  claim identical(@glossary, old whole) and @decisions == old @decisions
  claim identical(@documents, old @documents) and @carries_all_over(old self)
  claim if (old self).is_sound() { @is_sound() }

  known = @terms.size
  for at in 0..whole.entries.size {
    invariant @terms.size == max(known, at)
    invariant every index, term in @terms {
      if index < at {
        term.entry == whole.entries[index]
          and term.knows_names(whole.names)
          and follows(term, (old @terms).get(index))
      } else {
        identical(term, (old @terms)[index])
      }
    }

    if at < known {
      @terms[at].update(whole.entries[at], whole)
    } else {
      @terms.push(TermReview.new(whole.entries[at], whole))
      @rankings.push(Ranking.new())
    }
  }

  @glossary = whole
  prove @carries_all_over(old self) and @has_marks_of(old self)
  proof other_lines_keep_their_marks(old self, self, given.names)
  if not given.names.is_empty() { @refresh_lines_with_names(given) }
}

fn Review.drop_passages(edit self, id: DocumentId, lost: Set<PassageId>) {
  claim @only_changes_passages(old self)
  claim every other: PassageId {
    @keeps(old self, other) or (lost.has(other) and @record(other) is none)
  }

  claim if (old self).is_sound() { @is_sound() }

  slots = @documents[Int(id)].remove_slots(lost)
  @hand_over(id, slots)
  @release(slots)
}

// Starts to review these occurrences, and refreshes their lines, and those of the `neighbors`.
fn Review.add_passages(edit self, id: DocumentId, found: [Occurrence], neighbors: Set<PassageId>) {
  claim @only_changes_passages(old self) and @only_adds_open(old self)
  claim if (old self).is_sound() { @is_sound() }

  first_new = PassageId(@passage_terms.size)
  var slots = List<Slot>()
  for each in found {
    invariant @only_adds_to(old self) and @only_adds_open(old self) and @tracks(id, slots)
    invariant @passage_terms.size == Int(first_new) + slots.size
    invariant every at, slot in slots {
      Int(slot.passage) == Int(first_new) + at
        and slot.span.start < slot.span.end
        and @documents.get(Int(id)) is some(own)
        and slot.span.is_on_one_line(own.text.bytes)
        and @shows(own.text, slot)
    }

    document = @documents[Int(id)]
    if document.text_at(each.span) != @glossary.entries[each.term].term {
      panic("a new passage is where the survey said it would be")
    }

    is_typed = document.handwork.overlaps(each.span)
    slots.push(Slot { passage: @track(each.term, id, History.new(is_typed)), span: each.span })
  }

  @documents[Int(id)].insert_slots(slots)
  lines =
    @documents[Int(id)].lines_with(slot => slot.passage >= first_new or neighbors.has(slot.passage))
  spec placed = self
  prove if (old self).is_sound() {
    @is_in_step() and @lists_choices() and @has_right_marks_off_lines(id, lines)
  }

  @refresh_lines(id, lines)
  proof refreshing_keeps_the_rest(placed, self)
}

fn Review.forget_searches(edit self) {
  claim @keeps_texts_and_slots(old self)

  for edit document in @documents { document.forget_searches() }
}
