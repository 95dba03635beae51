// Guides an editor through adapting mainland Chinese wording for Taiwan.
//
// The host keeps the documents and the screen. It applies each list of replacements that it's
// given, in order, before its next call. It resumes a review by making the same calls again, so
// every export says `uses nothing`: no result may depend on a clock, a file or a random number.

part absorbing
part additions
part manual_edits
part rules
part sheltering
part surroundings
part proofs/additions
part proofs/edits
part proofs/marks
part proofs/partway
part proofs/rewording
part proofs/round_trips
part proofs/seams

import unicode
import ./src/context { Context }
import ./src/document { Document, Stretch, Replacement, Slot, any_has_slot, are_in_order }
import ./src/glossary {
  Entry, Glossary, GlossaryError, has_name, is_in_name, is_phrase, is_safe_spot,
}
import ./src/history { Choice, History, Scope }
import ./src/ids { DecisionId, DocumentId, PassageId }
import ./src/lines { spot_of }
import ./src/ranking { Candidate, Ranking, Reason }
import ./src/span { Span }
import ./src/term_review { Status, TermReview, Tracked }

pub type ReviewError =
  | unknown_document
  | unknown_passage
  | unknown_decision
  | already_undone
  // The passage is no longer under review. The editor has rewritten it, or it wasn't found again
  // after an addition to the glossary.
  | rewritten
  // The passage's status is `protected`.
  | protected
  // An edit's old text isn't at that place. The host has missed a replacement, or not reported an
  // edit.
  | out_of_step
  // The wording is neither the term itself nor one that the glossary gives for it.
  | not_a_choice

ReviewError is Shown {
  fn text(self) -> Text {
    match self {
      :unknown_document => "there's no such document"
      :unknown_passage => "there's no such passage"
      :unknown_decision => "there's no such decision"
      :already_undone => "that decision has been undone already"
      :rewritten => "that passage has been rewritten by hand, or is no longer a match"
      :protected => "that passage is now part of a protected name, or of a larger character"
      :out_of_step => "the edit doesn't match the library's copy of the document"
      :not_a_choice => "the glossary doesn't give that wording for this term"
    }
  }
}

// An occurrence of a term, as it stands now. Its `wording` is the text from `start` to `end`, which
// count UTF-8 bytes.
pub data Passage {
  id: PassageId,
  document: DocumentId,
  start: Size,
  end: Size,
  term: Text,
  wording: Text,
  status: Status,
}

pub data Question {
  passage: Passage,
  reason: Reason,
  // The glossary's wordings, and the term itself.
  choices: List<Text>,
  // What the closest answers agree on, if they do.
  suggestion: Text?,
  // The most passages that an answer could settle, counting this one. For a spot check, it's the
  // number of inferred passages that the check stands for.
  settles: Size,
}

// What came of a decision. Keep `decision` to undo it.
pub data Outcome { decision: DecisionId, replacements: List<Replacement> }

// A decision that stands has the passages on which it recorded a choice.
type Decision = standing(List<PassageId>) | undone

// The review of a set of documents against one glossary.
pub type Review {
  glossary: Glossary,
  terms: List<TermReview>,
  // One for each term.
  rankings: List<Ranking>,
  documents: List<Document> = [],
  // For each passage, the position of its term in `terms`.
  passage_terms: List<Size> = [],
  decisions: List<Decision> = [],
}
  // rules.stet defines the terms that these claims, and the exports', are stated in.
  claim @terms.size == @glossary.entries.size
    and every at, term in @terms { term.entry == @glossary.entries[at] }
  claim every term in @terms { term.knows_names(@glossary.names) }
  claim every at, document in @documents {
    Int(document.id) == at and @tracks(document.id, document.slots)
  }

  // A new review is sound, so the claims that start from a sound one cover every call.
  claim every pub method {
    if (old self).is_sound() { @is_sound() }
  }

  claim every pub method except [add_to_glossary] { @glossary.names == old @glossary.names }

  // A call that fails changes nothing.
  claim every pub method {
    if fails { identical(self, old self) }
  }

export fn Review.new(entries: [Entry], protected_names: [Text]) -> Review fails GlossaryError
    uses nothing {
  claim if succeeds {
    result.is_sound() and result.glossary.names == protected_names
  }

  glossary = Glossary.new(entries, protected_names)
  terms = glossary.entries.map(entry => TermReview.new(entry, glossary))
  Review { glossary, rankings: terms.map(_ => Ranking.new()), terms }
}

// Finds the passages of a document. It doesn't change the text.
export fn Review.add_document(edit self, text: Str) -> DocumentId uses nothing {
  claim Int(result) == old @documents.size and @texts() == (old self).texts() + [text.bytes]
  claim @keeps_hand_choices(old self, answered: none)
  claim @documents.last() is some(document)
    and every slot in document.slots { @is_clear_of_own_wordings(text, slot) }

  id = DocumentId(@documents.size)
  var slots = List<Slot>()
  occurrences =
    @glossary.find_passages(text, Span { start: 0, end: text.size }, has_replacement: _ => false)
  for at, found in occurrences {
    invariant @only_adds_to(old self) and @tracks(id, slots)
    invariant slots.size == at
      and every done in 0..at { slots[done].span == occurrences[done].span }
    invariant every slot in slots { @shows(text, slot) and @lists_choices_of(slot.passage) }
    invariant every slot in slots { @is_clear_of_own_wordings(text, slot) }

    passage = @track(found.term, id, History.new(is_typed: false))
    slots.push(Slot { passage, span: found.span })
  }

  @documents.push(Document.new(id, text, slots))
  @refresh_lines(id, @documents[Int(id)].lines_with(_ => true))
  id
}

// Returns the library's copy of a document, which should always be the same as the host's.
export fn Review.text(self, document: DocumentId) -> Text fails ReviewError uses nothing {
  claim if @texts().get(Int(document)) is some(text) {
    succeeds and result.bytes == text
  } else {
    fails
  }

  @document(document).text
}

// Returns a document's passages, in the order of its text.
export fn Review.passages(self, document: DocumentId) -> List<Passage> fails ReviewError
    uses nothing {
  claim if @documents.get(Int(document)) is some(own) {
    succeeds
      and result.size == own.slots.size
      and every at, slot in own.slots { @describes(result[at], slot) }
  } else {
    fails
  }

  @document(document).slots.map(slot => @describe(slot))
}

// Returns up to `limit` questions, beginning with the one that could settle the most. Each answer
// changes the rest, so ask again after it. The review is finished when there are none.
export fn Review.questions(edit self, limit: Size) -> List<Question> uses nothing {
  claim identical(self, Review { ..old self, rankings: @rankings })

  var best = List<Candidate>()
  for at, edit ranking in @rankings {
    ranking.update(@terms[at])
    best.extend(ranking.candidates.first_items(limit))
  }

  best.sort_by(candidate => candidate.rank())
  best.truncate(limit)
  slots = @find_slots(Set.of(best.map(candidate => candidate.passage)))
  best.map(candidate => {
    slot = slots.get(candidate.passage) else panic("a passage under review is in its document")
    @question(candidate, slot)
  })
}

// Reports the editor's choice for any passage, asked about or not. To keep the term, give the term
// as the wording. Even an answer for everywhere leaves the other passages that the editor picked or
// typed, and those that are protected or sheltered.
export fn Review.answer(edit self, passage: PassageId, wording: Str, scope: Scope) -> Outcome
    fails ReviewError uses nothing {
  claim succeeds == (old self).can_answer(passage, wording)
  claim if succeeds {
    @has_hand_choice(passage) and @record(passage)?.wording() == wording.bytes
  }

  claim if succeeds { @is_new(old self, result.decision) }
  claim if succeeds { @results_from(old self, result.replacements) }
  claim @keeps_hand_choices(old self, answered: passage)
  claim @guesses_no_name(old self, answered: passage)
  claim @keeps_other_terms(old self, answered: passage)
  claim if succeeds and scope is :everywhere and not has_name(@glossary.names, wording.bytes) {
    @infers_everywhere(old self, answered: passage, wording: wording)
  }

  claim if succeeds and (old self).is_sound() {
    (old self).spares_hand_choices(result.replacements, answered: passage)
      and (old self).spares_names_and_characters(result.replacements)
  }

  edit term = @terms[@passage_terms.get(Int(passage)) else fail :unknown_passage]
  tracked = term.passages.get(passage) else fail :rewritten
  if tracked.is_protected { fail :protected }
  choice = term.find_choice(wording) else fail :not_a_choice
  chosen = term.answer(passage, choice, scope, DecisionId(@decisions.size))
  prove @has_hand_choice(passage) and @record(passage)?.wording() == wording.bytes
  prove if scope is :everywhere and not has_name(@glossary.names, wording.bytes) {
    @infers_everywhere(old self, answered: passage, wording: wording)
  }

  spec decided = self
  outcome = @conclude(chosen)
  proof deciding_keeps_the_rules(old self, decided, self, chosen, outcome.replacements)
  outcome
}

// Extends the answers so far to every passage that they would settle, such as those of a document
// that has just been added. This is a decision of its own, which can be undone.
export fn Review.extend_answers(edit self) -> Outcome uses nothing {
  claim @is_new(old self, result.decision)
  claim @results_from(old self, result.replacements)
  claim @keeps_hand_choices(old self, answered: none)
  claim @guesses_no_name(old self, answered: none)
  claim if (old self).is_sound() {
    (old self).spares_hand_choices(result.replacements, answered: none)
      and (old self).spares_names_and_characters(result.replacements)
  }

  var chosen = List<PassageId>()
  for edit term in @terms { chosen.append(term.extend(DecisionId(@decisions.size))) }

  spec decided = self
  outcome = @conclude(chosen)
  proof deciding_keeps_the_rules(old self, decided, self, chosen, outcome.replacements)
  outcome
}

// Takes back any decision, and not only the latest. A passage stays as it is if it has since left
// the review, or a later decision has set it.
export fn Review.undo(edit self, decision: DecisionId) -> List<Replacement> fails ReviewError
    uses nothing {
  claim succeeds == (old self).stands(decision)
  claim if succeeds { @results_from(old self, result) }
  claim @differs_only_by(old self, decision)
  claim if succeeds and (old self).is_sound() {
    @reads_without(old self, decision)
      and (old self).spares_other_choices(result, decision)
      and (old self).spares_all_but_marked(result)
  }

  record = @decisions.get(Int(decision)) else fail :unknown_decision
  :standing(passages) = record else fail :already_undone
  by_term = passages.group_by(passage => @term_of(passage))
  for term, of_term in by_term {
    invariant every id: PassageId {
      passages.has(id) or identical(@record(id), (old self).record(id))
    }

    invariant @differs_only_by(old self, decision) and @has_marks_of(old self)
    invariant every id in passages {
      if @record(id) is some(now) and not _rest.has(@term_of(id)) {
        now.history.choices == now.history.without(decision)
      }
    }

    @terms[term].withdraw(of_term, decision)
  }

  @decisions[Int(decision)] = :undone
  proof withdrawal_is_complete(old self, self, decision, passages)
  replacements = @reword(passages)
  proof unmarked_passages_are_safe(old self, self, replacements)
  replacements
}

// Records the next decision, whose choices are already in these passages' histories.
fn Review.conclude(edit self, chosen: [PassageId]) -> Outcome {
  claim every id: PassageId { identical(@record(id), (old self).record(id)) }
  claim identical(@glossary, old @glossary) and @passage_terms == old @passage_terms
  claim Int(result.decision) == old @decisions.size and @decisions.size == old @decisions.size + 1
  claim (old @decisions).is_prefix_of(@decisions)
    and @decisions.last() is some(:standing(listed))
    and listed == chosen
  claim @results_from(old self, result.replacements)
  claim every each in result.replacements { @has_reason_for(old self, each) }
  claim @spares_what_it_shows(old self, result.replacements)
  claim if (old self).is_in_step_except(chosen) { @is_in_step() }
  claim if (old self).has_right_marks() { @has_right_marks() }

  decision = DecisionId(@decisions.size)
  @decisions.push(:standing(chosen))
  Outcome { decision, replacements: @reword(chosen) }
}

// Brings the text of these passages into line with their histories.
fn Review.reword(edit self, passages: [PassageId]) -> List<Replacement> {
  claim @has_records_of(old self) and @results_from(old self, result)
  claim every each in result { @has_reason_for(old self, each) }
  claim @spares_what_it_shows(old self, result)
  claim if (old self).is_in_step_except(passages) { @is_in_step() }
  claim if (old self).has_right_marks() { @has_right_marks() }

  wordings = @wordings_by_document(passages)
  var replacements = List<Replacement>()
  for id, in_document in wordings {
    invariant every at, before in old @documents {
      if wordings.get(before.id) is some(own) and not _rest.has(before.id) {
        before.is_reworded_as(@documents[at], own, of_document(replacements, at))
      } else {
        identical(@documents[at], before) and of_document(replacements, at).is_empty()
      }
    }

    changes = @reword_document(id, in_document)
    proof add_document_changes(replacements, changes, Int(id), @documents.size)
    replacements.append(changes)
  }

  proof rewording_follows_records(old self, self, passages, wordings, replacements)
  replacements
}

fn Review.reword_document(
  edit self,
  id: DocumentId,
  wordings: Map<PassageId, Text>,
) -> List<Replacement> {
  proved require every _, wording in wordings { is_phrase(wording.bytes) }
  claim @has_records_of(old self) and @documents.size == old @documents.size
  claim 0 <= Int(id) < @documents.size and every each in result { each.document == id }
  claim every at, before in old @documents {
    if at == Int(id) {
      before.is_reworded_as(@documents[at], wordings, result)
    } else {
      identical(@documents[at], before)
    }
  }

  claim if (old self).has_right_marks() { @has_right_marks() }

  replacements = @documents[Int(id)].reword(wordings)

  // A new wording can spell a protected name together with the text beside it, or stop doing so.
  lines = @documents[Int(id)].lines_with(slot => wordings.has(slot.passage))
  proof other_lines_are_kept((old @documents)[Int(id)], @documents[Int(id)], wordings, replacements)
  prove if (old self).has_right_marks() { @has_right_marks_off_lines(id, lines) }
  @refresh_lines(id, lines)
  replacements
}

// Returns the wording that each of these passages should have.
fn Review.wordings_by_document(
  self,
  passages: [PassageId],
) -> Map<DocumentId, Map<PassageId, Text>> {
  claim @lists_wordings(result, passages)

  var wordings = Map<DocumentId, Map<PassageId, Text>>()
  for at, passage in passages {
    invariant @lists_wordings(wordings, passages[..at])

    term = @terms[@term_of(passage)]
    tracked = term.passages.get(passage) else continue  // It has left the review.
    wordings.get_or_insert(tracked.document, Map()).put(passage, term.wording(tracked))
  }

  wordings
}

// Starts to review a passage. `refresh` gives it its context, once its neighbors are in
// place.
fn Review.track(edit self, term: Size, document: DocumentId, take history: History) -> PassageId {
  proved require history.choices.is_empty()
  claim @only_adds_to(old self) and Int(result) == old @passage_terms.size
  claim @record(result) is some(record)
    and record.document == document
    and record.term == @glossary.entries[term].term
    and record.history == old history

  id = PassageId(@passage_terms.size)
  @passage_terms.push(term)
  @terms[term].add(id, Tracked {
    document,
    context: Context { before: none, after: none },
    history,
  })

  id
}

fn Review.document(self, id: DocumentId) -> read Document fails ReviewError {
  @documents.get(Int(id)) else fail :unknown_document
}

fn Review.term_of(self, passage: PassageId) -> Size { @passage_terms[Int(passage)] }

fn Review.tracked(self, id: PassageId) -> read Tracked { @terms[@term_of(id)].passage(id) }

fn Review.is_reworded(self, id: PassageId) -> Bool {
  term = @terms[@term_of(id)]
  term.wording(term.passage(id)) != term.entry.term
}

// Whether a passage has a wording other than its term from a replacement, and not from typing.
fn Review.is_replaced(self, id: PassageId) -> Bool {
  @is_reworded(id) and @tracked(id).history.current()?.decision is not none
}

// Whether a replacement wrote any of the text in a span.
fn Review.has_replacement(self, document: Document, span: Span) -> Bool {
  document.slots_overlapping(span).any(slot => @is_replaced(slot.passage))
}

fn Review.find_slots(self, passages: Set<PassageId>) -> Map<PassageId, Slot> {
  var slots = Map<PassageId, Slot>()
  for document in Set.of(passages.map(passage => @tracked(passage).document)) {
    for slot in @documents[Int(document)].slots {
      if passages.has(slot.passage) { slots[slot.passage] = slot }
    }
  }

  slots
}

fn Review.question(self, candidate: Candidate, slot: Slot) -> Question {
  term = @terms[@term_of(candidate.passage)]
  tracked = term.passage(candidate.passage)
  Question {
    passage: @describe(slot),
    reason: candidate.reason,
    choices: term.entry.choices(),
    suggestion: term.evidence.suggestion(tracked.context).map(wording => term.choices[wording]),
    settles: candidate.settles,
  }
}

fn Review.describe(self, slot: Slot) -> Passage {
  claim @describes(result, slot)

  term = @terms[@term_of(slot.passage)]
  tracked = term.passage(slot.passage)
  Passage {
    id: slot.passage,
    document: tracked.document,
    start: slot.span.start,
    end: slot.span.end,
    term: term.entry.term,
    wording: term.wording(tracked),
    status: term.status(tracked),
  }
}
