// Guides an editor through adapting mainland Chinese wording for Taiwan.
//
// The host keeps the documents and the screen. It applies each list of replacements that it's
// given, in order, before its next call. A call that fails changes nothing.

import ./src/document { Document, Replacement, Slot }
import ./src/glossary { Entry, Glossary, GlossaryError }
import ./src/history { Choice, History }
import ./src/ids { DecisionId, DocumentId, PassageId }

pub type ReviewError =
  | unknown_document
  | unknown_passage
  | unknown_decision
  | already_undone
  // The wording is neither the term itself nor one that the glossary gives for it.
  | not_a_choice

ReviewError is Shown {
  fn text(self) -> Text {
    match self {
      :unknown_document => "there's no such document"
      :unknown_passage => "there's no such passage"
      :unknown_decision => "there's no such decision"
      :already_undone => "that decision has been undone already"
      :not_a_choice => "the glossary doesn't give that wording for this term"
    }
  }
}

// An occurrence of a term, as it stands now. Its `wording` is the text from `start` to `end`, which
// count UTF-8 bytes.
pub data Passage {
  id: PassageId,
  document: DocumentId,
  start: Size,
  end: Size,
  term: Text,
  wording: Text,
}

// What came of a decision. Keep `decision` to undo it.
pub data Outcome { decision: DecisionId, replacements: List<Replacement> }

type Tracked { document: DocumentId, term: Size, history: History = History.new() }

// A decision that stands has the passages on which it recorded a choice.
type Decision = standing(List<PassageId>) | undone

// The review of a set of documents against one glossary.
pub type Review {
  glossary: Glossary,
  documents: List<Document> = [],
  tracked: List<Tracked> = [],
  decisions: List<Decision> = [],
}

export fn Review.new(glossary: [Entry], protected_names: [Text]) -> Review fails GlossaryError {
  Review { glossary: Glossary.new(glossary, protected_names) }
}

// Finds the passages of a document. It doesn't change the text.
export fn Review.add_document(edit self, text: Str) -> DocumentId {
  id = DocumentId(@documents.size)
  var slots = List<Slot>()
  for found in @glossary.find_terms(text) {
    slots.push(Slot { passage: PassageId(@tracked.size), span: found.span })
    @tracked.push(Tracked { document: id, term: found.term })
  }

  @documents.push(Document.new(id, text, slots))
  id
}

// Returns the library's copy of a document, which should always be the same as the host's.
export fn Review.text(self, document: DocumentId) -> Text fails ReviewError {
  @document(document).text
}

// Returns a document's passages, in the order of its text.
export fn Review.passages(self, document: DocumentId) -> List<Passage> fails ReviewError {
  @document(document).slots.map(slot => @describe(slot))
}

// Reports the editor's choice for a passage. To keep the term, give the term as the wording.
export fn Review.answer(edit self, passage: PassageId, wording: Str) -> Outcome fails ReviewError {
  tracked = @tracked.get(Int(passage)) else fail :unknown_passage
  if not @glossary.entries[tracked.term].choices().any(choice => choice == wording) {
    fail :not_a_choice
  }

  decision = DecisionId(@decisions.size)
  @tracked[Int(passage)].history.record(Choice { wording, decision })
  @decisions.push(:standing([passage]))
  Outcome { decision, replacements: @reword([passage]) }
}

// Takes back any decision, and not only the latest. A passage that a later decision has set stays
// as it is.
export fn Review.undo(edit self, decision: DecisionId) -> List<Replacement> fails ReviewError {
  record = @decisions.get(Int(decision)) else fail :unknown_decision
  :standing(passages) = record else fail :already_undone
  for passage in passages { @tracked[Int(passage)].history.withdraw(decision) }
  @decisions[Int(decision)] = :undone
  @reword(passages)
}

// Brings the text of these passages into line with their histories.
fn Review.reword(edit self, passages: [PassageId]) -> List<Replacement> {
  var wordings = Map<DocumentId, Map<PassageId, Text>>()
  for passage in passages {
    tracked = @tracked[Int(passage)]
    wording = tracked.history.current()?.wording else @glossary.entries[tracked.term].term
    wordings.get_or_insert(tracked.document, Map()).put(passage, wording)
  }

  var replacements = List<Replacement>()
  for document, in_document in wordings {
    replacements.append(@documents[Int(document)].reword(in_document))
  }

  replacements
}

fn Review.document(self, id: DocumentId) -> read Document fails ReviewError {
  @documents.get(Int(id)) else fail :unknown_document
}

fn Review.describe(self, slot: Slot) -> Passage {
  tracked = @tracked[Int(slot.passage)]
  Passage {
    id: slot.passage,
    document: tracked.document,
    start: slot.span.start,
    end: slot.span.end,
    term: @glossary.entries[tracked.term].term,
    wording: @documents[Int(tracked.document)].text[slot.span.start..slot.span.end],
  }
}
