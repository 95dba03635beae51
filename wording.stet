// Guides an editor through adapting mainland Chinese wording for Taiwan.
//
// The host keeps the documents and the screen. It applies each list of replacements that it's
// given, in order, before its next call. A call that fails changes nothing.

import ./src/document { Document, Replacement, Slot }
import ./src/glossary { Entry, Glossary, GlossaryError }
import ./src/ids { DocumentId, PassageId }

pub type ReviewError =
  | unknown_document
  | unknown_passage
  // The wording is neither the term itself nor one that the glossary gives for it.
  | not_a_choice

ReviewError is Shown {
  fn text(self) -> Text {
    match self {
      :unknown_document => "there's no such document"
      :unknown_passage => "there's no such passage"
      :not_a_choice => "the glossary doesn't give that wording for this term"
    }
  }
}

// An occurrence of a term, as it stands now. Its `wording` is the text from `start` to `end`, which
// count UTF-8 bytes.
pub data Passage {
  id: PassageId,
  document: DocumentId,
  start: Size,
  end: Size,
  term: Text,
  wording: Text,
}

type Tracked { document: DocumentId, term: Size }

// The review of a set of documents against one glossary.
pub type Review { glossary: Glossary, documents: List<Document> = [], tracked: List<Tracked> = [] }

export fn Review.new(glossary: [Entry], protected_names: [Text]) -> Review fails GlossaryError {
  Review { glossary: Glossary.new(glossary, protected_names) }
}

// Finds the passages of a document. It doesn't change the text.
export fn Review.add_document(edit self, text: Str) -> DocumentId {
  id = DocumentId(@documents.size)
  var slots = List<Slot>()
  for found in @glossary.find_terms(text) {
    slots.push(Slot { passage: PassageId(@tracked.size), span: found.span })
    @tracked.push(Tracked { document: id, term: found.term })
  }

  @documents.push(Document.new(id, text, slots))
  id
}

// Returns the library's copy of a document, which should always be the same as the host's.
export fn Review.text(self, document: DocumentId) -> Text fails ReviewError {
  @document(document).text
}

// Returns a document's passages, in the order of its text.
export fn Review.passages(self, document: DocumentId) -> List<Passage> fails ReviewError {
  @document(document).slots.map(slot => @describe(slot))
}

// Reports the editor's choice for a passage. To keep the term, give the term as the wording.
export fn Review.answer(edit self, passage: PassageId, wording: Str) -> List<Replacement>
    fails ReviewError {
  tracked = @tracked.get(Int(passage)) else fail :unknown_passage
  if not @glossary.entries[tracked.term].choices().any(choice => choice == wording) {
    fail :not_a_choice
  }

  @documents[Int(tracked.document)].reword(Map.of_pairs([(passage, copy wording)]))
}

fn Review.document(self, id: DocumentId) -> read Document fails ReviewError {
  @documents.get(Int(id)) else fail :unknown_document
}

fn Review.describe(self, slot: Slot) -> Passage {
  tracked = @tracked[Int(slot.passage)]
  Passage {
    id: slot.passage,
    document: tracked.document,
    start: slot.span.start,
    end: slot.span.end,
    term: @glossary.entries[tracked.term].term,
    wording: @documents[Int(tracked.document)].text[slot.span.start..slot.span.end],
  }
}
