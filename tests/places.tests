// Follows a stretch of a host's text as the document changes, with no help from the library.

import /src/document { Replacement }
import /src/ids { DocumentId }
import /wording { Passage }

pub data Place { document: DocumentId, start: Int, end: Int }

pub fn place_of(passage: Passage) -> Place {
  Place { document: passage.document, start: passage.start, end: passage.end }
}

// Where a change's old text was.
pub fn replaced_by(change: Replacement) -> Place {
  Place { document: change.document, start: change.start, end: change.start + change.old_text.size }
}

// Where a change's new text is.
pub fn written_by(change: Replacement) -> Place {
  Place { document: change.document, start: change.start, end: change.start + change.new_text.size }
}

// An empty place overlaps only one that it's strictly inside.
pub fn Place.overlaps(self, other: Place) -> Bool {
  @document == other.document and @start < other.end and other.start < @end
}

pub fn Place.contains(self, other: Place) -> Bool {
  @document == other.document and @start <= other.start and other.end <= @end
}

// Returns none if the change overlaps this place.
pub fn Place.after(self, change: Replacement) -> Place? {
  replaced = replaced_by(change)
  if @overlaps(replaced) { return none }
  if @document != change.document or @start < replaced.end { return self }
  growth = change.new_text.size - change.old_text.size
  Place { ..self, start: @start + growth, end: @end + growth }
}
