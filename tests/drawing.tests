// Draws random text and edits.

import random { Rng }
import /src/document { Replacement }
import /src/ids { DocumentId }

// To make a piece more likely, list it more than once.
pub fn some_piece(edit rng: Rng, pieces: [Text]) -> Text { pieces[rng.below(pieces.size)] }

// Joins from `least` to `most` pieces.
pub fn some_text(edit rng: Rng, pieces: [Text], least: Int, most: Int) -> Text {
  count = least + rng.below(most - least + 1)
  List.filled_by(count, _ => some_piece(edit rng, pieces)).join("")
}

// Deletes some code points anywhere in a document's text, and types some pieces there. It may do
// neither.
pub fn some_edit(
  edit rng: Rng,
  text: Str,
  pieces: [Text],
  most_deleted: Int = 2,
  most_typed: Int = 2,
  document: DocumentId = DocumentId(0),
) -> Replacement {
  chars = text.char_list()
  from = rng.below(chars.size + 1)
  Replacement {
    document,
    start: Text.from_chars(chars[..from]).size,
    old_text: Text.from_chars(chars[from..].first_items(rng.below(most_deleted + 1))),
    new_text: some_text(edit rng, pieces, 0, most_typed),
  }
}
