// The library's copy of a document's text, and where the passages are in it.

import ./ids { DocumentId, PassageId }
import ./span { Span }

pub data Slot { passage: PassageId, span: Span }

// A change to a document: `old_text`, which begins `start` UTF-8 bytes in, becomes `new_text`.
pub data Replacement { document: DocumentId, start: Size, old_text: Text, new_text: Text }

pub type Document { id: DocumentId, pub readonly text: Text, pub readonly slots: List<Slot> }

pub fn Document.new(id: DocumentId, take text: Text, take slots: List<Slot>) -> Document {
  Document { id, text, slots }
}

// Gives some passages new wordings. The replacements come last first, so that applying one doesn't
// move those that are still to come.
pub fn Document.reword(edit self, wordings: Map<PassageId, Text>) -> List<Replacement> {
  var replacements = List<Replacement>(), slots = List<Slot>(), text = "", copied = 0
  for slot in @slots {
    Span { start, end } = slot.span
    old_text = @text[start..end]
    new_text = if wordings.get(slot.passage) is some(wording) { wording[..] } else { old_text }
    if new_text != old_text {
      replacements.push(Replacement { document: @id, start, old_text, new_text })
    }

    text.add(@text[copied..start])
    slots.push(Slot { ..slot, span: Span { start: text.size, end: text.size + new_text.size } })
    text.add(new_text)
    copied = end
  }

  text.add(@text[copied..])
  (@text, @slots) = (text, slots)
  replacements.reverse()
  replacements
}
