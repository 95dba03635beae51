// Lemmas for `Review.report_edit`.

part of wording

// An edit's new text is clear of the slots that remain, and only their marks within its reach can
// be wrong.
proof fn splicing_spares_the_rest(
  before: Review,
  after: Review,
  change: Replacement,
  old_reach: Span,
  reach: Span,
) {
  spec at = Int(change.document)
  spec replaced = change.old_span()
  spec typed = change.new_span()

  require 0 <= at < before.documents.size and replaced.end <= before.documents[at].text.size
  require change.fits(before.documents[at].text)
  require before.glossary.seams.fence_in(before.documents[at].text.bytes, old_reach, replaced)
  require reach.start == old_reach.start and reach.end == old_reach.end + typed.end - replaced.end
  require identical(after, Review { ..before, documents: after.documents })
  require after.texts() == before.texts_after(change)
  require every other, document in after.documents {
    if other == at {
      every slot in document.slots {
        any was in before.documents[at].slots {
          is_spared(was, slot, replaced, change.new_text.size)
        }
      }
    } else {
      identical(document, before.documents[other])
    }
  }

  claim every slot in after.documents[at].slots { not slot.span.overlaps(typed) }
  claim after.has_seams_at(change.document, reach)
  claim if before.is_sound() {
    after.is_in_step()
      and after.lists_choices()
      and after.has_right_marks_outside(change.document, reach)
  }

  was = before.documents[at]
  now = after.documents[at]
  fences_stay(before.glossary.seams, was.text, now.text, old_reach, replaced, change.new_text)
  prove now.text.bytes[0..reach.start] == was.text.bytes[0..reach.start]
  prove now.text.bytes[reach.end..now.text.size] == was.text.bytes[old_reach.end..was.text.size]
  prove every earlier in was.slots {
    every slot in now.slots {
      if is_spared(earlier, slot, replaced, change.new_text.size)
          and not slot.span.overlaps(reach) {
        is_safe_spot(before.glossary.names, spot_of(now.text.bytes, slot.span))
          == is_safe_spot(before.glossary.names, spot_of(was.text.bytes, earlier.span))
      }
    }
  } by {
    typing_keeps_the_rest(before.glossary, was.text, now.text, old_reach, earlier.span, slot.span)
  }
}

proof fn typed_passages_fit_in(before: Review, after: Review) {
  require after.only_adds_typed(before)
  claim if before.is_in_step() { after.is_in_step() }
  claim if before.lists_choices() { after.lists_choices() }
}

// The passages that a search didn't find again are in no document, so they can be released.
proof fn lost_passages_have_no_slot(
  before: Review,
  after: Review,
  id: DocumentId,
  stretch: Stretch,
  found: [Slot],
  undecided: Map<Span, Slot>,
  lost: [Slot],
) {
  spec at = Int(id)

  require 0 <= at < before.documents.size == after.documents.size

  spec was = before.documents[at].slots

  require every slot in lost {
    undecided.has(slot.span) and stretch.span.contains(slot.span) and was.has(slot)
  }

  require every slot in found {
    not undecided.has(slot.span)
      and (was.has(slot) or Int(slot.passage) >= before.passage_terms.size)
  }

  require every other, document in after.documents {
    if other == at {
      every slot in document.slots {
        found.has(slot) or (was.has(slot) and not stretch.span.contains(slot.span))
      }
    } else {
      identical(document, before.documents[other])
    }
  }

  claim every document in after.documents {
    every kept in document.slots {
      every slot in lost { slot.passage != kept.passage }
    }
  }
}
