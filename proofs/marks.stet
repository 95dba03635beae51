// A change to some lines leaves each passage on the others in the same spot, so its mark stays
// right.

part of wording

import /src/document { gap_before }
import /src/lines { first_line, has_break, last_line, last_line_of_joined, share_a_line }

// Whether each slot on the line of the one at this position has the text that it had in `before`.
spec fn keeps_line(before: Document, after: Document, at: Int) -> Bool {
  slot = after.slots.get(at) else return false
  after.has_gaps_of(before) and every other_at, other in after.slots {
    if share_a_line(after.text.bytes, slot.span, other.span) {
      was = before.slots[other_at].span
      other.span.holds(after.text.bytes, before.text.bytes[was.start..was.end])
    }
  }
}

proof fn other_lines_are_kept(
  before: Document,
  after: Document,
  wordings: Map<PassageId, Text>,
  replacements: [Replacement],
) {
  require before.is_reworded_as(after, wordings, replacements)
  claim after.slots.size == before.slots.size and every at, slot in after.slots {
    slot.passage == before.slots[at].passage
      and (spot_of(after.text.bytes, slot.span) == spot_of(before.text.bytes, before.slots[at].span)
        or any other in after.slots {
          wordings.has(other.passage) and share_a_line(after.text.bytes, slot.span, other.span)
        })
  }

  prove every at, slot in after.slots {
    if keeps_line(before, after, at) {
      spot_of(after.text.bytes, slot.span) == spot_of(before.text.bytes, before.slots[at].span)
    }
  } by {
    start_of_line_is_kept(before, after, at)
    end_of_line_is_kept(before, after, at)
  }
}

proof fn start_of_line_is_kept(before: Document, after: Document, at: Int) {
  require keeps_line(before, after, at)

  spec was = before.text.bytes
  spec now = after.text.bytes
  claim last_line(now[..after.slots[at].span.start])
    == last_line(was[..before.slots[at].span.start])

  decreases at

  gap = gap_before(now, after.slots, at)
  if at > 0 {
    a = before.slots[at - 1].span

    // The line either starts in this gap, or goes back into the previous slot.
    prove was[..before.slots[at].span.start] == was[..a.end] + gap
    last_line_of_joined(was[..a.end], gap)
    if not has_break(gap, 0, gap.size) { start_of_line_is_kept(before, after, at - 1) }
  }
}

proof fn end_of_line_is_kept(before: Document, after: Document, at: Int) {
  require keeps_line(before, after, at)

  spec was = before.text.bytes
  spec now = after.text.bytes
  claim first_line(now[after.slots[at].span.end..]) == first_line(was[before.slots[at].span.end..])

  decreases after.slots.size - at

  gap = gap_before(now, after.slots, at + 1)
  if at + 1 < after.slots.size {
    a = before.slots[at + 1].span

    // The line either ends in this gap, or goes on into the next slot.
    prove was[before.slots[at].span.end..] == gap + was[a.start..]
    if not has_break(gap, 0, gap.size) { end_of_line_is_kept(before, after, at + 1) }
  }
}

// No name has a line break, so a span that's clear of those on its line is clear of them all.
proof fn line_has_every_name(glossary: Glossary, text: [u8], span: Span) {
  require span.is_on_one_line(text) and is_safe_spot(glossary.names, spot_of(text, span))
  claim every at in span.start..span.end { not is_in_name(glossary.names, text, at) }

  spot = spot_of(text, span)
  first = span.start - spot.before.size
  last = span.end + spot.after.size
  line = spot.before + spot.inside + spot.after
  prove every name in glossary.names {
    every start in 0..span.end {
      if appears_at(text, name.bytes, start) and span.start < start + name.size {
        first <= start and start + name.size <= last and appears_at(line, name.bytes, start - first)
      }
    }
  }

  prove every at in span.start..span.end { not is_in_name(glossary.names, line, at - first) }
}

// Replacing an unmarked passage is safe, and one whose record is left alone isn't replaced.
proof fn unmarked_passages_are_safe(before: Review, after: Review, replacements: [Replacement]) {
  require every each in replacements { after.has_reason_for(before, each) }

  spec keeps_marked = every id: PassageId {
    if before.is_marked_protected(id) { identical(after.record(id), before.record(id)) }
  }

  claim if before.is_sound() { before.spares_all_but_marked(replacements) }
  claim if before.is_sound() and keeps_marked { before.spares_names_and_characters(replacements) }

  prove every document in before.documents {
    every slot in document.slots {
      if is_safe_spot(before.glossary.names, spot_of(document.text.bytes, slot.span)) {
        every at in slot.span.start..slot.span.end {
          not is_in_name(before.glossary.names, document.text.bytes, at)
        } and splits_no_character(spot_of(document.text.bytes, slot.span))
      }
    }
  } by {
    line_has_every_name(before.glossary, document.text.bytes, slot.span)
  }
}
