// Whether a passage may be replaced depends only on the text between the seams around it.

part of wording

import /src/characters { part_has_same_edges }
import /src/document { is_spared }
import /src/glossary { is_safe }
import /src/lines { is_line }
import /src/seams { fences_stay, line_ends_are_seams, no_phrase_crosses }

// A name that has any text between two seams is all between them.
proof fn names_stay_between_seams(glossary: Glossary, text: Str, part: Span) {
  require glossary.seams.bound(text.bytes, part)
  claim every name in glossary.names {
    every start in 0..part.end {
      if appears_at(text.bytes, name.bytes, start) and part.start < start + name.size {
        part.start <= start
          and start + name.size <= part.end
          and appears_at(text.bytes[part.start..part.end], name.bytes, start - part.start)
      }
    }
  } by {
    // It crosses neither seam.
    no_phrase_crosses(glossary.seams, text, name, start, part.start)
    no_phrase_crosses(glossary.seams, text, name, start, part.end)
  }
}

proof fn part_is_as_safe(glossary: Glossary, text: Str, part: Span, span: Span) {
  require glossary.seams.bound(text.bytes, part) and part.contains(span)

  spec inside = text.bytes[part.start..part.end]
  claim is_safe(glossary.names, inside, span.start - part.start, span.end - part.start)
    == is_safe(glossary.names, text.bytes, span.start, span.end)

  names_stay_between_seams(glossary, text, part)
  prove every at in span.start..span.end {
    is_in_name(glossary.names, inside, at - part.start)
      == is_in_name(glossary.names, text.bytes, at)
  }

  // Both ends of the span are edges in the part exactly if they are in the text.
  part_has_same_edges(text.bytes, part.start, part.end, span.start)
  part_has_same_edges(text.bytes, part.start, part.end, span.end)
}

proof fn spot_is_as_safe(glossary: Glossary, text: Str, span: Span) {
  require span.is_on_one_line(text.bytes)
  claim is_safe_spot(glossary.names, spot_of(text.bytes, span))
    == is_safe(glossary.names, text.bytes, span.start, span.end)

  spot = spot_of(text.bytes, span)
  line = Span { start: span.start - spot.before.size, end: span.end + spot.after.size }

  // A line is just another part between two seams.
  line_ends_are_seams(glossary.seams, text, line)
  part_is_as_safe(glossary, text, line, span)
}

// A passage beyond an edit's reach is as safe to replace as it was. `reach` is in the old text.
proof fn typing_keeps_the_rest(
  glossary: Glossary,
  was: Str,
  now: Str,
  reach: Span,
  earlier: Span,
  later: Span,
) {
  spec growth = now.size - was.size

  require glossary.seams.bound(was.bytes, reach)
  require glossary.seams.has(now.bytes, reach.start)
    and glossary.seams.has(now.bytes, reach.end + growth)
  require now.bytes[0..reach.start] == was.bytes[0..reach.start]
  require now.bytes[reach.end + growth..now.size] == was.bytes[reach.end..was.size]
  require earlier.is_on_one_line(was.bytes) and later.is_on_one_line(now.bytes)

  spec is_before = earlier.end <= reach.start and later == earlier
  spec is_after = reach.end <= earlier.start
    and later.start == earlier.start + growth
    and later.end == earlier.end + growth
  claim if is_before or is_after {
    is_safe_spot(glossary.names, spot_of(now.bytes, later))
      == is_safe_spot(glossary.names, spot_of(was.bytes, earlier))
  }

  // In both texts, the passage is judged by the part that they share.
  spot_is_as_safe(glossary, was, earlier)
  spot_is_as_safe(glossary, now, later)
  if is_before {
    part_is_as_safe(glossary, was, Span { start: 0, end: reach.start }, earlier)
    part_is_as_safe(glossary, now, Span { start: 0, end: reach.start }, later)
  } else if is_after {
    part_is_as_safe(glossary, was, Span { start: reach.end, end: was.size }, earlier)
    part_is_as_safe(glossary, now, Span { start: reach.end + growth, end: now.size }, later)
  }
}
