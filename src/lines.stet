// What a span's line says, for claims. Whether a passage may be replaced depends on nothing else.

import ./span { Span }

// A span's text, and the rest of its line on each side.
pub spec data Spot { before: [u8], inside: [u8], after: [u8] }

pub spec fn spot_of(text: [u8], span: Span) -> Spot {
  if span.end > text.size { return Spot { before: [], inside: [], after: [] } }
  Spot {
    before: last_line(text[..span.start]),
    inside: text[span.start..span.end],
    after: first_line(text[span.end..]),
  }
}

pub spec fn first_line(text: [u8]) -> [u8] { text[..text.find_or_end('\n')] }

pub spec fn last_line(text: [u8]) -> [u8] {
  if text.find_last('\n') is some(at) { text[at + 1..] } else { text }
}

pub spec fn has_break(text: [u8], start: Int, end: Int) -> Bool {
  any at in max(start, 0)..min(end, text.size) { text[at] == '\n' }
}

pub spec fn share_a_line(text: [u8], a: Span, b: Span) -> Bool {
  not has_break(text, a.end, b.start) and not has_break(text, b.end, a.start)
}

pub proof fn last_line_of_joined(a: [u8], b: [u8]) {
  claim last_line(a + b) == if has_break(b, 0, b.size) { last_line(b) } else { last_line(a) + b }
}

// Whether a span is one whole line, without its line feed.
pub spec fn is_line(text: [u8], line: Span) -> Bool {
  line.is_on_one_line(text)
    and (line.start == 0 or text[line.start - 1] == '\n')
    and (line.end == text.size or text[line.end] == '\n')
}
