// A stretch of a text, in UTF-8 bytes. It stops just before `end`.
pub data Span { start: Size, end: Size } where start <= end

// An empty span overlaps only a span that it's strictly inside.
pub fn Span.overlaps(self, other: Span) -> Bool { @start < other.end and other.start < @end }

pub fn Span.contains(self, other: Span) -> Bool { @start <= other.start and other.end <= @end }

pub fn Span.moved(self, by: Int) -> Span { Span { start: @start + by, end: @end + by } }

pub fn Span.grown(self, by: Int) -> Span { Span { ..self, end: @end + by } }

// The smallest span that contains both.
pub fn Span.spanning(self, other: Span) -> Span {
  Span { start: min(@start, other.start), end: max(@end, other.end) }
}

// The spans have to be in order.
pub fn any_overlaps(spans: [Span], span: Span) -> Bool {
  at = spans.partition_point(each => each.end <= span.start)
  spans.get(at) is some(next) and next.overlaps(span)
}

// Whether this is where the text has that phrase.
pub spec fn Span.holds(self, text: [u8], phrase: [u8]) -> Bool {
  @end <= text.size and text[@start..@end] == phrase
}

pub spec fn Span.is_on_one_line(self, text: [u8]) -> Bool {
  @end <= text.size and every at in @start..@end { text[at] != '\n' }
}
