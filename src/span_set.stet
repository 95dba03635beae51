// Remembers some parts of a document, and follows them as its text changes.

import ./span { Span, any_overlaps }

// No two spans overlap. An empty one is where a deletion joined two sides.
//
// They're split at the latest change, and those after it are measured from the end of the text. So
// a change only moves the spans between it and the last one, and a Replace All isn't quadratic.
pub type SpanSet { text_size: Int, from_start: List<Span> = [], from_end: List<Span> = [] }

pub fn SpanSet.new(text_size: Size) -> SpanSet { SpanSet { text_size } }

// Whether a span has any of the set's text in it, or has an empty span of the set inside it.
pub fn SpanSet.overlaps(self, span: Span) -> Bool {
  any_overlaps(@from_start, span) or any_overlaps(@from_end, @mirrored(span))
}

// Whether a position is in one of the spans, or at either end of one.
pub fn SpanSet.reaches(self, at: Size) -> Bool {
  any_reaches(@from_start, at) or any_reaches(@from_end, @text_size - at)
}

// Adds a span. If the editor has just rewritten it, it's now `growth` bytes longer.
pub fn SpanSet.add(edit self, span: Span, growth: Int = 0) {
  @split_at(span.start)
  var merged = span
  while @next() is some(next) and next.start <= span.end {
    merged = merged.spanning(next)
    @from_end.pop()
  }

  @from_start.push(merged.grown(growth))
  @text_size += growth
}

// Takes out a span that the editor has just rewritten, and that's now `growth` bytes longer.
pub fn SpanSet.remove(edit self, span: Span, growth: Int) {
  @split_at(span.start)
  while @next() is some(next) and next.start <= span.end {
    @from_end.pop()
    if next.start < span.start { @from_start.push(Span { ..next, end: span.start }) }
    if span.end < next.end {
      @from_end.push(@mirrored(Span { ..next, start: span.end }))
      break
    }
  }

  @text_size += growth
}

// Follows a replacement of a span. If that overlapped the set, all of the new text is added.
pub fn SpanSet.follow(edit self, span: Span, growth: Int) {
  if @overlaps(span) { return @add(span, growth) }
  @split_at(span.end)
  @text_size += growth
}

// Leaves in `from_start` just the spans that end before this position.
fn SpanSet.split_at(edit self, at: Size) {
  while @from_start.last() is some(last) and last.end >= at {
    @from_end.push(@mirrored(last))
    @from_start.pop()
  }

  while @next() is some(next) and next.end < at {
    @from_start.push(next)
    @from_end.pop()
  }
}

// Returns the first span after the split.
fn SpanSet.next(self) -> Span? { @mirrored(try @from_end.last()) }

// Measures a span from the other end of the text.
fn SpanSet.mirrored(self, span: Span) -> Span {
  Span { start: @text_size - span.end, end: @text_size - span.start }
}

// The spans have to be in order.
fn any_reaches(spans: [Span], at: Int) -> Bool {
  spans.get(spans.partition_point(each => each.end < at)) is some(next) and next.start <= at
}
