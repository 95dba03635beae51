// Remembers which parts of a document are the editor's own work, whether or not they're under
// review. A term that's added later may be found there, and then mustn't be guessed at.

import ./span { Span }

// The spans are in order, and no two touch. An empty one is where a deletion joined two sides.
pub type Handwork { spans: List<Span> = [] }

// A part of the text that now has another size.
pub data Resized { span: Span, growth: Int }

pub fn Handwork.new() -> Handwork { Handwork {} }

// Whether a span has any handwork in it, or a deletion has joined it.
pub fn Handwork.overlaps(self, span: Span) -> Bool {
  at = @spans.partition_point(each => each.end <= span.start)
  @spans.get(at) is some(next) and next.overlaps(span)
}

// Returns the position of the span that this one is now part of.
pub fn Handwork.add(edit self, span: Span) -> ignorable Size {
  first = @spans.partition_point(each => each.end < span.start)
  after = @spans.partition_point(each => each.start <= span.end)
  var merged = span
  for touching in @spans[first..after] { merged = merged.spanning(touching) }
  @spans.replace_range(first, after, [merged])
  first
}

// Notes that the editor has rewritten a part of the text.
pub fn Handwork.rewrite(edit self, rewritten: Resized) {
  at = @add(rewritten.span)
  @spans[at] = Span { ..@spans[at], end: @spans[at].end + rewritten.growth }
  for edit span in @spans[at + 1..] { span = span.moved(rewritten.growth) }
}

// Follows replacements, which come in the order of the text. If one replaces any handwork, all of
// its new text counts.
pub fn Handwork.follow(edit self, replaced: [Resized]) {
  for each in replaced {
    if @overlaps(each.span) { @add(each.span) }
  }

  var passed = 0, growth = 0
  for edit span in @spans {
    var edges = [Int(span.start), Int(span.end)]
    for edit edge in edges {
      while replaced.get(passed) is some(next) and next.span.end <= edge {
        growth += next.growth
        passed += 1
      }

      edge += growth
    }

    span = Span { start: edges[0], end: edges[1] }
  }
}
