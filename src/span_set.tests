import random

// A plain model, with a flag for each byte, and for each place between two.
data Flags { is_typed: List<Bool>, is_joined: List<Bool> }

fn Flags.overlaps(self, span: Span) -> Bool {
  @is_typed[span.start..span.end].has(true) or @is_joined[span.start + 1..span.end].has(true)
}

fn Flags.replace(edit self, span: Span, size: Int, is_typed: Bool) {
  @is_typed.replace_range(span.start, span.end, List.filled(size, is_typed))
  var places = List.filled(size + 1, false)
  (places[0], places[size]) = (@is_joined[span.start], @is_joined[span.end])
  if size == 0 { places[0] = true }
  @is_joined.replace_range(span.start, span.end + 1, places)
}

test "the spans are where a flag for each byte says it is" (seed: u64) {
  var rng = random.new(seed), spans = SpanSet.new(30)
  var flags = Flags { is_typed: List.filled(30, false), is_joined: List.filled(31, false) }
  for _ in 0..20 {
    size = flags.is_typed.size
    from = rng.below(size + 1)
    span = Span { start: from, end: min(from + rng.below(4), size) }
    new_size = rng.below(4)
    growth = new_size - (span.end - span.start)

    // Only the editor can insert or delete. A replacement has both old and new text.
    if span.start == span.end or new_size == 0 or rng.below(4) == 0 {
      spans.add(span, growth)
      flags.replace(span, new_size, is_typed: true)
    } else {
      spans.follow(span, growth)
      flags.replace(span, new_size, is_typed: flags.overlaps(span))
    }

    for start in 0..flags.is_typed.size {
      for end in start + 1..=min(start + 3, flags.is_typed.size) {
        expect spans.overlaps(Span { start, end }) == flags.overlaps(Span { start, end })
      }
    }
  }
}

test "rewritten text can be taken out, and the spans around it stay" (seed: u64) {
  var rng = random.new(seed), spans = SpanSet.new(30), is_in_set = List.filled(30, false)
  for _ in 0..20 {
    from = rng.below(is_in_set.size)
    if rng.below(2) == 0 {
      span = Span { start: from, end: min(from + 1 + rng.below(8), is_in_set.size) }
      spans.add(span)
      is_in_set[span.start..span.end].fill(true)
    } else {
      span = Span { start: from, end: min(from + rng.below(4), is_in_set.size - 1) }
      new_size = rng.below(4)
      spans.remove(span, growth: new_size - (span.end - span.start))
      is_in_set.replace_range(span.start, span.end, List.filled(new_size, false))
    }

    for at in 0..=is_in_set.size {
      expect spans.reaches(at) == (is_in_set.get(at - 1) == true or is_in_set.get(at) == true)
    }
  }
}
