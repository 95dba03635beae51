import random

// A plain model, with a flag for each byte, and for each place between two.
data Flags { is_typed: List<Bool>, is_joined: List<Bool> }

fn Flags.overlaps(self, span: Span) -> Bool {
  @is_typed[span.start..span.end].has(true) or @is_joined[span.start + 1..span.end].has(true)
}

fn Flags.replace(edit self, span: Span, size: Int, is_typed: Bool) {
  @is_typed.replace_range(span.start, span.end, List.filled(size, is_typed))
  var places = List.filled(size + 1, false)
  (places[0], places[size]) = (@is_joined[span.start], @is_joined[span.end])
  if size == 0 { places[0] = true }
  @is_joined.replace_range(span.start, span.end + 1, places)
}

test "handwork is where a flag for each byte says it is" (seed: u64) {
  var rng = random.new(seed), handwork = Handwork.new()
  var flags = Flags { is_typed: List.filled(30, false), is_joined: List.filled(31, false) }
  for _ in 0..10 {
    size = flags.is_typed.size
    if rng.below(2) == 0 {
      start = rng.below(size + 1)
      span = Span { start, end: min(start + rng.below(3), size) }
      new_size = rng.below(3)
      handwork.rewrite(Resized { span, growth: new_size - (span.end - start) })
      flags.replace(span, new_size, is_typed: true)
    } else {
      var replaced = List<Resized>(), start = rng.below(4)
      while start + 3 <= size {
        span = Span { start, end: start + 1 + rng.below(3) }
        replaced.push(Resized { span, growth: 1 + rng.below(3) - (span.end - start) })
        start = span.end + rng.below(4)
      }

      handwork.follow(replaced)
      for each in reverse replaced {
        new_size = each.span.end - each.span.start + each.growth
        flags.replace(each.span, new_size, is_typed: flags.overlaps(each.span))
      }
    }

    for start in 0..flags.is_typed.size {
      for end in start + 1..=min(start + 3, flags.is_typed.size) {
        expect handwork.overlaps(Span { start, end }) == flags.overlaps(Span { start, end })
      }
    }
  }
}
