// Finds where a line can be cut, so that each part can be searched alone. A seam is a position that
// no character, term, wording or name can reach across.

import ./characters {
  is_at_line_edge, is_firm, is_firm_at, is_lead, is_line_edge, joint_at, joint_of, max_text_size,
  part_has_same_joints,
}
import ./lines { is_line }
import ./span { Span }

// Has each pair of code points that stand side by side in one of some phrases.
pub type Seams { joints: Set<u64> = Set() }

pub spec fn Seams.knows(self, phrase: [u8]) -> Bool {
  phrase.size <= max_text_size and every at in 1..phrase.size {
    if is_lead(phrase[at]) { @joints.has(packed(joint_of(phrase, at))) }
  }
}

pub spec fn Seams.has(self, text: [u8], at: Int) -> Bool {
  is_firm(text, at) and (is_line_edge(text, at) or not @joints.has(packed(joint_of(text, at))))
}

pub spec fn Seams.bound(self, text: [u8], span: Span) -> Bool {
  @has(text, span.start) and @has(text, span.end)
}

// Whether the ends of `reach` are seams, which no edit of `edited` has a say in.
pub spec fn Seams.fence_in(self, text: [u8], reach: Span, edited: Span) -> Bool {
  @bound(text, reach)
    and reach.contains(edited)
    and reach.end <= text.size
    and (reach.start < edited.start or reach.start == 0 or text[reach.start - 1] == '\n')
    and (edited.end < reach.end or reach.end == text.size or text[reach.end] == '\n')
}

pub fn Seams.new() -> Seams { Seams {} }

pub fn Seams.add_phrase(edit self, phrase: Str) {
  claim @knows(phrase.bytes) and every joint in old @joints { @joints.has(joint) }

  for at in 1..phrase.size {
    if phrase.is_boundary(at) { @joints.add(packed(joint_at(phrase, at).bytes)) }
  }
}

fn Seams.has_at(self, text: Str, at: Size) -> Bool {
  claim result == @has(text.bytes, at)

  is_firm_at(text, at)
    and (is_at_line_edge(text, at) or not @joints.has(packed(joint_at(text, at).bytes)))
}

// Returns the last seam that an edit from this position on would leave as one.
pub fn Seams.before(self, text: Str, at: Size) -> Size {
  require text.is_boundary(at)
  claim @has(text.bytes, result)
  claim result < at or (result == at and (at == 0 or text[at - 1] == '\n'))

  if at == 0 or text[at - 1] == '\n' { return at }
  var seam = at - 1
  while not @has_at(text, seam) { seam -= 1 }
  seam
}

// Returns the first seam that an edit up to this position would leave as one.
pub fn Seams.after(self, text: Str, at: Size) -> Size {
  claim @has(text.bytes, result)
  claim at < result or (result == at and (at == text.size or text[at] == '\n'))

  if at == text.size or text[at] == '\n' { return at }
  var seam = at + 1
  while not @has_at(text, seam) { seam += 1 }
  seam
}

// Two code points have at most eight bytes.
fn packed(joint: [u8]) -> u64 {
  var key: u64 = 0
  for byte in joint { key = (key <<% 8) | u64(byte) }
  key
}

pub proof fn no_phrase_crosses(seams: Seams, text: Str, phrase: Str, start: Int, seam: Int) {
  require seams.knows(phrase.bytes) and every byte in phrase.bytes { byte != '\n' }
  require seams.has(text.bytes, seam)
  claim if appears_at(text.bytes, phrase.bytes, start) { not start < seam < start + phrase.size }

  if appears_at(text.bytes, phrase.bytes, start) and start < seam < start + phrase.size {
    utf8_match(text.bytes, phrase.bytes, start)
    prove text.bytes[start..start + phrase.size] == phrase.bytes
    part_has_same_joints(text.bytes, start, start + phrase.size, seam)
  }
}

pub proof fn line_ends_are_seams(seams: Seams, text: Str, line: Span) {
  require is_line(text.bytes, line)
  claim seams.bound(text.bytes, line)
}

// The seams that fence an edit in are still seams after it.
pub proof fn fences_stay(
  seams: Seams,
  was: Str,
  now: Str,
  reach: Span,
  edited: Span,
  new_text: Str,
) {
  require seams.fence_in(was.bytes, reach, edited)
  require was.is_boundary(edited.start) and was.is_boundary(edited.end)
  require now.bytes == was.bytes[..edited.start] + new_text.bytes + was.bytes[edited.end..]

  spec growth = now.size - was.size
  claim seams.has(now.bytes, reach.start) and seams.has(now.bytes, reach.end + growth)

  prove now.is_boundary(edited.start) and now.is_boundary(edited.end + growth)

  // A seam before the edit has its joint in the text that both versions start with.
  if 0 < reach.start < edited.start {
    prove now.bytes[0..edited.start] == was.bytes[0..edited.start]
    part_has_same_joints(was.bytes, 0, edited.start, reach.start)
    part_has_same_joints(now.bytes, 0, edited.start, reach.start)
  }

  // One after it has its joint in the text that they end with.
  if edited.end < reach.end < was.size {
    prove now.bytes[edited.end + growth..now.size] == was.bytes[edited.end..was.size]
    part_has_same_joints(was.bytes, edited.end, was.size, reach.end)
    part_has_same_joints(now.bytes, edited.end + growth, now.size, reach.end + growth)
  }
}
