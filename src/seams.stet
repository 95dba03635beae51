// Finds where a line can be cut, so that each part can be searched alone. A seam is a position that
// no character, term, wording or name can reach across.

import ./characters {
  is_at_line_edge, is_firm, is_firm_at, is_lead, is_line_edge, joint_at, joint_of,
}
import ./span { Span }

// Has each pair of code points that stand side by side in one of some phrases.
pub type Seams { joints: Set<u64> = Set() }

pub spec fn Seams.knows(self, phrase: [u8]) -> Bool {
  every at in 1..phrase.size {
    if is_lead(phrase[at]) { @joints.has(packed(joint_of(phrase, at))) }
  }
}

pub spec fn Seams.has(self, text: [u8], at: Int) -> Bool {
  is_firm(text, at) and (is_line_edge(text, at) or not @joints.has(packed(joint_of(text, at))))
}

pub spec fn Seams.bound(self, text: [u8], span: Span) -> Bool {
  @has(text, span.start) and @has(text, span.end)
}

pub fn Seams.new() -> Seams { Seams {} }

pub fn Seams.add_phrase(edit self, phrase: Str) {
  claim @knows(phrase.bytes) and every joint in old @joints { @joints.has(joint) }

  for at in 1..phrase.size {
    if phrase.is_boundary(at) { @joints.add(packed(joint_at(phrase, at).bytes)) }
  }
}

fn Seams.has_at(self, text: Str, at: Size) -> Bool {
  claim result == @has(text.bytes, at)

  is_firm_at(text, at)
    and (is_at_line_edge(text, at) or not @joints.has(packed(joint_at(text, at).bytes)))
}

// Returns the last seam that an edit from this position on would leave as one.
pub fn Seams.before(self, text: Str, at: Size) -> Size {
  if at == 0 or text[at - 1] == '\n' { return at }
  var seam = at - 1
  while not @has_at(text, seam) { seam -= 1 }
  seam
}

// Returns the first seam that an edit up to this position would leave as one.
pub fn Seams.after(self, text: Str, at: Size) -> Size {
  if at == text.size or text[at] == '\n' { return at }
  var seam = at + 1
  while not @has_at(text, seam) { seam += 1 }
  seam
}

// Two code points have at most eight bytes.
fn packed(joint: [u8]) -> u64 {
  var key: u64 = 0
  for byte in joint { key = (key <<% 8) | u64(byte) }
  key
}
