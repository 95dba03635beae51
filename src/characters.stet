// Says where one character ends and the next begins, from just the text nearby. A character is what
// a reader sees as one, such as an ideograph with its variation selector.

import unicode

// The most bytes that a text can hold at run time. A proof's lists have no limit, so a spec
// function has to state this one before it passes a list to ordinary code.
pub const max_text_size = 1 << 48

// What the proofs take on trust: in every line, `is_edge` finds the edges that
// `unicode.grapheme_start` does when it's given that whole line.
//
// `grapheme_start` makes no claim about text outside ASCII, or that text far away doesn't matter,
// so this can't be proved. Asking it about whole lines instead would make each edit read its line
// again. So the exports' claims about characters have this as their condition, and characters.tests
// tries it on each kind of code point.
pub spec fn has_unicode_edges(line: Str) -> Bool {
  every at in 0..=line.size {
    is_edge(line.bytes, at) == (unicode.grapheme_start(line, at) == at)
  }
}

// Whether this byte is the first of a code point.
pub fn is_lead(byte: u8) -> Bool { byte < 0x80 or byte >= 0xc0 }

spec fn start_before(text: [u8], at: Int) -> Int {
  if not 0 <= at <= text.size { return 0 }
  text[..at].find_last_where(is_lead) else 0
}

spec fn end_after(text: [u8], at: Int) -> Int {
  if not 0 <= at < text.size { return text.size }
  if text[at + 1..].find_where(is_lead) is some(rest) { at + 1 + rest } else { text.size }
}

// A joint is the two code points that meet at a position.
pub spec fn joint_of(text: [u8], at: Int) -> [u8] {
  text[start_before(text, at)..end_after(text, at)]
}

pub fn joint_at(text: Str, at: Size) -> Str {
  claim result.bytes == joint_of(text.bytes, at)

  text[(text.bytes[..at].find_last_where(is_lead) else 0)..code_point_end(text, at)]
}

fn code_point_end(text: Str, at: Size) -> Size {
  claim result == end_after(text.bytes, at)

  if text.bytes[at + 1..].find_where(is_lead) is some(rest) { at + 1 + rest } else { text.size }
}

// Whether a joint is between two characters whatever is around it. The text on one side of such a
// joint has no say in where the characters are on the other.
//
// What's trusted rests on this definition, so it mustn't share a helper with `is_firm_joint`. A
// slip in the running code then fails that function's claim.
spec fn must_part(joint: Str) -> Bool {
  (before, size) = joint.bytes.decode_char(0) else return false
  (after, _) = joint.bytes.decode_char(size) else return false
  (joins_nothing(before) and joins_nothing(after))
    or (unicode.grapheme_start(joint, size) == size
      and (joins_nothing(after) or links_nothing(before)))
}

spec fn joins_nothing(char: Char) -> Bool {
  code = Int(char)
  0x20 <= code <= 0x7e
    or 0x3001 <= code <= 0x3011
    or 0x4e00 <= code <= 0x9fff
    or 0xff01 <= code <= 0xff5e
}

spec fn links_nothing(char: Char) -> Bool {
  unicode.category(char) is not :nonspacing_mark | :spacing_mark | :enclosing_mark | :format
    | :modifier_letter | :modifier_symbol
}

fn is_firm_joint(joint: Str) -> Bool {
  claim result == must_part(joint)

  (before, size) = joint.bytes.decode_char(0) else return false
  (after, _) = joint.bytes.decode_char(size) else return false
  if is_plain(before) and is_plain(after) { return true }
  unicode.grapheme_start(joint, size) == size and (is_plain(after) or not may_link(before))
}

// The common ideographs, ASCII and Chinese punctuation, which are most of the text and join
// nothing.
fn is_plain(char: Char) -> Bool {
  char is '\u{4e00}'..='\u{9fff}' | ' '..='~' | '、'..='】' | '！'..='～'
}

// Whether a code point could tie the next to an earlier one, as a joiner does two emoji.
fn may_link(char: Char) -> Bool {
  unicode.category(char) is :nonspacing_mark | :spacing_mark | :enclosing_mark | :format
    | :modifier_letter | :modifier_symbol
}

pub spec fn is_line_edge(text: [u8], at: Int) -> Bool {
  at == 0 or at == text.size or (0 < at < text.size and (text[at - 1] == '\n' or text[at] == '\n'))
}

pub fn is_at_line_edge(text: Str, at: Size) -> Bool {
  claim result == is_line_edge(text.bytes, at)

  at == 0 or at == text.size or text[at - 1] == '\n' or text[at] == '\n'
}

// Whether a position is at the start or end of a line, or at a firm joint.
pub spec fn is_firm(text: [u8], at: Int) -> Bool {
  if at == 0 or at == text.size { return true }
  0 < at < text.size <= max_text_size
    and is_lead(text[at])
    and (is_line_edge(text, at) or (joint_of(text, at).utf8() is some(joint) and must_part(joint)))
}

pub fn is_firm_at(text: Str, at: Size) -> Bool {
  claim result == is_firm(text.bytes, at)

  text.is_boundary(at) and (is_at_line_edge(text, at) or is_firm_joint(joint_at(text, at)))
}

// Whether a position is between two characters, as `unicode.grapheme_start` has it in the text
// since the last firm position.
pub spec fn is_edge(text: [u8], at: Int) -> Bool {
  is_firm(text, at) or any from in 0..at {
    is_last_firm(text, from, at) and is_edge_since(text, from, at)
  }
}

spec fn is_last_firm(text: [u8], from: Int, at: Int) -> Bool {
  is_firm(text, from) and every between in from + 1..at { not is_firm(text, between) }
}

spec fn is_edge_since(text: [u8], from: Int, at: Int) -> Bool {
  0 <= from < at < text.size <= max_text_size
    and text[from..end_after(text, at)].utf8() is some(run)
    and unicode.grapheme_start(run, at - from) == at - from
}

pub fn is_edge_at(text: Str, at: Size) -> Bool {
  claim result == is_edge(text.bytes, at)

  if is_firm_at(text, at) { return true }
  var from = at - 1
  while not is_firm_at(text, from) {
    invariant 0 <= from < at and every between in from + 1..at { not is_firm(text.bytes, between) }

    from -= 1
  }

  unicode.grapheme_start(text[from..code_point_end(text, at)], at - from) == at - from
}

// What's firm inside a part of a text doesn't depend on the rest.
pub proof fn part_has_same_joints(text: [u8], start: Int, end: Int, at: Int) {
  require 0 <= start < at < end <= text.size <= max_text_size
  require (start == 0 or is_lead(text[start])) and (end == text.size or is_lead(text[end]))

  spec part = text[start..end]
  claim end_after(part, at - start) == end_after(text, at) - start
  claim joint_of(part, at - start) == joint_of(text, at)
  claim is_firm(part, at - start) == is_firm(text, at)
}

// Nor do the edges of its characters, if its own ends are firm.
pub proof fn part_has_same_edges(text: [u8], start: Int, end: Int, at: Int) {
  require 0 <= start <= at <= end <= text.size <= max_text_size
  require is_firm(text, start) and is_firm(text, end)

  spec part = text[start..end]
  claim is_edge(part, at - start) == is_edge(text, at)

  if start < at < end {
    prove every inside in start + 1..end { is_firm(part, inside - start) == is_firm(text, inside) }
  }
}
