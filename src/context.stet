// The neighboring characters by which passages are grouped.

import unicode

// A side is none if it says nothing about the meaning: punctuation, a symbol or the end of a line.
pub data Context { before: Char?, after: Char? }

// Takes the text on each side of a passage. Spaces are skipped, as in "USB 接口".
pub fn Context.between(left: Str, right: Str) -> Context {
  before = left.trim_end_chars(" ")
  last_character = before[unicode.grapheme_start(before, max(before.size - 1, 0))..]
  Context { before: neighbor(last_character), after: neighbor(right.trim_start_chars(" ")) }
}

// Reads the first character of the text. All digits count as the same one.
fn neighbor(text: Str) -> Char? {
  (character, _) = try text.bytes.decode_char(0)
  if unicode.is_digit(character) { return '0' }
  if unicode.is_letter(character) { character } else { none }
}

expect Context.between("产品", "问题") == Context { before: '品', after: '问' }
expect Context.between("USB ", " ５０") == Context { before: 'B', after: '0' }
expect Context.between("葛\u{e0100}", "𠮷") == Context { before: '葛', after: '𠮷' }
expect Context.between("好\n", "。") == Context { before: none, after: none }
expect Context.between("", "") == Context { before: none, after: none }
