import random
import /tests/drawing { some_piece, some_text }

// This is `has_unicode_edges`, since `is_edge_at` is proved to give what `is_edge` does. A line is
// judged without its line feed, so a carriage return before that is a character.
fn check_edges(text: Str) {
  for at in 0..=text.size {
    if text.get(at) != '\n' {
      expect is_edge_at(text, at) == (unicode.grapheme_start(text, at) == at)
    }
  }
}

// Each kind that Unicode's rules for characters tell apart.
const kinds: List<Text> = [
  "件",
  "a",
  "。",
  "\r",
  "\n",
  "\t",
  "\u{301}",
  "\u{200c}",
  "\u{200d}",
  "\u{600}",
  "\u{903}",
  "\u{e33}",
  "\u{1100}",
  "\u{1161}",
  "\u{11a8}",
  "가",
  "각",
  "🇹",
  "👩",
  "\u{1f3fb}",
  "क",
  "\u{94d}",
]

test "the edges of characters are where a search of the whole text finds them" (seed: u64) {
  var rng = random.new(seed)
  few = List.filled_by(5, _ => some_piece(edit rng, kinds))
  check_edges(some_text(edit rng, few, 60, 60))
}

test "no code point ties two others together across a firm joint" {
  set_time_limit(120s)
  for code in 0..=0x10ffff {
    char = Char.of(u32(code)) else continue
    if unicode.category(char) is :unassigned | :private_use { continue }
    if unicode.script(char) is :han and code % 64 != 0 { continue }
    check_edges(
      "क{char}क\u{94d}{char}क{char}\u{94d}क👩{char}\u{200d}{char}👩{char}🇹🇹{char}件{char}件"
    )
  }
}
