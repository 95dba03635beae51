// Searches a line again, as it reads without the wordings that an addition may take back.

import ./glossary { Glossary, Occurrence }
import ./ids { PassageId }
import ./span { Span, any_overlaps }

// Whether an addition has to leave a passage's wording as it is, and if so, what wrote that. A
// loose passage reads as its term, or has a guess that the addition may take back.
pub type Hold = loose | fixed_typing | fixed_replacement

// A passage, and where it is in the reading. Its wording is `growth` bytes longer than it is there.
pub data Piece { passage: PassageId, span: Span, hold: Hold, growth: Int }

pub fn Piece.is_fixed(self) -> Bool { @hold is not :loose }

// A line with each passage as its term, unless it's fixed.
pub data Reading { text: Text, pieces: List<Piece> }

pub data Findings {
  // The passages that weren't found again.
  lost: List<Piece> = [],
  // The new ones, placed as they'll be in the line once the lost ones have their terms back.
  found: List<Occurrence> = [],
}

pub fn Reading.search(self, glossary: Glossary) -> Findings {
  claim every piece in result.lost { @pieces.has(piece) and not piece.is_fixed() }

  occurrences = @find_passages(glossary)
  var findings = Findings {}, next = 0, growth = 0
  for piece in @pieces {
    var stays = piece.is_fixed()
    while occurrences.get(next) is some(found) and found.span.start <= piece.span.start {
      if found.span == piece.span { stays = true } else { findings.found.push(found.moved(growth)) }
      next += 1
    }

    if stays { growth += piece.growth } else { findings.lost.push(piece) }
  }

  for found in occurrences[next..] { findings.found.push(found.moved(growth)) }
  findings
}

// Each gap between fixed passages is searched alone.
fn Reading.find_passages(self, glossary: Glossary) -> List<Occurrence> {
  var gaps = List<Span>(), start = 0
  for piece in @pieces.filter(each => each.is_fixed()) {
    gaps.push(Span { start, end: piece.span.start })
    start = piece.span.end
  }

  gaps.push(Span { start, end: @text.size })
  replaced = @pieces.filter(piece => piece.hold is :fixed_replacement).map(piece => piece.span)
  gaps.flat_map(gap => glossary.find_passages(@text, gap, span => any_overlaps(replaced, span)))
}
