// Finds a glossary's terms in text, wherever it's safe to replace them.

import unicode
import extra/multi_search { Searcher }
import ./span { Span }

// A mainland term, and the Taiwanese wordings that it may need. The editor can always keep the
// term. But if that's right for one of its meanings, list the term among its wordings too, since a
// term with just one wording is taken to have just one meaning.
pub data Entry { term: Text, wordings: List<Text> }

pub fn Entry.has_one_meaning(self) -> Bool { @wordings.size == 1 }

pub type GlossaryError =
  // This term, wording or name is empty, has a line break, or would merge with the character beside
  // it, as a combining mark does.
  | not_a_phrase(Text)
  | repeated_term(Text)
  | no_wordings(Text)
  // The tables for searching would take more than four gigabytes.
  | too_large

GlossaryError is Shown {
  fn text(self) -> Text {
    match self {
      :not_a_phrase(text) => "\"{text}\" isn't one or more whole characters on one line"
      :repeated_term(term) => "{term} is in the glossary twice"
      :no_wordings(term) => "{term} has no wordings"
      :too_large => "the glossary is too large to search for"
    }
  }
}

pub type Glossary { pub readonly entries: List<Entry>, terms: Searcher, names: Searcher }

// A place where a term was found. `term` is its position in the glossary.
pub data Occurrence { term: Size, span: Span }

pub fn Glossary.new(entries: [Entry], protected_names: [Text]) -> Glossary fails GlossaryError {
  var seen = Set<Text>()
  for entry in entries {
    check_phrase(entry.term)
    if seen.has(entry.term) { fail :repeated_term(entry.term) }
    if entry.wordings.is_empty() { fail :no_wordings(entry.term) }
    for wording in entry.wordings { check_phrase(wording) }
    seen.add(entry.term)
  }

  for name in protected_names { check_phrase(name) }

  Glossary {
    entries: entries.map(entry => Entry { ..entry, wordings: Set.of(entry.wordings).keys() }),
    terms: searcher_for(entries.map(entry => entry.term), :overlapping),
    names: searcher_for(protected_names, :longest),
  }
}

// Since no phrase has a line break, a change to one line can't affect what's found in another.
fn check_phrase(text: Str) fails GlossaryError {
  stands_alone = unicode.grapheme_count("中{text}中") == unicode.grapheme_count(text) + 2
  if text.is_empty() or text.has('\n') or text.has('\r') or not stands_alone {
    fail :not_a_phrase(text)
  }
}

fn searcher_for(phrases: [Text], kind: multi_search.MatchKind) -> Searcher fails GlossaryError {
  needles = phrases.map(phrase => phrase.bytes)
  multi_search.compile(needles, kind, ignore_case: false) else fail :too_large
}

// Returns the longest protected name that starts at each place in the text. They may overlap.
pub fn Glossary.find_names(self, text: Str) -> List<Span> {
  var names = List<Span>(), from = 0
  while @names.find(text.bytes, from) is some(found) {
    names.push(Span { start: found.start, end: found.end })
    from = found.start + 1
  }

  names
}

// Says which parts of some whole lines of text may be replaced.
pub type Protection { text: Str, is_covered: List<Bool> }

pub fn Glossary.protection(self, text: Str) -> Protection {
  var is_covered = List.filled(text.size, false)
  for span in @find_names(text) { is_covered[span.start..span.end].fill(true) }
  Protection { text, is_covered }
}

pub fn Protection.allows(self, span: Span) -> Bool {
  not @is_covered[span.start..span.end].has(true) and is_whole_characters(@text, span)
}

// A character is what a reader sees as one, such as an ideograph with its variation selector.
fn is_whole_characters(text: Str, span: Span) -> Bool {
  unicode.grapheme_start(text, span.start) == span.start
    and unicode.grapheme_start(text, span.end) == span.end
}

// Returns the terms that may be replaced, in order. Of two that overlap, the one that starts first
// wins, or else the longer.
pub fn Glossary.find_terms(self, text: Str) -> List<Occurrence> {
  protection = @protection(text)
  var candidates = List<Occurrence>()
  @terms.each_end(text.bytes, (end, term) => {
    span = Span { start: end - @entries[term].term.size, end }
    if protection.allows(span) { candidates.push(Occurrence { term, span }) }
  })

  candidates.sort_by(candidate => (candidate.span.start, -candidate.span.end))
  var found = List<Occurrence>(), free_from = 0
  for candidate in candidates {
    if candidate.span.start < free_from { continue }
    found.push(candidate)
    free_from = candidate.span.end
  }

  found
}
