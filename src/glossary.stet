// Finds a glossary's terms in text, wherever it's safe to replace them.

import extra/multi_search { Searcher }
import ./characters { is_edge, is_edge_at, max_text_size }
import ./lines { Spot }
import ./seams { Seams }
import ./span { Span }

// A mainland term, and the Taiwanese wordings that it may need. The editor can always keep the
// term. But if that's right for one of its meanings, list the term among its wordings too, since a
// term with just one wording is taken to have just one meaning.
pub data Entry { term: Text, wordings: List<Text> }

pub fn Entry.has_one_meaning(self) -> Bool { @wordings.size == 1 }

// The wordings, and then the term if it isn't among them.
pub fn Entry.choices(self) -> List<Text> {
  claim every choice in result { @offers(choice) }
  claim result.has(@term) and every wording in @wordings { result.has(wording) }

  var choices = @wordings
  choices.push_unique(@term)
  choices
}

pub spec fn Entry.offers(self, choice: Text) -> Bool { choice == @term or @wordings.has(choice) }

// Whether this is an entry for the same term as `before`, with all of its wordings.
pub spec fn Entry.covers(self, before: Entry) -> Bool {
  @term == before.term and every wording in before.wordings { @wordings.has(wording) }
}

pub spec fn is_phrase(text: [u8]) -> Bool {
  text.size > 0 and every byte in text { byte != '\n' }
}

pub spec fn Entry.has_only_phrases(self) -> Bool {
  is_phrase(@term.bytes) and every wording in @wordings { is_phrase(wording.bytes) }
}

pub type GlossaryError =
  // This term, wording or name is empty, has a line break, or would merge with the character beside
  // it, as a combining mark does.
  | not_a_phrase(Text)
  | repeated_term(Text)
  | no_wordings(Text)
  // The tables for searching would take more than four gigabytes.
  | too_large
  // This new name is inside a term or wording that the glossary already had.
  | name_in_entry(Text)

GlossaryError is Shown {
  fn text(self) -> Text {
    match self {
      :not_a_phrase(text) => "\"{text}\" isn't one or more whole characters on one line"
      :repeated_term(term) => "{term} is in the glossary twice"
      :no_wordings(term) => "{term} has no wordings"
      :too_large => "the glossary is too large to search for"
      :name_in_entry(name) => "the name {name} is inside one of the glossary's terms or wordings"
    }
  }
}

// A wording that has its own term in it, `offset` bytes from its start.
data Nesting { wording: Text, offset: Size }

// Whether a span of the text is a copy of the term, inside a copy of one of its longer wordings.
pub spec fn Entry.is_in_own_wording(self, text: [u8], span: Span) -> Bool {
  span.holds(text, @term.bytes) and any wording in @wordings {
    wording.size > @term.size and any start in 0..=span.start {
      appears_at(text, wording.bytes, start) and span.end <= start + wording.size
    }
  }
}

spec fn lists_nestings(nestings: [Nesting], term: Str, wording: Text, end: Int) -> Bool {
  every offset in 0..end {
    if wording.size > term.size and appears_at(wording.bytes, term.bytes, offset) {
      any nesting in nestings { nesting.wording == wording and nesting.offset == offset }
    }
  }
}

spec fn Entry.has_nestings(self, nestings: [Nesting]) -> Bool {
  every wording in @wordings { lists_nestings(nestings, @term, wording, wording.size) }
}

fn Entry.nestings(self) -> List<Nesting> {
  claim @has_nestings(result)

  var nestings = List<Nesting>()
  for wording in @wordings {
    if wording.size <= @term.size { continue }
    for offset in 0..wording.size {
      if wording.bytes[offset..].starts_with(@term) { nestings.push(Nesting { wording, offset }) }
    }
  }

  nestings
}

pub type Glossary {
  pub readonly entries: List<Entry>,
  pub readonly names: List<Text>,
  pub readonly seams: Seams,
  term_searcher: Searcher,
  name_searcher: Searcher,
  // For each entry, the places that its term has in its longer wordings.
  nestings: List<List<Nesting>>,
}
  claim every entry in @entries { entry.has_only_phrases() }
  claim every name in @names { is_phrase(name.bytes) and @seams.knows(name.bytes) }
  claim @nestings.size == @entries.size
    and every at, entry in @entries { entry.has_nestings(@nestings[at]) }
  claim identical(searcher_for(@names, :longest), some(@name_searcher))

// Whether the byte at this position belongs to a copy of one of the names.
pub spec fn is_in_name(names: [Text], text: [u8], at: Int) -> Bool {
  any name in names {
    any start in 0..=at {
      appears_at(text, name.bytes, start) and at < start + name.size
    }
  }
}

// Whether the text has a whole copy of one of the names in it.
pub spec fn has_name(names: [Text], text: [u8]) -> Bool {
  any name in names {
    any start in 0..text.size { appears_at(text, name.bytes, start) }
  }
}

// Whether a span may be replaced: it's clear of every name, and is made of whole characters.
pub spec fn is_safe(names: [Text], text: [u8], start: Int, end: Int) -> Bool {
  0 <= start <= end <= text.size <= max_text_size
    and every at in start..end { not is_in_name(names, text, at) }
    and is_edge(text, start)
    and is_edge(text, end)
}

// The same, of a span on its line.
pub spec fn is_safe_spot(names: [Text], spot: Spot) -> Bool {
  opaque

  start = spot.before.size
  is_safe(names, spot.before + spot.inside + spot.after, start, start + spot.inside.size)
}

// A place where a term was found. `term` is its position in the glossary.
pub data Occurrence { term: Size, span: Span }

pub fn Occurrence.moved(self, by: Int) -> Occurrence {
  Occurrence { ..self, span: @span.moved(by) }
}

pub spec fn Glossary.is_occurrence(self, text: Str, found: Occurrence) -> Bool {
  @entries.get(found.term) is some(entry) and found.span.holds(text.bytes, entry.term.bytes)
}

pub spec fn Glossary.starts_with(self, entries: [Entry]) -> Bool {
  @entries.size >= entries.size and every at, entry in entries { @entries[at].covers(entry) }
}

// Whether this glossary has just the names of these two lists.
pub spec fn Glossary.has_names_of(self, first: [Text], second: [Text]) -> Bool {
  every name in @names { first.has(name) or second.has(name) }
    and every name in first { @names.has(name) }
    and every name in second { @names.has(name) }
}

// Whether each of these names that's in one of the entry's choices is among `known`.
pub spec fn Entry.has_no_other_name(self, names: [Text], known: [Text]) -> Bool {
  every choice: Text {
    if @offers(choice) and has_name(names, choice.bytes) { has_name(known, choice.bytes) }
  }
}

pub fn Glossary.new(entries: [Entry], protected_names: [Text]) -> Glossary fails GlossaryError {
  claim if succeeds {
    result.names == protected_names and result.starts_with(entries)
  }

  var seen = Set<Text>()
  for at, entry in entries {
    invariant every done in 0..at { entries[done].has_only_phrases() }

    check_phrase(entry.term)
    if seen.has(entry.term) { fail :repeated_term(entry.term) }
    if entry.wordings.is_empty() { fail :no_wordings(entry.term) }
    for wording in entry.wordings { check_phrase(wording) }
    seen.add(entry.term)
  }

  for name in protected_names { check_phrase(name) }

  own_entries = entries.map(without_repeats)
  Glossary {
    nestings: own_entries.map(entry => entry.nestings()),
    entries: own_entries,
    names: protected_names,
    seams: seams_for(entries, protected_names),
    term_searcher: searcher_for(entries.map(entry => entry.term), :overlapping)
      else fail :too_large,
    name_searcher: searcher_for(protected_names, :longest) else fail :too_large,
  }
}

// Returns this glossary with another's entries and names after its own. Each term keeps its
// position, and its new wordings come after its old ones.
pub fn Glossary.extended(self, given: Glossary) -> Glossary fails GlossaryError {
  claim if succeeds {
    result.starts_with(@entries) and result.has_names_of(@names, given.names)
  }

  claim if succeeds {
    every entry in @entries { entry.has_no_other_name(result.names, known: @names) }
  }

  old_names = Set.of(@names)
  new_names = given.names.filter(name => not old_names.has(name))
  @check_new_names(new_names)

  given_wordings = Map.of(given.entries, entry => (entry.term, entry.wordings))
  old_entries = @entries.map(entry => {
    wordings = given_wordings.get(entry.term) else return entry
    Entry { ..entry, wordings: entry.wordings + wordings }
  })

  old_terms = Set.of(@entries.map(entry => entry.term))
  new_entries = given.entries.filter(entry => not old_terms.has(entry.term))
  Glossary.new(old_entries + new_entries, @names + new_names)
}

// Such a name would hide all of a term's passages, or lock in the guesses that have the wording.
fn Glossary.check_new_names(self, names: [Text]) fails GlossaryError {
  claim if succeeds {
    every entry in @entries { entry.has_no_other_name(names, known: []) }
  }

  finder = Glossary.new([], names)
  for entry in @entries {
    for phrase in entry.choices() {
      if finder.find_names(phrase).first() is some(name) {
        fail :name_in_entry(phrase[name.start..name.end])
      }
    }
  }
}

fn without_repeats(entry: Entry) -> Entry {
  claim if entry.has_only_phrases() { result.has_only_phrases() }
  claim result.covers(entry)

  Entry { ..entry, wordings: Set.of(entry.wordings).keys() }
}

// Since no phrase has a line break, a change to one line can't affect what's found in another.
fn check_phrase(text: Str) fails GlossaryError {
  claim if succeeds { is_phrase(text.bytes) }

  padded = "中{text}中"
  stands_alone = is_edge_at(padded, "中".size) and is_edge_at(padded, padded.size - "中".size)
  if text.is_empty() or text.has('\n') or text.has('\r') or not stands_alone {
    fail :not_a_phrase(text)
  }
}

fn seams_for(entries: [Entry], names: [Text]) -> Seams {
  claim every name in names { result.knows(name.bytes) }

  var seams = Seams.new()
  for entry in entries {
    seams.add_phrase(entry.term)
    for wording in entry.wordings { seams.add_phrase(wording) }
  }

  for name in names { seams.add_phrase(name) }
  seams
}

fn searcher_for(phrases: [Text], kind: multi_search.MatchKind) -> Searcher? {
  needles = phrases.map(phrase => phrase.bytes)
  multi_search.compile(needles, kind, ignore_case: false)
}

// Returns the longest protected name that starts at each place in the text. They may overlap.
pub fn Glossary.find_names(self, text: Str) -> List<Span> {
  claim every span in result { span.end <= text.size }
  claim every span in result {
    every at in span.start..span.end { is_in_name(@names, text.bytes, at) }
  }

  claim every name in @names {
    every start in 0..text.size {
      if appears_at(text.bytes, name.bytes, start) {
        any span in result { span.start == start and start + name.size <= span.end }
      }
    }
  }

  var names = List<Span>(), from = 0
  while @name_searcher.find(text.bytes, from) is some(found) {
    invariant every name in @names {
      every start in 0..from {
        if appears_at(text.bytes, name.bytes, start) {
          any span in names { span.start == start and start + name.size <= span.end }
        }
      }
    }

    prove appears_at(text.bytes, @names[found.index].bytes, found.start)
    prove every name in @names {
      every start in from..found.start { not appears_at(text.bytes, name.bytes, start) }
    }

    names.push(Span { start: found.start, end: found.end })
    from = found.start + 1
  }

  names
}

pub fn Glossary.has_name_in(self, text: Str) -> Bool {
  claim result == has_name(@names, text.bytes)

  not @find_names(text).is_empty()
}

// Whether the text has any term or name in it, even one that can't be replaced.
pub fn Glossary.appears_in(self, text: Str) -> Bool {
  @term_searcher.has_match(text.bytes) or @has_name_in(text)
}

// Says which parts of a text may be replaced. It knows nothing of what's before or after that text.
pub type Protection {
  pub readonly names: ProofOnly<List<Text>>,
  pub readonly text: Str,
  is_covered: List<Bool>,
}
  claim @is_covered.size == @text.size
    and every at in 0..@text.size { @is_covered[at] == is_in_name(@names, @text.bytes, at) }

pub fn Glossary.protection(self, text: Str) -> Protection {
  claim result.names == @names, result.text == text

  var is_covered = List.filled(text.size, false)
  names = @find_names(text)
  for done, name in names {
    invariant every at in 0..text.size {
      is_covered[at] == any span in names[..done] { span.start <= at < span.end }
    }

    is_covered[name.start..name.end].fill(true)
  }

  Protection { names: proof_only(@names), text, is_covered }
}

pub fn Protection.allows(self, span: Span) -> Bool {
  claim span.end <= @text.size
  claim result == is_safe(@names, @text.bytes, span.start, span.end)

  not @is_covered[span.start..span.end].has(true)
    and is_edge_at(@text, span.start)
    and is_edge_at(@text, span.end)
}

// Returns the passages in one gap of a text, in order, and placed in the whole text. A term that's
// inside its own wording is no passage, but it still hides the terms that it overlaps.
// A wording doesn't count if a replacement helps to spell it, which `has_replacement` says.
pub fn Glossary.find_passages(
  self,
  text: Str,
  gap: Span,
  has_replacement: pure fn(Span) -> Bool,
) -> List<Occurrence> {
  claim gap.end <= text.size
  claim every found in result { @is_occurrence(text, found) and gap.contains(found.span) }
  claim every later in 0..result.size {
    every earlier in 0..later { result[earlier].span.end <= result[later].span.start }
  }

  @find_terms(text[gap.start..gap.end])
    .map(found => found.moved(gap.start))
    .filter(found => @wordings_around(text, found).all(wording => has_replacement(wording)))
}

// Returns the terms that are clear of names and are whole characters, in order. Of two that
// overlap, the one that starts first wins, or else the longer.
pub fn Glossary.find_terms(self, text: Str) -> List<Occurrence> {
  claim every found in result {
    @is_occurrence(text, found) and is_safe(@names, text.bytes, found.span.start, found.span.end)
  }

  claim every later in 0..result.size {
    every earlier in 0..later { result[earlier].span.end <= result[later].span.start }
  }

  protection = @protection(text)
  var candidates = List<Occurrence>()
  @term_searcher.each_end(text.bytes, (end, term) => {
    invariant every candidate in candidates {
      @is_occurrence(text, candidate)
        and is_safe(@names, text.bytes, candidate.span.start, candidate.span.end)
    }

    span = Span { start: end - @entries[term].term.size, end }

    // `each_end` has no claims, so this is what the proofs go by.
    if text[span.start..end] != @entries[term].term { panic("a match is a copy of its term") }
    if protection.allows(span) { candidates.push(Occurrence { term, span }) }
  })

  candidates.sort_by(candidate => (candidate.span.start, -candidate.span.end))
  var found = List<Occurrence>(), free_from = 0
  for candidate in candidates {
    invariant every each in found {
      @is_occurrence(text, each)
        and is_safe(@names, text.bytes, each.span.start, each.span.end)
        and each.span.end <= free_from
    }

    if candidate.span.start < free_from { continue }
    found.push(candidate)
    free_from = candidate.span.end
  }

  found
}

// Returns each copy of one of a term's own longer wordings that it stands inside, as 算法 does in
// 演算法.
pub fn Glossary.wordings_around(self, text: Str, found: Occurrence) -> List<Span> {
  require found.term < @entries.size
  claim @entries.get(found.term) is some(entry)
    and if entry.is_in_own_wording(text.bytes, found.span) { not result.is_empty() }

  prove @entries.get(found.term) is some(entry) and every wording in entry.wordings {
    every start in 0..=found.span.start {
      if found.span.holds(text.bytes, entry.term.bytes)
          and appears_at(text.bytes, wording.bytes, start)
          and found.span.end <= start + wording.size {
        appears_at(wording.bytes, entry.term.bytes, found.span.start - start)
      }
    }
  }

  @nestings[found.term].filter_map(nesting => {
    start = try Size.of(found.span.start - nesting.offset)
    if not text.bytes[start..].starts_with(nesting.wording) { return none }
    Span { start, end: start + nesting.wording.size }
  })
}

pub fn Glossary.has_term_in_own_wording(self) -> Bool { @nestings.any(each => not each.is_empty()) }
