// A slow, plain model of which choice stands on each passage. It's told where the passages are, and
// compares every pair of them. It calls none of the library's logic.

import /wording { Passage }
import /src/document { Replacement }
import /src/history { Scope }
import /src/term_review { Status }

pub type Source = guess | answer | exception | everywhere
pub data Mark { decision: Int?, wording: Text, source: Source }

// A passage, with its neighbors as they'd read without any replacements.
pub data Seen { id: Int, term: Text, before: Char?, after: Char?, is_in_name: Bool }

pub data Model {
  // The terms that have just one wording.
  plain_terms: List<Text>,
  names: List<Text>,
  seen: List<Seen> = [],
  marks: Map<Int, List<Mark>> = Map(),
  typed: Set<Int> = Set(),
  // The passages that an undo could leave inside one of their own wordings.
  sheltered: Set<Int> = Set(),
}

pub fn Model.top(self, id: Int) -> Mark? { copy try (try @marks.get(id)).last() }

pub fn Model.mark(edit self, id: Int, take mark: Mark) { @marks.get_or_insert(id, []).push(mark) }

pub fn Model.answer(edit self, id: Int, wording: Str, scope: Scope, decision: Int) {
  source: Source = match scope {
    :similar_passages => :answer
    :only_here => :exception
    :everywhere => :everywhere
  }

  @mark(id, Mark { decision, wording, source })
  if scope is not :everywhere { return @extend(decision, from: id) }

  term = copy @seen.first_where(passage => passage.id == id)?.term
  for passage in @seen.filter(each => each.term == term) { @guess(passage, wording, decision) }
}

fn Model.guess(edit self, passage: Seen, wording: Str, decision: Int) {
  if passage.is_in_name or @is_by_hand(passage.id) or @sheltered.has(passage.id) { return }
  if @names.any(name => wording.contains(name)) { return }
  if @top(passage.id)?.wording != wording {
    @mark(passage.id, Mark { decision, wording, source: :guess })
  }
}

pub fn Model.undo(edit self, decision: Int) {
  for _, edit marks in @marks { marks.retain(mark => mark.decision != decision) }
}

pub fn Model.is_by_hand(self, id: Int) -> Bool {
  @typed.has(id) or (@marks.get(id) is some(marks) and marks.any(mark => mark.source != :guess))
}

// Whether a passage has a wording other than its term from a decision, and not from typing.
pub fn Model.is_replaced(self, passage: Passage) -> Bool {
  passage.wording != passage.term and @top(Int(passage.id))?.decision is not none
}

// 4 is the most alike, and 0 is unrelated. 2 is kept for an answer for everywhere.
fn Model.likeness(self, a: Seen, b: Seen) -> Int {
  if a.term != b.term { return 0 }
  if a.before == b.before and a.after == b.after { return 4 }
  if a.before is not none and a.before == b.before { return 3 }
  if a.after is not none and a.after == b.after { return 3 }
  if @plain_terms.has(a.term) { 1 } else { 0 }
}

fn Model.answered(self) -> List<Seen> {
  @seen.filter(passage => @top(passage.id)?.source is some(:answer | :everywhere))
}

// Returns the passages of a term on which an answer for everywhere stands, with the latest last.
fn Model.answered_for_everywhere(self, term: Str) -> List<Int> {
  @seen
    .filter(passage => passage.term == term and @top(passage.id)?.source == :everywhere)
    .map(passage => passage.id)
    .sorted_by(id => @top(id)?.decision else panic("it was a decision"))
}

// Returns each answered passage, and how much its answer counts for this one.
fn Model.weights(self, passage: Seen) -> List<(Int, Int)> {
  latest = copy @answered_for_everywhere(passage.term).last()
  @answered().map(other => {
    (other.id, max(@likeness(passage, other), if other.id == latest { 2 } else { 0 }))
  })
}

fn Model.closest_answers(self, passage: Seen) -> List<Int> {
  weights = @weights(passage)
  best = weights.map(((_, weight)) => weight).max() else 0
  weights.filter(((_, weight)) => best > 0 and weight == best).map(((id, _)) => id)
}

pub fn Model.agreed(self, passage: Seen) -> Text? {
  wordings = Set.of(@closest_answers(passage).filter_map(id => @top(id)?.wording)).keys()
  if wordings is [only] { only } else { none }
}

// Extends one passage's answer for similar passages, or else all the answers.
pub fn Model.extend(edit self, decision: Int, from: Int?) {
  for passage in copy @seen {
    if from is some(id) and not @closest_answers(passage).has(id) { continue }
    if @agreed(passage) is some(wording) { @guess(passage, wording, decision) }
  }
}

pub fn Model.status(self, passage: Seen) -> Status {
  if passage.is_in_name { return :protected }
  mark = @top(passage.id) else return :open
  if mark.source != :guess { return :by_hand }
  if @sheltered.has(passage.id) { return :reopened }
  if @agreed(passage) == mark.wording { :inferred } else { :reopened }
}

// Whether giving one passage this wording would settle another, or that one itself.
pub fn Model.would_settle(self, answered: Int, wording: Str, other: Int) -> Bool {
  if other == answered { return true }

  var trial = copy self
  trial.mark(answered, Mark { decision: none, wording, source: :answer })
  trial.extend(decision: -1, from: answered)
  trial.seen.any(passage => passage.id == other and trial.status(passage) is :inferred)
}

// Returns the passage to ask about for each term and pair of neighbors that has one waiting.
pub fn Model.asked(self) -> List<Int> {
  waiting = @seen.filter(passage => @status(passage) is :open | :reopened)
  ids = waiting.map(passage => {
    alike = waiting.filter(other => @likeness(passage, other) == 4).map(other => other.id)
    alike.filter(id => @typed.has(id) or @sheltered.has(id)).min()
      else alike.min()
      else panic("it's like itself")
  })

  Set.of(ids).keys()
}

// What a group's passages have in common, besides their term.
table Shared | likeness: Int {
  both       | 4
  before     | 3
  after      | 3
  nothing    | 1
}

fn Model.shares(self, shared: Shared, a: Seen, b: Seen) -> Bool {
  a.term == b.term and match shared {
    :both => a.before == b.before and a.after == b.after
    :before => a.before is not none and a.before == b.before
    :after => a.after is not none and a.after == b.after
    :nothing => @plain_terms.has(a.term)
  }
}

// Returns each passage that's due a spot check, and how many inferred passages it stands for.
pub fn Model.spot_checks(self) -> List<(Int, Int)> {
  answered = @answered()
  inferred = @seen.filter(passage => {
    @status(passage) is :inferred and @answered_for_everywhere(passage.term)
      .all(id => { @top(id)?.wording != @top(passage.id)?.wording })
  })

  var checks = Map<Int, Int>()
  for shared in Shared.all {
    this_far = inferred.filter(passage => {
      @weights(passage).map(((_, weight)) => weight).max() == shared.likeness
    })

    for passage in this_far {
      answers = answered.filter(other => @shares(shared, passage, other)).map(other => other.id)
      group = this_far.filter(other => @shares(shared, passage, other)).map(other => other.id)
      var trusted = 0
      for _ in 0..min(answers.size, group.size) { trusted = min(trusted * 4 + 3, group.size) }
      if answers.size > 0 and group.size > trusted and farthest(group, answers) == passage.id {
        checks[passage.id] = max(checks.get(passage.id) else 0, group.size)
      }
    }
  }

  checks.map((id, count) => (id, count))
}

// Returns the guess that's the most places from its nearest answer, or the later if there's a tie.
fn farthest(guesses: [Int], answers: [Int]) -> Int? {
  found = (guesses + answers).sorted()
  places = Map.of(List.filled_by(found.size, at => at), at => (found[at], Int(at)))
  copy guesses.max_by(guess => {
    distances = answers.map(answer => (places[guess] - places[answer]).abs())
    (distances.min() else panic("the group has an answer"), guess)
  })
}

// Whether an edit only inserts text at a passage's edge, and the two make one of these choices.
pub fn completes(change: Replacement, passage: Passage, choices: [Text]) -> Bool {
  change.old_text.is_empty()
    and ((change.start == passage.start and choices.has(change.new_text + passage.wording))
      or (change.start == passage.end and choices.has(passage.wording + change.new_text)))
}

// Takes the passages of one document.
pub fn look_at(text: Str, passages: [Passage], names: [Text]) -> List<Seen> {
  var original = "", starts = List<Int>(), copied = 0
  for passage in passages {
    original.add(text[copied..passage.start])
    starts.push(original.size)
    original.add(passage.term)
    copied = passage.end
  }

  original.add(text[copied..])
  List.filled_by(passages.size, at => {
    passage = passages[at]
    Seen {
      id: Int(passage.id),
      term: passage.term,
      before: neighbor_before(original[..starts[at]].char_list()),
      after: neighbor(original[starts[at] + passage.term.size..].char_list()),
      is_in_name: touches_name(text, passage.start, passage.end, names),
    }
  })
}

pub const variation_selector: Char = '\u{e0100}'

fn neighbor_before(take chars: List<Char>) -> Char? {
  while chars.last() == ' ' { chars.pop() }
  while chars.last() == variation_selector { chars.pop() }
  if chars.last() == ' ' { none } else { neighbor(chars.last_items(1)) }
}

fn neighbor(chars: [Char]) -> Char? {
  first = try chars.first_where(char => char != ' ')
  if first is '7' | '５' { return '0' }
  if first is '，' | '\n' or first == variation_selector { none } else { first }
}

// Returns where each copy of each phrase starts and ends.
pub fn places_of(text: Str, phrases: [Text]) -> List<(Int, Int)> {
  var places = List<(Int, Int)>()
  for phrase in phrases {
    for at in 0..text.size {
      if text.bytes[at..].starts_with(phrase) { places.push((at, at + phrase.size)) }
    }
  }

  places
}

// Returns each copy of a phrase that has all the text from `start` to `end` in it, and more.
pub fn places_around(text: Str, start: Int, end: Int, phrases: [Text]) -> List<(Int, Int)> {
  places_of(text, phrases)
    .filter(((from, to)) => { from <= start and end <= to and to - from > end - start })
}

pub fn touches_name(text: Str, start: Int, end: Int, names: [Text]) -> Bool {
  places_of(text, names).any(((from, to)) => from < end and start < to)
}

pub fn splits_character(text: Str, start: Int, end: Int) -> Bool {
  [start, end].any(at => not text.is_boundary(at) or text[at..].starts_with("{variation_selector}"))
}
