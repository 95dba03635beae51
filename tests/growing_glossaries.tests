// Random sessions whose glossaries grow. Terms, wordings and names share a few letters, so they
// overlap and spell each other. A plain model says what each addition has to do.

import random
import /src/document { Replacement }
import /src/glossary { Entry }
import /src/history { Scope }
import /src/ids { DecisionId }
import /wording { Passage, Review }
import ./desk { Desk, desk_with }
import ./drawing { some_edit, some_piece, some_text }
import ./model {
  Mark, Model, completes, look_at, places_around, places_of, splits_character, touches_name,
}
import ./places { Place, place_of, replaced_by, written_by }

const letters: List<Text> = ["文", "件", "夹", "档"]
const pieces: List<Text> = letters.repeat(5) + ["，", "\n", "\n", "\u{e0100}"]

// Where a byte of the document came from.
data Byte {
  is_typed: Bool = false,
  // The term whose replacement wrote it, as part of another wording.
  writer: Text? = none,
  // Whether a new passage that has this byte, or has both it and the one before, counts as typed.
  is_handwork: Bool = false,
  is_joined: Bool = false,
  // Whether an edit began or ended just before it. The text between two of these either came with
  // the document, or was typed whole.
  is_after_edit: Bool = false,
}

data Session {
  desk: Desk,
  model: Model = Model { plain_terms: [], names: [] },
  rng: random.Rng,
  // Whether most wordings have their own term in them.
  has_terms_in_wordings: Bool,
  wordings: Map<Text, List<Text>> = Map(),
  standing: List<Int> = [],
  bytes: List<Byte> = [],
  // Each line as it began, or none once it has had an edit, a hand choice or a protected passage.
  originals: List<Text?> = [],
  next_id: Int = 0,
}

fn Session.new(seed: u64, has_terms_in_wordings: Bool) -> Session {
  var rng = random.new(seed)
  text = some_text(edit rng, pieces, 50, 50)
  Session {
    desk: desk_with([], text),
    rng,
    has_terms_in_wordings,
    bytes: List.filled(text.size + 1, Byte {}),
    originals: text.split('\n').map(line => some(copy line)),
  }
}

fn Session.text(self) -> Text { @desk.texts[0] }

fn Session.some_phrases(edit self, count: Int, least_size: Int) -> List<Text> {
  List.filled_by(count, _ => some_text(edit @rng, letters, least_size, least_size + 2))
}

fn Session.some_wordings(edit self, term: Str) -> List<Text> {
  @some_phrases(1 + @rng.below(4) / 3, least_size: 1).map(phrase => {
    if not @has_terms_in_wordings or @rng.below(3) == 0 { return phrase }
    short = phrase.first_chars(1 + @rng.below(4) / 3)
    at = short.first_chars(@rng.below(3)).size
    "{short[..at]}{term}{short[at..]}"
  })
}

fn Session.choices(self, term: Str) -> List<Text> { Set.of(@wordings[term] + [term]).keys() }

// ---- Following the text

fn Session.has_handwork(self, place: Place) -> Bool {
  @bytes[place.start..place.end].any(byte => byte.is_handwork)
    or @bytes[place.start + 1..place.end].any(byte => byte.is_joined)
}

fn Session.is_one_piece(self, start: Int, end: Int) -> Bool {
  not @bytes[start + 1..end].any(byte => byte.is_after_edit)
}

fn Session.add_handwork(edit self, place: Place) {
  for edit byte in @bytes[place.start..place.end] { byte.is_handwork = true }
}

fn Session.write(edit self, change: Replacement, byte: Byte) {
  is_joined = change.new_text.is_empty() or @bytes[change.start].is_joined
  @bytes.replace_range(
    change.start,
    replaced_by(change).end,
    List.filled(change.new_text.size, byte),
  )
  @bytes[change.start].is_joined = is_joined
}

// Each replacement has to be of one of the passages that were there `before`.
fn Session.apply(edit self, before: [Passage], replacements: [Replacement]) {
  for each in replacements {
    passage = before.first_where(one => place_of(one) == replaced_by(each)) else panic("a passage")
    writer = if each.new_text == passage.term { none } else { some(passage.term) }
    is_after_edit = @bytes[each.start].is_after_edit
    @write(each, Byte {
      writer,
      is_handwork: @has_handwork(replaced_by(each)),
      is_after_edit: not @is_one_piece(each.start, replaced_by(each).end),
    })

    @bytes[each.start].is_after_edit = is_after_edit
  }

  @desk.apply(replacements)
}

fn Session.line_at(self, at: Int) -> Int { @text()[..at].count("\n") }

// ---- Decisions and edits

fn Session.decide(edit self) {
  before = @desk.passages()
  answered = copy @rng.choice(before.filter(passage => passage.status is not :protected))
  var replacements = List<Replacement>()
  if answered is some(passage) and @rng.below(5) > 0 {
    choices = @choices(passage.term)
    wording = some_piece(edit @rng, choices)
    scope: Scope = if @rng.below(5) == 0 { :everywhere } else { :similar_passages }
    outcome = @desk.review.answer(passage.id, wording, scope)
    decision = Int(outcome.decision)
    @model.answer(Int(passage.id), wording, scope, decision)
    @originals[@line_at(passage.start)] = none
    @standing.push(decision)
    @check_guesses(before, outcome.replacements.filter(each => each.start != passage.start))
    replacements = outcome.replacements
  } else {
    outcome = @desk.review.extend_answers()
    @model.extend(Int(outcome.decision), from: none)
    @standing.push(Int(outcome.decision))
    @check_guesses(before, outcome.replacements)
    replacements = outcome.replacements
  }

  @apply(before, replacements)
}

// No guess changes what the editor typed, or a wording that another term's replacement wrote. None
// is inside a wording of its own term that came with the document, or was typed whole.
fn Session.check_guesses(self, before: [Passage], guesses: [Replacement]) {
  for each in guesses {
    passage = before.first_where(one => one.start == each.start) else panic("it's of a passage")
    for byte in @bytes[passage.start..passage.end] {
      expect not byte.is_typed and (byte.writer is none or byte.writer == passage.term)
    }

    text = @as_terms(0, @text().size, [passage])
    growth = passage.wording.size - passage.term.size
    for (from, to) in places_around(
      text,
      passage.start,
      passage.end - growth,
      @wordings[passage.term],
    ) {
      rest = @bytes[from..passage.start] + @bytes[passage.end..to + growth]
      expect not @is_one_piece(from, to + growth) or rest.any(byte => byte.writer is not none)
    }
  }
}

fn Session.undo(edit self) {
  if @standing.is_empty() { return }
  decision = @standing.remove(@rng.below(@standing.size))
  before = @desk.passages()
  @model.undo(decision)
  @apply(before, @desk.review.undo(DecisionId(decision)))
}

// Other tests check which passages an edit takes out of the review.
fn Session.edit_by_hand(edit self) {
  change = some_edit(edit @rng, @desk.texts[0], pieces)
  if change.old_text.is_empty() and change.new_text.is_empty() { return }
  before = @desk.passages()
  completed = before.first_where(each => completes(change, each, @choices(each.term)))?.id
  new_lines = List<Text?>.filled(change.new_text.count("\n") + 1, none)
  @originals.replace_range(@line_at(change.start), @line_at(replaced_by(change).end) + 1, new_lines)
  @desk.edit_by_hand(change)

  after = @desk.passages()
  for passage in before {
    id = Int(passage.id)
    now = after.first_where(each => each.id == passage.id)
    if passage.id == completed or place_of(passage).overlaps(replaced_by(change)) {
      @add_handwork(place_of(passage))
      if now?.wording is some(wording) {
        @model.marks[id] = [Mark { decision: none, wording, source: :answer }]
      }
    } else if now is none and (@is_picked(passage) or passage.wording != passage.term) {
      @add_handwork(place_of(passage))
    }
  }

  @write(change, Byte { is_typed: true, is_handwork: true })
  for at in [change.start, written_by(change).end] { @bytes[at].is_after_edit = true }
  for passage in after.filter(each => Int(each.id) >= @next_id) {
    @model.typed.add(Int(passage.id))
  }
}

fn Session.is_picked(self, passage: Passage) -> Bool {
  @model.top(Int(passage.id))?.source is some(:answer | :everywhere)
}

// ---- Additions

// Returns the terms that no name or other term hides, by trying each term at each place.
fn Session.search(self, text: Str) -> List<(Int, Int)> {
  var found = List<(Int, Int)>()
  for (start, end) in places_of(text, @wordings.keys()).sorted_by(((from, to)) => (from, -to)) {
    is_hidden = touches_name(text, start, end, @model.names) or splits_character(text, start, end)
    if not is_hidden and (found.last()?.1 else 0) <= start { found.push((start, end)) }
  }

  found
}

fn Session.is_fixed(self, passage: Passage) -> Bool {
  passage.wording != passage.term and (@is_picked(passage) or passage.status is :protected)
}

// Returns the text from `start` to `end`, with each of these passages as its term.
fn Session.as_terms(self, start: Int, end: Int, passages: [Passage]) -> Text {
  var text = copy @text()[start..end]
  for each in reverse passages {
    text.replace_range(each.start - start, each.end - start, each.term)
  }

  text
}

fn between(passages: [Passage], start: Int, end: Int) -> List<Passage> {
  passages.filter(each => start <= each.start and each.end <= end)
}

// Looks for a term's own wordings around it, in the text with these passages as their terms. Says
// of each whether it reaches into a fixed replacement.
fn Session.own_wordings(self, start: Int, term: Str, as_terms: [Passage]) -> List<Bool> {
  replaced = @desk.passages().filter(each => @is_fixed(each) and @model.is_replaced(each))
  text = @as_terms(0, @text().size, as_terms)
  places_around(text, start, start + term.size, @wordings[term]).map(((from, to)) => {
    replaced.any(each => @moved(each.start, as_terms) < to and from < @moved(each.end, as_terms))
  })
}

// Where a position is once these passages read as their terms.
fn Session.moved(self, at: Int, as_terms: [Passage]) -> Int {
  @as_terms(0, at, between(as_terms, 0, at)).size
}

// What the document should be after an addition, and each passage's id, start, term and wording.
data Expected { text: Text = "", passages: List<(Int, Int, Text, Text)> = [], next_id: Int }

fn Expected.add(edit self, id: Int, term: Str, wording: Str) {
  @passages.push((id, @text.size, term, wording))
  @text.add(wording)
}

fn Expected.keep(edit self, passage: Passage) {
  @add(Int(passage.id), passage.term, passage.wording)
}

// Adds the text from `start` to `end`, which has no fixed passage. With `is_searched` it gets the
// passages of a new document, and otherwise keeps its own.
fn Session.expect_gap(self, edit expected: Expected, start: Int, end: Int, is_searched: Bool) {
  passages = between(@desk.passages(), start, end)
  text = @as_terms(start, end, passages)
  known = Map.of(passages, each => {
    from = @as_terms(start, each.start, between(passages, start, each.start)).size
    ((Int(from), from + each.term.size), each)
  })

  loose = @desk.passages().filter(each => not @is_fixed(each))
  found = if is_searched {
    @search(text).filter(((from, to)) => {
      not @own_wordings(@moved(start, loose) + from, text[from..to], as_terms: loose).has(false)
    })
  } else {
    known.keys()
  }

  var copied = 0
  for (from, to) in found {
    expected.text.add(text[copied..from])
    copied = to
    if known.get((from, to)) is some(passage) {
      expected.keep(passage)
    } else {
      expected.add(expected.next_id, text[from..to], text[from..to])
      expected.next_id += 1
    }
  }

  expected.text.add(text[copied..])
}

fn Session.expected_after(self, given: [Text]) -> Expected {
  var expected = Expected { next_id: @next_id }, start = 0
  for line in @text().split('\n') {
    if start > 0 { expected.text.add("\n") }
    end = start + line.size
    passages = between(@desk.passages(), start, end)
    reading = @as_terms(start, end, passages.filter(each => not @is_fixed(each)))
    is_searched = given.any(phrase => reading.contains(phrase))
    for fixed in passages.filter(each => @is_fixed(each)) {
      @expect_gap(edit expected, start, fixed.start, is_searched)
      expected.keep(fixed)
      start = fixed.end
    }

    @expect_gap(edit expected, start, end, is_searched)
    start = end + 1
  }

  expected
}

fn Session.add_to_glossary(edit self) {
  terms = Set.of(@some_phrases(@rng.below(3), least_size: 1)).keys()
  entries = terms.map(term => Entry { term, wordings: @some_wordings(term) })
  names = @some_phrases(@rng.below(3) / 2, least_size: 2)
  old_phrases = @wordings.keys().flat_map(term => @choices(term))
  if names.any(name => not @model.names.has(name) and old_phrases.any(one => one.contains(name))) {
    expect @desk.add_to_glossary(entries, names) fails :name_in_entry(_)
    return
  }

  for entry in entries {
    for wording in entry.wordings { @wordings.get_or_insert(entry.term, []).push_unique(wording) }
  }

  @model.plain_terms = @wordings.keys().filter(term => @wordings[term].size == 1)
  @model.names.extend(names)
  expected = @expected_after(terms + names)
  before = @desk.passages()
  replacements = @desk.review.add_to_glossary(entries, names)
  after = @desk.passages()
  for passage in before.filter(each => @is_picked(each)) {
    expect replacements.all(each => not replaced_by(each).overlaps(place_of(passage)))
    if not after.any(each => each.id == passage.id) { @add_handwork(place_of(passage)) }
  }

  for each in replacements {
    expect not @bytes[each.start..replaced_by(each).end].any(byte => byte.is_typed)
  }

  @apply(before, replacements)
  expect @text() == expected.text
  expect after.map(each => (Int(each.id), Int(each.start), each.term, each.wording))
    == expected.passages
  for passage in after.filter(each => Int(each.id) >= @next_id) {
    if @has_handwork(place_of(passage)) { @model.typed.add(Int(passage.id)) }
  }

  replaced = after.filter(each => @model.is_replaced(each))
  for passage in after.filter(each => replaced.has(each) or each.wording == each.term) {
    if @own_wordings(@moved(passage.start, replaced), passage.term, as_terms: replaced).has(true) {
      @model.sheltered.add(Int(passage.id))
    }
  }
}

// ---- After each step

fn Session.compare(edit self) {
  passages = @desk.passages()
  @model.seen = look_at(@text(), passages, @model.names)
  for at, passage in passages {
    expect passage.wording == (@model.top(Int(passage.id))?.wording else passage.term)
    expect passage.status == @model.status(@model.seen[at])
    @next_id = max(@next_id, Int(passage.id) + 1)
    if passage.status is :protected { @originals[@line_at(passage.start)] = none }
  }

  questions = @desk.review.questions(1000)
  asked = @model.asked() + @model.spot_checks().map(((id, _)) => id)
  expect questions.map(question => Int(question.passage.id)).sorted() == asked.sorted()
  for question in questions {
    at = passages.find(question.passage) else panic("a question shows its passage as it stands")
    expect question.suggestion == @model.agreed(@model.seen[at])
    expect question.choices == @choices(question.passage.term)
  }
}

// An undisturbed line has the passages that it would if the glossary had been whole from the start.
fn Session.check_undisturbed_lines(self) {
  var whole = Review.new(@wordings.map((term, wordings) => Entry { term, wordings }), @model.names)
  var start = 0
  for at, line in @text().split('\n').list() {
    end = start + line.size
    if @originals[at] is some(original) {
      passages = between(@desk.passages(), start, end)
      expect @as_terms(start, end, passages) == original
      expected = whole.passages(whole.add_document(original))
      expect expected.map(each => (each.term, Int(each.start))) == passages.map(each => {
        (each.term, @as_terms(start, each.start, between(passages, start, each.start)).size)
      })
    }

    start = end + 1
  }
}

test "random additions agree with the model, and spare the editor's own work" (seed: u64) {
  set_time_limit(120s)
  play(Session.new(seed, has_terms_in_wordings: false))
}

test "so do those whose wordings have their own terms in them" (seed: u64) {
  set_time_limit(120s)
  play(Session.new(seed, has_terms_in_wordings: true))
}

fn play(take session: Session) {
  for _ in 0..30 {
    match session.rng.below(8) {
      0..=2 => session.decide()
      3 => session.undo()
      4 | 5 => session.edit_by_hand()
      else => session.add_to_glossary()
    }

    session.compare()
    session.check_undisturbed_lines()
  }
}
