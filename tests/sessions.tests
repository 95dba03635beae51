// Plays random sessions on the library and the model, and checks every rule after each step.

import random
import /src/document { Replacement }
import /src/history { Scope }
import /src/ids { DecisionId, DocumentId }
import /src/ranking { Reason }
import /wording { Passage }
import ./desk { Desk, entries, names }
import ./drawing { some_edit, some_text }
import ./model {
  Mark, Model, completes, look_at, places_around, places_of, splits_character, touches_name,
}
import ./places { Place, place_of, replaced_by, written_by }

// Few enough that neighbors repeat, and that terms and names form across them.
const pieces: List<Text> = [
  "质量",
  "质量",
  "质量",
  "质量",
  "软件",
  "软件",
  "文件",
  "内存",
  "默认",
  "默认默认",
  "苹果",
  "苹果机",
  "处理器",
  "处理器质量",
  "质量处理器",
  "品",
  "品",
  "的",
  "好",
  "𠮷",
  "7",
  "５",
  "B",
  "，",
  "，",
  " ",
  "\n",
  "夹",
  "值",
  "金山",
  "微",
  "趨勢",
  "软",
  "件",
  "軟體",
  "趨勢软件",
  "软件质量",
  "\u{e0100}",
]

data Session {
  desk: Desk,
  model: Model,
  rng: random.Rng,
  // An answer's scope is one of these, unless it's an exception.
  scopes: List<Scope>,
  standing: List<Int> = [],
  // The names that came with a document or were typed, and not those that replacements spelled.
  editors_names: List<Place> = [],
  // The terms that have stood inside one of their own wordings since their line was last edited.
  left_alone: List<Place> = [],
}

fn Session.new(seed: u64, scopes: List<Scope>) -> Session {
  plain_terms = entries.filter(entry => entry.wordings.size == 1).map(entry => entry.term)
  Session { desk: Desk.new([]), model: Model { plain_terms, names }, rng: random.new(seed), scopes }
}

fn Session.some_text(edit self, most_pieces: Int) -> Text {
  some_text(edit @rng, pieces, 0, most_pieces)
}

fn choices_for(term: Str) -> List<Text> {
  entry = entries.first_where(each => each.term == term) else panic("it's in the glossary")
  entry.wordings + [entry.term]
}

fn Session.some_choice(edit self, passage: Passage) -> Text {
  choices = choices_for(passage.term)
  choices[if @rng.below(2) == 0 { 0 } else { @rng.below(choices.size) }]
}

fn Session.step(edit self) {
  passages = @desk.passages()
  if passages.is_empty() { return @add() }

  passage = passages[@rng.below(passages.size)]
  match @rng.below(14) {
    0..=4 => @answer(passage, is_exception: @rng.below(8) == 0)
    5 | 6 => @undo()
    7 | 8 => @edit_anywhere(passage.document)
    9 => @correct(passage)
    10 => @extend_answers()
    11 | 12 => @type_at_edge(passage)
    else => if @desk.texts.size < 3 { @add() }
  }
}

fn Session.add(edit self) {
  var text = ""
  if @rng.below(3) == 0 {
    // A text that repeats itself has groups that are large enough for spot checks.
    refrain = @some_text(1) + pieces[@rng.below(12)]
    for _ in 0..@rng.below(24) { text.add(refrain + @some_text(1)) }
  } else {
    text = @some_text(30)
  }

  @desk.add(text)
  @editors_names.append(@names_in(DocumentId(@desk.texts.size - 1)))
  @compare()
}

fn Session.names_in(self, document: DocumentId) -> List<Place> {
  places_of(@desk.texts[Int(document)], names).map(((start, end)) => Place { document, start, end })
}

// Returns each copy of a term that could be replaced, even if it overlaps another.
fn Session.terms_in(self, document: DocumentId) -> List<Place> {
  text = @desk.texts[Int(document)]
  places_of(text, entries.map(entry => entry.term))
    .filter(((start, end)) => not is_absorbed(text, start, end))
    .map(((start, end)) => Place { document, start, end })
}

// Returns the copies of its own wordings that a term stands inside, unless a replacement helps to
// spell them. `passages` are those of its document.
fn Session.own_wordings(self, term: Place, passages: [Passage]) -> List<Place> {
  text = @desk.texts[Int(term.document)]
  places_around(text, term.start, term.end, choices_for(text[term.start..term.end]))
    .filter(((start, end)) => {
      not passages.any(each => each.start < end and start < each.end and @model.is_replaced(each))
    })
    .map(((start, end)) => Place { ..term, start, end })
}

fn Session.answer(edit self, passage: Passage, is_exception: Bool) {
  id = Int(passage.id)
  wording = @some_choice(passage)
  if passage.status is :protected {
    expect @desk.answer(id, wording) fails :protected
    return
  }

  before = @desk
  scope: Scope = if is_exception { :only_here } else { @scopes[@rng.below(@scopes.size)] }
  outcome = @desk.review.answer(passage.id, wording, scope)
  @model.answer(id, wording, scope, Int(outcome.decision))
  @finish_decision(before, Int(outcome.decision), outcome.replacements)
}

fn Session.extend_answers(edit self) {
  before = @desk
  outcome = @desk.review.extend_answers()
  @model.extend(Int(outcome.decision), from: none)
  @finish_decision(before, Int(outcome.decision), outcome.replacements)
}

fn Session.finish_decision(edit self, before: Desk, decision: Int, replacements: [Replacement]) {
  for each in replacements {
    text = @desk.texts[Int(each.document)]
    expect not touches_name(text, each.start, each.start + each.old_text.size, names)
  }

  @apply(replacements)
  @standing.push(decision)

  var undone = copy @desk
  undone.undo(DecisionId(decision))
  expect undone.texts == before.texts and undone.passages() == before.passages()
}

fn Session.undo(edit self) {
  if @standing.is_empty() { return }
  decision = @standing.remove(@rng.below(@standing.size))
  @model.undo(decision)
  @apply(@desk.review.undo(DecisionId(decision)))
}

fn Session.apply(edit self, replacements: [Replacement]) {
  for at, each in replacements {
    end = each.start + each.old_text.size
    expect not splits_character(@desk.texts[Int(each.document)], each.start, end)
    expect replacements[..at].all(other => other.document != each.document or end <= other.start)

    // Not even an undo may touch one of the editor's names.
    @editors_names = @editors_names.map(name => name.after(each) else panic("a name was touched"))
    @left_alone = @left_alone.filter_map(term => term.after(each))
  }

  @desk.apply(replacements)
  @compare()
}

fn Session.edit_anywhere(edit self, document: DocumentId) {
  change =
    some_edit(edit @rng, @desk.texts[Int(document)], pieces, most_deleted: 3, document: document)
  if change.old_text.is_empty() and change.new_text.is_empty() { return }
  @edit_by_hand(change)
}

// Types a choice over a passage, sometimes leaving the characters that they both begin with.
fn Session.correct(edit self, passage: Passage) {
  choice = @some_choice(passage)
  var kept = ""
  if @rng.below(2) == 0 and choice != passage.wording {
    for char in choice.chars {
      if not passage.wording.starts_with("{kept}{char}") { break }
      kept.push_char(char)
    }
  }

  @edit_by_hand(Replacement {
    document: passage.document,
    start: passage.start + kept.size,
    old_text: passage.wording[kept.size..],
    new_text: choice[kept.size..],
  })
}

// Types the rest of a choice that begins or ends with the passage's wording, or else anything.
fn Session.type_at_edge(edit self, passage: Passage) {
  is_at_end = @rng.below(2) == 0
  rests = choices_for(passage.term).filter_map(choice => {
    rest = if is_at_end {
      choice.strip_prefix(passage.wording)
    } else {
      choice.strip_suffix(passage.wording)
    }

    copy try rest
  })

  texts = (rests + [@some_text(1)]).filter(text => not text.is_empty())
  new_text = copy @rng.choice(texts) else return
  start = if is_at_end { passage.end } else { passage.start }
  @edit_by_hand(Replacement { document: passage.document, start, old_text: "", new_text })
}

// An edit, and its document as it is afterward.
data Edited {
  change: Replacement,
  text: Text,
  passages: List<Passage>,
  // The terms that weren't there before, and the names that it has a part in.
  new_terms: List<Place>,
  typed_names: List<Place>,
}

fn Edited.find(self, earlier: Passage) -> Passage? {
  copy @passages.first_where(each => each.id == earlier.id)
}

// Whether a passage that reads as its term has become part of a longer one.
fn Edited.lengthens(self, term: Str, place: Place) -> Bool {
  @text[place.start..place.end] == term
    and @new_terms.any(longer => longer.contains(place) and longer != place)
}

fn Session.edit_by_hand(edit self, change: Replacement) {
  before = @desk.review.passages(change.document)
  completed =
    before.first_where(passage => completes(change, passage, choices_for(passage.term)))?.id
  touched =
    before.filter(each => each.id == completed or place_of(each).overlaps(replaced_by(change)))
  edited = @make_edit(change)

  // The passages that the edit touched come first, since a correction is no longer a replacement.
  for passage in touched { @check_touched(edited, passage) }
  for passage in before.filter(each => not touched.has(each)) { @check_untouched(edited, passage) }
  for passage in edited.passages.filter(each => not before.any(earlier => earlier.id == each.id)) {
    @model.typed.add(Int(passage.id))
    expect @own_wordings(place_of(passage), edited.passages).is_empty()
  }

  @compare()
}

// Reports an edit, and follows the session's places through it.
fn Session.make_edit(edit self, change: Replacement) -> Edited {
  old_terms = @terms_in(change.document).filter_map(term => term.after(change))
  @desk.edit_by_hand(change)
  edited = Edited {
    change,
    text: @desk.texts[Int(change.document)],
    passages: @desk.review.passages(change.document),
    new_terms: @terms_in(change.document).filter(term => not old_terms.has(term)),
    typed_names: @names_in(change.document).filter(name => name.overlaps(written_by(change))),
  }

  @editors_names = @editors_names.filter_map(name => name.after(change)) + edited.typed_names
  @left_alone = @left_alone
    .filter_map(term => term.after(change))
    .filter(term => { not share_a_line(edited.text, term, written_by(change)) })
  edited
}

// A passage that an edit overlaps or completes leaves the review, unless that's a correction.
fn Session.check_touched(edit self, edited: Edited, passage: Passage) {
  change = edited.change
  is_inside = place_of(passage).contains(replaced_by(change))
  end = passage.end + change.new_text.size - change.old_text.size
  typed = if is_inside { edited.text[passage.start..end] } else { "" }
  if not choices_for(passage.term).any(choice => choice == typed) {
    expect edited.find(passage) is none
    return
  }

  @model.marks[Int(passage.id)] = [Mark { decision: none, wording: typed, source: :answer }]
  place = Place { ..place_of(passage), end }
  expect (edited.find(passage) is none)
    == (edited.typed_names.any(name => name.overlaps(place) and not place.contains(name))
      or edited.lengthens(passage.term, place)
      or splits_character(edited.text, place.start, place.end))
}

// Any other passage moves with the text, unless it has become part of something else.
fn Session.check_untouched(self, edited: Edited, passage: Passage) {
  place = place_of(passage).after(edited.change) else panic("the edit didn't touch it")
  typed = written_by(edited.change)
  now = edited.find(passage)
  if now is some(kept) { expect kept.start == place.start }

  is_term = passage.wording == passage.term
  wordings = if is_term { @own_wordings(place, edited.passages) } else { [] }
  if @model.top(Int(passage.id)) is none {
    gave_way = edited.passages.any(each => place_of(each).overlaps(place))
    is_in_wording = not wordings.is_empty() and share_a_line(edited.text, place, typed)
    expect now is not none
      or gave_way
      or is_in_wording
      or is_absorbed(edited.text, place.start, place.end)
    expect now is none or not is_in_wording
  } else {
    // A name that only replacements spelled mustn't cost the passage its undo.
    expect (now is none)
      == (edited.typed_names.any(name => name.overlaps(place))
        or edited.lengthens(passage.term, place)
        or wordings.any(wording => wording.overlaps(typed))
        or splits_character(edited.text, place.start, place.end))
  }
}

fn share_a_line(text: Str, a: Place, b: Place) -> Bool {
  (start, end) = (min(a.end, b.end), max(a.start, b.start))
  a.document == b.document and (end <= start or not text[start..end].has('\n'))
}

fn is_absorbed(text: Str, start: Int, end: Int) -> Bool {
  touches_name(text, start, end, names) or splits_character(text, start, end)
}

fn Session.compare(edit self) {
  @model.seen.clear()
  for at, text in @desk.texts {
    passages = @desk.review.passages(DocumentId(at))
    @model.seen.append(look_at(text, passages, names))
    for passage in passages { expect text[passage.start..passage.end] == passage.wording }

    // No term is missed.
    for term in @terms_in(DocumentId(at)) {
      if not @own_wordings(term, passages).is_empty() { @left_alone.push_unique(term) }
      expect passages.any(each => each.start < term.end and term.start < each.end)
        or @left_alone.has(term)
    }
  }

  for at, passage in @desk.passages() {
    expect passage.wording == (@model.top(Int(passage.id))?.wording else passage.term)
    expect passage.status == @model.status(@model.seen[at])
  }
}

fn is_waiting(passage: Passage) -> Bool { passage.status is :open | :reopened }

fn waiting_ids(desk: Desk, term: Str) -> List<Int> {
  desk.passages().filter(each => each.term == term and is_waiting(each)).map(each => Int(each.id))
}

// Tries each answer to a passage, and counts the most that one settles. A replacement can put the
// passage beside it in a name, which isn't settling it, so the model judges the protected ones.
fn Session.most_settled(self, asked: Passage) -> Int {
  waiting = waiting_ids(@desk, asked.term)
  counts = choices_for(asked.term).map(wording => {
    var trial = copy @desk
    trial.answer(Int(asked.id), wording)
    trial.passages().count(each => {
      waiting.has(Int(each.id)) and match each.status {
        :open | :reopened => false
        :inferred | :by_hand => true
        :protected => @model.would_settle(Int(asked.id), wording, Int(each.id))
      }
    })
  })

  counts.max() else panic("the term is a choice")
}

// Returns each question's passage, its reason, and how many it could settle, as `Desk.agenda` does.
fn Session.expected_agenda(self) -> List<(Int, Reason, Int)> {
  var agenda = @model.spot_checks().map(((id, count)) => (id, Reason.spot_check, count))
  asked = @model.asked()
  for passage in @desk.passages().filter(each => asked.has(Int(each.id))) {
    reason: Reason = if passage.status is :open { :open } else { :reopened }
    agenda.push((Int(passage.id), reason, @most_settled(passage)))
  }

  agenda.sorted_by(((id, _, settles)) => (-settles, id))
}

fn Session.check_questions(edit self) {
  questions = @desk.review.questions(1000)
  expect @desk.agenda() == @expected_agenda()

  limit = @rng.below(4)
  expect @desk.review.questions(limit) == questions.first_items(limit)

  passages = @desk.passages()
  for question in questions {
    at = passages.find(question.passage) else panic("a question shows its passage as it stands")
    expect question.suggestion == @model.agreed(@model.seen[at])
    expect question.choices == Set.of(choices_for(question.passage.term)).keys()
  }

  // No passage that's left out of the list could settle more.
  best = questions.first_where(question => question.reason is not :spot_check)?.settles else 0
  for passage in passages.filter(is_waiting) { expect @most_settled(passage) <= best }
}

test "random sessions agree with the model, and keep every rule" (seed: u64) {
  set_time_limit(120s)
  play(Session.new(seed, [:similar_passages]))
}

test "so do sessions that have answers for everywhere" (seed: u64) {
  set_time_limit(120s)
  play(Session.new(seed, [:similar_passages, :similar_passages, :everywhere]))
}

fn play(take session: Session) {
  for _ in 0..30 {
    session.step()
    session.check_questions()
  }

  // However the editor answers, the questions end, and each passage is asked about at most once.
  for _ in session.desk.passages() {
    if session.desk.review.questions(1) is [question] {
      session.answer(question.passage, is_exception: false)
    }
  }

  expect session.desk.agenda().is_empty() and not session.desk.passages().any(is_waiting)

  while not session.standing.is_empty() { session.undo() }
  expect session.desk.passages().all(passage => passage.status is not :inferred | :reopened)
}
