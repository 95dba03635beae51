// The review of one term. Answers never carry from one term to another.

import ./context { Context }
import ./evidence { Evidence }
import ./glossary { Entry, Glossary, has_name, is_phrase }
import ./history { History, Scope }
import ./ids { DecisionId, DocumentId, PassageId }

pub type Status =
  // Nothing has been chosen.
  | open
  // It has the wording that the closest answers agree on.
  | inferred
  // It has an inferred wording that the answers no longer support, or is sheltered and has one.
  | reopened
  | by_hand
  // It touches a protected name, or is part of a larger character, so it refuses an answer. A
  // replacement, an undo, a correction or a name that was added can each leave it so.
  | protected

pub data Tracked {
  document: DocumentId,
  context: Context,
  history: History,
  is_protected: Bool = false,
  // An undo could leave it inside one of its own wordings, so it's asked about and never guessed
  // at.
  is_sheltered: Bool = false,
}

spec fn Tracked.is_open_to_guesses(self) -> Bool {
  not @is_protected and not @is_sheltered and not @history.has_hand_choice()
}

// Whether an answer on another passage may give this one its wording.
pub fn Tracked.may_be_guessed(self) -> Bool {
  claim result == @is_open_to_guesses()

  not (@is_protected or @is_sheltered or @history.is_typed or @history.is_answered())
}

// Only a passage's latest answer counts, so the editor's change of mind isn't a contradiction.
pub fn Tracked.answer(self) -> Size? {
  choice = try @history.current()
  if choice.basis is :by_hand(:similar_passages | :everywhere) { choice.wording } else { none }
}

// Returns the decision that gave that answer, if it's for everywhere.
fn Tracked.decision_for_everywhere(self) -> DecisionId? {
  choice = try @history.current()
  if choice.basis is :by_hand(:everywhere) { choice.decision } else { none }
}

fn Tracked.add_to(self, edit evidence: Evidence) {
  wording = @answer() else return
  evidence.add_answer(@context, wording)
  if @decision_for_everywhere() is some(decision) { evidence.add_everywhere(decision, wording) }
}

fn Tracked.remove_from(self, edit evidence: Evidence) {
  wording = @answer() else return
  evidence.remove_answer(@context, wording)
  if @decision_for_everywhere() is some(decision) { evidence.remove_everywhere(decision) }
}

// A status isn't stored, but follows from a passage's history and the evidence. So undoing the
// answer that reopened a group settles it again.
pub type TermReview {
  pub readonly entry: Entry,
  // Histories refer to these by position, so a wording that's added later comes after the term.
  pub readonly choices: List<Text>,
  // One for each choice. A guess with a protected name in it could never be corrected, since no
  // answer may touch a name.
  pub readonly is_guessable: List<Bool>,
  // These are in no particular order. A lower id was found earlier.
  pub readonly passages: Map<PassageId, Tracked> = Map(),
  // A passage is taken out of this before its answer or its context changes, and put back after.
  // Counting every answer again would make a run of edits quadratic.
  pub readonly evidence: Evidence,
  // Goes up with each change, so that what was worked out from an earlier state can be told apart.
  pub readonly revision: Int = 0,
}
  claim is_phrase(@entry.term.bytes) and every choice in @choices { is_phrase(choice.bytes) }
  claim @is_guessable.size == @choices.size and every choice in @choices { @entry.offers(choice) }
  claim every _, passage in @passages { passage.history.chooses_among(@choices.size) }
  claim every method except [update] {
    @entry == old @entry and @choices == old @choices and @is_guessable == old @is_guessable
  }
  claim every pub method { @revision > old @revision or identical(self, old self) }

// Whether every passage that had a choice by hand, or was protected, is as it was. `answered` is
// left out.
spec fn spares(
  before: Map<PassageId, Tracked>,
  after: Map<PassageId, Tracked>,
  answered: PassageId?,
) -> Bool {
  every id, passage in before {
    if id != answered and (passage.history.has_hand_choice() or passage.is_protected) {
      identical(after.get(id), some(passage))
    }
  }
}

// Whether each passage that has a choice by hand had one before. `answered` is left out.
spec fn adds_no_hand_choice(
  before: Map<PassageId, Tracked>,
  after: Map<PassageId, Tracked>,
  answered: PassageId?,
) -> Bool {
  every id, passage in after {
    if id != answered and passage.history.has_hand_choice() {
      before.get(id) is some(was) and was.history.has_hand_choice()
    }
  }
}

// Whether the same passages are under review, and only their histories differ.
pub spec fn keeps_places(before: Map<PassageId, Tracked>, after: Map<PassageId, Tracked>) -> Bool {
  every id: PassageId {
    after.get(id)?.document == before.get(id)?.document
      and after.get(id)?.is_protected == before.get(id)?.is_protected
      and after.get(id)?.is_sheltered == before.get(id)?.is_sheltered
  }
}

// Whether only these passages differ, and only in what they have of this decision.
pub spec fn changes_only(
  before: Map<PassageId, Tracked>,
  after: Map<PassageId, Tracked>,
  ids: [PassageId],
  decision: DecisionId,
) -> Bool {
  every id: PassageId {
    (ids.has(id) or identical(after.get(id), before.get(id)))
      and if before.get(id) is some(was) and after.get(id) is some(now) {
        now.history.is_typed == was.history.is_typed
          and now.history.without(decision) == was.history.without(decision)
      }
  }
}

// Whether each passage that differs from `before` has a wording that may be guessed. `answered` is
// left out.
spec fn TermReview.guesses_only_guessable(
  self,
  before: Map<PassageId, Tracked>,
  answered: PassageId?,
) -> Bool {
  every id, passage in @passages {
    if id != answered and not identical(before.get(id), some(passage)) {
      passage.history.current() is some(choice) and @is_guessable.get(choice.wording) == true
    }
  }
}

spec fn TermReview.has_suggested_wording(self, passage: Tracked) -> Bool {
  passage.history.current() is some(choice)
    and @evidence.suggestion(passage.context) == choice.wording
}

// Whether each passage that may have a guess has this one.
spec fn TermReview.has_guess_everywhere(self, wording: Size) -> Bool {
  every _, passage in @passages {
    if passage.is_open_to_guesses() { passage.history.current()?.wording == wording }
  }
}

// Whether the choices that may be guessed are exactly those with none of these names in them.
pub spec fn TermReview.knows_names(self, names: [Text]) -> Bool {
  @is_guessable.size == @choices.size
    and every at, choice in @choices { @is_guessable[at] != has_name(names, choice.bytes) }
}

pub fn TermReview.new(entry: Entry, glossary: Glossary) -> TermReview {
  proved require entry.has_only_phrases()
  claim result.entry == entry and result.passages.is_empty()
  claim result.knows_names(glossary.names)

  choices = entry.choices()
  is_guessable = choices.map(choice => not glossary.has_name_in(choice))
  TermReview { entry, choices, is_guessable, evidence: Evidence.new(entry.has_one_meaning()) }
}

// Catches up with a glossary that has been added to. `entry` is this term's.
pub fn TermReview.update(edit self, entry: Entry, glossary: Glossary) {
  proved require entry.has_only_phrases() and entry.covers(@entry)
  claim @entry == entry and @knows_names(glossary.names)
  claim identical(@passages, old @passages) and (old @choices).is_prefix_of(@choices)

  choices = @choices + entry.wordings.filter(wording => not @choices.has(wording))
  is_guessable = choices.map(choice => not glossary.has_name_in(choice))

  // The term's ranking still holds.
  if entry == @entry and is_guessable == @is_guessable { return }

  (@entry, @choices, @is_guessable) = (entry, choices, is_guessable)
  if not entry.has_one_meaning() { @evidence.allow_other_meanings() }
  @revision += 1
}

pub fn TermReview.passage(self, id: PassageId) -> read Tracked {
  @passages.get(id) else panic("the passage is under review")
}

pub fn TermReview.wording(self, passage: Tracked) -> Str {
  if passage.history.current() is some(choice) { @choices[choice.wording] } else { @entry.term }
}

// Whether putting a passage's term back would change a choice by hand, or touch a name.
pub fn TermReview.is_fixed(self, passage: Tracked) -> Bool {
  (passage.history.is_answered() or passage.is_protected) and @wording(passage) != @entry.term
}

pub fn TermReview.find_choice(self, wording: Str) -> Size? {
  @choices.find_where(choice => choice == wording)
}

pub fn TermReview.status(self, passage: Tracked) -> Status {
  if passage.is_protected { return :protected }
  choice = passage.history.current() else return :open
  if choice.basis is not :inferred { return :by_hand }
  if passage.is_sheltered { return :reopened }
  if @evidence.suggestion(passage.context) == choice.wording { :inferred } else { :reopened }
}

pub fn TermReview.add(edit self, id: PassageId, take passage: Tracked) {
  proved require passage.history.chooses_among(@choices.size)

  passage.add_to(edit @evidence)
  @passages[id] = passage
  @revision += 1
}

// A passage's answer goes with it, so whatever rested on that alone is reopened.
pub fn TermReview.remove(edit self, ids: Set<PassageId>) {
  claim every id: PassageId {
    identical(@passages.get(id), if ids.has(id) { none } else { (old @passages).get(id) })
  }

  for id in ids {
    if @passages.swap_remove(id) is some(passage) { passage.remove_from(edit @evidence) }
  }

  @revision += 1
}

pub fn TermReview.retype(edit self, id: PassageId, wording: Size) {
  proved require wording < @choices.size

  edit passage = @passages.get(id) else panic("the passage is under review")
  passage.remove_from(edit @evidence)
  passage.history = History.retyped(wording)
  passage.add_to(edit @evidence)
  @revision += 1
}

// The passage mustn't have a choice by hand, so it has no answer to take out of the evidence.
pub fn TermReview.forget_guesses(edit self, id: PassageId) {
  edit passage = @passages.get(id) else panic("the passage is under review")
  passage.history = History.new(is_typed: false)
  @revision += 1
}

pub fn TermReview.shelter(edit self, id: PassageId) {
  edit passage = @passages.get(id) else panic("the passage is under review")
  passage.is_sheltered = true
  @revision += 1
}

pub fn TermReview.set_surroundings(edit self, id: PassageId, context: Context, is_protected: Bool) {
  edit passage = @passages.get(id) else panic("the passage is under review")
  if passage.context == context and passage.is_protected == is_protected { return }

  passage.remove_from(edit @evidence)
  (passage.context, passage.is_protected) = (context, is_protected)
  passage.add_to(edit @evidence)
  @revision += 1
}

// Records an answer, and extends it as far as its scope says. Returns the passages that got a
// choice.
pub fn TermReview.answer(
  edit self,
  id: PassageId,
  wording: Size,
  scope: Scope,
  decision: DecisionId,
) -> List<PassageId> {
  proved require wording < @choices.size
  claim spares(old @passages, @passages, answered: id)
  claim @guesses_only_guessable(old @passages, answered: id)
  claim keeps_places(old @passages, @passages)
  claim changes_only(old @passages, @passages, result, decision)
  claim @passages.get(id) is some(passage) and passage.history.current()?.wording == wording
  claim if scope is :everywhere and @is_guessable[wording] { @has_guess_everywhere(wording) }
  claim if scope is :everywhere { adds_no_hand_choice(old @passages, @passages, answered: id) }

  edit answered = @passages.get(id) else panic("the passage is under review")
  answered.remove_from(edit @evidence)
  answered.history.answer(wording, scope, decision)
  answered.add_to(edit @evidence)
  context = answered.context
  @revision += 1

  chosen: List<PassageId> = [id]
  match scope {
    :only_here => chosen
    :similar_passages => chosen + @extend(decision, from: context)
    :everywhere => chosen + @infer_everywhere(wording, decision)
  }
}

// Gives a wording to every passage that may have a guess, and returns those that got a choice. One
// whose closer answers say otherwise gets it too, and so is reopened.
fn TermReview.infer_everywhere(edit self, wording: Size, decision: DecisionId) -> List<PassageId> {
  proved require wording < @choices.size
  claim spares(old @passages, @passages, answered: none)
  claim adds_no_hand_choice(old @passages, @passages, answered: none)
  claim @guesses_only_guessable(old @passages, answered: none)
  claim keeps_places(old @passages, @passages)
  claim changes_only(old @passages, @passages, result, decision)
  claim if @is_guessable[wording] { @has_guess_everywhere(wording) }

  if not @is_guessable[wording] { return [] }

  var chosen = List<PassageId>()
  for id, edit passage in @passages {
    if passage.may_be_guessed() and passage.history.infer(wording, decision) { chosen.push(id) }
  }

  chosen
}

// Gives passages the wording that their closest answers agree on, if it may be guessed, and returns
// those that got a choice. With `from`, an answer in that context has to be among them.
pub fn TermReview.extend(
  edit self,
  decision: DecisionId,
  from: Context? = none,
) -> List<PassageId> {
  claim spares(old @passages, @passages, answered: none)
  claim @guesses_only_guessable(old @passages, answered: none)
  claim keeps_places(old @passages, @passages)
  claim changes_only(old @passages, @passages, result, decision)

  // It infers only what the closest answers agree on, and without `from`, all that it may.
  claim identical(@evidence, old @evidence)
  claim every id, passage in @passages {
    if result.has(id) { @has_suggested_wording(passage) }
  }

  claim every _, passage in @passages {
    if from is none and passage.is_open_to_guesses() {
      @evidence.suggestion(passage.context) is not some(wording)
        or @is_guessable.get(wording) == false
        or @has_suggested_wording(passage)
    }
  }

  var chosen = List<PassageId>()
  for id, edit passage in @passages {
    invariant every done, each in @passages {
      if from is none and not _rest.has(done) and each.is_open_to_guesses() {
        @evidence.suggestion(each.context) is not some(wording)
          or @is_guessable.get(wording) == false
          or @has_suggested_wording(each)
      }
    }

    if from is some(answered) and not @evidence.is_closest(answered, passage.context) { continue }
    wording = @evidence.suggestion(passage.context) else continue
    if not @is_guessable[wording] { continue }
    if passage.may_be_guessed() and passage.history.infer(wording, decision) { chosen.push(id) }
  }

  if not chosen.is_empty() { @revision += 1 }
  chosen
}

pub fn TermReview.withdraw(edit self, ids: [PassageId], decision: DecisionId) {
  claim keeps_places(old @passages, @passages)
  claim changes_only(old @passages, @passages, ids, decision)

  claim every id in ids {
    if @passages.get(id) is some(passage) {
      passage.history.choices == passage.history.without(decision)
    }
  }

  for at, id in ids {
    invariant every done in ids[..at] {
      if @passages.get(done) is some(passage) {
        passage.history.choices == passage.history.without(decision)
      }
    }

    invariant keeps_places(old @passages, @passages)
    invariant changes_only(old @passages, @passages, ids, decision)

    if edit @passages.get(id) is some(passage) {
      passage.remove_from(edit @evidence)
      passage.history.withdraw(decision)
      passage.add_to(edit @evidence)
    }
  }

  @revision += 1
}
