// The choices that stand on one passage. The latest of them gives the passage its wording.

import ./ids { DecisionId }

// How far the editor means an answer to go.
pub type Scope =
  | similar_passages
  // An exception, such as a quotation, which neither supports nor contradicts other answers.
  | only_here
  // Every passage of the term, whatever its neighbors. It's an answer for similar passages too.
  | everywhere

pub type Basis = inferred | by_hand(Scope)

// `wording` is a position in the term's choices. One that was typed has no decision, so no undo
// takes it back.
pub data Choice { wording: Size, basis: Basis, decision: DecisionId? }

// `is_typed` says that the editor's typing made the passage, which is itself a choice by hand.
pub type History { pub readonly is_typed: Bool, pub readonly choices: List<Choice> = [] }
  // No inferred choice ever lies over one made by hand, whatever is undone and in whatever order.
  claim every later in 0..@choices.size {
    if @choices[later].basis is :inferred {
      not @is_typed and every earlier in 0..later { @choices[earlier].basis is :inferred }
    }
  }

pub spec fn History.has_hand_choice(self) -> Bool {
  @is_typed or any choice in @choices { choice.basis is :by_hand(_) }
}

pub spec fn History.chooses_among(self, count: Int) -> Bool {
  every choice in @choices { choice.wording < count }
}

// The choices that would stand if a decision had never been made.
pub spec fn History.without(self, decision: DecisionId) -> [Choice] {
  @choices.filter(choice => choice.decision != decision)
}

pub fn History.new(is_typed: Bool) -> History { History { is_typed } }

// The history of a passage that the editor has typed one of its choices over.
pub fn History.retyped(wording: Size) -> History {
  choice = Choice { wording, basis: :by_hand(:similar_passages), decision: none }
  History { is_typed: true, choices: [choice] }
}

// Returns none if the passage is still as it was found.
pub fn History.current(self) -> Choice? {
  claim result == @choices.get(@choices.size - 1)

  @choices.last()
}

// Whether the editor has picked a choice, or typed one over the passage.
pub fn History.is_answered(self) -> Bool { @current()?.basis is some(:by_hand(_)) }

pub fn History.answer(edit self, wording: Size, scope: Scope, decision: DecisionId) {
  claim @current() == Choice { wording, basis: :by_hand(scope), decision }

  @choices.push(Choice { wording, basis: :by_hand(scope), decision })
}

// Returns false, and does nothing, if that's the choice already.
pub fn History.infer(edit self, wording: Size, decision: DecisionId) -> Bool {
  proved require not @has_hand_choice()
  claim @current()?.wording == wording
  claim result or identical(self, old self)

  if @current()?.wording == wording { return false }
  @choices.push(Choice { wording, basis: :inferred, decision })
  true
}

// Takes back a decision's choice, even if later ones stand.
pub fn History.withdraw(edit self, decision: DecisionId) {
  claim @choices == (old @choices).filter(choice => choice.decision != decision)

  @choices.retain(choice => choice.decision != decision)
}
