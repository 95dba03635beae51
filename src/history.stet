// The choices that stand on one passage. The latest of them gives the passage its wording.

import ./ids { DecisionId }

pub type Basis = inferred | answered

// `wording` is a position in the term's choices.
pub data Choice { wording: Size, basis: Basis, decision: DecisionId }

pub type History { choices: List<Choice> = [] }

pub fn History.new() -> History { History {} }

// Returns none if the passage is still as it was found.
pub fn History.current(self) -> Choice? { @choices.last() }

pub fn History.accepts_inference(self) -> Bool {
  @current() is not some(choice) or choice.basis is :inferred
}

pub fn History.answer(edit self, wording: Size, decision: DecisionId) {
  @choices.push(Choice { wording, basis: :answered, decision })
}

// Returns false, and does nothing, if the editor has chosen by hand or that's the choice already.
pub fn History.infer(edit self, wording: Size, decision: DecisionId) -> Bool {
  if not @accepts_inference() or @current()?.wording == wording { return false }
  @choices.push(Choice { wording, basis: :inferred, decision })
  true
}

// Takes back a decision's choice, even if later ones stand.
pub fn History.withdraw(edit self, decision: DecisionId) {
  @choices.retain(choice => choice.decision != decision)
}
