// The choices that stand on one passage. The latest of them gives the passage its wording.

import ./ids { DecisionId }

pub data Choice { wording: Text, decision: DecisionId }

pub type History { choices: List<Choice> = [] }

pub fn History.new() -> History { History {} }

// Returns none if the passage is still as it was found.
pub fn History.current(self) -> read Choice? { @choices.last() }

pub fn History.record(edit self, take choice: Choice) { @choices.push(choice) }

// Takes back a decision's choice, even if later ones stand.
pub fn History.withdraw(edit self, decision: DecisionId) {
  @choices.retain(choice => choice.decision != decision)
}
