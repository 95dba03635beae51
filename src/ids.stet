// Each kind of id counts up from 0, and none is ever used again. So the same calls in the same
// order give the same ids.

pub type DocumentId = distinct Int

// A passage is one occurrence of a term. It keeps its id as the text around it changes.
pub type PassageId = distinct Int

pub type DecisionId = distinct Int
