// A stand-in for the host, which keeps its own copy of each document.

import /src/document { Replacement }
import /src/glossary { Entry }
import /src/history { Scope }
import /src/ids { DecisionId, DocumentId, PassageId }
import /src/ranking { Reason }
import /src/term_review { Status }
import /wording { Passage, Review }

pub const entries: List<Entry> = [
  Entry { term: "质量", wordings: ["品質", "質量"] },
  Entry { term: "文件", wordings: ["檔案", "文件"] },
  Entry { term: "文件夹", wordings: ["資料夾"] },
  Entry { term: "软件", wordings: ["軟體"] },
  Entry { term: "内存", wordings: ["記憶體"] },
  // These wordings have each kind of character at their edges, and none of them is a neighbor.
  Entry { term: "处理器", wordings: [" CPU ", " ", "7，", "，7"] },
  // Typing at an edge can turn one of these into another, or into the term, and the term into one.
  Entry { term: "默认", wordings: ["預設", "預設值", "值預設", "原預設值", "默", "默认值"] },
  // These have a protected name as all of a wording, as part of one, and as the only one. Typing at
  // either edge can finish the name.
  Entry { term: "苹果", wordings: ["Apple", "蘋果", "新 Apple 牌", "新 App", "le"] },
  Entry { term: "苹果机", wordings: ["Apple機"] },
]

pub const names: List<Text> = ["金山软件", "微软", "趨勢軟體", "體质", "Apple"]

pub data Desk { review: Review, texts: List<Text> }

// Opens these documents with the glossary above.
pub fn Desk.new(texts: [Text]) -> Desk {
  var desk = Desk { review: Review.new(entries, names), texts: [] }
  for text in texts { desk.add(text) }
  desk
}

// Opens one document with a glossary of the test's own.
pub fn desk_with(own_entries: List<Entry>, text: Str, own_names: List<Text> = []) -> Desk {
  var desk = Desk { review: Review.new(own_entries, own_names), texts: [] }
  desk.add(text)
  desk
}

pub fn entry(term: Str, wording: Str) -> Entry { Entry { term, wordings: [wording] } }

pub fn Desk.apply(edit self, replacements: [Replacement]) {
  for replacement in replacements {
    edit text = @texts[Int(replacement.document)]
    end = replacement.start + replacement.old_text.size
    expect text[replacement.start..end] == replacement.old_text
    text.replace_range(replacement.start, end, replacement.new_text)
  }

  for at, text in @texts { expect @review.text(DocumentId(at)) == text }
}

pub fn Desk.answer(
  edit self,
  passage: Int,
  wording: Str,
  scope: Scope = :similar_passages,
) -> ignorable DecisionId {
  outcome = @review.answer(PassageId(passage), wording, scope)
  @apply(outcome.replacements)
  outcome.decision
}

pub fn Desk.add(edit self, text: Str) {
  expect @review.add_document(text) == DocumentId(@texts.size)
  @texts.push(text)
}

pub fn Desk.extend_answers(edit self) -> ignorable DecisionId {
  outcome = @review.extend_answers()
  @apply(outcome.replacements)
  outcome.decision
}

pub fn Desk.add_to_glossary(
  edit self,
  new_entries: List<Entry>,
  new_names: List<Text> = [],
) -> ignorable List<Replacement> {
  replacements = @review.add_to_glossary(new_entries, new_names)
  @apply(replacements)
  replacements
}

// Edits the first document by hand. `before` is the text that comes just before the change.
pub fn Desk.type_after(edit self, before: Str, old_text: Str, new_text: Str) {
  at = @texts[0].find_bytes("{before}{old_text}") else panic("the text is there")
  @edit_by_hand(Replacement {
    document: DocumentId(0),
    start: at + before.size,
    old_text,
    new_text,
  })
}

pub fn Desk.edit_by_hand(edit self, change: Replacement) {
  @review.report_edit(change)
  @apply([change])
}

pub fn Desk.undo(edit self, decision: DecisionId) { @apply(@review.undo(decision)) }

pub fn Desk.passages(self) -> List<Passage> {
  var passages = List<Passage>()
  for at in 0..@texts.size { passages.append(@review.passages(DocumentId(at))) }
  passages
}

pub fn Desk.statuses(self) -> List<Status> { @passages().map(passage => passage.status) }

pub fn Desk.terms(self) -> List<Text> { @passages().map(passage => passage.term) }

// Returns each question's passage, its reason, and how many it could settle.
pub fn Desk.agenda(edit self) -> List<(Int, Reason, Int)> {
  @review.questions(1000).map(asked => (Int(asked.passage.id), asked.reason, Int(asked.settles)))
}

// Returns each question's passage and suggestion.
pub fn Desk.suggestions(edit self) -> List<(Int, Text)> {
  @review.questions(1000).map(asked => (Int(asked.passage.id), asked.suggestion else ""))
}
