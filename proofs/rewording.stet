// Lemmas for `Review.reword`.

part of wording

// One document's changes add to its own replacements, and to no other's.
proof fn add_document_changes(earlier: [Replacement], changes: [Replacement], id: Int, count: Int) {
  require every each in changes { Int(each.document) == id }
  claim every at in 0..count {
    of_document(earlier + changes, at)
      == if at == id { of_document(earlier, at) + changes } else { of_document(earlier, at) }
  }
}

// What holds of the whole review, once each document has been given its passages' wordings.
proof fn rewording_follows_records(
  before: Review,
  after: Review,
  passages: [PassageId],
  wordings: Map<DocumentId, Map<PassageId, Text>>,
  replacements: [Replacement],
) {
  require after.has_records_of(before) and after.documents.size == before.documents.size
  require before.lists_wordings(wordings, passages)
  require every each in replacements { 0 <= Int(each.document) < after.documents.size }
  require every at, document in before.documents {
    if wordings.get(document.id) is some(own) {
      document.is_reworded_as(after.documents[at], own, of_document(replacements, at))
    } else {
      identical(after.documents[at], document) and of_document(replacements, at).is_empty()
    }
  }

  claim after.results_from(before, replacements)
  claim every each in replacements { after.has_reason_for(before, each) }
  claim if before.is_in_step_except(passages) { after.is_in_step() }

  prove every each in replacements { of_document(replacements, Int(each.document)).has(each) }
}
