// Lemmas for `Review.reword` and its callers.

part of wording

// One document's changes add to its own replacements, and to no other's.
proof fn add_document_changes(earlier: [Replacement], changes: [Replacement], id: Int, count: Int) {
  require every each in changes { Int(each.document) == id }
  claim every at in 0..count {
    of_document(earlier + changes, at)
      == if at == id { of_document(earlier, at) + changes } else { of_document(earlier, at) }
  }
}

// What holds of the whole review, once each document has been given its passages' wordings.
proof fn rewording_follows_records(
  before: Review,
  after: Review,
  passages: [PassageId],
  wordings: Map<DocumentId, Map<PassageId, Text>>,
  replacements: [Replacement],
) {
  require after.has_records_of(before) and after.documents.size == before.documents.size
  require before.lists_wordings(wordings, passages)
  require every each in replacements { 0 <= Int(each.document) < after.documents.size }
  require every at, document in before.documents {
    if wordings.get(document.id) is some(own) {
      document.is_reworded_as(after.documents[at], own, of_document(replacements, at))
    } else {
      identical(after.documents[at], document) and of_document(replacements, at).is_empty()
    }
  }

  claim after.results_from(before, replacements)
  claim every each in replacements { after.has_reason_for(before, each) }
  claim after.spares_what_it_shows(before, replacements)
  claim if before.is_in_step_except(passages) { after.is_in_step() }

  prove every each in replacements { of_document(replacements, Int(each.document)).has(each) }
}

// Taking a decision out of the passages that it lists takes it out of every passage.
proof fn withdrawal_is_complete(
  before: Review,
  after: Review,
  decision: DecisionId,
  passages: [PassageId],
) {
  require identical(after.documents, before.documents) and after.differs_only_by(before, decision)
  require before.decisions.get(Int(decision)) is some(:standing(listed)) and listed == passages
  require after.decisions == before.decisions.with_item_at(Int(decision), :undone)
  require every id: PassageId {
    if passages.has(id) {
      if after.record(id) is some(now) { now.history.choices == now.history.without(decision) }
    } else {
      identical(after.record(id), before.record(id))
    }
  }

  claim every id: PassageId {
    if before.record(id) is some(was) and after.record(id) is some(now) {
      (was.history.choices.last()?.decision == decision or now.wording() == was.wording())
        and if before.lists_choices_of(id) {
          now.history.choices == was.history.without(decision) and after.lists_choices_of(id)
        }
    }
  }
}

// What `answer` and `extend_answers` share. `decided` has the new choices, and `after` their text.
proof fn deciding_keeps_the_rules(
  before: Review,
  decided: Review,
  after: Review,
  chosen: [PassageId],
  replacements: [Replacement],
) {
  require identical(decided, Review { ..before, terms: decided.terms })
    and decided.has_marks_of(before)
  require decided.differs_only_by(before, DecisionId(before.decisions.size))
  require every id: PassageId {
    (chosen.has(id) and not before.is_marked_protected(id))
      or identical(decided.record(id), before.record(id))
  }

  require every id: PassageId { identical(after.record(id), decided.record(id)) }
  require after.decisions.size == before.decisions.size + 1
    and before.decisions.is_prefix_of(after.decisions)
  require after.decisions.last() is some(:standing(listed)) and listed == chosen
  require after.has_gaps_of(before)
  require every each in replacements { after.has_reason_for(decided, each) }
  claim if before.is_sound() {
    decided.is_in_step_except(chosen)
      and decided.has_right_marks()
      and after.lists_choices()
      and before.spares_names_and_characters(replacements)
  }

  prove every id: PassageId {
    if before.record(id) is not none and before.lists_choices_of(id) { after.lists_choices_of(id) }
  }

  unmarked_passages_are_safe(before, after, replacements)
}
