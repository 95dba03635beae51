// Adds to the glossary in the middle of a review.

part of wording

// Adds entries and protected names, which hold for the open documents too. An entry for a known
// term adds its new wordings after the old ones. The call guesses nothing, and can't be undone.
export fn Review.add_to_glossary(
  edit self,
  entries: [Entry],
  protected_names: [Text],
) -> List<Replacement> fails GlossaryError uses nothing {
  given = Glossary.new(entries, protected_names)
  whole = @glossary.extended(given)
  @adopt(whole, given)
  []
}

// Makes `whole` the glossary. It's the old one with `given` added.
fn Review.adopt(edit self, take whole: Glossary, given: Glossary) {
  for at, edit term in @terms { term.update(whole.entries[at], whole) }
  for entry in whole.entries[@terms.size..] {
    @terms.push(TermReview.new(entry, whole))
    @rankings.push(Ranking.new())
  }

  @glossary = whole
  for at in 0..@documents.size { @read_lines_with_names(DocumentId(at), given) }
}

// Marks the passages that these names protect.
fn Review.read_lines_with_names(edit self, id: DocumentId, given: Glossary) {
  var at = 0
  while @documents[Int(id)].slots.get(at) is some(slot) {
    document = @documents[Int(id)]
    line = document.lines_around(slot.span)
    if given.has_name_in(document.text_at(line.span)) { _ = @read_line(id, at) }
    at = line.end_slot
  }
}
