// The library's copy of a document's text, and where the passages are in it.

import ./glossary { is_phrase }
import ./span_set { SpanSet }
import ./ids { DocumentId, PassageId }
import ./lines { is_line }
import ./seams { Seams }
import ./span { Span }

pub data Slot { passage: PassageId, span: Span }

// A change to a document: `old_text`, which begins `start` UTF-8 bytes in, becomes `new_text`.
pub data Replacement { document: DocumentId, start: Size, old_text: Text, new_text: Text }

pub type Document {
  pub readonly id: DocumentId,
  pub readonly text: Text,
  pub readonly slots: List<Slot>,
  // The editor's own work, whether or not it's under review. A term that's added later may be found
  // there, and then mustn't be guessed at.
  pub readonly handwork: SpanSet,
  // The whole lines that an edit has searched, since the last decision, undo or addition. Any of
  // those can change what a search would find, anywhere on a line.
  searched: SpanSet,
}
  claim are_in_order(@slots, 0, @text.size)
  claim every slot in @slots { slot.span.is_on_one_line(@text.bytes) }

// Whether the slots lie one after another between two positions, each with a passage of its own.
pub spec fn are_in_order(slots: [Slot], start: Int, end: Int) -> Bool {
  every later in 0..slots.size {
    start <= slots[later].span.start < slots[later].span.end <= end and every earlier in 0..later {
      slots[earlier].span.end <= slots[later].span.start
        and slots[earlier].passage != slots[later].passage
    }
  }
}

pub fn Document.new(id: DocumentId, take text: Text, take slots: List<Slot>) -> Document {
  proved require are_in_order(slots, 0, text.size)
  proved require every slot in slots { slot.span.is_on_one_line(text.bytes) }

  Document { id, handwork: SpanSet.new(text.size), searched: SpanSet.new(text.size), text, slots }
}

// Where the old text is before the change.
pub fn Replacement.old_span(self) -> Span { Span { start: @start, end: @start + @old_text.size } }

// Where the new text is after it.
pub fn Replacement.new_span(self) -> Span { Span { start: @start, end: @start + @new_text.size } }

pub fn Replacement.growth(self) -> Int { @new_text.size - @old_text.size }

pub spec fn Replacement.end(self) -> Int { @start + @old_text.size }

// Whether a replacement's old text is at its place, and it starts and ends between code points.
pub spec fn Replacement.fits(self, text: Str) -> Bool {
  text.is_boundary(@start)
    and text.is_boundary(@end())
    and text.bytes[@start..@end()] == @old_text.bytes
}

pub fn Document.has_old_text_of(self, change: Replacement) -> Bool {
  claim result == change.fits(@text)

  if not @text.is_boundary(change.start) or not @text[change.start..].starts_with(change.old_text) {
    return false
  }

  proof utf8_match(@text.bytes, change.old_text.bytes, change.start)
  true
}

pub spec fn Replacement.changes(self, slot: Slot, text: Str) -> Bool {
  slot.span.start == @start
    and slot.span.end == @end()
    and not slot.span.holds(text.bytes, @new_text.bytes)
}

// What a host gets by making the replacements one at a time, starting with the last in the list.
spec fn applied_from_last(text: [u8], replacements: [Replacement]) -> [u8] {
  last = replacements.last() else return text
  if last.end() > text.size { return [] }
  changed = text[..last.start] + last.new_text.bytes + text[last.end()..]
  applied_from_last(changed, replacements[..replacements.size - 1])
}

spec fn ascend_up_to(replacements: [Replacement], limit: Int) -> Bool {
  every later in 0..replacements.size {
    replacements[later].end() <= limit
      and every earlier in 0..later { replacements[earlier].end() <= replacements[later].start }
  }
}

// Whether a host that applies these replacements to this text, in order, ends up with `after`'s.
// Each has to fit the text as it was, and no two may overlap.
pub spec fn Document.becomes(self, after: Document, replacements: [Replacement]) -> Bool {
  every later in 0..replacements.size {
    replacements[later].fits(@text)
      and every earlier in 0..later { replacements[later].end() <= replacements[earlier].start }
  } and after.text.bytes == applied_from_last(@text.bytes, replacements.reversed())
}

// Text that comes after every replacement passes through them unchanged.
proof fn tail_is_kept(head: [u8], tail: [u8], replacements: [Replacement]) {
  require ascend_up_to(replacements, head.size)
  claim applied_from_last(head + tail, replacements) == applied_from_last(head, replacements) + tail

  if replacements.last() is some(last) {
    earlier = replacements[..replacements.size - 1]
    between = last.new_text.bytes + head[last.end()..]
    tail_is_kept(head[..last.start], between, earlier)
    tail_is_kept(head[..last.start], between + tail, earlier)
  }
}

// Whether a slot has the same passage as it had, with its new wording if there is one.
pub spec fn is_reworded(
  before: Document,
  was: Slot,
  wordings: Map<PassageId, Text>,
  text: [u8],
  now: Slot,
) -> Bool {
  if now.passage != was.passage or was.span.end > before.text.size { return false }
  wording = if wordings.get(was.passage) is some(new) {
    new.bytes
  } else {
    before.text.bytes[was.span.start..was.span.end]
  }

  now.span.holds(text, wording)
}

// Whether a replacement gives one whole passage its new wording.
pub spec fn Document.has_reason_for(
  self,
  replacement: Replacement,
  wordings: Map<PassageId, Text>,
) -> Bool {
  replacement.document == @id and any slot in @slots {
    replacement.changes(slot, @text) and wordings.get(slot.passage) == replacement.new_text
  }
}

// The text between the slot at this position and the one before it. The last gap ends the text.
pub spec fn gap_before(text: [u8], slots: [Slot], at: Int) -> [u8] {
  start = slots.get(at - 1)?.span.end else 0
  end = slots.get(at)?.span.start else text.size
  if start <= end <= text.size { text[start..end] } else { [] }
}

// Whether `other` has the same passages, and the same text between them.
pub spec fn Document.has_gaps_of(self, other: Document) -> Bool {
  @slots.size == other.slots.size
    and every at, slot in @slots { slot.passage == other.slots[at].passage }
    and every at in 0..=@slots.size {
      gap_before(@text.bytes, @slots, at) == gap_before(other.text.bytes, other.slots, at)
    }
}

// Whether `after` is this document with those wordings, and these are the replacements for that.
pub spec fn Document.is_reworded_as(
  self,
  after: Document,
  wordings: Map<PassageId, Text>,
  replacements: [Replacement],
) -> Bool {
  opaque

  after.id == @id
    and after.has_gaps_of(self)
    and every at, slot in @slots {
      is_reworded(self, slot, wordings, after.text.bytes, after.slots[at])
    }
    and @becomes(after, replacements)
    and every each in replacements { @has_reason_for(each, wordings) }
}

// Gives some passages new wordings. The replacements come last first, so that applying one doesn't
// move those that are still to come.
pub fn Document.reword(edit self, wordings: Map<PassageId, Text>) -> List<Replacement> {
  proved require every _, wording in wordings { is_phrase(wording.bytes) }
  claim (old self).is_reworded_as(self, wordings, result)

  var replacements = List<Replacement>(), slots = List<Slot>(), text = "", copied = 0
  for at, slot in @slots {
    invariant slots.size == at and are_in_order(slots, 0, text.size)
    invariant every done in 0..at {
      is_reworded(self, @slots[done], wordings, text.bytes, slots[done])
    }

    invariant copied == (@slots.get(at - 1)?.span.end else 0)
      and text.size == (slots.get(at - 1)?.span.end else 0)
    invariant every done in 0..at {
      gap_before(text.bytes, slots, done) == gap_before(@text.bytes, @slots, done)
    }

    invariant every done in slots { done.span.is_on_one_line(text.bytes) }
    invariant every each in replacements { @has_reason_for(each, wordings) and each.fits(@text) }
    invariant text.bytes == applied_from_last(@text.bytes[..copied], replacements)

    Span { start, end } = slot.span
    between = @text[copied..start]
    old_text = @text[start..end]
    new_text = if wordings.get(slot.passage) is some(wording) { wording[..] } else { old_text }
    proof tail_is_kept(@text.bytes[..copied], between.bytes + new_text.bytes, replacements)
    if new_text != old_text {
      replacements.push(Replacement { document: @id, start, old_text, new_text })
    }

    text.add(between)
    slots.push(Slot { ..slot, span: Span { start: text.size, end: text.size + new_text.size } })
    text.add(new_text)
    copied = end
  }

  proof tail_is_kept(@text.bytes[..copied], @text.bytes[copied..], replacements)
  prove @text.bytes[..copied] + @text.bytes[copied..] == @text.bytes
  text.add(@text[copied..])
  (@text, @slots) = (text, slots)
  @searched = SpanSet.new(@text.size)
  spec ascending = replacements
  replacements.reverse()
  prove replacements.reversed() == ascending
  for each in replacements { @handwork.follow(each.old_span(), each.growth()) }
  replacements
}

// Whether a slot is clear of a span, and `now` is where it goes when that gets a new size.
pub spec fn is_spared(was: Slot, now: Slot, span: Span, size: Int) -> Bool {
  growth = if was.span.end <= span.start { 0 } else { size - (span.end - span.start) }
  now.passage == was.passage
    and (was.span.end <= span.start or span.end <= was.span.start)
    and now.span.start == was.span.start + growth
    and now.span.end == was.span.end + growth
}

// Returns the text that has to be searched again if a span is edited. That's its whole lines, but
// on one that has been searched already, nothing can change beyond the nearest seam.
pub fn Document.reach_of_edit(self, span: Span, seams: Seams) -> Span {
  require @text.is_boundary(span.start) and span.end <= @text.size
  claim seams.fence_in(@text.bytes, result, span)

  Span {
    start: if @searched.reaches(span.start) {
      seams.before(@text, span.start)
    } else {
      @line_start(span.start)
    },
    end: if @searched.reaches(span.end) {
      seams.after(@text, span.end)
    } else {
      @line_end(span.end)
    },
  }
}

pub fn Document.mark_searched(edit self, span: Span) {
  claim @id == old @id and @text == old @text and @slots == old @slots

  @searched.add(span)
}

pub fn Document.forget_searches(edit self) {
  claim @id == old @id and @text == old @text and @slots == old @slots

  @searched = SpanSet.new(@text.size)
}

// Makes the editor's own change. The slots that it overlaps are taken out, and returned. What's
// left of them counts as handwork, like the new text, which hasn't been searched yet.
pub fn Document.splice(edit self, span: Span, new_text: Str) -> List<Slot> {
  claim @id == old @id and span.end <= old @text.size
  claim @text.bytes
    == (old @text).bytes[..span.start] + new_text.bytes + (old @text).bytes[span.end..]
  claim every slot in result { (old @slots).has(slot) and slot.span.overlaps(span) }
  claim every slot in old @slots {
    if slot.span.overlaps(span) { result.has(slot) }
  }

  claim every slot in @slots {
    any was in old @slots { is_spared(was, slot, span, new_text.size) }
  }

  (first, after) = @range_overlapping(span)
  overlapped = copy @slots[first..after]
  @slots.remove_range(first, after)

  growth = new_text.size - (span.end - span.start)
  if growth != 0 {
    for edit slot in @slots[first..] { slot.span = slot.span.moved(growth) }
  }

  @text.replace_range(span.start, span.end, new_text)

  var rewritten = span
  for slot in overlapped { rewritten = rewritten.spanning(slot.span) }
  @handwork.add(rewritten, growth)
  @searched.remove(span, growth)
  overlapped
}

pub fn Document.add_handwork(edit self, span: Span) {
  claim @id == old @id and @text == old @text and @slots == old @slots

  @handwork.add(span)
}

pub fn Document.insert_slot(edit self, slot: Slot) {
  proved require slot.span.start < slot.span.end and slot.span.is_on_one_line(@text.bytes)
  proved require every other in @slots {
    other.passage != slot.passage and not other.span.overlaps(slot.span)
  }

  claim @id == old @id and @text == old @text
  claim every each in @slots { each == slot or (old @slots).has(each) }

  @slots.insert(@slots.partition_point(other => other.span.start < slot.span.start), slot)
}

// Inserts many slots in one pass.
pub fn Document.insert_slots(edit self, new: [Slot]) {
  proved require every at, slot in new {
    slot.span.start < slot.span.end
      and slot.span.is_on_one_line(@text.bytes)
      and every other in @slots { other.passage != slot.passage }
      and every earlier in 0..at { new[earlier].passage != slot.passage }
  }

  claim @id == old @id and @text == old @text
  claim every slot in @slots { new.has(slot) or (old @slots).has(slot) }

  var slots = List<Slot>(), old_count = 0, new_count = 0, end = 0
  while old_count < @slots.size or new_count < new.size {
    invariant 0 <= old_count <= @slots.size and 0 <= new_count <= new.size
    invariant are_in_order(slots, 0, end) and 0 <= end <= @text.size
    invariant every slot in slots { @slots[..old_count].has(slot) or new[..new_count].has(slot) }

    is_new = new.get(new_count) is some(next)
      and next.span.start < (@slots.get(old_count)?.span.start else @text.size)
    slot = if is_new { new[new_count] } else { @slots[old_count] }
    if slot.span.start < end { panic("new slots come in order, and overlap no others") }
    slots.push(slot)
    end = slot.span.end
    if is_new { new_count += 1 } else { old_count += 1 }
  }

  @slots = slots
}

// Takes out the slots of these passages, and returns them.
pub fn Document.remove_slots(edit self, passages: Set<PassageId>) -> List<Slot> {
  claim @id == old @id and @text == old @text
  claim every slot in @slots { (old @slots).has(slot) and not passages.has(slot.passage) }
  claim every slot in result { (old @slots).has(slot) and passages.has(slot.passage) }

  removed = @slots.filter(slot => passages.has(slot.passage))
  @slots.retain(slot => not passages.has(slot.passage))
  removed
}

// Some of a document's text, such as a line, and the positions of the slots that are in it.
pub data Stretch { span: Span, first_slot: Size, end_slot: Size }

// Whether the slots that `stretch` names are inside its span, and the rest are outside it.
pub spec fn Document.has_stretch(self, stretch: Stretch) -> Bool {
  stretch.first_slot <= stretch.end_slot <= @slots.size
    and stretch.span.end <= @text.size
    and every at, slot in @slots {
      if at < stretch.first_slot {
        slot.span.end <= stretch.span.start
      } else if at < stretch.end_slot {
        stretch.span.contains(slot.span)
      } else {
        stretch.span.end <= slot.span.start
      }
    }
}

pub spec fn Document.has_line(self, line: Stretch) -> Bool {
  @has_stretch(line) and is_line(@text.bytes, line.span)
}

// Whether the slot at this position is in one of the stretches.
pub spec fn any_has_slot(stretches: [Stretch], at: Int) -> Bool {
  any stretch in stretches { stretch.first_slot <= at < stretch.end_slot }
}

// Returns each line that has a wanted slot, in order.
pub fn Document.lines_with(self, is_wanted: pure fn(Slot) -> Bool) -> List<Stretch> {
  claim every line in result { @has_line(line) }
  claim every at, slot in @slots {
    if is_wanted(slot) { any_has_slot(result, at) }
  }

  var lines = List<Stretch>(), at = 0
  while @slots.get(at) is some(slot) {
    invariant every line in lines { @has_line(line) }
    invariant every done, each in @slots {
      if done < at and is_wanted(each) { any_has_slot(lines, done) }
    }

    if is_wanted(slot) {
      line = @lines_around(slot.span)
      lines.push(line)
      at = line.end_slot
    } else {
      at += 1
    }
  }

  lines
}

pub fn Document.lines_around(self, span: Span) -> Stretch {
  claim @has_stretch(result) and result.span.contains(span)

  @stretch(Span { start: @line_start(span.start), end: @line_end(span.end) })
}

fn Document.line_start(self, at: Size) -> Size {
  if @text.bytes[..at].find_last('\n') is some(line_feed) { line_feed + 1 } else { 0 }
}

fn Document.line_end(self, at: Size) -> Size { at + @text.bytes[at..].find_or_end('\n') }

// The span has to start and end at seams.
pub fn Document.stretch(self, span: Span) -> Stretch {
  require span.end <= @text.size
  claim @has_stretch(result) and result.span == span

  first_slot = @slots.partition_point(slot => slot.span.start < span.start)
  end_slot = @slots.partition_point(slot => slot.span.start < span.end)
  if (@slots.get(first_slot - 1)?.span.end else 0) > span.start
      or (@slots.get(end_slot - 1)?.span.end else 0) > span.end {
    panic("no passage reaches across a seam")
  }

  Stretch { span, first_slot, end_slot }
}

pub fn Document.slots_in(self, stretch: Stretch) -> [Slot] {
  @slots[stretch.first_slot..stretch.end_slot]
}

pub fn Document.slots_overlapping(self, span: Span) -> [Slot] {
  (first, after) = @range_overlapping(span)
  @slots[first..after]
}

// Returns the position of the first slot that overlaps a span, and the one after the last.
fn Document.range_overlapping(self, span: Span) -> (Size, Size) {
  first = @slots.partition_point(slot => slot.span.end <= span.start)
  (first, @slots.partition_point(slot => slot.span.start < span.end))
}

pub fn Document.set_slots_in(edit self, stretch: Stretch, take slots: List<Slot>) {
  proved require @has_stretch(stretch) and are_in_order(slots, stretch.span.start, stretch.span.end)
  proved require every slot in slots {
    slot.span.is_on_one_line(@text.bytes) and every other in @slots {
      other.passage != slot.passage or stretch.span.contains(other.span)
    }
  }

  claim @id == old @id and @text == old @text
  claim every slot in @slots {
    (old slots).has(slot) or ((old @slots).has(slot) and not stretch.span.contains(slot.span))
  }

  @slots.replace_range(stretch.first_slot, stretch.end_slot, slots)
}

pub fn Document.text_at(self, span: Span) -> Str { @text[span.start..span.end] }
