// What the editor's answers on one term say about each context that it appears in.

import sorted { SortedMap }
import ./context { Context }
import ./ids { DecisionId }

// The passages of a term that have something in common. A passage is in up to four groups.
pub type Group = between(Context) | following(Char) | preceding(Char) | whole_term

// How close an answer is to a passage, closest first.
pub type Closeness = both_neighbors | one_neighbor | everywhere | same_term

// A wording is a position in the term's choices.
pub type Opinion = agreed(Size) | disputed

// What the closest answers to a passage say. Those that are further off don't count.
pub data Verdict { closeness: Closeness, opinion: Opinion }

// How many of a group's answers gave each wording. A wording that none gave is left out, and a
// group with no answers has no tally.
type Tally = Map<Size, Size>

fn opinion_of(tally: Tally) -> Opinion {
  if tally.size == 1 { :agreed(tally.key_at(0)) } else { :disputed }
}

pub type Evidence {
  has_one_meaning: Bool,
  tallies: Map<Group, Tally> = Map(),
  // The wording of each answer for everywhere that stands. An edit or an undo can add an earlier
  // one again, so it's the decision that says which is the latest.
  everywhere: SortedMap<DecisionId, Size> = SortedMap(),
}

pub fn Evidence.new(has_one_meaning: Bool) -> Evidence { Evidence { has_one_meaning } }

// From now on, sharing just the term isn't enough.
pub fn Evidence.allow_other_meanings(edit self) {
  @has_one_meaning = false
  @tallies.swap_remove(:whole_term)
}

// Returns a context's groups at one closeness. Sharing just the term is only enough if the term has
// one meaning.
pub fn Evidence.groups(self, context: Context, closeness: Closeness) -> List<Group> {
  var groups = List<Group>()
  match closeness {
    :both_neighbors => groups.push(:between(context))
    :one_neighbor => {
      if context.before is some(before) { groups.push(:following(before)) }
      if context.after is some(after) { groups.push(:preceding(after)) }
    }
    :everywhere => {}  // This is no group, since an answer for similar passages can't join it.
    :same_term => if @has_one_meaning { groups.push(:whole_term) }
  }

  groups
}

pub fn Evidence.add_answer(edit self, context: Context, wording: Size) {
  for closeness in Closeness.all {
    for group in @groups(context, closeness) {
      @tallies.get_or_insert(group, Map()).get_or_insert(wording, 0) += 1
    }
  }
}

// Takes back an answer that was added.
pub fn Evidence.remove_answer(edit self, context: Context, wording: Size) {
  for closeness in Closeness.all {
    for group in @groups(context, closeness) {
      edit tally = @tallies[group]
      tally[wording] -= 1
      if tally[wording] == 0 { tally.swap_remove(wording) }
      if tally.is_empty() { @tallies.swap_remove(group) }
    }
  }
}

// Counts an answer for the passages that have neither of its neighbors, too.
pub fn Evidence.add_everywhere(edit self, decision: DecisionId, wording: Size) {
  _ = @everywhere.put(decision, wording)
}

pub fn Evidence.remove_everywhere(edit self, decision: DecisionId) {
  _ = @everywhere.remove(decision)
}

// Returns the wordings of all the answers for everywhere that stand, and not just the latest's.
pub fn Evidence.wordings_for_everywhere(self) -> Set<Size> { Set.of(@everywhere.values()) }

pub fn Evidence.answers_in(self, group: Group) -> Size {
  tally = @tallies.get(group) else return 0
  tally.values().sum()
}

// Returns none if no answer bears on this context.
pub fn Evidence.verdict(self, context: Context) -> Verdict? {
  for closeness in Closeness.all {
    if closeness is :everywhere {
      latest = @everywhere.last() else continue
      return Verdict { closeness, opinion: :agreed(latest.value) }
    }

    var found: Opinion? = none
    for group in @groups(context, closeness) {
      if @tallies.get(group) is some(tally) { found = combined(found, opinion_of(tally)) }
    }

    if found is some(opinion) { return Verdict { closeness, opinion } }
  }

  none
}

// Returns the wording that a context's closest answers agree on.
pub fn Evidence.suggestion(self, context: Context) -> Size? {
  if @verdict(context)?.opinion is some(:agreed(wording)) { wording } else { none }
}

// Returns the groups that hold a context's closest answers.
pub fn Evidence.deciding_groups(self, context: Context) -> List<Group> {
  verdict = @verdict(context) else return []
  var groups = @groups(context, verdict.closeness)
  groups.retain(group => @tallies.has(group))
  groups
}

// Whether an answer for similar passages, in one context, is among the closest answers to another.
pub fn Evidence.is_closest(self, answered: Context, other: Context) -> Bool {
  verdict = @verdict(other) else return false
  answered_groups = @groups(answered, verdict.closeness)
  @groups(other, verdict.closeness).any(group => answered_groups.has(group))
}

fn combined(earlier: Opinion?, opinion: Opinion) -> Opinion {
  if earlier is none or earlier == opinion { opinion } else { :disputed }
}

// Returns how far off one more answer for similar passages could be, and still settle this context
// with its wording. Returns none if an answer with the same neighbors has said otherwise.
pub fn Evidence.furthest_to_settle(self, context: Context, wording: Size) -> Closeness? {
  verdict = @verdict(context)
  var furthest: Closeness? = none
  for closeness in Closeness.all {
    is_last = verdict?.closeness == closeness
    if is_last and verdict?.opinion != :agreed(wording) { break }
    if not @groups(context, closeness).is_empty() { furthest = closeness }
    if is_last { break }
  }

  furthest
}
