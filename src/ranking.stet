// Works out which passages of a term to ask about, and how much each answer could settle.

import ./context { Context }
import ./evidence { Closeness, Evidence, Group }
import ./ids { PassageId }
import ./term_review { TermReview }

pub type Reason =
  | open
  | reopened
  // The passage has an inferred wording, and stands for others that rest on the same few answers.
  | spot_check

pub data Candidate { passage: PassageId, reason: Reason, settles: Size }

// A term's candidates, best first, as they were at one revision.
pub type Ranking { revision: Int? = none, pub readonly candidates: List<Candidate> = [] }

pub fn Ranking.new() -> Ranking { Ranking {} }

// An answer changes one term, so only that term has to be ranked again.
pub fn Ranking.update(edit self, term: TermReview) {
  if @revision == term.revision { return }
  @candidates = (unsettled(term) + spot_checks(term)).sorted_by(candidate => candidate.rank())
  @revision = term.revision
}

// The passages with one context that are waiting for an answer. `guessable` counts those that
// another's answer could settle. Each of the rest needs an answer of its own.
data Waiting { guessable: Size, asked: PassageId, reason: Reason, is_asked_guessable: Bool }

// Returns one candidate for each context that has a passage waiting.
fn unsettled(term: TermReview) -> List<Candidate> {
  waiting = waiting_by_context(term)
  var found =
    waiting.map((_, here) => Candidate { passage: here.asked, reason: here.reason, settles: 1 })

  // What's settled can depend on the answer, so each question counts its best one.
  for wording in 0..term.choices.size {
    if not term.is_guessable[wording] { continue }  // It settles just its own passage.
    for at, count in count_settled(waiting, term.evidence, wording) {
      found[at].settles = max(found[at].settles, count)
    }
  }

  found
}

// Those that settle the most come first, and then those that were found first.
pub fn Candidate.rank(self) -> (Int, Int) { (-@settles, Int(@passage)) }

fn waiting_by_context(term: TermReview) -> Map<Context, Waiting> {
  var waiting = Map<Context, Waiting>()
  for id, passage in term.passages {
    reason: Reason = match term.status(passage) {
      :open => :open
      :reopened => :reopened
      :inferred | :by_hand | :protected => continue
    }

    // The first is asked about, unless one needs its own answer, which settles the rest as well.
    is_guessable = passage.may_be_guessed()
    this = Waiting { guessable: 0, asked: id, reason, is_asked_guessable: is_guessable }
    edit here = waiting.get_or_insert(passage.context, this)
    is_preferred = if is_guessable == here.is_asked_guessable {
      id < here.asked
    } else {
      not is_guessable
    }

    if is_preferred { here = Waiting { ..this, guessable: here.guessable } }
    if is_guessable { here.guessable += 1 }
  }

  waiting
}

// Returns, for each context, how many passages would be settled by giving this wording there.
// Comparing every pair of contexts would be quadratic. So each is added to the widest groups from
// which it could be settled, and an answer then settles the total of the groups that it's in.
fn count_settled(waiting: Map<Context, Waiting>, evidence: Evidence, wording: Size) -> List<Int> {
  var totals = Map<Group, Int>()
  for context, here in waiting {
    // If the others here can't be settled, an answer still settles its own passage.
    closeness = evidence.furthest_to_settle(context, wording) else {
      totals[:between(context)] = 1
      continue
    }

    groups = evidence.groups(context, closeness)
    for group in groups { totals.get_or_insert(group, 0) += here.guessable }

    // An answer with both of these neighbors is in both groups, and mustn't count them twice.
    if groups.size == 2 { totals[:between(context)] = -here.guessable }
    if not here.is_asked_guessable { totals.get_or_insert(:between(context), 0) += 1 }
  }

  waiting.map((context, _) => Closeness.all.sum(closeness => {
    evidence.groups(context, closeness).sum(group => totals.get(group) else 0)
  }))
}

// The inferred passages that rest on one group's answers, and the passages with those answers.
data Members { guesses: List<PassageId> = [], answers: List<PassageId> = [] }

fn spot_checks(term: TermReview) -> List<Candidate> {
  // Two groups can choose the same passage.
  var counts = Map<PassageId, Size>()
  for _, members in groups_to_check(term) {
    checked = members.passage_to_check()
    counts[checked] = max(counts.get(checked) else 0, members.guesses.size)
  }

  counts.map((passage, settles) => Candidate { passage, reason: :spot_check, settles })
}

fn groups_to_check(term: TermReview) -> Map<Group, Members> {
  trusted = term.evidence.wordings_for_everywhere()
  var groups = Map<Group, Members>(), answers = List<(PassageId, Context)>()
  for id, passage in term.passages {
    if passage.answer() is not none { answers.push((id, passage.context)) }
    if term.status(passage) is not :inferred { continue }
    if passage.history.current() is some(guess) and trusted.has(guess.wording) { continue }
    for group in term.evidence.deciding_groups(passage.context) {
      groups.get_or_insert(group, Members {}).guesses.push(id)
    }
  }

  groups.retain((group, members) => {
    needs_spot_check(members.guesses.size, term.evidence.answers_in(group))
  })

  if groups.is_empty() { return groups }
  for (id, context) in answers {
    for closeness in Closeness.all {
      for group in term.evidence.groups(context, closeness) {
        if edit groups.get(group) is some(members) { members.answers.push(id) }
      }
    }
  }

  groups
}

// Lists the members in the order that they were found, and picks the one that's the most places
// from its nearest answer. That's the likeliest to be unlike what the editor has seen.
fn Members.passage_to_check(self) -> PassageId {
  var listed = @guesses + @answers
  listed.sort_by_int(id => Int(id))
  answered = @answers.map(answer => listed.partition_point(id => id < answer))
  listed[farthest_place(listed.size, answered)]
}

// Returns the place below `count` that's farthest from its nearest answer, or the later of two. A
// group that needs a check has few answers, so each place is measured against them all.
fn farthest_place(count: Size, answered: [Int]) -> Size {
  require count > 0 and not answered.is_empty()
  claim result < count and every at in 0..count { is_as_far(result, at, answered) }

  var farthest = 0, most = 0
  for at in 0..count {
    invariant every each in answered { (farthest - each).abs() >= most }
    invariant every done in 0..at {
      any each in answered {
        (done - each).abs() < most or ((done - each).abs() == most and done <= farthest)
      }
    }

    nearest = answered.min_by(each => (at - each).abs()) else panic("there's an answer")
    if (at - nearest).abs() >= most { (farthest, most) = (at, (at - nearest).abs()) }
  }

  farthest
}

// Whether `other` is nearer to some answer than `place` is to any, or as near and no later.
spec fn is_as_far(place: Int, other: Int, answered: [Int]) -> Bool {
  any near in answered {
    every each in answered {
      (other - near).abs() < (place - each).abs()
        or ((other - near).abs() == (place - each).abs() and other <= place)
    }
  }
}

// One answer is trusted for up to 3 inferred passages, two for 15, three for 63, and so on.
fn needs_spot_check(inferred: Size, answers: Size) -> Bool {
  Int(4).checked_pow(answers) is some(too_many) and inferred >= too_many
}

test needs_spot_check {
  3, 1           => false
  4, 1           => true
  15, 2          => false
  16, 2          => true
  1_000_000, 500 => false
}
