// Works out which passages of a term to ask about, and how much each answer could settle.

import ./context { Context }
import ./evidence { Closeness, Evidence, Group }
import ./ids { PassageId }
import ./term_review { TermReview }

pub type Reason = open | reopened

pub data Candidate { passage: PassageId, reason: Reason, settles: Size }

// The passages with one context that are waiting for an answer, and the first of them.
data Waiting { count: Size, first: PassageId, reason: Reason }

// Returns one candidate for each context that has a passage waiting.
pub fn candidates(term: TermReview) -> List<Candidate> {
  waiting = waiting_by_context(term)
  var found =
    waiting.map((_, here) => Candidate { passage: here.first, reason: here.reason, settles: 1 })

  // What's settled can depend on the answer, so each question counts its best one.
  for wording in 0..term.choices.size {
    for at, count in count_settled(waiting, term.evidence, wording) {
      found[at].settles = max(found[at].settles, count)
    }
  }

  found
}

// Those that settle the most come first, and then those that were found first.
pub fn Candidate.rank(self) -> (Int, Int) { (-@settles, Int(@passage)) }

fn waiting_by_context(term: TermReview) -> Map<Context, Waiting> {
  var waiting = Map<Context, Waiting>()
  for id, passage in term.passages {
    reason: Reason = match term.status(passage) {
      :open => :open
      :reopened => :reopened
      :inferred | :by_hand => continue
    }

    waiting.get_or_insert(passage.context, Waiting { count: 0, first: id, reason }).count += 1
  }

  waiting
}

// Returns, for each context, how many passages would be settled by giving this wording there.
// Comparing every pair of contexts would be quadratic. So each is added to the widest groups from
// which it could be settled, and an answer then settles the total of the groups that it's in.
fn count_settled(waiting: Map<Context, Waiting>, evidence: Evidence, wording: Size) -> List<Int> {
  var totals = Map<Group, Int>()
  for context, here in waiting {
    // If the others here can't be settled, an answer still settles its own passage.
    closeness = evidence.furthest_to_settle(context, wording) else {
      totals[:between(context)] = 1
      continue
    }

    groups = evidence.groups(context, closeness)
    for group in groups { totals.get_or_insert(group, 0) += here.count }

    // An answer with both of these neighbors is in both groups, and mustn't count them twice.
    if groups.size == 2 { totals[:between(context)] = -here.count }
  }

  waiting.map((context, _) => Closeness.all.sum(closeness => {
    evidence.groups(context, closeness).sum(group => totals.get(group) else 0)
  }))
}
