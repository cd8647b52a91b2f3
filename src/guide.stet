// Chooses the question that splits a branch. Any choice gives the right answer, but poor ones can
// take thousands of times as long. So it remembers how much each answer has raised the relaxation's
// cost, and prefers questions that raise it on both sides.
import ./branch { Branch, Question }
import ./quota { Tally }
import ./relaxation { Relaxation, Split, least_saving }

// It may put a quota on any of the `tallies`.
pub type Guide { tallies: List<Tally>, rises: Map<(Question, Bool), Rises> }

pub fn Guide.new(take tallies: List<Tally>) -> Guide { Guide { tallies, rises: Map() } }

// Each rise is divided by how much of the swimmer had to change sides.
type Rises { sum: F64 = 0.0, count: Int = 0 }

// Trying a new question takes about as long as scanning the pool and `trial_overhead` more
// candidates. These were found by timing the search.
const trial_budget = 20_000
const trial_overhead = 1000

// Returns none if the relaxation has no blend. Plans at or over `limit` are of no interest.
pub fn Guide.choose(edit self, relaxation: Relaxation, branch: Branch, limit: Int) -> Split? {
  var splits = @tallies.filter_map(tally => relaxation.quota_split(tally, branch))
  splits.append(relaxation.splits(branch))
  earliest = try splits.map(split => stage(split.question)).min()
  splits.retain(split => stage(split.question) == earliest)

  // With nothing else to go by, it asks who swims at all, and takes the most even split.
  splits.sort_by(split => (split.question is not :about(_, :swims), -min(split.yes, split.no)))

  untried = splits.filter(split => not @rises.has((split.question, true)))
  for split in untried.first_items(trial_budget / (branch.pool.size + trial_overhead)) {
    for answer in [true, false] {
      side = branch.where_answer_is(split.question, answer)
      _ = @follow(relaxation, branch, split, answer, side, limit)
    }
  }

  splits.min_by(split => -@expected_rise(split, true) * @expected_rise(split, false))
}

// Solves one side of a split, and learns from it.
pub fn Guide.follow(
  edit self,
  relaxation: Relaxation,
  branch: Branch,
  split: Split,
  answer: Bool,
  side: Branch,
  limit: Int,
) -> Relaxation {
  next = relaxation.after_answer(split.question, answer, side)
  rise = min(next.total_cost(side), F64(limit)) - relaxation.total_cost(branch)
  edit rises = @rises.get_or_insert((split.question, answer), Rises {})
  rises.sum += max(rise, 0.0) / moved(split, answer)
  rises.count += 1
  next
}

fn Guide.expected_rise(self, split: Split, answer: Bool) -> F64 {
  rises = @rises.get((split.question, answer)) else return least_saving
  max(rises.sum / F64(rises.count) * moved(split, answer), least_saving)
}

fn moved(split: Split, answer: Bool) -> F64 {
  if answer { split.no } else { split.yes }
}

// Quotas come first. If a blend needs half of an old swimmer, then ruling her out only brings
// in half of another. Teammates come last, since there may be very many ways to deal the same
// swimmers into teams.
//
// Strokes and divisions compete. If times tie, or each stroke is estimated from one time, there are
// very many ways to share out the strokes, and none of them shows that the ages don't fit.
fn stage(question: Question) -> Int {
  match question {
    :meets(_) => 0
    :about(_, :swims | :stroke(_) | :division(_)) => 1
    :about(_, :teammate(_)) => 2
  }
}
