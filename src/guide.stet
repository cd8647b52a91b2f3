// Chooses the question that splits a branch. Any choice gives the right answer, but poor ones can
// take thousands of times as long. So it remembers how much each answer has raised the relaxation's
// cost, and prefers questions that raise it on both sides.
import ./branch { Branch, Question }
import ./candidates { Kind, all_kinds }
import ./generations { mixes }
import ./quota { Tally }
import ./relaxation { Relaxation, Split, least_saving }
import ./relay { Division, Swimmer }

// It may put a quota on any of the `tallies`.
pub type Guide { tallies: List<Tally>, rises: Map<(Question, Bool), Rises> }

pub fn Guide.new(roster: [Swimmer], divisions: [Division] = []) -> Guide {
  // These are the swimmers over each age.
  var tallies = List<Tally>()
  for swimmer in roster {
    tallies.push_unique(:swimmers(roster.map(other => other.age > swimmer.age)))
  }

  Guide {
    tallies: tallies + pair_tallies(divisions) + mix_tallies(roster, divisions),
    rises: Map(),
  }
}

// With more than this, ordinary clubs spend too long on questions that settle nothing.
const widest_gaps = 3

// Teams that may choose take men in pairs, but a blend can take any number. If the men don't come
// out even, no question about one swimmer shows it, so the pairs are counted.
//
// The same goes for each generation, if they swim in different brackets. So pairs are also counted
// below the widest gaps between the brackets.
fn pair_tallies(divisions: [Division]) -> List<Tally> {
  choosing = divisions.filter(division => division.category == :choose)
  starts = choosing.map(division => division.bracket.lowest).sorted()
  last = starts.last() else return []

  var tallies: List<Tally> = [pairs_up_to(last, divisions)]
  gaps = List.filled_by(starts.size - 1, at => (starts[at], starts[at + 1]))
  for (below, _) in gaps.sorted_by(((below, above)) => below - above).first_items(widest_gaps) {
    tallies.push_unique(pairs_up_to(below, divisions))
  }

  tallies
}

// Counts the pairs of men on the teams that may choose, if their brackets start at `start` or
// below.
fn pairs_up_to(start: Int, divisions: [Division]) -> Tally {
  count_pairs(all_kinds(divisions.size), kind => {
    division = divisions[kind.division]
    division.category == :choose and division.bracket.lowest <= start
  })
}

// If ages come in bunches, a bracket may take just a few mixes of them, such as four swimmers of
// 30, or three who are younger and one of 70. A blend can fill a team and a half with one mix, or
// give its teams an odd number of men, and whoever is ruled out, it does the same with someone
// else. So each division's lineups of each mix are counted, and so are their pairs of men if it may
// choose.
fn mix_tallies(roster: [Swimmer], divisions: [Division]) -> List<Tally> {
  if generations.of(roster).all(generation => generation == 0) { return [] }

  kinds = all_kinds(divisions.size)
  var tallies = List<Tally>()
  for at, division in divisions {
    for mix in 0..mixes {
      tallies.push(count_lineups(kinds, kind => kind.division == at and kind.mix == mix))
      if division.category == :choose {
        tallies.push(count_pairs(kinds, kind => kind.division == at and kind.mix == mix))
      }
    }
  }

  tallies
}

fn count_lineups(kinds: [Kind], is_counted: fn(Kind) -> Bool) -> Tally {
  :lineups(kinds.map(kind => if is_counted(kind) { 1 } else { 0 }))
}

fn count_pairs(kinds: [Kind], is_counted: fn(Kind) -> Bool) -> Tally {
  :lineups(kinds.map(kind => if is_counted(kind) { kind.men / 2 } else { 0 }))
}

// Each rise is divided by how much of the swimmer had to change sides.
type Rises { sum: F64 = 0.0, count: Int = 0 }

// Trying a new question takes about as long as scanning the pool and `trial_overhead` more
// candidates. These were found by timing the search.
const trial_budget = 20_000
const trial_overhead = 1000

// Returns none if the relaxation has no blend. Plans at or over `limit` are of no interest.
pub fn Guide.choose(edit self, relaxation: Relaxation, branch: Branch, limit: Int) -> Split? {
  var splits = @tallies.filter_map(tally => relaxation.quota_split(tally, branch))
  splits.append(relaxation.splits(branch))
  earliest = try splits.map(split => stage(split.question)).min()
  splits.retain(split => stage(split.question) == earliest)

  // With nothing else to go by, it asks who swims at all, and takes the most even split.
  splits.sort_by(split => (split.question is not :about(_, :swims), -min(split.yes, split.no)))

  untried = splits.filter(split => not @rises.has((split.question, true)))
  for split in untried.first_items(trial_budget / (branch.pool.size + trial_overhead)) {
    for answer in [true, false] {
      side = branch.where_answer_is(split.question, answer)
      _ = @follow(relaxation, branch, split, answer, side, limit)
    }
  }

  splits.min_by(split => -@expected_rise(split, true) * @expected_rise(split, false))
}

// Solves one side of a split, and learns from it.
pub fn Guide.follow(
  edit self,
  relaxation: Relaxation,
  branch: Branch,
  split: Split,
  answer: Bool,
  side: Branch,
  limit: Int,
) -> Relaxation {
  next = relaxation.after_answer(split.question, answer, side)
  rise = min(next.total_cost(side), F64(limit)) - relaxation.total_cost(branch)
  edit rises = @rises.get_or_insert((split.question, answer), Rises {})
  rises.sum += max(rise, 0.0) / moved(split, answer)
  rises.count += 1
  next
}

fn Guide.expected_rise(self, split: Split, answer: Bool) -> F64 {
  rises = @rises.get((split.question, answer)) else return least_saving
  max(rises.sum / F64(rises.count) * moved(split, answer), least_saving)
}

fn moved(split: Split, answer: Bool) -> F64 {
  if answer { split.no } else { split.yes }
}

// Quotas come first. If a blend needs half of an old swimmer, then ruling her out only brings
// in half of another. Teammates come last, since there may be very many ways to deal the same
// swimmers into teams.
//
// Strokes and divisions compete. If times tie, or each stroke is estimated from one time, there are
// very many ways to share out the strokes, and none of them shows that the ages don't fit.
fn stage(question: Question) -> Int {
  match question {
    :meets(_) => 0
    :about(_, :swims | :stroke(_) | :division(_)) => 1
    :about(_, :teammate(_)) => 2
  }
}
