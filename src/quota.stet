// Limits on how many of a group swim, or on the kinds of lineup that the teams take.
import ./candidates { Candidate }

pub data Quota { tally: Tally, sense: Sense, count: Int }
pub type Sense = at_least | at_most

// What a quota counts. `group` says of each swimmer whether they're in it, and `scores` says how
// much each kind of lineup counts for.
pub type Tally = swimmers(group: List<Bool>) | lineups(scores: List<Score>)

pub const max_score = 2
pub type Score = Int where 0 <= it <= max_score

pub spec fn Quota.is_met(self, plan: [Candidate]) -> Bool {
  match @sense {
    :at_least => @tally.of(plan) >= @count
    :at_most => @tally.of(plan) <= @count
  }
}

pub spec fn Tally.of(self, plan: [Candidate]) -> Int { plan.sum(candidate => @of_one(candidate)) }

pub spec fn Tally.of_one(self, candidate: Candidate) -> Int {
  [a, b, c, d] = candidate.lineup
  match self {
    :swimmers(group) => head(group, a) + head(group, b) + head(group, c) + head(group, d)
    :lineups(scores) => if candidate.kind() < scores.size { scores[candidate.kind()] } else { 0 }
  }
}

pub spec fn head(group: [Bool], swimmer: u32) -> Int {
  if swimmer < group.size and group[swimmer] { 1 } else { 0 }
}

pub fn Quota.opposite(self) -> Quota {
  claim every plan: List<Candidate> { result.is_met(plan) != @is_met(plan) }

  match @sense {
    :at_least => Quota { tally: @tally, sense: :at_most, count: @count - 1 }
    :at_most => Quota { tally: @tally, sense: :at_least, count: @count + 1 }
  }
}
