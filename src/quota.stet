// Limits on how many of a group swim.
import ./candidates { Candidate }

// `group` says of each swimmer whether they're in it.
pub data Quota { group: List<Bool>, sense: Sense, count: Int }
pub type Sense = at_least | at_most

pub spec fn Quota.is_met(self, plan: [Candidate]) -> Bool {
  match @sense {
    :at_least => heads(@group, plan) >= @count
    :at_most => heads(@group, plan) <= @count
  }
}

// How many of the group swim in the plan.
pub spec fn heads(group: [Bool], plan: [Candidate]) -> Int {
  plan.sum(candidate => heads_in(group, candidate))
}

pub spec fn heads_in(group: [Bool], candidate: Candidate) -> Int {
  [a, b, c, d] = candidate.lineup
  head(group, a) + head(group, b) + head(group, c) + head(group, d)
}

pub spec fn head(group: [Bool], swimmer: u32) -> Int {
  if swimmer < group.size and group[swimmer] { 1 } else { 0 }
}

pub fn Quota.opposite(self) -> Quota {
  claim every plan: List<Candidate> { result.is_met(plan) != @is_met(plan) }

  match @sense {
    :at_least => Quota { group: @group, sense: :at_most, count: @count - 1 }
    :at_most => Quota { group: @group, sense: :at_least, count: @count + 1 }
  }
}
