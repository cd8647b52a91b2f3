// A branch of the search is the plans that are made of some of the candidates, use certain swimmers
// and meet some quotas. It's split in two by a question.
import ./candidates { Candidate }
import ./quota { Quota }
import ./relay { all_different, share_a_swimmer, swims_in }

pub data Branch { pool: List<Candidate>, must_swim: List<Bool>, quotas: List<Quota> = [] }

// Each team has a candidate of its own division from the pool, and no two share a swimmer.
pub spec fn is_plan_from(pool: [Candidate], division_of: [u32], plan: [Candidate]) -> Bool {
  plan.size == division_of.size and starts_a_plan(pool, division_of, plan)
}

pub spec fn starts_a_plan(pool: [Candidate], division_of: [u32], plan: [Candidate]) -> Bool {
  plan.size <= division_of.size
    and (every team, candidate in plan {
      pool.has(candidate) and candidate.division == division_of[team]
    })
    and are_apart(plan)
}

pub spec fn are_apart(plan: [Candidate]) -> Bool {
  every later in 0..plan.size {
    every earlier in 0..later {
      not share_a_swimmer(plan[earlier].lineup, plan[later].lineup)
    }
  }
}

pub spec fn is_used(swimmer: Int, plan: [Candidate]) -> Bool {
  any candidate in plan { swims_in(swimmer, candidate.lineup) }
}

pub spec fn total(plan: [Candidate]) -> Int { plan.sum(candidate => Int(candidate.time)) }

pub spec fn Branch.holds(self, division_of: [u32], plan: [Candidate]) -> Bool {
  is_plan_from(@pool, division_of, plan)
    and (every candidate in plan { all_different(candidate.lineup) })
    and (every quota in @quotas { quota.is_met(plan) })
    and every swimmer, must in @must_swim {
      if must { is_used(swimmer, plan) }
    }
}

pub type Question = about(swimmer: u32, topic: Topic) | meets(Quota)

// Does the swimmer swim at all, swim this stroke, swim in this division or swim with this teammate?
pub type Topic = swims | stroke(Leg) | division(u32) | teammate(u32)
pub type Leg = Int where 0 <= it < 4

// Whether a plan that has this candidate could give this answer.
pub fn Question.allows(self, answer: Bool, candidate: Candidate) -> Bool {
  :about(swimmer, topic) = self else return true
  if not candidate.has(swimmer) { return true }
  answer == match topic {
    :swims => true
    :stroke(stroke) => candidate.lineup[stroke] == swimmer
    :division(division) => candidate.division == division
    :teammate(teammate) => candidate.has(teammate)
  }
}

// A plan that leaves a swimmer out answers no to any question about her.
pub spec fn Question.answer_of(self, plan: [Candidate]) -> Bool {
  match self {
    :about(swimmer, _) => any candidate in plan {
      candidate.has(swimmer) and @allows(true, candidate)
    }
    :meets(quota) => quota.is_met(plan)
  }
}

// Returns the part of the branch that gives this answer.
pub fn Branch.where_answer_is(self, question: Question, answer: Bool) -> Branch {
  claim every candidate in result.pool { @pool.has(candidate) }

  // No plan is lost: it's on the side of the answer that it gives.
  claim every division_of: List<u32> {
    every plan: List<Candidate> {
      if @holds(division_of, plan) and question.answer_of(plan) == answer {
        result.holds(division_of, plan)
      }
    }
  }

  var must_swim = copy @must_swim, quotas = copy @quotas
  match question {
    :about(swimmer, _) => if answer { must_swim[swimmer] = true }
    :meets(quota) => quotas.push(if answer { quota } else { quota.opposite() })
  }

  Branch { pool: @pool.filter(candidate => question.allows(answer, candidate)), must_swim, quotas }
}
