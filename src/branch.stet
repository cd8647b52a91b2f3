// A branch of the search is the plans that are made of some of the candidates, and that use certain
// swimmers. It's split in two by a question about one swimmer.
import ./candidates { Candidate }

pub data Branch { pool: List<Candidate>, must_swim: List<Bool> }

// Does this swimmer swim at all, swim this stroke, swim in this bracket or swim with this teammate?
pub data Question { swimmer: u32, about: Topic }
pub type Topic = swims | stroke(Int) | bracket(u32) | teammate(u32)

// Whether a plan that has this candidate could give this answer.
pub fn Question.allows(self, answer: Bool, candidate: Candidate) -> Bool {
  if not candidate.has(@swimmer) { return true }
  answer == match @about {
    :swims => true
    :stroke(stroke) => candidate.lineup[stroke] == @swimmer
    :bracket(bracket) => candidate.bracket == bracket
    :teammate(teammate) => candidate.has(teammate)
  }
}

// Returns the part of the branch that gives this answer. A plan that leaves the swimmer out
// answers no.
pub fn Branch.where_answer_is(self, question: Question, answer: Bool) -> Branch {
  var must_swim = copy @must_swim
  if answer { must_swim[question.swimmer] = true }
  Branch { pool: @pool.filter(candidate => question.allows(answer, candidate)), must_swim }
}
