// Finds the plan with the lowest total time.
import ./candidates { Candidate }
import ./relay { Bracket, Lineup, Swimmer, Team }

// Returns a lineup for each team, or none if the teams can't all be filled.
pub fn best_plan(roster: [Swimmer], teams: [Team]) -> List<Lineup>? {
  if roster.size < 4 * teams.size { return none }

  // Teams with the same bracket share their candidates.
  var brackets = List<Bracket>(), bracket_of = List<u32>()
  for team in teams {
    brackets.push_unique(team.bracket)
    bracket_of.push(u32(brackets.find(team.bracket) else panic("it was just added")))
  }

  var search = Search { bracket_of, limit: Int.max_value() }
  search.try_all(candidates.list(roster, brackets), [])
  (try search.best).map(candidate => candidate.lineup)
}

// Only plans whose total is under `limit` are of interest. Each one that's found lowers it.
type Search { bracket_of: List<u32>, limit: Int, best: List<Candidate>? = none }

// Tries every way to fill the teams that come after those in `chosen`.
fn Search.try_all(edit self, pool: [Candidate], chosen: [Candidate]) {
  if chosen.size == @bracket_of.size { return @offer(chosen) }
  for candidate in pool {
    if candidate.bracket == @bracket_of[chosen.size]
        and not chosen.any(other => other.overlaps(candidate)) {
      @try_all(pool, chosen + [candidate])
    }
  }
}

fn Search.offer(edit self, plan: [Candidate]) {
  total = plan.sum(candidate => Int(candidate.time))
  if total < @limit {
    @limit = total
    @best = copy plan
  }
}
