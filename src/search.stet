// Finds the plan with the lowest total time, by branch and bound.
import ./bound { Bound }
import ./branch { Branch }
import ./candidates { Candidate }
import ./guide { Guide }
import ./relaxation { Relaxation }
import ./relay { Bracket, Lineup, Swimmer, Team }

// Returns a lineup for each team, or none if the teams can't all be filled.
pub fn best_plan(roster: [Swimmer], teams: [Team]) -> List<Lineup>? {
  if roster.size < 4 * teams.size { return none }

  // Teams with the same bracket share their candidates.
  var brackets = List<Bracket>(), bracket_of = List<u32>()
  for team in teams {
    brackets.push_unique(team.bracket)
    bracket_of.push(u32(brackets.find(team.bracket) else panic("it was just added")))
  }

  root = Branch {
    pool: candidates.list(roster, brackets),
    must_swim: List.filled(roster.size, false),
  }

  (try best_in(root, bracket_of)).map(candidate => candidate.lineup)
}

// Looks just above the lower bound first, where few candidates are in the running, and then
// further and further up.
fn best_in(root: Branch, bracket_of: [u32]) -> List<Candidate>? {
  var slowest = 0
  for candidate in root.pool { slowest = max(slowest, Int(candidate.time)) }
  ceiling = bracket_of.size * slowest + 1
  var relaxation = Relaxation(root.must_swim.size, bracket_of, ceiling)
  relaxation.solve(root)
  bound = try Bound.of(root, bracket_of, relaxation.prices())

  var search = Search { bracket_of, limit: 0 }, margin = 1
  loop {
    limit = min(bound.lowest_total() + margin, ceiling)
    search.limit = limit
    search.explore(root, relaxation)
    if search.best is not none or limit == ceiling { return search.best }
    margin *= 4
  }
}

// Only plans whose total is under `limit` are of interest. Each one that's found lowers it.
type Search {
  bracket_of: List<u32>,
  limit: Int,
  best: List<Candidate>? = none,
  guide: Guide = Guide(),
}

fn Search.explore(edit self, branch: Branch, relaxation: Relaxation) {
  if relaxation.rounded_plan(@bracket_of) is some(plan) and @is_plan(branch.pool, plan) {
    @offer(plan)
  }

  bound = Bound.of(branch, @bracket_of, relaxation.prices()) else return
  if not bound.might_beat(@limit) { return }
  hopeful = Branch {
    pool: branch.pool.filter(candidate => bound.might_beat_with(@limit, candidate)),
    must_swim: branch.must_swim,
  }

  // With no blend left, the bound would have ended this branch, but for rounding errors.
  split = @guide.choose(relaxation, hopeful, @limit) else return @try_all(hopeful.pool, [])
  for answer in [true, false] {
    if not bound.might_beat(@limit) { return }
    side = hopeful.where_answer_is(split.question, answer)
    @explore(side, @guide.follow(relaxation, hopeful, split, answer, side, @limit))
  }
}

fn Search.is_plan(self, pool: [Candidate], plan: [Candidate]) -> Bool {
  if plan.size != @bracket_of.size { return false }
  for at, candidate in plan {
    if not (pool.has(candidate) and @can_follow(plan[..at], candidate)) { return false }
  }

  true
}

// Whether the candidate suits the next team, after those in `chosen`.
fn Search.can_follow(self, chosen: [Candidate], candidate: Candidate) -> Bool {
  candidate.bracket == @bracket_of[chosen.size]
    and not chosen.any(other => other.overlaps(candidate))
}

// Tries every way to fill the teams that come after those in `chosen`.
fn Search.try_all(edit self, pool: [Candidate], chosen: [Candidate]) {
  if chosen.size == @bracket_of.size { return @offer(chosen) }
  for candidate in pool {
    if @can_follow(chosen, candidate) { @try_all(pool, chosen + [candidate]) }
  }
}

fn Search.offer(edit self, plan: [Candidate]) {
  total = plan.sum(candidate => Int(candidate.time))
  if total < @limit {
    @limit = total
    @best = copy plan
  }
}
