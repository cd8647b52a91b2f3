// Finds the plan with the lowest total time, by branch and bound.
import ./bound { Bound }
import ./branch { Branch, is_plan_from, starts_a_plan, total }
import ./candidates { Candidate, covers }
import ./generations
import ./guide { Guide }
import ./relaxation { Relaxation, Split }
import ./relay { Division, Lineup, Swimmer, Team, is_legal, keeps_the_rules, total_time }
import ./tallies

part proofs/search

// Returns a lineup for each team, or none if the teams can't all be filled.
pub fn best_plan(roster: [Swimmer], teams: [Team]) -> List<Lineup>? {
  claim if result is some(plan) { keeps_the_rules(roster, teams, plan) }

  // A team that has a category has no X. A men's team has no woman, a women's team has no man, and
  // no such team has three of one sex and one of the other, which is what the last line rules out.
  claim if result is some(plan) {
    every at, team in teams {
      if team.category is some(category) {
        [a, b, c, d] = plan[at]
        sexes = [roster[a].sex, roster[b].sex, roster[c].sex, roster[d].sex]
        (every sex in sexes {
          (sex == :male and category != :women) or (sex == :female and category != :men)
        }) and (sexes[0] == sexes[1]) == (sexes[2] == sexes[3])
      }
    }
  }

  // Nobody who was promised a place loses it, or turns up in another one.
  claim if result is some(plan) {
    every at, team in teams {
      every stroke in 0..4 {
        if team.named[stroke] is some(swimmer) {
          every other, lineup in plan {
            every leg in 0..4 { (lineup[leg] == swimmer) == (other == at and leg == stroke) }
          }
        }
      }
    }
  }

  // If there's any way to fill the teams, it finds one that's at least as fast.
  claim every rival: List<Lineup> {
    if keeps_the_rules(roster, teams, rival) {
      result is some(plan) and total_time(roster, plan) <= total_time(roster, rival)
    }
  }

  if roster.size < 4 * teams.size {
    prove every rival: List<Lineup> { not keeps_the_rules(roster, teams, rival) } by {
      relay.four_for_each_team(roster, teams, rival)
    }

    return none
  }

  (divisions, division_of) = shared_divisions(teams)
  generation_of = generations.of(roster)
  root = Branch {
    pool: candidates.list(roster, generation_of, divisions),
    must_swim: List.filled(roster.size, false),
  }

  best = best_in(root, division_of, Guide(tallies.list(roster, generation_of, divisions)))
  prove every rival: List<Lineup> {
    if keeps_the_rules(roster, teams, rival) {
      best is some(plan) and total(plan) <= total_time(roster, rival)
    }
  } by {
    has_stand_ins(roster, teams, divisions, division_of, root, rival)
  }

  plan = try best
  proof is_a_real_plan(roster, teams, divisions, division_of, root.pool, plan)
  plan.map(candidate => candidate.lineup)
}

// Teams in the same division share their candidates. Returns the different divisions, and which of
// them each team has.
fn shared_divisions(teams: [Team]) -> (List<Division>, List<u32>) {
  claim gives_divisions(teams, result.0, result.1)

  var divisions = List<Division>(), division_of = List<u32>()
  for team in teams {
    divisions.push_unique(team.division())
    division_of.push(u32(divisions.find(team.division()) else panic("it was just added")))
  }

  (divisions, division_of)
}

// Looks just above the lower bound first, where few candidates are in the running, and then
// further and further up.
fn best_in(root: Branch, division_of: [u32], take guide: Guide) -> List<Candidate>? {
  claim if result is some(plan) { is_plan_from(root.pool, division_of, plan) }
  claim every rival: List<Candidate> {
    if root.holds(division_of, rival) { result is some(plan) and total(plan) <= total(rival) }
  }

  var slowest = 0
  for candidate in root.pool { slowest = max(slowest, Int(candidate.time)) }
  ceiling = division_of.size * slowest + 1
  prove every rival: List<Candidate> {
    if root.holds(division_of, rival) { total(rival) < ceiling }
  } by {
    sum_bounds(rival, candidate => Int(candidate.time), 0, slowest)
  }

  var relaxation = Relaxation(root.must_swim.size, division_of, ceiling)
  relaxation.solve(root)
  bound = try Bound.of(root, division_of, relaxation.prices())

  var search = Search { division_of, limit: 0, guide }, margin = 1
  loop {
    invariant search.best is none and search.division_of == division_of

    limit = min(bound.lowest_total() + margin, ceiling)
    search.limit = limit
    search.explore(root, relaxation)
    if search.best is not none or limit == ceiling { return search.best }
    margin *= 4
  }
}

// Only plans whose total is under `limit` are of interest. Each one that's found lowers it.
type Search { division_of: List<u32>, limit: Int, best: List<Candidate>? = none, guide: Guide }

// Nothing has changed since `before`, or a better plan has been found in the pool.
spec fn Search.has_advanced(self, before: Search, pool: [Candidate]) -> Bool {
  @division_of == before.division_of
    and @limit <= before.limit
    and ((@limit == before.limit and @best == before.best)
      or (@best is some(plan) and is_plan_from(pool, @division_of, plan) and total(plan) == @limit))
}

fn Search.explore(edit self, branch: Branch, relaxation: Relaxation) {
  claim @has_advanced(old self, branch.pool)
  claim every rival: List<Candidate> {
    if branch.holds(@division_of, rival) { @limit <= total(rival) }
  }

  if relaxation.rounded_plan(@division_of) is some(plan) and @is_plan(branch.pool, plan) {
    @offer(plan)
  }

  bound = Bound.of(branch, @division_of, relaxation.prices()) else return
  if not bound.might_beat(@limit) { return }
  hopeful = bound.narrow(branch, @limit)

  // With no blend left, the bound would have ended this branch, but for rounding errors.
  split = @guide.choose(relaxation, hopeful, @limit) else return @try_all(hopeful.pool, [])
  @explore_side(hopeful, relaxation, split, true)
  if bound.might_beat(@limit) { @explore_side(hopeful, relaxation, split, false) }
}

fn Search.explore_side(
  edit self,
  branch: Branch,
  relaxation: Relaxation,
  split: Split,
  answer: Bool,
) {
  claim @has_advanced(old self, branch.pool)
  claim every rival: List<Candidate> {
    if branch.holds(@division_of, rival) and split.question.answer_of(rival) == answer {
      @limit <= total(rival)
    }
  }

  side = branch.where_answer_is(split.question, answer)
  @explore(side, @guide.follow(relaxation, branch, split, answer, side, @limit))
}

fn Search.is_plan(self, pool: [Candidate], plan: [Candidate]) -> Bool {
  claim if result { is_plan_from(pool, @division_of, plan) }

  if plan.size != @division_of.size { return false }
  for at, candidate in plan {
    if not (pool.has(candidate) and @can_follow(plan[..at], candidate)) { return false }
  }

  true
}

// Whether the candidate suits the next team, after those in `chosen`.
fn Search.can_follow(self, chosen: [Candidate], candidate: Candidate) -> Bool {
  candidate.division == @division_of[chosen.size]
    and not chosen.any(other => other.overlaps(candidate))
}

// Tries every way to fill the teams that come after those in `chosen`.
fn Search.try_all(edit self, pool: [Candidate], chosen: [Candidate]) {
  proved require starts_a_plan(pool, @division_of, chosen)
  claim @has_advanced(old self, pool)
  claim every rival: List<Candidate> {
    if is_plan_from(pool, @division_of, rival) and chosen.is_prefix_of(rival) {
      @limit <= total(rival)
    }
  }

  if chosen.size == @division_of.size { return @offer(chosen) }
  for at, candidate in pool {
    invariant every rival: List<Candidate> {
      if is_plan_from(pool, @division_of, rival)
          and chosen.is_prefix_of(rival)
          and pool[..at].has(rival[chosen.size]) {
        @limit <= total(rival)
      }
    }

    if @can_follow(chosen, candidate) { @try_all(pool, chosen + [candidate]) }
  }
}

fn Search.offer(edit self, plan: [Candidate]) {
  time = plan.sum(candidate => Int(candidate.time))
  if time < @limit {
    @limit = time
    @best = copy plan
  }
}
