part of search

spec fn gives_divisions(teams: [Team], divisions: [Division], division_of: [u32]) -> Bool {
  division_of.size == teams.size and every at, team in teams {
    division_of[at] < divisions.size and divisions[division_of[at]] == team.division()
  }
}

// A plan that's made of candidates keeps the rules, and takes the time that they say.
proof fn is_a_real_plan(
  roster: [Swimmer],
  teams: [Team],
  divisions: [Division],
  division_of: [u32],
  pool: [Candidate],
  plan: [Candidate],
) {
  require gives_divisions(teams, divisions, division_of), is_plan_from(pool, division_of, plan)
  require every candidate in pool { candidate.is_right(roster, divisions) }
  claim keeps_the_rules(roster, teams, plan.map(candidate => candidate.lineup))
  claim total_time(roster, plan.map(candidate => candidate.lineup)) == total(plan)
}

// Any plan that keeps the rules is matched by one that's made of candidates.
proof fn has_stand_ins(
  roster: [Swimmer],
  teams: [Team],
  divisions: [Division],
  division_of: [u32],
  root: Branch,
  rival: [Lineup],
) {
  require gives_divisions(teams, divisions, division_of), keeps_the_rules(roster, teams, rival)
  require root.quotas.is_empty(), every must in root.must_swim { not must }
  require every candidate in root.pool { candidate.is_right(roster, divisions) }
  require every team, lineup in rival { covers(root.pool, roster, division_of[team], lineup) }
  claim root.holds(division_of, stand_ins(root.pool, roster, division_of, rival))
  claim total(stand_ins(root.pool, roster, division_of, rival)) <= total_time(roster, rival)
}

spec fn stand_ins(
  pool: [Candidate],
  roster: [Swimmer],
  division_of: [u32],
  rival: [Lineup],
) -> [Candidate] {
  require rival.size <= division_of.size
  require every team, lineup in rival { covers(pool, roster, division_of[team], lineup) }
  claim result.size == rival.size and total(result) <= total_time(roster, rival)
  claim every team, candidate in result {
    pool.has(candidate) and candidate.stands_for(roster, division_of[team], rival[team])
  }

  if rival.size == 0 { return [] }
  last = rival.size - 1
  found =
    pool.first_where(each => each.stands_for(roster, division_of[last], rival[last])) else return []
  stand_ins(pool, roster, division_of, rival[..last]) + [found]
}
