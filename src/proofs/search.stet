part of search

spec fn gives_brackets(teams: [Team], brackets: [Bracket], bracket_of: [u32]) -> Bool {
  bracket_of.size == teams.size and every at, team in teams {
    bracket_of[at] < brackets.size and brackets[bracket_of[at]] == team.bracket
  }
}

// A plan that's made of candidates keeps the rules, and takes the time that they say.
proof fn is_a_real_plan(
  roster: [Swimmer],
  teams: [Team],
  brackets: [Bracket],
  bracket_of: [u32],
  pool: [Candidate],
  plan: [Candidate],
) {
  require gives_brackets(teams, brackets, bracket_of), is_plan_from(pool, bracket_of, plan)
  require every candidate in pool { candidate.is_right(roster, brackets) }
  claim keeps_the_rules(roster, teams, plan.map(candidate => candidate.lineup))
  claim total_time(roster, plan.map(candidate => candidate.lineup)) == total(plan)
}

// Any plan that keeps the rules is matched by one that's made of candidates.
proof fn has_stand_ins(
  roster: [Swimmer],
  teams: [Team],
  brackets: [Bracket],
  bracket_of: [u32],
  root: Branch,
  rival: [Lineup],
) {
  require gives_brackets(teams, brackets, bracket_of), keeps_the_rules(roster, teams, rival)
  require root.quotas.is_empty(), every must in root.must_swim { not must }
  require every candidate in root.pool { candidate.is_right(roster, brackets) }
  require every team, lineup in rival { covers(root.pool, roster, bracket_of[team], lineup) }
  claim root.holds(bracket_of, stand_ins(root.pool, roster, bracket_of, rival))
  claim total(stand_ins(root.pool, roster, bracket_of, rival)) <= total_time(roster, rival)
}

spec fn stand_ins(
  pool: [Candidate],
  roster: [Swimmer],
  bracket_of: [u32],
  rival: [Lineup],
) -> [Candidate] {
  require rival.size <= bracket_of.size
  require every team, lineup in rival { covers(pool, roster, bracket_of[team], lineup) }
  claim result.size == rival.size and total(result) <= total_time(roster, rival)
  claim every team, candidate in result {
    pool.has(candidate) and candidate.stands_for(roster, bracket_of[team], rival[team])
  }

  if rival.size == 0 { return [] }
  last = rival.size - 1
  found =
    pool.first_where(each => each.stands_for(roster, bracket_of[last], rival[last])) else return []
  stand_ins(pool, roster, bracket_of, rival[..last]) + [found]
}
