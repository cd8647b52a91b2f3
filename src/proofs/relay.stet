part of relay

pub proof fn four_for_each_team(roster: [Swimmer], teams: [Team], plan: [Lineup]) {
  claim if keeps_the_rules(roster, teams, plan) { 4 * teams.size <= roster.size }

  if keeps_the_rules(roster, teams, plan) {
    pigeonhole_in_range(range_list(0, 4 * plan.size), seat => seated(plan, seat), 0, roster.size)
  }
}

spec fn seated(plan: [Lineup], seat: Int) -> Int {
  if 0 <= seat < 4 * plan.size { plan[seat / 4][seat % 4] } else { 0 }
}

// Each team needs a swimmer of its own for each stroke.
pub proof fn one_for_each_team(roster: [Swimmer], teams: [Team], plan: [Lineup], stroke: Stroke) {
  claim if keeps_the_rules(roster, teams, plan) { teams.size <= with_a_time(roster, stroke) }

  if keeps_the_rules(roster, teams, plan) {
    able = range_list(0, roster.size).filter(at => roster[at].times[Int(stroke)] is not none)
    chosen = plan.map(lineup => Int(lineup[Int(stroke)]))

    prove every at in chosen {
      range_list(0, roster.size)[at] == at and range_list(0, roster.size).has(at)
    }

    prove chosen.all_distinct(at => at)
    pigeonhole(chosen, at => at, able)
  }
}
