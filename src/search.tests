import ./model { checked_total, lowest_total, random_club, swimmer, team }

fn best_total(roster: [Swimmer], teams: [Team]) -> Int? {
  checked_total(roster, teams, try best_plan(roster, teams))
}

test "the fastest swimmer is kept off the first team when the second needs her age" {
  young = List.filled(4, swimmer(30, [3000, 3000, 3000, 3000]))
  older = List.filled(3, swimmer(60, [4000, 4000, 4000, 4000]))
  roster = [swimmer(60, [2000, 2000, 2000, 2000])] + young + older
  plan = best_plan(roster, [team(120, 159), team(240, 279)]) else panic("there's a plan")
  expect not plan[0].has(0) and plan[1].has(0)
}

test "one hundredth decides" {
  roster =
    List.filled(4, swimmer(30, [3000, 3000, 3000, 3000])) + [swimmer(30, [none, none, 2999, none])]
  expect best_total(roster, [team(120, 120)]) == 11_999
}

test "teams that can each be filled, but not together" {
  roster = [swimmer(30, [1, 1, 1, 1])] + List.filled(7, swimmer(30, [1, 1, none, 1]))
  expect best_total(roster, [team(0, 200)]) == 4
  expect best_total(roster, [team(0, 200), team(0, 200)]) is none
}

test "an empty roster fills no team" {
  expect best_plan([], [team(0, 600)]) is none
  expect best_total([], []) == 0
}

test "the longest times and the widest bracket" {
  roster = List.filled(8, swimmer(150, [599_999, 599_999, 599_999, 599_999]))
  expect best_total(roster, [team(0, Int.max_value()), team(600, 600)]) == 8 * 599_999
}

test "agrees with the model, on clubs that can and can't fill their teams" {
  set_time_limit(120s)
  (size, team_count, clubs) =
    each((7, 1, 100), (8, 2, 200), (11, 2, 200), (12, 3, 100), (14, 3, 40))
  var filled = 0
  for seed in 0..clubs {
    (roster, teams) = random_club(u64(seed), size, team_count)
    expected = lowest_total(roster, teams)
    expect best_total(roster, teams) == expected
    if expected is not none { filled += 1 }
  }

  expect clubs / 4 < filled < clubs
}

test "agrees with the model on any seed" (seed: u64) {
  set_time_limit(120s)
  (roster, teams) = random_club(seed, 9, 2)
  expect best_total(roster, teams) == lowest_total(roster, teams)
}

test "advice that's no use slows the search, but doesn't change its answer" {
  for seed in 0..60 {
    (roster, teams) = random_club(u64(seed), 9, 2)
    pool = candidates.list(roster, teams.map(each => each.bracket))
    unsolved = Relaxation(9, [0, 1], 1)
    var search = Search { bracket_of: [0, 1], limit: 10_000_000 }
    search.explore(Branch { pool, must_swim: List.filled(9, false) }, unsolved)
    found = search.best.map(plan => checked_total(roster, teams, plan.map(each => each.lineup)))
    expect found == lowest_total(roster, teams)
  }
}
