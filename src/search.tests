import graph
import random
import ./clock { Time }
import ./relay { Category, Sex }
import ./model {
  checked_total, lowest_total, random_club, random_club_with_categories, random_club_with_names,
  swimmer, team,
}

fn best_total(roster: [Swimmer], teams: [Team]) -> Int? {
  checked_total(roster, teams, try best_plan(roster, teams))
}

test "the fastest swimmer is kept off the first team when the second needs her age" {
  young = List.filled(4, swimmer(30, [3000, 3000, 3000, 3000]))
  older = List.filled(3, swimmer(60, [4000, 4000, 4000, 4000]))
  roster = [swimmer(60, [2000, 2000, 2000, 2000])] + young + older
  plan = best_plan(roster, [team(120, 159), team(240, 279)]) else panic("there's a plan")
  expect not plan[0].has(0) and plan[1].has(0)
}

test "one hundredth decides" {
  roster =
    List.filled(4, swimmer(30, [3000, 3000, 3000, 3000])) + [swimmer(30, [none, none, 2999, none])]
  expect best_total(roster, [team(120, 120)]) == 11_999
}

test "teams that can each be filled, but not together" {
  roster = [swimmer(30, [1, 1, 1, 1])] + List.filled(7, swimmer(30, [1, 1, none, 1]))
  expect best_total(roster, [team(0, 200)]) == 4
  expect best_total(roster, [team(0, 200), team(0, 200)]) is none
}

test "an empty roster fills no team" {
  expect best_plan([], [team(0, 600)]) is none
  expect best_total([], []) == 0
}

test "the longest times and the widest bracket" {
  roster = List.filled(8, swimmer(150, [599_999, 599_999, 599_999, 599_999]))
  expect best_total(roster, [team(0, Int.max_value()), team(600, 600)]) == 8 * 599_999
}

test "a category takes just the mixes of sexes that it should" {
  (men, women) = (each(0..=4), each(0..=4))
  if men + women > 4 { return }
  roster = List.filled_by(4, at => {
    sex: Sex = if at < men { :male } else if at < men + women { :female } else { :neither }
    swimmer(30, [1, 1, 1, 1], sex: sex)
  })

  filled = Category.all.filter(kind => best_plan(roster, [team(0, 600, "", kind)]) is not none)
  expect filled.map(kind => kind.name).join(" ") == match (men, women) {
    (4, 0) => "men choose"
    (0, 4) => "women choose"
    (2, 2) => "mixed choose"
    else => ""
  }

  expect best_total(roster, [team(0, 600)]) == 4
}

test "a team that may choose leaves the faster men to a team that can't" {
  men = List.filled(4, swimmer(30, [10, 10, 10, 10], sex: :male))
  women = List.filled(4, swimmer(30, [20, 20, 20, 20], sex: :female))
  teams = [team(120, 120, category: :choose), team(120, 120, category: :men)]
  expect best_total(men + women, teams[..1]) == 40
  expect best_total(men + women, teams) == 120
}

test "a named swimmer gets the place, though they're slower at it than at any other" {
  stroke = each(0..4)
  var roster = List.filled(5, swimmer(30, [10, 10, 10, 10])), teams = [team(120, 120)]
  roster[4].times[stroke] = 90
  teams[0].named[stroke] = 4
  expect best_plan(roster, teams) is some(plan) and plan[0][stroke] == 4
  expect best_total(roster, teams) == 120
}

test "four swimmers who can't follow one team's names can still fill another" {
  roster = [swimmer(30, [none, 1, 1, 1])] + List.filled(3, swimmer(30, [1, 1, 1, 1]))
  named = Team { ..team(120, 120), named: [0, none, none, none] }
  divisions = [named.division(), team(120, 120).division()]
  found = candidates.list(roster, generations.of(roster), divisions)
  expect found.map(candidate => candidate.division) == [1]
}

test "a name doesn't let anyone swim twice, without a time, or outside a bracket or category" {
  var roster = List.filled(12, swimmer(30, [1, 1, 1, 1], sex: :male))
  roster[1].times[3] = none
  roster[2].age = 31
  roster[3].sex = :neither
  var teams = List.filled(2, team(120, 120, category: :choose))
  teams[0].named[0] = 0
  expect best_total(roster, teams) == 8

  (at, stroke, named) = each((0, 1, 0), (1, 0, 0), (1, 3, 0), (1, 3, 1), (1, 3, 2), (1, 3, 3))
  teams[at].named[stroke] = u32(named)
  expect best_plan(roster, teams) is none
}

// These compare it with the model.

// Checks the total for each of so many drawn clubs, and returns how many of them could be filled.
fn check_clubs(clubs: Int, draw: fn(u64) -> (List<Swimmer>, List<Team>)) -> Int {
  var filled = 0
  for seed in 0..clubs {
    (roster, teams) = draw(u64(seed))
    expected = lowest_total(roster, teams)
    expect best_total(roster, teams) == expected
    if expected is not none { filled += 1 }
  }

  filled
}

test "agrees with the model, on clubs that can and can't fill their teams" {
  set_time_limit(120s)
  (size, team_count, clubs) =
    each((7, 1, 100), (8, 2, 200), (11, 2, 200), (12, 3, 100), (14, 3, 40))
  filled = check_clubs(clubs, seed => random_club(seed, size, team_count))
  expect clubs / 4 < filled < clubs
}

test "agrees with the model, on clubs with categories" {
  set_time_limit(120s)
  (size, team_count, clubs) = each((7, 1, 100), (8, 2, 200), (11, 2, 100), (12, 3, 60), (14, 3, 20))
  filled = check_clubs(clubs, seed => random_club_with_categories(seed, size, team_count))
  expect clubs / 8 < filled < clubs
}

test "agrees with the model, on clubs with named swimmers" {
  set_time_limit(120s)
  (size, team_count, clubs) =
    each((7, 1, 100), (8, 2, 200), (11, 2, 200), (12, 3, 100), (14, 3, 60))
  filled = check_clubs(clubs, seed => random_club_with_names(seed, size, team_count))
  expect clubs / 10 < filled < clubs
}

fn club_of_two_age_groups(seed: u64) -> (List<Swimmer>, List<Team>) {
  var (roster, teams) = random_club_with_categories(seed, 13, 3)
  var rng = random.new(seed)
  for edit member in roster { member.age = [29, 30, 30, 31, 69, 70][rng.below(6)] }
  for at, edit each in teams {
    each.bracket = [team(120, 159), team(160, 199)][at / 2].bracket
  }

  (roster, teams)
}

test "agrees with the model, on clubs of two age groups" {
  set_time_limit(120s)
  filled = check_clubs(60, club_of_two_age_groups)
  expect 5 < filled < 60
}

test "agrees with the model on any seed" (seed: u64) {
  set_time_limit(120s)
  (roster, teams) = random_club(seed, 9, 2)
  expect best_total(roster, teams) == lowest_total(roster, teams)
}

test "advice that's no use slows the search, but doesn't change its answer" {
  for seed in 0..60 {
    (roster, teams) = random_club(u64(seed), 9, 2)
    generation_of = generations.of(roster)
    pool = candidates.list(roster, generation_of, teams.map(each => each.division()))
    unsolved = Relaxation(9, [0, 1], 1)
    guide = Guide(tallies.list(roster, generation_of, []))
    var search = Search { division_of: [0, 1], limit: 10_000_000, guide }
    search.explore(Branch { pool, must_swim: List.filled(9, false) }, unsolved)
    found = search.best.map(plan => checked_total(roster, teams, plan.map(each => each.lineup)))
    expect found == lowest_total(roster, teams)
  }
}

// The rest are at the real size, which is beyond the model.

// Swimmers slow down with age, and all swim freestyle, but one in five lacks each other stroke.
fn large_club(seed: u64, size: Size) -> List<Swimmer> {
  var rng = random.new(seed), roster = List<Swimmer>()
  for _ in 0..size {
    age = 22 + rng.below(61)
    var times: [Time?; 4] = [none; 4]
    for stroke in 0..4 {
      if rng.below(5) > 0 or stroke == 3 { times[stroke] = 2400 + 30 * age + rng.below(800) }
    }

    roster.push(swimmer(age, times))
  }

  roster
}

// A team for each four swimmers in turn, in the usual 40-year bracket that they fall in.
fn usual_teams(roster: [Swimmer], count: Size) -> List<Team> {
  List.filled_by(count, at => {
    lowest = roster[4 * at..4 * at + 4].sum(each => each.age) / 40 * 40
    team(lowest, lowest + 39)
  })
}

test "with open brackets, it agrees with the library's assignment solver" {
  set_time_limit(120s)
  roster = large_club(u64(each(0..3)), 32)
  seats = 4 * each(3, 8)
  var costs = List<u32>()
  for seat in 0..seats {
    for each in roster { costs.push(u32(each.times[seat % 4] else 1_000_000)) }
  }

  var expected = 0
  for seat, chosen in graph.min_cost_assignment(seats, roster.size, costs) {
    expected += costs[seat * roster.size + Int(chosen else panic("there are enough swimmers"))]
  }

  expect best_total(roster, List.filled(seats / 4, team(0, 600))) == expected
}

test "the order of the swimmers and teams doesn't change the total" {
  set_time_limit(120s)
  roster = large_club(u64(each(0..3)), 36)
  teams = usual_teams(roster, each(5, 9))
  total = best_total(roster, teams) else panic("there's a plan")
  expect best_total(roster.reversed(), teams.reversed()) == total
}

test "sees promptly that a whole club is one year too old for its brackets" {
  set_time_limit(120s)
  roster = large_club(u64(each(0..3)), 36)
  var teams = roster.chunks(4).map(four => team(0, four.sum(each => each.age)))
  teams[0].bracket.highest -= 1
  expect best_plan(roster, teams) is none
}
