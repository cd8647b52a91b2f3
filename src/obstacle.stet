// Works out why the teams can't all be filled.
import ./candidates
import ./generations
import ./relay {
  Category, Division, Lineup, Sex, Stroke, Swimmer, Team, is_legal, keeps_the_rules, with_a_time,
}

part proofs/obstacle

// The sexes that a category can call for, and the category that takes four of each.
pub table Side | sex: Sex | category: Category | one: Str {
  men          | :male    | :men               | "man"
  women        | :female  | :women             | "woman"
}

// A swimmer who's named for a stroke on a team.
pub data Promise { swimmer: u32, stroke: Stroke, team: Int }

// A team is given by its position in the list of teams.
pub type Obstacle =
  | few_swimmers(needed: Int, listed: Int)
  | few_of_side(side: Side, needed: Int, listed: Int)
  | few_for_stroke(stroke: Stroke, needed: Int, able: Int)
  | few_of_side_for_stroke(side: Side, stroke: Stroke, needed: Int, able: Int)
  | named_without_time(Promise)
  | named_twice(first: Promise, again: Promise)
  | no_lineup(team: Int)
  | no_lineup_with_named(team: Int)
  | only_together

// What the coach is told of each obstacle.
pub spec fn Obstacle.is_true(self, roster: [Swimmer], teams: [Team]) -> Bool {
  match self {
    :few_swimmers(needed, listed) =>
      needed == 4 * teams.size and listed == roster.size and listed < needed
    :few_of_side(side, needed, listed) =>
      needed == seats_for(teams, side) and listed == members(roster, side.sex) and listed < needed
    :few_for_stroke(stroke, needed, able) =>
      needed == teams.size and able == with_a_time(roster, stroke) and able < needed
    :few_of_side_for_stroke(side, stroke, needed, able) => needed == teams_of(teams, side.category)
      and able == members_with_a_time(roster, side.sex, stroke)
      and able < needed
    :named_without_time(promise) => promise.is_made_in(teams)
      and promise.swimmer < roster.size
      and roster[promise.swimmer].times[Int(promise.stroke)] is none
    :named_twice(first, again) => first.is_made_in(teams)
      and again.is_made_in(teams)
      and first.swimmer == again.swimmer
      and (first.team != again.team or first.stroke != again.stroke)
    :no_lineup(team) => 0 <= team < teams.size and not has_a_lineup(roster, unnamed(teams[team]))
    :no_lineup_with_named(team) => 0 <= team < teams.size
      and not has_a_lineup(roster, teams[team].division())
      and has_a_lineup(roster, unnamed(teams[team]))
    :only_together => every team in teams { has_a_lineup(roster, team.division()) }
  }
}

spec fn Promise.is_made_in(self, teams: [Team]) -> Bool {
  0 <= @team < teams.size and teams[@team].named[Int(@stroke)] == @swimmer
}

spec fn seats_for(teams: [Team], side: Side) -> Int {
  4 * teams_of(teams, side.category) + 2 * teams_of(teams, :mixed)
}

spec fn teams_of(teams: [Team], category: Category) -> Int {
  teams.count(team => team.category == category)
}

spec fn members(roster: [Swimmer], sex: Sex) -> Int { roster.count(swimmer => swimmer.sex == sex) }

spec fn members_with_a_time(roster: [Swimmer], sex: Sex, stroke: Stroke) -> Int {
  roster.count(swimmer => swimmer.sex == sex and swimmer.times[Int(stroke)] is not none)
}

pub spec fn has_a_lineup(roster: [Swimmer], division: Division) -> Bool {
  any lineup: Lineup { is_legal(roster, division, lineup) }
}

// Returns the simplest obstacle. It doesn't search, so it returns `only_together` even if there's
// a plan.
pub fn find(roster: [Swimmer], teams: [Team]) -> Obstacle {
  claim result.is_true(roster, teams)

  // The coach is never sent to mend something that wasn't in the way.
  claim every plan: List<Lineup> {
    if keeps_the_rules(roster, teams, plan) { result is :only_together }
  } by {
    relay.four_for_each_team(roster, teams, plan)
    if result is :few_for_stroke(stroke, _, _) {
      relay.one_for_each_team(roster, teams, plan, stroke)
    }

    if result is :few_of_side(side, _, _) { enough_of_side(roster, teams, plan, side) }
    if result is :few_of_side_for_stroke(side, stroke, _, _) {
      enough_for_stroke(roster, teams, plan, side, stroke)
    }
  }

  if roster.size < 4 * teams.size { return :few_swimmers(4 * teams.size, roster.size) }

  for side in Side.all {
    needed = 4 * entered(teams, side.category) + 2 * entered(teams, :mixed)
    listed = roster.count(swimmer => swimmer.sex == side.sex)
    if listed < needed { return :few_of_side(side, needed, listed) }
  }

  for stroke in Stroke.all {
    able = roster.count(swimmer => swimmer.times[Int(stroke)] is not none)
    if able < teams.size { return :few_for_stroke(stroke, teams.size, able) }
  }

  for side in Side.all {
    needed = entered(teams, side.category)
    for stroke in Stroke.all {
      able = roster.count(each => each.sex == side.sex and each.times[Int(stroke)] is not none)
      if able < needed { return :few_of_side_for_stroke(side, stroke, needed, able) }
    }
  }

  made = promises(teams)
  for promise in made {
    time = roster[promise.swimmer].times[Int(promise.stroke)]
    if time is none { return :named_without_time(promise) }
  }

  for again in made {
    first = made.first_where(each => each.swimmer == again.swimmer) else panic("it's in the list")
    if first != again { return :named_twice(first, again) }
  }

  for at, team in teams {
    if can_fill(roster, team.division()) { continue }
    is_due_to_names = team.named != relay.all_open and can_fill(roster, unnamed(team))
    return if is_due_to_names { :no_lineup_with_named(at) } else { :no_lineup(at) }
  }

  :only_together
}

pub fn promises(teams: [Team]) -> List<Promise> {
  claim every promise in result { promise.is_made_in(teams) }

  var made = List<Promise>()
  for at, team in teams {
    for stroke in Stroke.all {
      swimmer = team.named[Int(stroke)] else continue
      made.push(Promise { swimmer, stroke, team: at })
    }
  }

  made
}

// What the team would ask of its swimmers if nobody were named.
fn unnamed(team: Team) -> Division { Division { bracket: team.bracket, category: team.category } }

fn entered(teams: [Team], category: Category) -> Int {
  teams.count(team => team.category == category)
}

fn can_fill(roster: [Swimmer], division: Division) -> Bool {
  claim result == has_a_lineup(roster, division)

  not candidates.list(roster, generations.of(roster), [division]).is_empty()
}
