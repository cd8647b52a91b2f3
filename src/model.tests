// A slow, plain version of the rules, which calls none of the program's code, and clubs to try it
// on.
import random
import ./clock { Time }
import ./relay { Age, Bracket, Category, Lineup, Sex, Swimmer, Team }

// Fills one seat at a time. For each set of swimmers used so far, and each age sum and count of men
// and women on the team that's being filled, it keeps the lowest time.
pub fn lowest_total(roster: [Swimmer], teams: [Team]) -> Int? {
  var lowest = Map.of_pairs([((0, Seated {}), 0)])
  for team in teams {
    for stroke in 0..4 {
      var next = Map<(Int, Seated), Int>()
      for (used, seated), total in lowest {
        for at, swimmer in roster {
          time = swimmer.times[stroke] else continue
          if (used & (1 << at)) != 0 or is_kept_from(team, stroke, at) { continue }
          joined = seated.joined_by(swimmer)
          if stroke == 3 and not joined.may_enter(team) { continue }
          key = (used | (1 << at), if stroke == 3 { Seated {} } else { joined })
          edit kept = next.get_or_insert(key, total + time)
          kept = min(kept, total + time)
        }
      }

      lowest = next
    }
  }

  lowest.values().min()
}

fn is_kept_from(team: Team, stroke: Int, swimmer: Int) -> Bool {
  team.named[stroke] is some(named) and Int(named) != swimmer
}

type Seated { ages: Int = 0, men: Int = 0, women: Int = 0 }

fn Seated.joined_by(self, swimmer: Swimmer) -> Seated {
  Seated {
    ages: @ages + swimmer.age,
    men: @men + if swimmer.sex == :male { 1 } else { 0 },
    women: @women + if swimmer.sex == :female { 1 } else { 0 },
  }
}

fn Seated.may_enter(self, team: Team) -> Bool {
  if @ages < team.bracket.lowest or @ages > team.bracket.highest { return false }
  category = team.category else return true
  (@men == 4 and category is :men | :choose)
    or (@women == 4 and category is :women | :choose)
    or (@men == 2 and @women == 2 and category is :mixed | :choose)
}

// Returns the plan's total time, and fails the test if the plan breaks a rule.
pub fn checked_total(roster: [Swimmer], teams: [Team], plan: [Lineup]) -> Int {
  if plan.size != teams.size { panic("a team has no lineup") }
  var total = 0, used = Set<u32>()
  for at, team in teams {
    var seated = Seated {}
    for stroke, swimmer in plan[at] {
      if not used.add(swimmer) { panic("someone swims twice") }
      if is_kept_from(team, stroke, swimmer) { panic("someone has a named swimmer's place") }
      total += roster[swimmer].times[stroke] else panic("someone has no time for their stroke")
      seated = seated.joined_by(roster[swimmer])
    }

    if not seated.may_enter(team) { panic("outside the bracket or the category") }
  }

  total
}

pub fn swimmer(age: Age, times: [Time?; 4], name: Str = "", sex: Sex? = none) -> Swimmer {
  Swimmer { name, age, times, sex }
}

pub fn team(lowest: Int, highest: Int, name: Str = "", category: Category? = none) -> Team {
  Team { name, bracket: Bracket { lowest, highest }, category }
}

// The seed also decides how often times tie or are missing, and how narrow the brackets are.
pub fn random_club(seed: u64, size: Size, team_count: Size) -> (List<Swimmer>, List<Team>) {
  var rng = random.new(seed)
  time_spread = [1, 3, 2000, 590_000][rng.below(4)]
  age_spread = [2, 6, 60][rng.below(3)]
  width = [1, 2, age_spread, 3 * age_spread][rng.below(4)]
  missing_in_ten = rng.below(6)

  var roster = List<Swimmer>(), teams = List<Team>()
  for at in 0..size {
    var times: [Time?; 4] = [none; 4]
    for edit time in times {
      if rng.below(10) >= missing_in_ten { time = 1 + rng.below(time_spread) }
    }

    roster.push(swimmer(20 + rng.below(age_spread), times, "s{at}"))
  }

  // A bracket is near the age sum of some four swimmers, so that it can often be filled.
  for quartet in roster.chunks(4).list().first_items(team_count) {
    lowest = quartet.sum(each => each.age) - rng.below(width)
    name = "t{teams.size}"
    if teams.last() is some(last) and rng.below(4) == 0 {
      teams.push(Team { name, bracket: last.bracket })
    } else {
      teams.push(team(max(lowest, 0), lowest + width - 1, name))
    }
  }

  (roster, teams)
}

// The same club, with sexes, and a category for the first team and most others. The sexes of each
// four swimmers usually suit the team whose bracket they fit, but then a few are changed.
pub fn random_club_with_categories(
  seed: u64,
  size: Size,
  team_count: Size,
) -> (List<Swimmer>, List<Team>) {
  var (roster, teams) = random_club(seed, size, team_count)
  var rng = random.new(~seed)
  for edit member in roster { member.sex = Sex.all[rng.below(3)] }
  for at, edit team in teams {
    if at > 0 and rng.below(5) == 0 { continue }
    kind = rng.below(3)
    team.category = if rng.below(2) == 0 { :choose } else { Category.all[kind] }
    for seat in 0..4 {
      roster[4 * at + seat].sex = if seat < [4, 0, 2][kind] { :male } else { :female }
    }
  }

  for _ in 0..rng.below(3) { roster[rng.below(size)].sex = Sex.all[rng.below(3)] }

  // Now and then, nobody of one sex swims some stroke.
  if rng.below(6) == 0 {
    (sex, stroke) = (Sex.all[rng.below(2)], rng.below(4))
    for edit member in roster {
      if member.sex == sex { member.times[stroke] = none }
    }
  }

  (roster, teams)
}

// One of those clubs, with or without categories, in which some places are named. A name is usually
// one of the four swimmers whom the team's bracket fits, but now and then it's anyone at all.
pub fn random_club_with_names(
  seed: u64,
  size: Size,
  team_count: Size,
) -> (List<Swimmer>, List<Team>) {
  var rng = random.new(seed ^ 0x5555)
  var (roster, teams) = if rng.below(2) == 0 {
    random_club(seed, size, team_count)
  } else {
    random_club_with_categories(seed, size, team_count)
  }

  for at, edit team in teams {
    named_in_four = [0, 1, 1, 2, 4][rng.below(5)]
    turn = rng.below(4)
    for stroke, edit place in team.named {
      if rng.below(4) >= named_in_four { continue }
      place = u32(if rng.below(8) == 0 { rng.below(size) } else { 4 * at + (stroke + turn) % 4 })
    }
  }

  (roster, teams)
}
