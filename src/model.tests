// A slow, plain version of SPEC.md, which calls none of the program's code, and clubs to try it on.
import random
import ./clock { Time }
import ./relay { Age, Bracket, Lineup, Swimmer, Team }

// Fills one seat at a time. For each set of swimmers used so far, and each age sum of the team
// that's being filled, it keeps the lowest time.
pub fn lowest_total(roster: [Swimmer], teams: [Team]) -> Int? {
  var lowest = Map.of_pairs([((0, 0), 0)])
  for team in teams {
    for stroke in 0..4 {
      var next = Map<(Int, Int), Int>()
      for (used, ages), total in lowest {
        for at, swimmer in roster {
          time = swimmer.times[stroke] else continue
          if (used & (1 << at)) != 0 { continue }
          sum = ages + swimmer.age
          if stroke == 3 and not (team.bracket.lowest <= sum <= team.bracket.highest) { continue }
          key = (used | (1 << at), if stroke == 3 { 0 } else { sum })
          edit kept = next.get_or_insert(key, total + time)
          kept = min(kept, total + time)
        }
      }

      lowest = next
    }
  }

  lowest.values().min()
}

// Returns the plan's total time, and fails the test if the plan breaks a rule.
pub fn checked_total(roster: [Swimmer], teams: [Team], plan: [Lineup]) -> Int {
  if plan.size != teams.size { panic("a team has no lineup") }
  var total = 0, used = Set<u32>()
  for at, team in teams {
    var ages = 0
    for stroke, swimmer in plan[at] {
      if not used.add(swimmer) { panic("someone swims twice") }
      total += roster[swimmer].times[stroke] else panic("someone has no time for their stroke")
      ages += roster[swimmer].age
    }

    if ages < team.bracket.lowest or ages > team.bracket.highest { panic("outside the bracket") }
  }

  total
}

pub fn swimmer(age: Age, times: [Time?; 4], name: Str = "") -> Swimmer {
  Swimmer { name, age, times }
}

pub fn team(lowest: Int, highest: Int, name: Str = "") -> Team {
  Team { name, bracket: Bracket { lowest, highest } }
}

// The seed also decides how often times tie or are missing, and how narrow the brackets are.
pub fn random_club(seed: u64, size: Size, team_count: Size) -> (List<Swimmer>, List<Team>) {
  var rng = random.new(seed)
  time_spread = [1, 3, 2000, 590_000][rng.below(4)]
  age_spread = [2, 6, 60][rng.below(3)]
  width = [1, 2, age_spread, 3 * age_spread][rng.below(4)]
  missing_in_ten = rng.below(6)

  var roster = List<Swimmer>(), teams = List<Team>()
  for at in 0..size {
    var times: [Time?; 4] = [none; 4]
    for edit time in times {
      if rng.below(10) >= missing_in_ten { time = 1 + rng.below(time_spread) }
    }

    roster.push(swimmer(20 + rng.below(age_spread), times, "s{at}"))
  }

  // A bracket is near the age sum of some four swimmers, so that it can often be filled.
  for quartet in roster.chunks(4).list().first_items(team_count) {
    lowest = quartet.sum(each => each.age) - rng.below(width)
    name = "t{teams.size}"
    if teams.last() is some(last) and rng.below(4) == 0 {
      teams.push(Team { name, bracket: last.bracket })
    } else {
      teams.push(team(max(lowest, 0), lowest + width - 1, name))
    }
  }

  (roster, teams)
}
