// Words the answer for the coach.
import printf
import unicode
import ./candidates
import ./clock
import ./relay { Lineup, Stroke, Swimmer, Team, age_sum, lineup_time }

pub fn lineups(roster: [Swimmer], teams: [Team], plan: [Lineup]) -> Text {
  var text = "", total = 0
  for at, team in teams {
    lineup = plan[at]
    var rows = List<List<Text>>()
    for stroke in Stroke.all {
      swimmer = roster[lineup[Int(stroke)]]
      time = swimmer.times[Int(stroke)] else panic("a plan gives nobody a stroke without a time")
      rows.push(["  {stroke.title}", swimmer.name, "{swimmer.age}", clock.format(time)])
    }

    time = lineup_time(roster, lineup) else panic("a plan gives nobody a stroke without a time")
    rows.push(["  Together", "", "{age_sum(roster, lineup)}", clock.format(time)])
    text.add("{heading(team)}\n{unicode.format_table(rows, [:left, :left, :right, :right])}\n")
    total += time
  }

  text + "Total time: {clock.format(total)}\n"
}

// Says that there's no plan, and why, if the reason is a simple one.
pub fn no_plan(roster: [Swimmer], teams: [Team]) -> Text {
  "The teams can't all be filled: {reason(roster, teams)}.\n"
}

fn reason(roster: [Swimmer], teams: [Team]) -> Text {
  if roster.size < 4 * teams.size {
    return "it takes {4 * teams.size} swimmers, and the roster has {roster.size}"
  }

  for stroke in Stroke.all {
    able = roster.count(swimmer => swimmer.times[Int(stroke)] is not none)
    if able < teams.size {
      needed = teams.size.with_noun("swimmer", "swimmers")
      return "it takes {needed} with a {stroke.title.lower_ascii()} time, and the roster has {able}"
    }
  }

  for team in teams {
    if candidates.list(roster, [team.bracket]).is_empty() {
      return "no four swimmers can cover the strokes for {heading(team)}"
    }
  }

  "each could be on its own, but not all at once"
}

fn heading(team: Team) -> Text {
  name = printf.replace_control_chars(team.name)
  "{name} (age sum {team.bracket.lowest} to {team.bracket.highest})"
}
