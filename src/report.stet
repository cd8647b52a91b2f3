// Words the answer for the coach.
import printf
import unicode
import ./clock
import ./obstacle
import ./relay { Lineup, Stroke, Swimmer, Team, age_sum, lineup_time }

pub fn lineups(roster: [Swimmer], teams: [Team], plan: [Lineup]) -> Text {
  var text = "", total = 0
  for at, team in teams {
    lineup = plan[at]
    var rows = List<List<Text>>()
    for stroke in Stroke.all {
      swimmer = roster[lineup[Int(stroke)]]
      time = swimmer.times[Int(stroke)] else panic("a plan gives nobody a stroke without a time")
      rows.push(["  {stroke.title}", swimmer.name, "{swimmer.age}", clock.format(time)])
    }

    time = lineup_time(roster, lineup) else panic("a plan gives nobody a stroke without a time")
    rows.push(["  Together", "", "{age_sum(roster, lineup)}", clock.format(time)])
    text.add("{heading(team)}\n{unicode.format_table(rows, [:left, :left, :right, :right])}\n")
    total += time
  }

  text + "Total time: {clock.format(total)}\n"
}

// Says that there's no plan, and why, if the reason is a simple one.
pub fn no_plan(roster: [Swimmer], teams: [Team]) -> Text {
  "The teams can't all be filled: {reason(roster, teams)}.\n"
}

fn reason(roster: [Swimmer], teams: [Team]) -> Text {
  match obstacle.find(roster, teams) {
    :few_swimmers(needed, listed) => "it takes {needed} swimmers, and the roster has {listed}"
    :few_for_stroke(stroke, needed, able) => {
      swimmers = needed.with_noun("swimmer", "swimmers")
      "it takes {swimmers} with a {stroke.title.lower_ascii()} time, and the roster has {able}"
    }
    :no_lineup(team) => "no four swimmers can cover the strokes for {heading(teams[team])}"
    :only_together => "each could be on its own, but not all at once"
  }
}

fn heading(team: Team) -> Text {
  name = printf.replace_control_chars(team.name)
  "{name} (age sum {team.bracket.lowest} to {team.bracket.highest})"
}
