// Words the answer for the coach.
import unicode
import ./clock
import ./obstacle
import ./relay {
  Lineup, Stroke, Swimmer, Team, age_sum, lineup_time, can_be_filled, hundredths, keeps_the_rules,
  leg, total_time, years,
}

pub fn lineups(roster: [Swimmer], teams: [Team], plan: [Lineup]) -> Text {
  proved require keeps_the_rules(roster, teams, plan)
  claim result
    == range_list(0, teams.size).flat_map(at => card(roster, teams[at], plan[at]).bytes)
      + "Total time: {clock.format(total_time(roster, plan))}\n"

  var text = "", total = 0
  for at, team in teams {
    invariant total == total_time(roster, plan[..at])
    invariant text
      == range_list(0, at).flat_map(each => card(roster, teams[each], plan[each]).bytes)

    text.add(card(roster, team, plan[at]))
    total += time_of(roster, plan[at])
  }

  text + "Total time: {clock.format(total)}\n"
}

fn card(roster: [Swimmer], team: Team, lineup: Lineup) -> Text {
  "{heading(team)}\n{unicode.format_table(rows(roster, lineup), [:left, :left, :right, :right])}\n"
}

// The cells of one team's table: a row for each stroke, and then their sums.
fn rows(roster: [Swimmer], lineup: Lineup) -> List<List<Text>> {
  claim result.size == 5
  claim every at, stroke in Stroke.all {
    swimmer = roster[lineup[at]]
    shows(result[at], stroke.title, swimmer.name, swimmer.age, leg(roster, lineup[at], at))
  }

  claim shows(result[4], "Together", "", years(roster, lineup), hundredths(roster, lineup))

  var found = List<List<Text>>()
  for stroke in Stroke.all {
    swimmer = roster[lineup[Int(stroke)]]
    time = swimmer.times[Int(stroke)] else panic("a plan gives nobody a stroke without a time")
    found.push(["  {stroke.title}", swimmer.name, "{swimmer.age}", clock.format(time)])
  }

  found.push(["  Together", "", "{age_sum(roster, lineup)}", clock.format(time_of(roster, lineup))])
  found
}

spec fn shows(row: [Text], title: Str, name: Str, age: Int, time: Int) -> Bool {
  row.size == 4
    and row[0] == "  {title}"
    and row[1] == name
    and row[2] == signed_decimal(age)
    and clock.meaning(row[3]) == time
}

fn time_of(roster: [Swimmer], lineup: Lineup) -> Int {
  lineup_time(roster, lineup) else panic("a plan gives nobody a stroke without a time")
}

// Says that there's no plan, and why, if the reason is a simple one.
pub fn no_plan(roster: [Swimmer], teams: [Team]) -> Text {
  proved require not can_be_filled(roster, teams)

  "The teams can't all be filled: {reason(roster, teams)}.\n"
}

fn reason(roster: [Swimmer], teams: [Team]) -> Text {
  match obstacle.find(roster, teams) {
    :few_swimmers(needed, listed) => "it takes {needed} swimmers, and the roster has {listed}"
    :few_for_stroke(stroke, needed, able) => {
      swimmers = needed.with_noun("swimmer", "swimmers")
      "it takes {swimmers} with a {stroke.title.lower_ascii()} time, and the roster has {able}"
    }
    :no_lineup(team) => "no four swimmers can cover the strokes for {heading(teams[team])}"
    :only_together => "each could be on its own, but not all at once"
  }
}

fn heading(team: Team) -> Text {
  // A table of one cell makes the name safe to show, in the same way as a swimmer's.
  name = unicode.format_table([[team.name]], []).trim_suffix("\n")
  "{name} (age sum {team.bracket.lowest} to {team.bracket.highest})"
}
