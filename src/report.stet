// Words the answer for the coach.
import unicode
import ./clock
import ./obstacle { Promise }
import ./relay {
  Category, Lineup, Stroke, Swimmer, Team, age_sum, category_of, has_categories, is_legal, suits,
  lineup_time, can_be_filled, hundredths, keeps_the_rules, leg, total_time, years,
}

pub fn lineups(roster: [Swimmer], teams: [Team], plan: [Lineup]) -> Text {
  proved require keeps_the_rules(roster, teams, plan)
  claim result
    == range_list(0, teams.size).flat_map(at => card(roster, teams, at, plan[at]).bytes)
      + "Total time: {clock.format(total_time(roster, plan))}\n"

  var text = "", total = 0
  for at in 0..teams.size {
    invariant total == total_time(roster, plan[..at])
    invariant text
      == range_list(0, at).flat_map(each => card(roster, teams, each, plan[each]).bytes)

    text.add(card(roster, teams, at, plan[at]))
    total += time_of(roster, plan[at])
  }

  text + "Total time: {clock.format(total)}\n"
}

fn card(roster: [Swimmer], teams: [Team], at: Int, lineup: Lineup) -> Text {
  cells = rows(roster, lineup)
  body = if has_categories(teams) {
    unicode.format_table(with_sexes(cells, roster, lineup), [:left, :left, :left, :right, :right])
  } else {
    unicode.format_table(cells, [:left, :left, :right, :right])
  }

  "{heading(teams[at], entered_as(roster, teams[at], lineup))}\n{body}\n"
}

// The category that goes in a card's heading.
fn entered_as(roster: [Swimmer], team: Team, lineup: Lineup) -> Category? {
  claim if is_legal(roster, team.division(), lineup) {
    if team.category == :choose {
      result is some(chosen) and chosen != :choose and suits(roster, chosen, lineup)
    } else {
      result == team.category
    }
  }

  if team.category == :choose { category_of(roster, lineup) } else { team.category }
}

// Puts each swimmer's sex after their name.
fn with_sexes(take cells: List<List<Text>>, roster: [Swimmer], lineup: Lineup) -> List<List<Text>> {
  require cells.size == 5
  claim result.size == 5 and is_added_to((old cells)[4], result[4], "")
  claim every at in 0..4 {
    roster[lineup[at]].sex is some(sex) and is_added_to((old cells)[at], result[at], sex.letter)
  }

  for at, swimmer in lineup {
    sex = roster[swimmer].sex else panic("sexes are read if any team has a category")
    cells[at].insert(2, sex.letter)
  }

  cells[4].insert(2, "")
  cells
}

spec fn is_added_to(before: [Text], row: [Text], sex: Str) -> Bool {
  row.size > 2 and row[2] == sex and row[..2] + row[3..] == before
}

// The cells of one team's table: a row for each stroke, and then their sums.
fn rows(roster: [Swimmer], lineup: Lineup) -> List<List<Text>> {
  claim result.size == 5
  claim every at, stroke in Stroke.all {
    swimmer = roster[lineup[at]]
    shows(result[at], stroke.title, swimmer.name, swimmer.age, leg(roster, lineup[at], at))
  }

  claim shows(result[4], "Together", "", years(roster, lineup), hundredths(roster, lineup))

  var found = List<List<Text>>()
  for stroke in Stroke.all {
    swimmer = roster[lineup[Int(stroke)]]
    time = swimmer.times[Int(stroke)] else panic("a plan gives nobody a stroke without a time")
    found.push(["  {stroke.title}", swimmer.name, "{swimmer.age}", clock.format(time)])
  }

  found.push(["  Together", "", "{age_sum(roster, lineup)}", clock.format(time_of(roster, lineup))])
  found
}

spec fn shows(row: [Text], title: Str, name: Str, age: Int, time: Int) -> Bool {
  row.size == 4
    and row[0] == "  {title}"
    and row[1] == name
    and row[2] == signed_decimal(age)
    and clock.meaning(row[3]) == time
}

fn time_of(roster: [Swimmer], lineup: Lineup) -> Int {
  lineup_time(roster, lineup) else panic("a plan gives nobody a stroke without a time")
}

// Says that there's no plan, and why, if the reason is a simple one.
pub fn no_plan(roster: [Swimmer], teams: [Team]) -> Text {
  proved require not can_be_filled(roster, teams)

  "The teams can't all be filled: {reason(roster, teams)}.\n"
}

fn reason(roster: [Swimmer], teams: [Team]) -> Text {
  match obstacle.find(roster, teams) {
    :few_swimmers(needed, listed) => "it takes {needed} swimmers, and the roster has {listed}"
    :few_of_side(side, needed, listed) =>
      "it takes {needed} {side.name}, and the roster has {listed}"
    :few_for_stroke(stroke, needed, able) =>
      few_for(stroke, needed.with_noun("swimmer", "swimmers"), able)
    :few_of_side_for_stroke(side, stroke, needed, able) =>
      few_for(stroke, needed.with_noun(side.one, side.name), able)
    :named_without_time(promise) =>
      "{who(roster, promise)} is named for {place(teams, promise)}, but has no time for it"
    :named_twice(first, again) =>
      "{who(roster, first)} is named for both {place(teams, first)} and {place(teams, again)}"
    :no_lineup(team) => no_four_for(teams[team])
    :no_lineup_with_named(team) => {
      named = obstacle.promises(teams).filter(promise => promise.team == team)
      legs = named.map(promise => "{who(roster, promise)} on {promise.stroke.title.lower_ascii()}")
      "{no_four_for(teams[team])} with {legs.join(" and ")}"
    }
    :only_together => "each could be on its own, but not all at once"
  }
}

fn few_for(stroke: Stroke, needed: Str, able: Int) -> Text {
  "it takes {needed} with a {stroke.title.lower_ascii()} time, and the roster has {able}"
}

fn no_four_for(team: Team) -> Text {
  "no four swimmers can cover the strokes for {heading(team, team.category)}"
}

fn who(roster: [Swimmer], promise: Promise) -> Text { shown(roster[promise.swimmer].name) }

fn place(teams: [Team], promise: Promise) -> Text {
  "{promise.stroke.title.lower_ascii()} on {shown(teams[promise.team].name)}"
}

// A table of one cell makes a name safe to show, in the same way as on a card.
fn shown(name: Str) -> Text { unicode.format_table([[name]], []).trim_suffix("\n") }

fn heading(team: Team, category: Category?) -> Text {
  kind: Text = match category {
    none => ""
    some(:choose) => "men, women or mixed, "
    some(one) => "{one.name}, "
  }

  "{shown(team.name)} ({kind}age sum {team.bracket.lowest} to {team.bracket.highest})"
}
