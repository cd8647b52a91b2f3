// medley ROSTER TEAMS
import cli
import io
import system
import ./csv_table { Mistake }
import ./relay { Swimmer, Team, can_be_filled, has_categories, is_best }
import ./report
import ./search
import ./sheets

// Prints the medley relay lineups with the lowest total time.
//
// ROSTER is a CSV file with the columns name, age, back, breast, fly and free. A time is written as
// 31.25 or 1:05.20, or left blank. TEAMS is a CSV file with the columns team, lowest and highest,
// which give the limits on the sum of a team's four ages. In both files, a stroke may be spelled
// out as backstroke, breaststroke, butterfly or freestyle.
//
// TEAMS may also have a column category: men, women, mixed (two of each), choose (whichever of
// those gives the lowest total) or blank (any four swimmers). If any team has a category, ROSTER
// needs a column sex, with M or male, F or female, or X for every swimmer. X can only swim on a
// team with no category.
//
// TEAMS may also have any of the columns back, breast, fly and free. A name from ROSTER in one of
// them puts that swimmer on that stroke for that team, and a blank leaves the place open. The open
// places are filled for the lowest total.
//
// Other columns are ignored. If one in TEAMS has anything in it, a line on standard error says so.
data Options { roster: cli.File, teams: cli.File }

Options is cli.Cli { roster as "ROSTER", teams as "TEAMS" }

// The exit codes, apart from 0.
const not_filled = 1
const bad_input = 2
const output_lost = 3

type BadInput { message: Text }

fn read(file: cli.File) -> Text {
  io.read_text(file.path()) catch e { fail BadInput { message: "{e.unquoted()}" } }
}

// Puts the file's name on a mistake.
fn in_file<T: Owned>(file: cli.File, parse: fn() -> T fails Mistake) -> T {
  parse() catch e {
    fail BadInput { message: "{file.text()}, line {e.line}: {e.message}" }
  }
}

fn run(options: Options) -> u8 {
  // The roster's mistakes come first, but only the teams can say whether its sexes matter.
  roster_text = read(options.roster)
  var roster = in_file(options.roster, () => sheets.read_roster(roster_text))
  teams_text = read(options.teams)
  sheet = in_file(options.teams, () => sheets.read_teams(teams_text, roster))
  if has_categories(sheet.teams) {
    roster = in_file(options.roster, () => sheets.read_roster(roster_text, with_sexes: true))
  }

  for warning in sheet.warnings {
    Log.line("medley: {system.unquoted_line("{options.teams.text()}: {warning}")}")
  }

  answer(roster, sheet.teams)
}

fn answer(roster: [Swimmer], teams: [Team]) -> u8 {
  claim if succeeds {
    result == if can_be_filled(roster, teams) { 0 } else { 1 }
  }

  claim if succeeds and result == 0 {
    any search.best_plan(_, _) returned some(plan) {
      is_best(roster, teams, plan) and io.printed() == report.lineups(roster, teams, plan).bytes
    }
  }

  claim if succeeds and result == 1 { io.printed() == report.no_plan(roster, teams).bytes }

  plan = search.best_plan(roster, teams) else {
    io.write_stdout(report.no_plan(roster, teams))
    return not_filled
  }

  io.write_stdout(report.lineups(roster, teams, plan))
  0
}

fn main() -> u8 {
  options = cli.read<Options>("medley") catch e { return cli.report(e) }
  run(options) catch e {
    match e {
      BadInput(bad) => io.report(bad_input, "medley: {system.unquoted_line(bad.message)}")
      io.Error(lost) => io.report(output_lost, "medley: the output is incomplete: {lost}")
    }
  }
}
