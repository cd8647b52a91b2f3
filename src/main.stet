// medley ROSTER TEAMS
import cli
import io
import system
import ./relay { Swimmer, Team, can_be_filled, is_best }
import ./report
import ./search
import ./sheets

// Prints the medley relay lineups with the lowest total time.
//
// ROSTER is a CSV file with the columns name, age, back, breast, fly and free. A time is written as
// 31.25 or 1:05.20, or left blank. TEAMS is a CSV file with the columns team, lowest and highest,
// which give the limits on the sum of a team's four ages.
data Options { roster: cli.File, teams: cli.File }

Options is cli.Cli { roster as "ROSTER", teams as "TEAMS" }

// The exit codes, apart from 0.
const not_filled = 1
const bad_input = 2
const output_lost = 3

type BadInput { message: Text }

fn read<T: Owned>(file: cli.File, parse: fn(Str) -> T fails sheets.Mistake) -> T {
  text = io.read_text(file.path()) catch e { fail BadInput { message: "{e.unquoted()}" } }
  parse(text) catch e {
    fail BadInput { message: "{file.text()}, line {e.line}: {e.message}" }
  }
}

fn run(options: Options) -> u8 {
  answer(read(options.roster, sheets.read_roster), read(options.teams, sheets.read_teams))
}

fn answer(roster: [Swimmer], teams: [Team]) -> u8 {
  claim if succeeds {
    result == if can_be_filled(roster, teams) { 0 } else { 1 }
  }

  claim if succeeds and result == 0 {
    any search.best_plan(_, _) returned some(plan) {
      is_best(roster, teams, plan) and io.printed() == report.lineups(roster, teams, plan).bytes
    }
  }

  claim if succeeds and result == 1 { io.printed() == report.no_plan(roster, teams).bytes }

  plan = search.best_plan(roster, teams) else {
    io.write_stdout(report.no_plan(roster, teams))
    return not_filled
  }

  io.write_stdout(report.lineups(roster, teams, plan))
  0
}

fn main() -> u8 {
  options = cli.read<Options>("medley") catch e { return cli.report(e) }
  run(options) catch e {
    match e {
      BadInput(bad) => io.report(bad_input, "medley: {system.unquoted_line(bad.message)}")
      io.Error(lost) => io.report(output_lost, "medley: the output is incomplete: {lost}")
    }
  }
}
