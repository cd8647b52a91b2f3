// These tests run the real main on a simulated machine. So do those in categories.tests and
// named_swimmers.tests, and some in csv_table.tests, ditto.tests and names.tests.
import server/scenarios { CommandResult, run_command, start_command }
import ./clubs { club }
import ./coach
import ./model
import ./relay { Swimmer, Team }

// Plays the scene on a machine that has the files `roster` and `teams`.
pub fn with_sheets(roster: Str, teams: Str, scene: fn()) {
  scenarios.run(main, autostart: false, files: [("roster", roster), ("teams", teams)], scene)
}

// These two put a header above the teams.
pub fn with_files(roster: Str, teams: Str, scene: fn()) {
  with_sheets(roster, "team,lowest,highest\n{teams}", scene)
}

pub fn with_categories(roster: Str, teams: Str, scene: fn()) {
  with_sheets(roster, "team,category,lowest,highest\n{teams}", scene)
}

pub fn not_filled_because(reason: Str) -> CommandResult {
  CommandResult { exit_code: 1, stdout: "The teams can't all be filled: {reason}.\n" }
}

pub fn refused(message: Str) -> CommandResult {
  CommandResult { exit_code: 2, stderr: "medley: {message}\n" }
}

// The cards.

test "prints each team's lineup, and the total" with scenarios {
  expected = """
    A (age sum 120 to 199)
      Backstroke    Eli   35    34.00
      Breaststroke  Cy    33    37.45
      Butterfly     Bo    28    30.25
      Freestyle     Gus   58    35.15
      Together           154  2:16.85

    B (age sum 240 to 279)
      Backstroke    Flo   66    44.20
      Breaststroke  Ann   62    36.00
      Butterfly     Dee   41    33.00
      Freestyle     Hal   71    38.60
      Together           240  2:31.80

    Total time: 4:48.65
    """

  with_files(club, "A,120,199\nB,240,279", () => {
    expect run_command("roster teams") == CommandResult { stdout: "{expected}\n" }
  })
}

test "prints names in full, as they were typed" with scenarios {
  roster = """
    name,age,back,breast,fly,free
    "Lee, Bo",28,31,,,
    Zoë van der Berg-Whitfield,100,,2:01.5,,
    李娜,33,,,30.25,
    o'NEIL,41,,,,29.99
    """

  expected = """
    Old Hands (age sum 200 to 239)
      Backstroke    Lee, Bo                      28    31.00
      Breaststroke  Zoë van der Berg-Whitfield  100  2:01.50
      Butterfly     李娜                         33    30.25
      Freestyle     o'NEIL                       41    29.99
      Together                                  202  3:32.74

    Total time: 3:32.74
    """

  with_files(roster, "Old Hands,200,239", () => {
    expect run_command("roster teams") == CommandResult { stdout: "{expected}\n" }
  })
}

test "a direction mark that was pasted with a name doesn't show" with scenarios {
  mark = each("\u{200e}", "\u{200f}", "\u{61c}")
  with_files(club.replace("Ann", "Ann{mark}"), "Sharks{mark},240,279", () => {
    printout = run_command("roster teams").stdout
    expect printout.starts_with("Sharks (age sum 240 to 279)\n") and printout.contains(" Ann ")
  })
}

test "a name can't send codes to the terminal" with scenarios {
  with_files(club.replace("Ann", "Ann\u{1b}[2J"), "A\u{1b}[2J,240,279", () => {
    result = run_command("roster teams")
    expect result.exit_code == 0 and result.stdout.contains("Ann") and not result.stdout.has(0x1b)
  })
}

// Teams that can't be filled.

test "says when the teams can't all be filled, and why" with scenarios {
  (teams, reason) = each(
    ("A,0,600\nB,0,600\nC,0,600", "it takes 12 swimmers, and the roster has 9"),
    ("A,0,600\nB,280,319", "no four swimmers can cover the strokes for B (age sum 280 to 319)"),
    ("A,240,279\nB,240,279", "each could be on its own, but not all at once"),
  )

  with_files(club, teams, () => {
    expect run_command("roster teams") == not_filled_because(reason)
  })
}

test "names a stroke that too few can swim" with scenarios {
  roster = "name,age,back,breast,fly,free\na,30,1,1,,1\nb,30,1,1,,1\nc,30,1,1,,1\nd,30,1,1,,1"
  with_files(roster, "A,0,600", () => {
    expect run_command("roster teams")
      == not_filled_because("it takes 1 swimmer with a butterfly time, and the roster has 0")
  })
}

test "an empty roster isn't a mistake" with scenarios {
  with_files("name,age,back,breast,fly,free\n", "A,0,600", () => {
    expect run_command("roster teams")
      == not_filled_because("it takes 4 swimmers, and the roster has 0")
  })
}

// Mistakes, and lost output.

test "names the file and the line of a mistake" with scenarios {
  with_files(club, "A,160,199\nB,239,200", () => {
    expect run_command("roster teams") == refused("teams, line 3: lowest is above highest")
    expect run_command("teams roster") == refused(`teams, line 1: the header has no column "name"`)
    expect run_command("roster gone") == refused("gone: no such file or folder")
    expect run_command("roster").exit_code == 2
  })
}

test "output that nobody reads is reported as lost" with scenarios {
  with_files(club, each("A,0,600", "Unfilled,0,0"), () => {
    process = start_command("roster teams")
    process.close_output()
    expect process.wait_for_exit(1m) == 3
  })
}

// Every printed line, against the model.

// Runs the command on a club's files, and checks all that it prints.
fn check_command(seed: u64, roster: [Swimmer], teams: [Team]) {
  with_sheets(coach.roster_sheet(seed, roster), coach.teams_sheet(seed, roster, teams), () => {
    result = run_command("roster teams")
    if model.lowest_total(roster, teams) is some(total) {
      expect result.exit_code == 0 and result.stderr == "" and result.stdout.ends_with("\n")
      expect coach.checked_total(roster, teams, result.stdout) == total
    } else {
      expect result == not_filled_because(coach.reason(roster, teams))
    }
  })
}

test "from the files to each printed line, it agrees with the model" (seed: u64) with scenarios {
  set_time_limit(120s)
  (roster, teams) = model.random_club(seed, 9, 2)
  check_command(seed, roster, teams)
}

test "with categories too, each printed line agrees with the model" (seed: u64) with scenarios {
  set_time_limit(120s)
  (roster, teams) = model.random_club_with_categories(seed, 9, 2)
  check_command(seed, roster, teams)
}

test "with named swimmers too, each printed line agrees with the model" (seed: u64) with scenarios {
  set_time_limit(120s)
  (roster, teams) = model.random_club_with_names(seed, 9, 2)
  check_command(seed, roster, teams)
}

test "prints times on both sides of a minute, an hour and the longest" with scenarios {
  time = each(1, 1500, 5999, 6000, 6105, 359_999, 360_000, 599_999)
  roster = List.filled_by(8, at => Swimmer { name: "s{at}", age: 20 + at, times: [time; 4] })
  check_command(u64(time), roster, [model.team(0, 600, "A"), model.team(102, 102, "B")])
}
