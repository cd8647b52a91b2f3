// These tests run the real main on a simulated machine.
import random
import server/scenarios { CommandResult, run_command, start_command }
import ./clubs { club, club_of_ten, club_of_ten_with_sexes, club_with_column }
import ./coach
import ./model
import ./relay { Swimmer, Team }

pub fn with_files(roster: Str, teams: Str, scene: fn()) {
  with_sheets(roster, "team,lowest,highest\n{teams}", scene)
}

pub fn with_categories(roster: Str, teams: Str, scene: fn()) {
  with_sheets(roster, "team,category,lowest,highest\n{teams}", scene)
}

pub fn with_sheets(roster: Str, teams: Str, scene: fn()) {
  scenarios.run(main, autostart: false, files: [("roster", roster), ("teams", teams)], scene)
}

pub fn not_filled_because(reason: Str) -> CommandResult {
  CommandResult { exit_code: 1, stdout: "The teams can't all be filled: {reason}.\n" }
}

pub fn refused(message: Str) -> CommandResult {
  CommandResult { exit_code: 2, stderr: "medley: {message}\n" }
}

test "prints each team's lineup, and the total" with scenarios {
  expected = """
    A (age sum 120 to 199)
      Backstroke    Eli   35    34.00
      Breaststroke  Cy    33    37.45
      Butterfly     Bo    28    30.25
      Freestyle     Gus   58    35.15
      Together           154  2:16.85

    B (age sum 240 to 279)
      Backstroke    Flo   66    44.20
      Breaststroke  Ann   62    36.00
      Butterfly     Dee   41    33.00
      Freestyle     Hal   71    38.60
      Together           240  2:31.80

    Total time: 4:48.65
    """

  with_files(club, "A,120,199\nB,240,279", () => {
    expect run_command("roster teams") == CommandResult { stdout: "{expected}\n" }
  })
}

test "says when the teams can't all be filled, and why" with scenarios {
  (teams, reason) = each(
    ("A,0,600\nB,0,600\nC,0,600", "it takes 12 swimmers, and the roster has 9"),
    ("A,0,600\nB,280,319", "no four swimmers can cover the strokes for B (age sum 280 to 319)"),
    ("A,240,279\nB,240,279", "each could be on its own, but not all at once"),
  )

  with_files(club, teams, () => {
    expect run_command("roster teams") == not_filled_because(reason)
  })
}

// Runs the command on a club's files, and checks all that it prints.
fn check_command(seed: u64, roster: [Swimmer], teams: [Team]) {
  with_sheets(coach.roster_sheet(seed, roster), coach.teams_sheet(seed, roster, teams), () => {
    result = run_command("roster teams")
    if model.lowest_total(roster, teams) is some(total) {
      expect result.exit_code == 0 and result.stderr == "" and result.stdout.ends_with("\n")
      expect coach.checked_total(roster, teams, result.stdout) == total
    } else {
      expect result == not_filled_because(coach.reason(roster, teams))
    }
  })
}

test "from the files to each printed line, it agrees with the model" (seed: u64) with scenarios {
  set_time_limit(120s)
  (roster, teams) = model.random_club(seed, 9, 2)
  check_command(seed, roster, teams)
}

test "with categories too, each printed line agrees with the model" (seed: u64) with scenarios {
  set_time_limit(120s)
  (roster, teams) = model.random_club_with_categories(seed, 9, 2)
  check_command(seed, roster, teams)
}

test "with named swimmers too, each printed line agrees with the model" (seed: u64) with scenarios {
  set_time_limit(120s)
  (roster, teams) = model.random_club_with_names(seed, 9, 2)
  check_command(seed, roster, teams)
}

test "whatever its heading, a filled-in column isn't passed over" (heading: Text) with scenarios {
  // No column that's read would take this cell, so there has to be a mistake or a warning.
  set_time_limit(120s)
  quoted = "\"" + heading.replace("\"", "\"\"") + "\""
  with_sheets(club, "team,lowest,{quoted},highest\nA,0,,600\nB,0,?!,600", () => {
    expect run_command("roster teams").stderr.lines().size == 1
  })
}

test "each ignored column that's filled in gets a line, and no more" (seed: u64) with scenarios {
  set_time_limit(120s)
  var rng = random.new(seed)
  var rows: List<List<Text>> = [
    ["team", "lowest", "highest", "free"],
    ["A", "0", "600", "Hal"],
    ["B", ["0", "600"][rng.below(2)], "600", ""],
  ]

  plain = rows.map(row => row.join(",")).join("\n")
  blanks: List<Text> = ["", " ", "\u{a0}", "\u{200b}"]
  headings: List<Text> = ["Gender", "sex", "name", "FREE 2", " Notes", "Größe"] + blanks
  var warnings = "", at = 0
  for _ in 0..rng.below(5) {
    at += rng.below(rows[0].size + 1 - at)
    heading = headings[rng.below(headings.size)]
    cells = List.filled_by(2, _ => (blanks + ["women", "-"])[rng.below(6)])
    for row, cell in [heading] + cells { rows[row].insert(at, cell) }
    at += 1

    if cells.all(cell => blanks.has(cell)) { continue }
    column = if blanks.has(heading) {
      "column {at}, with no heading,"
    } else {
      "the column \"{heading}\""
    }

    warnings.add("medley: teams: {column} was ignored\n")
  }

  teams = rows.map(row => row.join(",")).join("\n")
  files = [("roster", club), ("plain", plain[..]), ("teams", teams[..])]
  scenarios.run(main, autostart: false, files: files.map(x => (x.0, x.1.bytes)), () => {
    expected = CommandResult { ..run_command("roster plain"), stderr: warnings }
    expect run_command("roster teams") == expected
  })
}

test "an ignored column isn't mentioned if either file has a mistake" with scenarios {
  (roster, row, message) = each(
    (club, "B,,2,1,", "teams, line 3: lowest is above highest"),
    (club, "B,men,1,2,", `roster, line 1: the header has no column "sex"`),
    ("name", "B,,1,2,", `roster, line 1: the header has no column "age"`),
  )

  with_sheets(roster, "team,category,lowest,highest,Heat\nA,,0,600,1\n{row}", () => {
    expect run_command("roster teams") == refused(message)
  })
}

test "prints times on both sides of a minute, an hour and the longest" with scenarios {
  time = each(1, 1500, 5999, 6000, 6105, 359_999, 360_000, 599_999)
  roster = List.filled_by(8, at => Swimmer { name: "s{at}", age: 20 + at, times: [time; 4] })
  check_command(u64(time), roster, [model.team(0, 600, "A"), model.team(102, 102, "B")])
}

test "an empty roster isn't a mistake" with scenarios {
  with_files("name,age,back,breast,fly,free\n", "A,0,600", () => {
    expect run_command("roster teams")
      == not_filled_because("it takes 4 swimmers, and the roster has 0")
  })
}

test "prints names in full, as they were typed" with scenarios {
  roster = """
    name,age,back,breast,fly,free
    "Lee, Bo",28,31,,,
    Zoë van der Berg-Whitfield,100,,2:01.5,,
    李娜,33,,,30.25,
    o'NEIL,41,,,,29.99
    """

  expected = """
    Old Hands (age sum 200 to 239)
      Backstroke    Lee, Bo                      28    31.00
      Breaststroke  Zoë van der Berg-Whitfield  100  2:01.50
      Butterfly     李娜                         33    30.25
      Freestyle     o'NEIL                       41    29.99
      Together                                  202  3:32.74

    Total time: 3:32.74
    """

  with_files(roster, "Old Hands,200,239", () => {
    expect run_command("roster teams") == CommandResult { stdout: "{expected}\n" }
  })
}

test "names a stroke that too few can swim" with scenarios {
  roster = "name,age,back,breast,fly,free\na,30,1,1,,1\nb,30,1,1,,1\nc,30,1,1,,1\nd,30,1,1,,1"
  with_files(roster, "A,0,600", () => {
    expect run_command("roster teams")
      == not_filled_because("it takes 1 swimmer with a butterfly time, and the roster has 0")
  })
}

test "names the file and the line of a mistake" with scenarios {
  with_files(club, "A,160,199\nB,239,200", () => {
    expect run_command("roster teams") == refused("teams, line 3: lowest is above highest")
    expect run_command("teams roster") == refused(`teams, line 1: the header has no column "name"`)
    expect run_command("roster gone") == refused("gone: no such file or folder")
    expect run_command("roster").exit_code == 2
  })
}

test "a direction mark that was pasted with a name doesn't show" with scenarios {
  mark = each("\u{200e}", "\u{200f}", "\u{61c}")
  with_files(club.replace("Ann", "Ann{mark}"), "Sharks{mark},240,279", () => {
    printout = run_command("roster teams").stdout
    expect printout.starts_with("Sharks (age sum 240 to 279)\n") and printout.contains(" Ann ")
  })
}

test "a name can't send codes to the terminal" with scenarios {
  with_files(club.replace("Ann", "Ann\u{1b}[2J"), "A\u{1b}[2J,240,279", () => {
    result = run_command("roster teams")
    expect result.exit_code == 0 and result.stdout.contains("Ann") and not result.stdout.has(0x1b)
  })
}

test "output that nobody reads is reported as lost" with scenarios {
  with_files(club, each("A,0,600", "Unfilled,0,0"), () => {
    process = start_command("roster teams")
    process.close_output()
    expect process.wait_for_exit(1m) == 3
  })
}

test "a stroke can't have two columns in the teams file" with scenarios {
  teams = """
    team,lowest,highest,free,free
    A,160,199,Hal,
    """

  with_sheets(club_of_ten, teams, () => {
    expect run_command("roster teams")
      == refused(`teams, line 1: the header has two columns "free"`)
  })
}

test "a heading is found with a direction mark or a zero-width space beside it" with scenarios {
  teams = """
    team,\u{200e}category,lowest,highest,free\u{200b}
    A,women,200,239,Flo
    """

  expected = """
    A (women, age sum 200 to 239)
      Backstroke    Mary Jo  F   47    41.33
      Breaststroke  Ann      F   62    36.00
      Butterfly     Dee      F   41    33.00
      Freestyle     Flo      F   66    37.00
      Together                  216  2:27.33

    Total time: 2:27.33
    """

  with_sheets(club_of_ten_with_sexes, teams, () => {
    expect run_command("roster teams") == CommandResult { stdout: "{expected}\n" }
  })
}

test "the card's word for a stroke heads its column, in both files" with scenarios {
  roster = club_of_ten.replace("back,breast,fly,free", "Backstroke,breaststroke,fly,FREESTYLE")
  teams = """
    team,lowest,highest,Butterfly,Freestyle
    A,120,159,,Dee
    B,240,279,Kim,
    """

  expected = """
    A (age sum 120 to 159)
      Backstroke    Eli   35    34.00
      Breaststroke  Cy    33    37.45
      Butterfly     Bo    28    30.25
      Freestyle     Dee   41    31.90
      Together           137  2:13.60

    B (age sum 240 to 279)
      Backstroke    Flo   66    44.20
      Breaststroke  Ann   62    36.00
      Butterfly     Kim   52    41.77
      Freestyle     Hal   71    38.60
      Together           251  2:40.57

    Total time: 4:54.17
    """

  with_sheets(roster, teams, () => {
    expect run_command("roster teams") == CommandResult { stdout: "{expected}\n" }
  })
}

test "a spreadsheet's untidy export is read, with its columns in any order" with scenarios {
  rows = [
    "\u{feff},,,,,,",
    "Free,Age,phone,Name,back,breast,fly",
    `27.1,28,555,"Lee, Bo",31,NT,30.2`,
    "30.50,62,,Ann,38.10,36,34.2",
    "",
    "29.8,33,, Cy ,-,37.45,nt",
    "31.90,41,,Dee,39.63,44.1,33",
    "47,79,,Flo,75.25,1:01.05,",
    ",,,,,,",
    "35.15,58,,Gus,,43.8,38.63",
    "52,81,,Hal,1:01.5,-,-",
    "0:30.05,57,,Eli,34,,",
  ]

  expected = """
    A (age sum 120 to 159)
      Backstroke    Lee, Bo   28    31.00
      Breaststroke  Cy        33    37.45
      Butterfly     Dee       41    33.00
      Freestyle     Eli       57    30.05
      Together               159  2:11.50

    B (age sum 280 to 999)
      Backstroke    Hal   81  1:01.50
      Breaststroke  Ann   62    36.00
      Butterfly     Gus   58    38.63
      Freestyle     Flo   79    47.00
      Together           280  3:03.13

    Total time: 5:14.63
    """

  with_sheets(rows.join("\r\n"), "highest,team,lowest\r\n159,A,120\r\n999,B,280\r\n", () => {
    expect run_command("roster teams") == CommandResult { stdout: "{expected}\n" }
  })
}

test "free and Freestyle are two columns for one stroke" with scenarios {
  with_sheets(club_of_ten, "team,lowest,highest,free,Freestyle\nA,160,199,,Hal\n", () => {
    expect run_command("roster teams")
      == refused(`teams, line 1: the header has two columns "free"`)
  })
}

test "I'm told that Gender was ignored, but not that the roster's addresses were" with scenarios {
  roster = club_with_column("address", [("Bo", "\"4 Mill Lane,\nUpton\"")])
  expected = """
    A (age sum 160 to 199)
      Backstroke    Bo    28    31.00
      Breaststroke  Ann   62    36.00
      Butterfly     Dee   41    33.00
      Freestyle     Cy    33    29.80
      Together           164  2:09.80

    Total time: 2:09.80
    """

  with_sheets(roster, "team,Gender,lowest,highest\nA,women,160,199\n", () => {
    expect run_command("roster teams") == CommandResult {
      stdout: "{expected}\n",
      stderr: "medley: teams: the column \"Gender\" was ignored\n",
    }
  })
}

test "a column with no heading is mentioned, even if the teams can't be filled" with scenarios {
  reason = "no four swimmers can cover the strokes for A (age sum 120 to 159)"
    + " with Flo on backstroke and Hal on freestyle"
  with_sheets(club_of_ten, "team,lowest,highest,,back,free\nA,120,159,heat 2,Flo,Hal\n", () => {
    expect run_command("roster teams") == CommandResult {
      ..not_filled_because(reason),
      stderr: "medley: teams: column 4, with no heading, was ignored\n",
    }
  })
}
