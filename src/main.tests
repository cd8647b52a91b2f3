// These tests run the real main on a simulated machine.
import random
import server/scenarios { CommandResult, run_command, start_command }
import ./coach
import ./model
import ./relay { Swimmer, Team }

const club = """
  name,age,back,breast,fly,free
  Ann,62,30.10,36.00,29.50,26.00
  Bo,28,31.00,,30.25,27.10
  Cy,33,,37.45,,28.00
  Dee,41,35.50,41.00,33.00,29.99
  Eli,35,34.00,,,28.40
  Flo,66,44.20,1:01.05,,37.00
  Gus,58,41.00,47.30,,35.15
  Hal,71,,52.00,,38.60
  Ida,25,45.00,,,39.00
  """

fn with_files(roster: Str, teams: Str, scene: fn()) {
  with_sheets(roster, "team,lowest,highest\n{teams}", scene)
}

fn with_categories(roster: Str, teams: Str, scene: fn()) {
  with_sheets(roster, "team,category,lowest,highest\n{teams}", scene)
}

fn with_sheets(roster: Str, teams: Str, scene: fn()) {
  scenarios.run(main, autostart: false, files: [("roster", roster), ("teams", teams)], scene)
}

fn not_filled_because(reason: Str) -> CommandResult {
  CommandResult { exit_code: 1, stdout: "The teams can't all be filled: {reason}.\n" }
}

fn refused(message: Str) -> CommandResult {
  CommandResult { exit_code: 2, stderr: "medley: {message}\n" }
}

test "prints each team's lineup, and the total" with scenarios {
  expected = """
    A (age sum 120 to 199)
      Backstroke    Eli   35    34.00
      Breaststroke  Cy    33    37.45
      Butterfly     Bo    28    30.25
      Freestyle     Gus   58    35.15
      Together           154  2:16.85

    B (age sum 240 to 279)
      Backstroke    Flo   66    44.20
      Breaststroke  Ann   62    36.00
      Butterfly     Dee   41    33.00
      Freestyle     Hal   71    38.60
      Together           240  2:31.80

    Total time: 4:48.65
    """

  with_files(club, "A,120,199\nB,240,279", () => {
    expect run_command("roster teams") == CommandResult { stdout: "{expected}\n" }
  })
}

test "says when the teams can't all be filled, and why" with scenarios {
  (teams, reason) = each(
    ("A,0,600\nB,0,600\nC,0,600", "it takes 12 swimmers, and the roster has 9"),
    ("A,0,600\nB,280,319", "no four swimmers can cover the strokes for B (age sum 280 to 319)"),
    ("A,240,279\nB,240,279", "each could be on its own, but not all at once"),
  )

  with_files(club, teams, () => {
    expect run_command("roster teams") == not_filled_because(reason)
  })
}

// Runs the command on a club's files, and checks all that it prints.
fn check_command(seed: u64, roster: [Swimmer], teams: [Team]) {
  with_sheets(coach.roster_sheet(seed, roster), coach.teams_sheet(seed, roster, teams), () => {
    result = run_command("roster teams")
    if model.lowest_total(roster, teams) is some(total) {
      expect result.exit_code == 0 and result.stderr == "" and result.stdout.ends_with("\n")
      expect coach.checked_total(roster, teams, result.stdout) == total
    } else {
      expect result == not_filled_because(coach.reason(roster, teams))
    }
  })
}

test "from the files to each printed line, it agrees with the model" (seed: u64) with scenarios {
  set_time_limit(120s)
  (roster, teams) = model.random_club(seed, 9, 2)
  check_command(seed, roster, teams)
}

test "with categories too, each printed line agrees with the model" (seed: u64) with scenarios {
  set_time_limit(120s)
  (roster, teams) = model.random_club_with_categories(seed, 9, 2)
  check_command(seed, roster, teams)
}

test "with named swimmers too, each printed line agrees with the model" (seed: u64) with scenarios {
  set_time_limit(120s)
  (roster, teams) = model.random_club_with_names(seed, 9, 2)
  check_command(seed, roster, teams)
}

test "whatever its heading, a filled-in column isn't passed over" (heading: Text) with scenarios {
  // No column that's read would take this cell, so there has to be a mistake or a warning.
  set_time_limit(120s)
  quoted = "\"" + heading.replace("\"", "\"\"") + "\""
  with_sheets(club, "team,lowest,{quoted},highest\nA,0,,600\nB,0,?!,600", () => {
    expect run_command("roster teams").stderr.lines().size == 1
  })
}

test "each ignored column that's filled in gets a line, and no more" (seed: u64) with scenarios {
  set_time_limit(120s)
  var rng = random.new(seed)
  var rows: List<List<Text>> = [
    ["team", "lowest", "highest", "free"],
    ["A", "0", "600", "Hal"],
    ["B", ["0", "600"][rng.below(2)], "600", ""],
  ]

  plain = rows.map(row => row.join(",")).join("\n")
  blanks: List<Text> = ["", " ", "\u{a0}", "\u{200b}"]
  headings: List<Text> = ["Gender", "sex", "name", "FREE 2", " Notes", "Größe"] + blanks
  var warnings = "", at = 0
  for _ in 0..rng.below(5) {
    at += rng.below(rows[0].size + 1 - at)
    heading = headings[rng.below(headings.size)]
    cells = List.filled_by(2, _ => (blanks + ["women", "-"])[rng.below(6)])
    for row, cell in [heading] + cells { rows[row].insert(at, cell) }
    at += 1

    if cells.all(cell => blanks.has(cell)) { continue }
    column = if blanks.has(heading) {
      "column {at}, with no heading,"
    } else {
      "the column \"{heading}\""
    }

    warnings.add("medley: teams: {column} was ignored\n")
  }

  teams = rows.map(row => row.join(",")).join("\n")
  files = [("roster", club), ("plain", plain[..]), ("teams", teams[..])]
  scenarios.run(main, autostart: false, files: files.map(x => (x.0, x.1.bytes)), () => {
    expected = CommandResult { ..run_command("roster plain"), stderr: warnings }
    expect run_command("roster teams") == expected
  })
}

test "an ignored column isn't mentioned if either file has a mistake" with scenarios {
  (roster, row, message) = each(
    (club, "B,,2,1,", "teams, line 3: lowest is above highest"),
    (club, "B,men,1,2,", `roster, line 1: the header has no column "sex"`),
    ("name", "B,,1,2,", `roster, line 1: the header has no column "age"`),
  )

  with_sheets(roster, "team,category,lowest,highest,Heat\nA,,0,600,1\n{row}", () => {
    expect run_command("roster teams") == refused(message)
  })
}

test "prints times on both sides of a minute, an hour and the longest" with scenarios {
  time = each(1, 1500, 5999, 6000, 6105, 359_999, 360_000, 599_999)
  roster = List.filled_by(8, at => Swimmer { name: "s{at}", age: 20 + at, times: [time; 4] })
  check_command(u64(time), roster, [model.team(0, 600, "A"), model.team(102, 102, "B")])
}

test "an empty roster isn't a mistake" with scenarios {
  with_files("name,age,back,breast,fly,free\n", "A,0,600", () => {
    expect run_command("roster teams")
      == not_filled_because("it takes 4 swimmers, and the roster has 0")
  })
}

test "prints names in full, as they were typed" with scenarios {
  roster = """
    name,age,back,breast,fly,free
    "Lee, Bo",28,31,,,
    Zoë van der Berg-Whitfield,100,,2:01.5,,
    李娜,33,,,30.25,
    o'NEIL,41,,,,29.99
    """

  expected = """
    Old Hands (age sum 200 to 239)
      Backstroke    Lee, Bo                      28    31.00
      Breaststroke  Zoë van der Berg-Whitfield  100  2:01.50
      Butterfly     李娜                         33    30.25
      Freestyle     o'NEIL                       41    29.99
      Together                                  202  3:32.74

    Total time: 3:32.74
    """

  with_files(roster, "Old Hands,200,239", () => {
    expect run_command("roster teams") == CommandResult { stdout: "{expected}\n" }
  })
}

test "names a stroke that too few can swim" with scenarios {
  roster = "name,age,back,breast,fly,free\na,30,1,1,,1\nb,30,1,1,,1\nc,30,1,1,,1\nd,30,1,1,,1"
  with_files(roster, "A,0,600", () => {
    expect run_command("roster teams")
      == not_filled_because("it takes 1 swimmer with a butterfly time, and the roster has 0")
  })
}

test "names the file and the line of a mistake" with scenarios {
  with_files(club, "A,160,199\nB,239,200", () => {
    expect run_command("roster teams") == refused("teams, line 3: lowest is above highest")
    expect run_command("teams roster") == refused(`teams, line 1: the header has no column "name"`)
    expect run_command("roster gone") == refused("gone: no such file or folder")
    expect run_command("roster").exit_code == 2
  })
}

test "a mistake about a category or a sex is put down to the right file" with scenarios {
  (teams, message) = each(
    ("A,,0,600\nB,men,0,600", `roster, line 1: the header has no column "sex"`),
    (
      "A,men,0,600\nB,open,0,600",
      `teams, line 3: category should be men, women, mixed, choose or blank, but is "open"`,
    ),
  )

  with_categories(club, teams, () => { expect run_command("roster teams") == refused(message) })
}

test "a wrong category is pointed out before a wrong sex" with scenarios {
  roster = club_of_ten_with_sexes.replace("Flo,F", "Flo,?")
  with_categories(roster, "A,mixed,120,159\nB,open,200,239\n", () => {
    expect run_command("roster teams") == refused(
      `teams, line 3: category should be men, women, mixed, choose or blank, but is "open"`
    )
  })
}

test "the help explains the columns category and sex" with scenarios {
  with_files(club, "", () => {
    help = run_command("--help").stdout
    expect ["category", "mixed", "choose", "sex", "female"].all(word => help.contains(word))
  })
}

test "the help explains the columns that name swimmers" with scenarios {
  with_files(club, "", () => {
    help = run_command("--help").stdout.words().list().join(" ")
    expect help.contains("TEAMS may also have any of the columns back, breast, fly and free")
  })
}

test "a name that can't be followed isn't a mistake, but leaves the teams unfilled" with scenarios {
  (teams, reason) = each(
    ("A,0,600,hal,", "Hal is named for butterfly on A, but has no time for it"),
    ("A,0,600,,Hal\nB,0,600,,HAL", "Hal is named for both freestyle on A and freestyle on B"),
    (
      "A,120,149,,Hal",
      "no four swimmers can cover the strokes for A (age sum 120 to 149) with Hal on freestyle",
    ),
    ("A,0,600,,Hal\nB,240,279,,", "each could be on its own, but not all at once"),
  )

  with_sheets(club, "team,lowest,highest,fly,free\n{teams}", () => {
    expect run_command("roster teams") == not_filled_because(reason)
  })
}

test "a swimmer who's named twice is shown as in the roster, with both places" with scenarios {
  with_sheets(
    club_of_ten,
    "team,lowest,highest,back,free\nA,160,199,,Hal\nB,240,279,hal,\n",
    () => {
      expect run_command("roster teams")
        == not_filled_because("Hal is named for both freestyle on A and backstroke on B")
    },
  )
}

test "a name without a time is blamed before an earlier one that's there twice" with scenarios {
  teams = """
    team,lowest,highest,back,breast,fly,free
    A,120,159,Bo,,,Bo
    B,240,279,,,Hal,
    """

  with_sheets(club_of_ten, "{teams}\n", () => {
    expect run_command("roster teams")
      == not_filled_because("Hal is named for butterfly on B, but has no time for it")
  })
}

test "a swimmer who's listed with two kinds of apostrophe doesn't swim twice" with scenarios {
  roster = """
    name,age,back,breast,fly,free
    Pat O'Neil,40,31,,,
    Bo,40,,32,,
    Cy,40,,,33,
    Pat O\u{2019}Neil,40,,,,34
    """

  with_files(roster, "A,160,199", () => {
    expect run_command("roster teams")
      == refused("roster, line 5: Pat O\u{2019}Neil is already on line 2")
  })
}

test "a direction mark that was pasted with a name doesn't show" with scenarios {
  mark = each("\u{200e}", "\u{200f}", "\u{61c}")
  with_files(club.replace("Ann", "Ann{mark}"), "Sharks{mark},240,279", () => {
    printout = run_command("roster teams").stdout
    expect printout.starts_with("Sharks (age sum 240 to 279)\n") and printout.contains(" Ann ")
  })
}

test "a name can't send codes to the terminal" with scenarios {
  with_files(club.replace("Ann", "Ann\u{1b}[2J"), "A\u{1b}[2J,240,279", () => {
    result = run_command("roster teams")
    expect result.exit_code == 0 and result.stdout.contains("Ann") and not result.stdout.has(0x1b)
  })
}

test "output that nobody reads is reported as lost" with scenarios {
  with_files(club, each("A,0,600", "Unfilled,0,0"), () => {
    process = start_command("roster teams")
    process.close_output()
    expect process.wait_for_exit(1m) == 3
  })
}

// The owner's own cases for categories.

test "a men's, a women's and a mixed team" with scenarios {
  roster = """
    name,sex,age,back,breast,fly,free
    Ann,F,65,44.11,50.91,41.98,38.54
    Bo,M,29,28.15,33.81,,23.20
    Cy,M,36,41.54,43.60,39.07,35.36
    Dee,F,45,43.06,50.47,39.67,38.48
    Eli,M,27,34.20,37.24,,26.18
    Flo,F,32,31.76,,28.65,28.90
    Gina,F,41,41.14,49.58,,35.54
    Gus,M,37,,38.30,28.97,28.69
    Hal,M,59,48.26,54.07,40.88,40.15
    Hana,F,27,30.77,33.60,,26.37
    Iris,F,37,,44.47,,30.61
    Ivan,M,55,,45.46,40.06,34.76
    Jon,M,55,38.17,42.28,36.53,33.48
    """

  expected = """
    A (men, age sum 120 to 159)
      Backstroke    Bo   M   29    28.15
      Breaststroke  Cy   M   36    43.60
      Butterfly     Gus  M   37    28.97
      Freestyle     Eli  M   27    26.18
      Together              129  2:06.90

    B (women, age sum 160 to 199)
      Backstroke    Ann   F   65    44.11
      Breaststroke  Hana  F   27    33.60
      Butterfly     Flo   F   32    28.65
      Freestyle     Iris  F   37    30.61
      Together               161  2:16.97

    C (mixed, age sum 200 to 239)
      Backstroke    Dee   F   45    43.06
      Breaststroke  Jon   M   55    42.28
      Butterfly     Hal   M   59    40.88
      Freestyle     Gina  F   41    35.54
      Together               200  2:41.76

    Total time: 7:05.63
    """

  with_categories(roster, "A,men,120,159\nB,women,160,199\nC,mixed,200,239", () => {
    expect run_command("roster teams") == CommandResult { stdout: "{expected}\n" }
  })
}

test "teams that may choose are headed with what was chosen" with scenarios {
  roster = """
    name,Sex,age,back,breast,fly,free
    Ann,female,46,40.40,,39.87,33.46
    Bo,Male,50,39.71,44.29,36.94,34.92
    Cy,Male,39,36.37,37.05,34.64,31.16
    Dee,f,34,44.80,49.46,38.94,34.82
    Eli,Male,45,,34.12,28.97,27.40
    Flo,F,41,44.66,48.73,41.68,39.21
    Gus,M,39,42.20,45.74,34.63,33.28
    Hal,M,68,48.75,52.57,40.49,37.68
    Ivan,M,35,35.38,41.08,32.84,32.47
    Jon,M,61,38.15,43.75,,34.81
    """

  expected = """
    A (mixed, age sum 120 to 159)
      Backstroke    Ivan  M   35    35.38
      Breaststroke  Cy    M   39    37.05
      Butterfly     Dee   F   34    38.94
      Freestyle     Ann   F   46    33.46
      Together               154  2:24.83

    B (men, age sum 200 to 239)
      Backstroke    Jon  M   61    38.15
      Breaststroke  Eli  M   45    34.12
      Butterfly     Gus  M   39    34.63
      Freestyle     Hal  M   68    37.68
      Together              213  2:24.58

    Total time: 4:49.41
    """

  with_categories(roster, "A,Choose,120,159\nB,choose,200,239", () => {
    expect run_command("roster teams") == CommandResult { stdout: "{expected}\n" }
  })
}

test "X swims on the team with no category" with scenarios {
  roster = """
    name,sex,age,back,breast,fly,free
    Ann,F,68,54.61,58.88,45.35,42.20
    Bo,M,50,39.71,44.29,36.94,34.92
    Cy,M,39,36.37,37.05,34.64,31.16
    Dee,F,35,39.63,46.01,36.78,36.37
    Eli,M,45,,34.12,28.97,27.40
    Flo,F,61,42.72,49.00,,38.99
    Gina,F,46,40.40,,39.87,33.46
    Gus,M,39,42.20,45.74,34.63,33.28
    Wren,X,34,38.00,41.95,33.03,29.53
    """

  expected = """
    A (mixed, age sum 120 to 159)
      Backstroke    Dee   F   35    39.63
      Breaststroke  Cy    M   39    37.05
      Butterfly     Gus   M   39    34.63
      Freestyle     Gina  F   46    33.46
      Together               159  2:24.77

    Fun (age sum 160 to 239)
      Backstroke    Flo   F   61    42.72
      Breaststroke  Eli   M   45    34.12
      Butterfly     Bo    M   50    36.94
      Freestyle     Wren  X   34    29.53
      Together               190  2:23.31

    Total time: 4:48.08
    """

  with_categories(roster, "A,mixed,120,159\nFun,,160,239", () => {
    expect run_command("roster teams") == CommandResult { stdout: "{expected}\n" }
  })
}

test "too few women" with scenarios {
  roster = """
    name,sex,age,back,breast,fly,free
    Ann,F,51,42.09,46.78,38.32,36.49
    Bo,M,34,32.80,39.52,31.73,29.29
    Cy,M,50,34.67,41.93,36.54,29.25
    Dee,F,59,52.66,54.25,47.90,43.74
    Eli,M,27,37.24,41.15,32.82,31.53
    Flo,F,36,40.11,44.34,35.80,32.84
    Gina,F,55,50.91,53.90,49.28,42.22
    Gus,M,61,36.98,40.81,37.24,32.97
    Hal,M,37,35.05,41.57,33.35,30.34
    Hana,F,34,38.11,44.22,34.11,32.29
    Ivan,M,68,43.21,47.01,39.32,35.23
    Wren,X,48,34.79,36.91,33.33,29.28
    """

  with_categories(roster, "A,women,120,239\nB,mixed,120,239\nC,choose,120,239", () => {
    expect run_command("roster teams")
      == not_filled_because("it takes 6 women, and the roster has 5")
  })
}

test "too few men with a butterfly time" with scenarios {
  roster = """
    name,sex,age,back,breast,fly,free
    Ann,F,49,45.13,54.02,42.43,37.83
    Bo,M,29,28.15,33.81,,25.41
    Cy,M,53,42.73,43.67,,35.96
    Dee,F,67,43.88,48.40,38.28,38.17
    Eli,M,49,36.69,40.90,33.22,30.59
    Gus,M,34,34.35,40.03,,30.44
    Hal,M,49,43.86,42.81,,34.70
    Ivan,M,57,37.74,42.06,,32.64
    Jon,M,61,43.16,50.40,,39.87
    Karl,M,45,35.89,37.52,,28.79
    """

  with_categories(roster, "A,men,120,239\nB,men,120,239", () => {
    expect run_command("roster teams")
      == not_filled_because("it takes 2 men with a butterfly time, and the roster has 1")
  })
}

test "everyone is needed, and no choice of categories comes out even" with scenarios {
  roster = """
    name,sex,age,back,breast,fly,free
    Ann,F,48,,45.47,37.39,36.45
    Bo,M,50,39.71,44.29,36.94,34.92
    Cy,M,39,36.37,37.05,34.64,31.16
    Dee,F,56,47.33,57.70,,43.68
    Eli,M,45,,34.12,28.97,27.40
    Flo,F,47,,46.88,,37.21
    Gina,F,58,50.85,53.71,47.46,44.84
    Gus,M,39,42.20,45.74,34.63,33.28
    Hal,M,68,48.75,52.57,40.49,37.68
    Hana,F,60,,46.43,,38.72
    Iris,F,66,,1:01.85,47.65,47.26
    Ivan,M,35,35.38,41.08,32.84,32.47
    Jon,M,61,38.15,43.75,,34.81
    Joy,F,36,34.90,39.15,32.37,29.49
    Karl,M,46,36.07,,35.60,29.87
    Kate,F,68,,,49.12,47.54
    Lena,F,64,52.17,56.77,50.77,41.97
    Leo,M,34,40.00,44.16,34.76,31.09
    Max,M,41,39.88,43.50,37.22,35.01
    Mia,F,66,53.74,,51.76,44.40
    Ned,M,48,32.49,37.26,,25.90
    Nora,F,26,44.19,,38.54,37.52
    Olga,F,37,33.52,,,29.73
    Omar,M,40,,34.78,32.87,29.73
    Paul,M,66,50.88,,46.56,41.08
    Pia,F,42,36.23,40.77,,27.92
    Raj,M,49,,43.56,39.65,36.09
    Sam,M,29,,39.63,,32.92
    """

  teams = """
    A,choose,120,159
    B,choose,160,199
    C,choose,160,199
    D,choose,160,199
    E,choose,160,199
    F,choose,200,239
    G,choose,200,239
    """

  with_categories(roster, teams, () => {
    expect run_command("roster teams")
      == not_filled_because("each could be on its own, but not all at once")
  })
}

test "a blank sex is a mistake" with scenarios {
  roster = """
    name,sex,age,back,breast,fly,free
    Ann,F,26,41.30,42.36,38.73,34.52
    Bo,M,41,38.66,40.38,35.70,30.93
    Cy,M,38,42.12,44.82,37.90,33.93
    Dee,F,50,44.77,49.25,44.20,36.25
    Flo,,39,37.73,39.25,33.92,30.14
    """

  with_categories(roster, "A,mixed,120,239", () => {
    expect run_command("roster teams")
      == refused(`roster, line 6: sex should be M, male, F, female or X, but is ""`)
  })
}

test "sex is ignored if no team has a category" with scenarios {
  roster = """
    name,sex,age,back,breast,fly,free
    Ann,F,41,33.76,41.09,32.18,30.38
    Bo,?,41,33.25,34.01,29.93,26.31
    Cy,,59,39.77,43.71,40.26,36.47
    Eli,M,38,32.82,35.77,30.25,25.84
    """

  expected = """
    A (age sum 120 to 239)
      Backstroke    Cy    59    39.77
      Breaststroke  Bo    41    34.01
      Butterfly     Ann   41    32.18
      Freestyle     Eli   38    25.84
      Together           179  2:11.80

    Total time: 2:11.80
    """

  with_categories(roster, "A,,120,239", () => {
    expect run_command("roster teams") == CommandResult { stdout: "{expected}\n" }
  })
}

// The owner's own cases for named swimmers.

const club_of_ten = """
  name,age,back,breast,fly,free
  Ann,62,38.10,36.00,34.20,30.50
  Bo,28,31.00,,30.25,27.10
  Cy,33,35.55,37.45,,29.80
  Dee,41,39.63,44.10,33.00,31.90
  Eli,35,34.00,40.20,35.15,30.05
  Flo,66,44.20,1:01.05,,37.00
  Gus,58,,43.80,38.63,35.15
  Hal,71,47.90,50.12,,38.60
  Mary Jo,47,41.33,42.75,39.40,33.46
  Kim,52,43.01,46.88,41.77,35.92
  """

const club_of_ten_with_sexes = """
  name,sex,age,back,breast,fly,free
  Ann,F,62,38.10,36.00,34.20,30.50
  Bo,M,28,31.00,,30.25,27.10
  Cy,M,33,35.55,37.45,,29.80
  Dee,F,41,39.63,44.10,33.00,31.90
  Eli,M,35,34.00,40.20,35.15,30.05
  Flo,F,66,44.20,1:01.05,,37.00
  Gus,M,58,,43.80,38.63,35.15
  Hal,M,71,47.90,50.12,,38.60
  Mary Jo,F,47,41.33,42.75,39.40,33.46
  Kim,F,52,43.01,46.88,41.77,35.92
  """

test "Hal swims the anchor leg that he was promised" with scenarios {
  teams = """
    team,lowest,highest,free
    A,160,199,Hal
    """

  expected = """
    A (age sum 160 to 199)
      Backstroke    Eli   35    34.00
      Breaststroke  Ann   62    36.00
      Butterfly     Bo    28    30.25
      Freestyle     Hal   71    38.60
      Together           196  2:18.85

    Total time: 2:18.85
    """

  with_sheets(club_of_ten, teams, () => {
    expect run_command("roster teams") == CommandResult { stdout: "{expected}\n" }
  })
}

test "Ann swims butterfly on B, and the open places are filled around her" with scenarios {
  teams = """
    team,lowest,highest,back,breast,fly,free
    A,120,159,,,,
    B,240,279,,,Ann,
    """

  expected = """
    A (age sum 120 to 159)
      Backstroke    Bo    28    31.00
      Breaststroke  Cy    33    37.45
      Butterfly     Dee   41    33.00
      Freestyle     Eli   35    30.05
      Together           137  2:11.50

    B (age sum 240 to 279)
      Backstroke    Kim   52    43.01
      Breaststroke  Gus   58    43.80
      Butterfly     Ann   62    34.20
      Freestyle     Hal   71    38.60
      Together           243  2:39.61

    Total time: 4:51.11
    """

  with_sheets(club_of_ten, teams, () => {
    expect run_command("roster teams") == CommandResult { stdout: "{expected}\n" }
  })
}

test "two teams in one bracket name different swimmers" with scenarios {
  teams = """
    team,lowest,highest,back,breast,fly,free
    A,160,199,Eli,,,
    B,160,199,,Cy,,Bo
    """

  expected = """
    A (age sum 160 to 199)
      Backstroke    Eli       35    34.00
      Breaststroke  Ann       62    36.00
      Butterfly     Dee       41    33.00
      Freestyle     Mary Jo   47    33.46
      Together               185  2:16.46

    B (age sum 160 to 199)
      Backstroke    Kim   52    43.01
      Breaststroke  Cy    33    37.45
      Butterfly     Gus   58    38.63
      Freestyle     Bo    28    27.10
      Together           171  2:26.19

    Total time: 4:42.65
    """

  with_sheets(club_of_ten, teams, () => {
    expect run_command("roster teams") == CommandResult { stdout: "{expected}\n" }
  })
}

test "all four swimmers of a team are named" with scenarios {
  teams = """
    team,lowest,highest,back,breast,fly,free
    A,120,159,Cy,Eli,Dee,Bo
    B,200,239,,,,
    """

  expected = """
    A (age sum 120 to 159)
      Backstroke    Cy    33    35.55
      Breaststroke  Eli   35    40.20
      Butterfly     Dee   41    33.00
      Freestyle     Bo    28    27.10
      Together           137  2:15.85

    B (age sum 200 to 239)
      Backstroke    Kim       52    43.01
      Breaststroke  Ann       62    36.00
      Butterfly     Gus       58    38.63
      Freestyle     Mary Jo   47    33.46
      Together               219  2:31.10

    Total time: 4:46.95
    """

  with_sheets(club_of_ten, teams, () => {
    expect run_command("roster teams") == CommandResult { stdout: "{expected}\n" }
  })
}

test "names match in any capitals and spacing, on teams with categories" with scenarios {
  teams = """
    Breast,team,category,BACK,lowest,highest
    mary  JO,A,mixed,,120,159
    ,B,choose, flo ,200,239
    """

  expected = """
    A (mixed, age sum 120 to 159)
      Backstroke    Eli      M   35    34.00
      Breaststroke  Mary Jo  F   47    42.75
      Butterfly     Dee      F   41    33.00
      Freestyle     Cy       M   33    29.80
      Together                  156  2:19.55

    B (mixed, age sum 200 to 239)
      Backstroke    Flo  F   66    44.20
      Breaststroke  Ann  F   62    36.00
      Butterfly     Bo   M   28    30.25
      Freestyle     Gus  M   58    35.15
      Together              214  2:25.60

    Total time: 4:45.15
    """

  with_sheets(club_of_ten_with_sexes, teams, () => {
    expect run_command("roster teams") == CommandResult { stdout: "{expected}\n" }
  })
}

test "blank columns for the strokes change nothing" with scenarios {
  teams = """
    team,lowest,highest,back,breast,fly,free
    A,120,159,,,,
    B,240,279,,,,
    """

  expected = """
    A (age sum 120 to 159)
      Backstroke    Eli       35    34.00
      Breaststroke  Cy        33    37.45
      Butterfly     Bo        28    30.25
      Freestyle     Mary Jo   47    33.46
      Together               143  2:15.16

    B (age sum 240 to 279)
      Backstroke    Flo   66    44.20
      Breaststroke  Ann   62    36.00
      Butterfly     Dee   41    33.00
      Freestyle     Hal   71    38.60
      Together           240  2:31.80

    Total time: 4:46.96
    """

  with_sheets(club_of_ten, teams, () => {
    expect run_command("roster teams") == CommandResult { stdout: "{expected}\n" }
  })
}

test "a named swimmer has to be in the roster" with scenarios {
  teams = """
    team,lowest,highest,fly
    A,120,159,Bo
    B,200,239,Anne
    """

  with_sheets(club_of_ten, teams, () => {
    expect run_command("roster teams")
      == refused(`teams, line 3: fly should be blank or a name in the roster, but is "Anne"`)
  })
}

test "a stroke can't have two columns in the teams file" with scenarios {
  teams = """
    team,lowest,highest,free,free
    A,160,199,Hal,
    """

  with_sheets(club_of_ten, teams, () => {
    expect run_command("roster teams")
      == refused(`teams, line 1: the header has two columns "free"`)
  })
}

// The owner's own cases for the five faults.

test "a swimmer who's listed again with a control character is refused" with scenarios {
  with_files("{club_of_ten}\nAnn\u{9d},62,38.10,36.00,34.20,30.50\n", "A,200,239\n", () => {
    expect run_command("roster teams")
      == refused(`roster, line 12: Ann\xc2\x9d is already on line 2`)
  })
}

test "a name is found with a wide quote, a small dash or a control character" with scenarios {
  roster = club_of_ten.replace("Mary Jo", "Mary-Jo").replace("Kim", "Kim O'Neil")
  teams = """
    team,lowest,highest,back,breast,free
    A,200,239,Kim O\u{ff40}Neil,Mary\u{fe58}Jo,Hal\u{7f}
    """

  expected = """
    A (age sum 200 to 239)
      Backstroke    Kim O'Neil   52    43.01
      Breaststroke  Mary-Jo      47    42.75
      Butterfly     Dee          41    33.00
      Freestyle     Hal          71    38.60
      Together                  211  2:37.36

    Total time: 2:37.36
    """

  with_sheets(roster, teams, () => {
    expect run_command("roster teams") == CommandResult { stdout: "{expected}\n" }
  })
}

test "a garbled mark after a name is overlooked, and an invisible name is blank" with scenarios {
  teams = """
    team,lowest,highest,fly,free
    A,160,199,Kim\u{fffd},\u{200b} \u{9d}
    """

  expected = """
    A (age sum 160 to 199)
      Backstroke    Bo    28    31.00
      Breaststroke  Ann   62    36.00
      Butterfly     Kim   52    41.77
      Freestyle     Cy    33    29.80
      Together           175  2:18.57

    Total time: 2:18.57
    """

  with_sheets(club_of_ten, teams, () => {
    expect run_command("roster teams") == CommandResult { stdout: "{expected}\n" }
  })
}

test "a heading is found with a direction mark or a zero-width space beside it" with scenarios {
  teams = """
    team,\u{200e}category,lowest,highest,free\u{200b}
    A,women,200,239,Flo
    """

  expected = """
    A (women, age sum 200 to 239)
      Backstroke    Mary Jo  F   47    41.33
      Breaststroke  Ann      F   62    36.00
      Butterfly     Dee      F   41    33.00
      Freestyle     Flo      F   66    37.00
      Together                  216  2:27.33

    Total time: 2:27.33
    """

  with_sheets(club_of_ten_with_sexes, teams, () => {
    expect run_command("roster teams") == CommandResult { stdout: "{expected}\n" }
  })
}

test "the card's word for a stroke heads its column, in both files" with scenarios {
  roster = club_of_ten.replace("back,breast,fly,free", "Backstroke,breaststroke,fly,FREESTYLE")
  teams = """
    team,lowest,highest,Butterfly,Freestyle
    A,120,159,,Dee
    B,240,279,Kim,
    """

  expected = """
    A (age sum 120 to 159)
      Backstroke    Eli   35    34.00
      Breaststroke  Cy    33    37.45
      Butterfly     Bo    28    30.25
      Freestyle     Dee   41    31.90
      Together           137  2:13.60

    B (age sum 240 to 279)
      Backstroke    Flo   66    44.20
      Breaststroke  Ann   62    36.00
      Butterfly     Kim   52    41.77
      Freestyle     Hal   71    38.60
      Together           251  2:40.57

    Total time: 4:54.17
    """

  with_sheets(roster, teams, () => {
    expect run_command("roster teams") == CommandResult { stdout: "{expected}\n" }
  })
}

test "a spreadsheet's untidy export is read, with its columns in any order" with scenarios {
  rows = [
    "\u{feff},,,,,,",
    "Free,Age,phone,Name,back,breast,fly",
    `27.1,28,555,"Lee, Bo",31,NT,30.2`,
    "30.50,62,,Ann,38.10,36,34.2",
    "",
    "29.8,33,, Cy ,-,37.45,nt",
    "31.90,41,,Dee,39.63,44.1,33",
    "47,79,,Flo,75.25,1:01.05,",
    ",,,,,,",
    "35.15,58,,Gus,,43.8,38.63",
    "52,81,,Hal,1:01.5,-,-",
    "0:30.05,57,,Eli,34,,",
  ]

  expected = """
    A (age sum 120 to 159)
      Backstroke    Lee, Bo   28    31.00
      Breaststroke  Cy        33    37.45
      Butterfly     Dee       41    33.00
      Freestyle     Eli       57    30.05
      Together               159  2:11.50

    B (age sum 280 to 999)
      Backstroke    Hal   81  1:01.50
      Breaststroke  Ann   62    36.00
      Butterfly     Gus   58    38.63
      Freestyle     Flo   79    47.00
      Together           280  3:03.13

    Total time: 5:14.63
    """

  with_sheets(rows.join("\r\n"), "highest,team,lowest\r\n159,A,120\r\n999,B,280\r\n", () => {
    expect run_command("roster teams") == CommandResult { stdout: "{expected}\n" }
  })
}

test "free and Freestyle are two columns for one stroke" with scenarios {
  with_sheets(club_of_ten, "team,lowest,highest,free,Freestyle\nA,160,199,,Hal\n", () => {
    expect run_command("roster teams")
      == refused(`teams, line 1: the header has two columns "free"`)
  })
}

// The club of ten, with another column that's blank for all but the swimmers in `cells`.
fn club_with_column(heading: Str, cells: [(Str, Str)], others: Str = "") -> Text {
  rows = club_of_ten.lines()
  var sheet = "{rows[0]},{heading}\n"
  for row in rows[1..] {
    cell = cells.first_where(((name, _)) => row.starts_with(name))?.1 else others
    sheet.add("{row},{cell}\n")
  }

  sheet
}

test "I'm told that Gender was ignored, but not that the roster's addresses were" with scenarios {
  roster = club_with_column("address", [("Bo", "\"4 Mill Lane,\nUpton\"")])
  expected = """
    A (age sum 160 to 199)
      Backstroke    Bo    28    31.00
      Breaststroke  Ann   62    36.00
      Butterfly     Dee   41    33.00
      Freestyle     Cy    33    29.80
      Together           164  2:09.80

    Total time: 2:09.80
    """

  with_sheets(roster, "team,Gender,lowest,highest\nA,women,160,199\n", () => {
    expect run_command("roster teams") == CommandResult {
      stdout: "{expected}\n",
      stderr: "medley: teams: the column \"Gender\" was ignored\n",
    }
  })
}

test "a column with no heading is mentioned, even if the teams can't be filled" with scenarios {
  reason = "no four swimmers can cover the strokes for A (age sum 120 to 159)"
    + " with Flo on backstroke and Hal on freestyle"
  with_sheets(club_of_ten, "team,lowest,highest,,back,free\nA,120,159,heat 2,Flo,Hal\n", () => {
    expect run_command("roster teams") == CommandResult {
      ..not_filled_because(reason),
      stderr: "medley: teams: column 4, with no heading, was ignored\n",
    }
  })
}

const ditto_mistake = "a quote isn't closed on this line. If it's a ditto mark, write the cell out"

test "ditto marks don't swallow a team" with scenarios {
  with_sheets(club_of_ten, "team,event,lowest,highest\nA,\",120,159\nB,\",240,279\n", () => {
    expect run_command("roster teams") == refused("teams, line 2: {ditto_mistake}")
  })
}

test "ditto marks don't swallow a swimmer" with scenarios {
  roster = club_with_column("club", [("Bo", "\""), ("Cy", "\"")], others: "Otters")
  with_files(roster, "A,120,159\n", () => {
    expect run_command("roster teams") == refused("roster, line 3: {ditto_mistake}")
  })
}

test "a wrong time is pointed out before the ditto marks below it" with scenarios {
  roster = club_of_ten.replace("31.00", "31.005").replace("44.20", "\"").replace("47.90", "\"")
  with_files(roster, "A,120,159\n", () => {
    expect run_command("roster teams") == refused(
      `roster, line 3: back should be blank or a time such as 31.25 or 1:05.20, but is "31.005"`
    )
  })
}

test "a ditto mark's line counts those of a cell above it that has several" with scenarios {
  teams = "team,lowest,highest,event\nA,120,159,\"200\nmedley\"\n,,,\"\n\"\nB,240,279,\n"
  with_sheets(club_of_ten, teams, () => {
    expect run_command("roster teams") == refused("teams, line 4: {ditto_mistake}")
  })
}
