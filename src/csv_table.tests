// Tests headings, rows and ignored columns, as the coach meets them: in her two files.
import random
import server/scenarios { CommandResult, run_command }
import ./clubs { club, club_of_ten, club_of_ten_with_sexes, club_with_column }
import ./main { not_filled_because, refused, with_sheets }
import ./relay { Swimmer }
import ./sheets { header, quoted, read_roster, read_teams, roster_mistake }

// Headings.

test "a misspelled stroke isn't taken for one that nobody swims" {
  expect roster_mistake("name,age,back,brest,fly,free\n") == `1: the header has no column "breast"`
  expect roster_mistake("") == `1: the header has no column "name"`
}

test "every column has to be in the header" {
  column = each("name", "age", "back", "breast", "fly", "free")
  expect roster_mistake(header.replace(column, "other"))
    == "1: the header has no column \"{column}\""
}

test "a column that's read can't be there twice" {
  column = each("name", "age", "back", "breast", "fly", "free")
  expect roster_mistake(",,\n{column.upper_ascii()},{header}")
    == "2: the header has two columns \"{column}\""
}

test "a stroke's two headings are one column, in either file" {
  (short, long) = each(
    ("back", "Backstroke"),
    ("breast", "breaststroke"),
    ("fly", "BUTTERFLY"),
    ("free", "freestyle\u{200b}"),
  )

  twice = "the header has two columns \"{short}\""
  expect roster_mistake("{long},{header}") == "1: {twice}"
  expect read_teams("team,lowest,highest,{short},{long}\nA,1,2,,", []) fails Mistake {
    line: 1,
    message: twice,
  }
}

test "a stroke can't have two columns in the teams file" with scenarios {
  teams = """
    team,lowest,highest,free,free
    A,160,199,Hal,
    """

  with_sheets(club_of_ten, teams, () => {
    expect run_command("roster teams")
      == refused(`teams, line 1: the header has two columns "free"`)
  })
}

test "free and Freestyle are two columns for one stroke" with scenarios {
  with_sheets(club_of_ten, "team,lowest,highest,free,Freestyle\nA,160,199,,Hal\n", () => {
    expect run_command("roster teams")
      == refused(`teams, line 1: the header has two columns "free"`)
  })
}

test "a heading is found with a direction mark or a zero-width space beside it" with scenarios {
  teams = """
    team,\u{200e}category,lowest,highest,free\u{200b}
    A,women,200,239,Flo
    """

  expected = """
    A (women, age sum 200 to 239)
      Backstroke    Mary Jo  F   47    41.33
      Breaststroke  Ann      F   62    36.00
      Butterfly     Dee      F   41    33.00
      Freestyle     Flo      F   66    37.00
      Together                  216  2:27.33

    Total time: 2:27.33
    """

  with_sheets(club_of_ten_with_sexes, teams, () => {
    expect run_command("roster teams") == CommandResult { stdout: "{expected}\n" }
  })
}

test "the card's word for a stroke heads its column, in both files" with scenarios {
  roster = club_of_ten.replace("back,breast,fly,free", "Backstroke,breaststroke,fly,FREESTYLE")
  teams = """
    team,lowest,highest,Butterfly,Freestyle
    A,120,159,,Dee
    B,240,279,Kim,
    """

  expected = """
    A (age sum 120 to 159)
      Backstroke    Eli   35    34.00
      Breaststroke  Cy    33    37.45
      Butterfly     Bo    28    30.25
      Freestyle     Dee   41    31.90
      Together           137  2:13.60

    B (age sum 240 to 279)
      Backstroke    Flo   66    44.20
      Breaststroke  Ann   62    36.00
      Butterfly     Kim   52    41.77
      Freestyle     Hal   71    38.60
      Together           251  2:40.57

    Total time: 4:54.17
    """

  with_sheets(roster, teams, () => {
    expect run_command("roster teams") == CommandResult { stdout: "{expected}\n" }
  })
}

// Rows.

test "a short row is refused" {
  expect roster_mistake("{header}Ann,34,1,,\n").starts_with("2: ")
}

test "a long row is refused, since a comma in a cell may have shifted the rest" {
  expect roster_mistake("{header}Ann,34,31,25,,,\n")
    == "2: a row has a different number of cells than the header"
}

test "a blank row is skipped, wherever it is and however many cells it has" {
  ann = "Ann,34,1,,,\n"
  blank = each(",,,,,\n", "  \n", ",,\n")
  expect read_roster(each(blank + header + ann, header + ann + blank)) == read_roster(header + ann)
}

// Adds blank rows and other columns to a sheet, wherever the seed says.
fn cluttered(seed: u64, sheet: Str) -> Text {
  var rng = random.new(seed)
  var rows = sheet.lines().map(line => line.split(',').map(cell => "{cell}"))
  for _ in 0..rng.below(5) {
    at = rng.below(rows[0].size + 1)
    for edit row in rows {
      row.insert(at, ["", " ", "date", "Date", "31.25"][rng.below(5)])
    }
  }

  for _ in 0..rng.below(4) {
    blank: List<Text> = List.filled_by(1 + rng.below(12), _ => ["", " ", `""`][rng.below(3)])
    rows.insert(rng.below(rows.size + 1), blank)
  }

  rows.map(row => row.join(",")).join("\n")
}

test "blank rows and other columns make no difference" (seed: u64) {
  roster = "{header}Ann,34,31.25,,1:02.5,28\nBo,71,NT,45.00,-,39\n"
  teams = "team,lowest,highest\nA,160,199\nB,200,239\n"
  expect read_roster(cluttered(seed, roster)) == read_roster(roster)
  expect read_teams(cluttered(seed, teams), []).teams == read_teams(teams, []).teams
}

test "reads a spreadsheet's export, with its columns in any order" {
  text = "\u{feff}Free, Fly ,Phone,BREAST,Back,Age,Name\r\n4,3,555, 2 ,1,40, Zoë \r\n,,,,,,\r\n\r\n"
  expect read_roster(text) == [Swimmer { name: "Zoë", age: 40, times: [100, 200, 300, 400] }]
}

test "a spreadsheet's untidy export is read, with its columns in any order" with scenarios {
  rows = [
    "\u{feff},,,,,,",
    "Free,Age,phone,Name,back,breast,fly",
    `27.1,28,555,"Lee, Bo",31,NT,30.2`,
    "30.50,62,,Ann,38.10,36,34.2",
    "",
    "29.8,33,, Cy ,-,37.45,nt",
    "31.90,41,,Dee,39.63,44.1,33",
    "47,79,,Flo,75.25,1:01.05,",
    ",,,,,,",
    "35.15,58,,Gus,,43.8,38.63",
    "52,81,,Hal,1:01.5,-,-",
    "0:30.05,57,,Eli,34,,",
  ]

  expected = """
    A (age sum 120 to 159)
      Backstroke    Lee, Bo   28    31.00
      Breaststroke  Cy        33    37.45
      Butterfly     Dee       41    33.00
      Freestyle     Eli       57    30.05
      Together               159  2:11.50

    B (age sum 280 to 999)
      Backstroke    Hal   81  1:01.50
      Breaststroke  Ann   62    36.00
      Butterfly     Gus   58    38.63
      Freestyle     Flo   79    47.00
      Together           280  3:03.13

    Total time: 5:14.63
    """

  with_sheets(rows.join("\r\n"), "highest,team,lowest\r\n159,A,120\r\n999,B,280\r\n", () => {
    expect run_command("roster teams") == CommandResult { stdout: "{expected}\n" }
  })
}

// Ignored columns.

test "ignored columns can have the same heading" {
  text = "name,age,back,date,breast,date,fly,Date,free\nAnn,34,1,May,2,June,3,July,4\n"
  expect read_roster(text) == [Swimmer { name: "Ann", age: 34, times: [100, 200, 300, 400] }]
}

test "I'm told that Gender was ignored, but not that the roster's addresses were" with scenarios {
  roster = club_with_column("address", [("Bo", "\"4 Mill Lane,\nUpton\"")])
  expected = """
    A (age sum 160 to 199)
      Backstroke    Bo    28    31.00
      Breaststroke  Ann   62    36.00
      Butterfly     Dee   41    33.00
      Freestyle     Cy    33    29.80
      Together           164  2:09.80

    Total time: 2:09.80
    """

  with_sheets(roster, "team,Gender,lowest,highest\nA,women,160,199\n", () => {
    expect run_command("roster teams") == CommandResult {
      stdout: "{expected}\n",
      stderr: "medley: teams: the column \"Gender\" was ignored\n",
    }
  })
}

test "a column with no heading is mentioned, even if the teams can't be filled" with scenarios {
  reason = "no four swimmers can cover the strokes for A (age sum 120 to 159)"
    + " with Flo on backstroke and Hal on freestyle"
  with_sheets(club_of_ten, "team,lowest,highest,,back,free\nA,120,159,heat 2,Flo,Hal\n", () => {
    expect run_command("roster teams") == CommandResult {
      ..not_filled_because(reason),
      stderr: "medley: teams: column 4, with no heading, was ignored\n",
    }
  })
}

test "an ignored column isn't mentioned if either file has a mistake" with scenarios {
  (roster, row, message) = each(
    (club, "B,,2,1,", "teams, line 3: lowest is above highest"),
    (club, "B,men,1,2,", `roster, line 1: the header has no column "sex"`),
    ("name", "B,,1,2,", `roster, line 1: the header has no column "age"`),
  )

  with_sheets(roster, "team,category,lowest,highest,Heat\nA,,0,600,1\n{row}", () => {
    expect run_command("roster teams") == refused(message)
  })
}

test "whatever its heading, a filled-in column isn't passed over" (heading: Text) with scenarios {
  // No column that's read would take this cell, so there has to be a mistake or a warning.
  set_time_limit(120s)
  with_sheets(club, "team,lowest,{quoted(heading)},highest\nA,0,,600\nB,0,?!,600", () => {
    expect run_command("roster teams").stderr.lines().size == 1
  })
}

test "each ignored column that's filled in gets a line, and no more" (seed: u64) with scenarios {
  set_time_limit(120s)
  var rng = random.new(seed)
  var rows: List<List<Text>> = [
    ["team", "lowest", "highest", "free"],
    ["A", "0", "600", "Hal"],
    ["B", ["0", "600"][rng.below(2)], "600", ""],
  ]

  plain = rows.map(row => row.join(",")).join("\n")
  blanks: List<Text> = ["", " ", "\u{a0}", "\u{200b}"]
  headings: List<Text> = ["Gender", "sex", "name", "FREE 2", " Notes", "Größe"] + blanks
  var warnings = "", at = 0
  for _ in 0..rng.below(5) {
    at += rng.below(rows[0].size + 1 - at)
    heading = headings[rng.below(headings.size)]
    cells = List.filled_by(2, _ => (blanks + ["women", "-"])[rng.below(6)])
    for row, cell in [heading] + cells { rows[row].insert(at, cell) }
    at += 1

    if cells.all(cell => blanks.has(cell)) { continue }
    column = if blanks.has(heading) {
      "column {at}, with no heading,"
    } else {
      "the column \"{heading}\""
    }

    warnings.add("medley: teams: {column} was ignored\n")
  }

  teams = rows.map(row => row.join(",")).join("\n")
  with_sheets(club, teams, () => {
    scenarios.write_file("plain", plain)
    expected = CommandResult { ..run_command("roster plain"), stderr: warnings }
    expect run_command("roster teams") == expected
  })
}
