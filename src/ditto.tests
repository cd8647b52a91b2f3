import csv
import random
import server/scenarios { CommandResult, run_command }
import ./clubs { club_of_ten, club_with_column }
import ./csv_table { Mistake }
import ./main { refused, with_files, with_sheets }
import ./sheets { header, quoted, read_roster, read_teams, teams_mistake }

// Adds two columns of remarks to a sheet, and returns the line of the first ditto mark, if there is
// one. Those are only in the second, since two quotes on one line close each other.
fn with_remarks(seed: u64, sheet: Str) -> (Text, Int?) {
  var rng = random.new(seed), text = ["", "\u{feff}"][rng.below(2)] + "", first: Int? = none
  ending = ["\n", "\r\n"][rng.below(2)]
  remarks: List<Text> = [
    "",
    "Otters",
    `""`,
    `", too"`,
    quoted("4 Mill Lane,{ending}Upton"),
    quoted("\"A\",{ending},"),
  ]
  dittos: List<Text> = ["\"", "\"", "\" ", "\"\t\u{a0}"]

  rows = sheet.lines().map(line => line.split(',').map(cell => "{cell}"))
  at = rng.below(rows[0].size + 1)
  for row in rows {
    for cell in row[..at] { text.add("{cell},") }
    text.add(remarks[rng.below(remarks.size)] + ",")
    if rng.below(4) == 0 {
      first = first else text.count("\n") + 1
      text.add(dittos[rng.below(dittos.size)])
    } else {
      text.add(remarks[rng.below(remarks.size)])
    }

    for cell in row[at..] { text.add(",{cell}") }
    text.add(ending.repeat(1 + rng.below(2)))
  }

  (text, first)
}

fn expect_ditto_on(line: Int, mistake: Mistake) {
  expect mistake.line == line and mistake.message.contains("ditto mark")
}

test "every row of a roster is read, or its first ditto mark is pointed out" (seed: u64) {
  plain = "{header}Ann,34,31.25,,1:02.5,28\nBo,71,NT,45.00,-,39\nCy,20,,,,30\n"
  (text, ditto) = with_remarks(seed, plain)
  roster = read_roster(text) catch e { return expect_ditto_on(ditto else 0, e) }
  expect ditto is none and roster == read_roster(plain)
}

test "every team is read, or the first ditto mark is pointed out" (seed: u64) {
  plain = "team,lowest,highest\nA,160,199\nB,200,239\nC,240,279\n"
  (text, ditto) = with_remarks(seed, plain)
  sheet = read_teams(text, []) catch e { return expect_ditto_on(ditto else 0, e) }
  expect ditto is none and sheet.teams == read_teams(plain, []).teams
}

test "a ditto mark is pointed out in a row that seems blank, but not before an earlier mistake" {
  expect teams_mistake("A,1,2\n\"\n\"\n").starts_with("3: a quote isn't closed on this line")
  expect teams_mistake("A,2,1\n\",1,2\n\",1,2\n") == "2: lowest is above highest"
}

test "a quote inside a cell isn't taken for a ditto mark" {
  expect teams_mistake("6\",1,2\nB,1,2\n") == "2: {csv.ErrorKind.bare_quote.message()}"
}

// The whole command.

const ditto_mistake = "a quote isn't closed on this line. If it's a ditto mark, write the cell out"

test "ditto marks don't swallow a team" with scenarios {
  with_sheets(club_of_ten, "team,event,lowest,highest\nA,\",120,159\nB,\",240,279\n", () => {
    expect run_command("roster teams") == refused("teams, line 2: {ditto_mistake}")
  })
}

test "ditto marks don't swallow a swimmer" with scenarios {
  roster = club_with_column("club", [("Bo", "\""), ("Cy", "\"")], others: "Otters")
  with_files(roster, "A,120,159\n", () => {
    expect run_command("roster teams") == refused("roster, line 3: {ditto_mistake}")
  })
}

test "a wrong time is pointed out before the ditto marks below it" with scenarios {
  roster = club_of_ten.replace("31.00", "31.005").replace("44.20", "\"").replace("47.90", "\"")
  with_files(roster, "A,120,159\n", () => {
    expect run_command("roster teams") == refused(
      `roster, line 3: back should be blank or a time such as 31.25 or 1:05.20, but is "31.005"`
    )
  })
}

test "a ditto mark's line counts those of a cell above it that has several" with scenarios {
  teams = "team,lowest,highest,event\nA,120,159,\"200\nmedley\"\n,,,\"\n\"\nB,240,279,\n"
  with_sheets(club_of_ten, teams, () => {
    expect run_command("roster teams") == refused("teams, line 4: {ditto_mistake}")
  })
}
