// These helpers also serve the tests of names, tables and ditto marks.
pub const header = "name,age,back,breast,fly,free\n"

pub fn roster_mistake(text: Str) -> Text {
  _ = read_roster(text) catch e { return "{e.line}: {e.message}" }
  "none"
}

pub fn teams_mistake(rows: Str) -> Text {
  _ = read_teams("team,lowest,highest\n{rows}", []) catch e { return "{e.line}: {e.message}" }
  "none"
}

pub fn quoted(cell: Str) -> Text { "\"" + cell.replace("\"", "\"\"") + "\"" }

// Ages and times.

test "reads a roster, with each way to say that there's no time" {
  expect read_roster("{header}Ann,34,31.25,,1:02.5,28\n\"Lee, Bo\",71,NT,45.00,-,nt\n") == [
    Swimmer { name: "Ann", age: 34, times: [3125, none, 6250, 2800] },
    Swimmer { name: "Lee, Bo", age: 71, times: [none, 4500, none, none] },
  ]
}

test "the limits of an age and a time are themselves allowed" {
  expect read_roster("{header}Ann,0,0.01,,,\nBo,150,,,,99:59.99\n") == [
    Swimmer { name: "Ann", age: 0, times: [1, none, none, none] },
    Swimmer { name: "Bo", age: 150, times: [none, none, none, 599_999] },
  ]
}

test "a time of 0 isn't read as no time" {
  expect roster_mistake("{header}Ann,34,0,,,\n")
    == `2: back should be blank or a time such as 31.25 or 1:05.20, but is "0"`
}

test "says which cell of the roster is wrong" {
  expect roster_mistake("{header},34,1,,,\n") == "2: the name is missing"
  expect roster_mistake("{header}Ann,34,,,31.255,\n")
    == `2: fly should be blank or a time such as 31.25 or 1:05.20, but is "31.255"`

  age = each("", "151", "1984", "-1", "34.5")
  expect roster_mistake("{header}Ann,{age},1,,,\n")
    == "2: age should be a whole number up to 150, but is \"{age}\""
}

// Teams and their brackets.

test "reads teams" {
  expect read_teams("team,lowest,highest\nA,160,199\nB,200,200\n", []).teams == [
    Team { name: "A", bracket: Bracket { lowest: 160, highest: 199 } },
    Team { name: "B", bracket: Bracket { lowest: 200, highest: 200 } },
  ]
}

test "reads teams with their columns in any order, and keeps the order of the rows" {
  expect read_teams("Highest,Heat,Team,Lowest\n999,1,Z,320\n199,2,A,0\n", []).teams == [
    Team { name: "Z", bracket: Bracket { lowest: 320, highest: 999 } },
    Team { name: "A", bracket: Bracket { lowest: 0, highest: 199 } },
  ]
}

test "says what's wrong with the teams" {
  expect teams_mistake("") == "1: there are no teams under the header"
  expect teams_mistake("A,200,199\n") == "2: lowest is above highest"
  expect teams_mistake("A,320,\n") == `2: highest should be a whole number, but is ""`
  expect teams_mistake("A,1,2\na,1,2\n") == "3: a is already on line 2"
}

// Categories and sexes.

test "reads each category in any capitals, and a blank as none" {
  text =
    "team, Category ,lowest,highest\nA,men,1,2\nB,WOMEN,1,2\nC, Mixed ,1,2\nD,chOOse,1,2\nE, ,1,2"
  expected: List<Category?> = [:men, :women, :mixed, :choose, none]
  expect read_teams(text, []).teams.map(team => team.category) == expected
}

test "any other category is a mistake" {
  word = each("m", "man", "male", "open", "-", "men women")
  expect read_teams("team,category,lowest,highest\nA,,1,2\nB,{word},1,2", []) fails Mistake {
    line: 3,
    message: "category should be men, women, mixed, choose or blank, but is \"{word}\"",
  }
}

test "a second category column is a mistake, even if both are blank" {
  expect read_teams("team,category,lowest,highest,CATEGORY\nA,,1,2,", []) fails Mistake {
    line: 1,
    message: `the header has two columns "category"`,
  }
}

test "reads each way to write a sex" {
  (word, sex) = each(
    ("M", Sex.male),
    ("m", Sex.male),
    (" MALE ", Sex.male),
    ("F", Sex.female),
    ("f", Sex.female),
    ("Female", Sex.female),
    ("X", Sex.neither),
    ("x", Sex.neither),
  )

  expect read_roster("Sex,{header}{word},Ann,34,1,,,", with_sexes: true)
    == [Swimmer { name: "Ann", age: 34, times: [100, none, none, none], sex }]
}

test "any other sex is a mistake, and so is a blank, but only if sexes are read" {
  word = each("", "?", "-", "W", "man", "neither", "MF")
  text = "sex,{header}F,Ann,34,1,,,\n{word},Bo,34,,,,"
  expect read_roster(text, with_sexes: true) fails Mistake {
    line: 3,
    message: "sex should be M, male, F, female or X, but is \"{word}\"",
  }

  expect read_roster(text) == read_roster("{header}Ann,34,1,,,\nBo,34,,,,")
}

test "there has to be one sex column, but only if sexes are read" {
  (columns, problem) = each(("", "no column"), ("sex,SEX,", "two columns"))
  expect read_roster(columns + header, with_sexes: true) fails Mistake {
    line: 1,
    message: "the header has {problem} \"sex\"",
  }

  expect read_roster(columns + header).is_empty()
}

// Named swimmers.

fn named_in(teams: Str) -> List<Named> {
  roster = read_roster("{header}Ann,34,1,,,\nMary Jo,47,1,,,\nBo,28,1,,,")
  read_teams(teams, roster).teams.map(team => team.named)
}

test "reads the swimmers who are named, from any of the strokes' columns in any order" {
  expect named_in("FREE,team, Back ,lowest,highest,fly\nAnn,A,mary  JO,1,2,\n,B, ,1,2, bo ")
    == [[1, none, none, 0], [none, none, 2, none]]
  expect named_in("team,lowest,highest,breast\nA,1,2,Bo") == [[none, 2, none, none]]
}

test "a place is open if nothing in its cell can be seen" {
  blank = each("", " ", "\u{a0}", "\u{200e} \u{200b}", "\u{7f}")
  expect named_in("team,lowest,highest,fly\nA,1,2,{blank}") == [relay.all_open]
}

test "a name that isn't in the roster is a mistake" {
  column = each("back", "breast", "fly", "free")
  name = each("Anne", "An", "Mary", "MaryJo", "Ann Bo", "-", "NT", "\u{fffd}\u{fffd}")
  expect named_in("team,lowest,highest,{column}\nA,1,2,Bo\n\nB,1,2,{name}") fails Mistake {
    line: 4,
    message: "{column} should be blank or a name in the roster, but is \"{name}\"",
  }
}

test "a second column for a stroke is a mistake, even if both are blank" {
  column = each("back", "breast", "fly", "free")
  expect named_in("{column},team,lowest,highest,{column.upper_ascii()}\n,A,1,2,") fails Mistake {
    line: 1,
    message: "the header has two columns \"{column}\"",
  }
}
