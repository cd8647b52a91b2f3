// Tests which names count as the same, as the coach meets that: in her two files.
import random
import server/scenarios { CommandResult, run_command }
import ./clubs { club_of_ten, club_of_ten_with_sexes }
import ./main { refused, with_files, with_sheets }
import ./sheets { header, quoted, read_roster, read_teams, roster_mistake, teams_mistake }

// One person's name in pieces, with the ways that keyboards and autocorrection write each.
const spellings: List<List<Text>> = [
  ["Ann", "ANN", "\u{ff21}\u{ff4e}\u{ff4e}"],
  [
    "-",
    "\u{2010}",
    "\u{2011}",
    "\u{2013}",
    "\u{2014}",
    "\u{2212}",
    "\u{fe58}",
    "\u{fe63}",
    "\u{ff0d}",
  ],
  ["Işık", "IŞIK"],
  [" ", "  ", "\u{a0}", "\u{3000}", "\u{200e} "],
  ["\"", "\u{201c}", "\u{201e}", "\u{ab}", "\u{2033}", "\u{ff02}"],
  ["İpek", "ipek", "I\u{307}PEK"],
  ["\" ", "\u{201d} ", "\u{201c} ", "\u{bb} "],
  ["O", "o", "O\u{9d}"],
  [
    "'",
    "\u{2019}",
    "\u{2018}",
    "\u{2bc}",
    "\u{2bb}",
    "`",
    "\u{b4}",
    "\u{2032}",
    "\u{ff07}",
    "\u{ff40}",
  ],
  ["Néil", "Ne\u{301}il", "NÉIL"],
]

fn quoted_spelling(edit rng: random.Rng) -> Text {
  var name = ""
  for ways in spellings { name.add(ways[rng.below(ways.size)]) }
  quoted(name)
}

// Both files refuse the second name as a repeat, and a team that names one gets the other.
fn expect_same_name(first: Str, again: Str) {
  (one, other) = (quoted(first), quoted(again))
  expect roster_mistake("{header}{one},34,1,,,\n{other},34,,1,,").ends_with("already on line 2")
  expect teams_mistake("{one},1,2\n{other},1,2").ends_with("already on line 2")

  roster = read_roster("{header}Bo,34,1,,,\n{one},34,1,,,")
  expect read_teams("team,lowest,highest,back\nA,1,2,{other}", roster).teams[0].named[0] == 1
}

// All the characters that have one of Unicode's properties.
fn chars_where(has_it: fn(Char) -> Bool) -> List<Char> {
  var found = List<Char>()
  for code in 0..0x11_0000 {
    if Char.of(u32(code)) is some(char) and has_it(char) { found.push(char) }
  }

  found
}

// Names that are the same, different or missing.

test "nobody can be listed twice" {
  expect roster_mistake("{header}Ann,34,1,,,\nBo,50,1,,,\n ANN,35,,1,,\n")
    == "4: ANN is already on line 2"
}

test "nobody can be listed twice by a difference that can't be seen" {
  (first, again) = each(
    ("Ann", "Ann\u{200e}"),
    ("Ann", "\u{feff}A\u{200b}n\u{ad}n"),
    ("Ann", "\u{200b} Ann"),
    ("Ann Lee", "Ann\u{a0}Lee"),
    ("Ann Lee", "Ann  Lee"),
    ("Ann\u{1}", "Ann\u{2}"),
    ("Zoë", "Zoe\u{308}"),
  )

  expect roster_mistake("{header}{first},34,1,,,\n{again},34,,1,,\n")
    == "3: {again} is already on line 2"
  expect teams_mistake("{first},1,2\n{again},1,2\n") == "3: {again} is already on line 2"
}

test "nobody can be listed twice, however their name is typed" (seed: u64) {
  var rng = random.new(seed)
  first = quoted_spelling(edit rng)
  again = quoted_spelling(edit rng)
  expect roster_mistake("{header}{first},34,1,,,\n{again},34,,1,,\n").ends_with("already on line 2")
  expect teams_mistake("{first},1,2\n{again},1,2\n").ends_with("already on line 2")
}

test "a named swimmer is found, however their name is typed" (seed: u64) {
  var rng = random.new(seed)
  roster = read_roster("{header}Ann,34,1,,,\n{quoted_spelling(edit rng)},34,1,,,")
  teams = read_teams("team,lowest,highest,back\nA,1,2,{quoted_spelling(edit rng)}", roster).teams
  expect teams[0].named == [1, none, none, none]
}

test "any control character or other invisible one is overlooked, unless it's spacing" {
  set_time_limit(120s)
  unseen = chars_where(char => {
    unicode.category(char) == :control or unicode.is_default_ignorable(char) or char.is_space()
  })

  for char in unseen {
    expect_same_name("Zoë Lee", "Zoë {char} Lee{char}")

    // A cell that begins with a line break is taken for a ditto mark.
    if char != '\n' { expect_same_name("Zoë Lee", "{char}Zoë Lee") }
    if char.is_space() {
      expect_same_name("Zoë Lee", "Zoë{char}Lee")
    } else {
      expect_same_name("Zoë Lee", "Z{char}oe{char}\u{308} Lee")
    }
  }
}

test "any wide or small form counts as the character that it's a form of" {
  forms = chars_where(char => char is '\u{fe50}'..='\u{fe6b}' | '\u{ff01}'..='\u{ff60}')
  for form in forms {
    expect_same_name("O{unicode.nfkc("{form}")}Neil", "O{form}Neil")
  }
}

test "names that would look the same on a card, or only differ in how primes are joined, are one" {
  (first, again) = each(
    ("Ann\u{1}", "Ann\u{fffd}"),
    ("Ann\u{2033}\u{2033}", "Ann\u{2057}"),
    ("Ann\u{2033}\u{2034}", "Ann\u{2034}\u{2033}"),
    ("Ann\u{2032}\u{2032}", "Ann''"),
  )

  expect_same_name(first, again)
}

test "names that look different are different swimmers" {
  other = each("Ann Lee 2", "AnnLee", "Ann Lée", "Ann-Lee")
  expect read_roster("{header}Ann Lee,34,1,,,\n{other},34,1,,,\n").size == 2
}

test "a name that can't be seen is missing" {
  name = each("\u{200e} \u{200b}", "\u{9d} \u{1}")
  expect roster_mistake("{header}{name},34,1,,,\n") == "2: the name is missing"
}

// The whole command.

test "a swimmer who's listed with two kinds of apostrophe doesn't swim twice" with scenarios {
  roster = """
    name,age,back,breast,fly,free
    Pat O'Neil,40,31,,,
    Bo,40,,32,,
    Cy,40,,,33,
    Pat O\u{2019}Neil,40,,,,34
    """

  with_files(roster, "A,160,199", () => {
    expect run_command("roster teams")
      == refused("roster, line 5: Pat O\u{2019}Neil is already on line 2")
  })
}

test "a swimmer who's listed again with a control character is refused" with scenarios {
  with_files("{club_of_ten}\nAnn\u{9d},62,38.10,36.00,34.20,30.50\n", "A,200,239\n", () => {
    expect run_command("roster teams")
      == refused(`roster, line 12: Ann\xc2\x9d is already on line 2`)
  })
}

test "names match in any capitals and spacing, on teams with categories" with scenarios {
  teams = """
    Breast,team,category,BACK,lowest,highest
    mary  JO,A,mixed,,120,159
    ,B,choose, flo ,200,239
    """

  expected = """
    A (mixed, age sum 120 to 159)
      Backstroke    Eli      M   35    34.00
      Breaststroke  Mary Jo  F   47    42.75
      Butterfly     Dee      F   41    33.00
      Freestyle     Cy       M   33    29.80
      Together                  156  2:19.55

    B (mixed, age sum 200 to 239)
      Backstroke    Flo  F   66    44.20
      Breaststroke  Ann  F   62    36.00
      Butterfly     Bo   M   28    30.25
      Freestyle     Gus  M   58    35.15
      Together              214  2:25.60

    Total time: 4:45.15
    """

  with_sheets(club_of_ten_with_sexes, teams, () => {
    expect run_command("roster teams") == CommandResult { stdout: "{expected}\n" }
  })
}

test "a name is found with a wide quote, a small dash or a control character" with scenarios {
  roster = club_of_ten.replace("Mary Jo", "Mary-Jo").replace("Kim", "Kim O'Neil")
  teams = """
    team,lowest,highest,back,breast,free
    A,200,239,Kim O\u{ff40}Neil,Mary\u{fe58}Jo,Hal\u{7f}
    """

  expected = """
    A (age sum 200 to 239)
      Backstroke    Kim O'Neil   52    43.01
      Breaststroke  Mary-Jo      47    42.75
      Butterfly     Dee          41    33.00
      Freestyle     Hal          71    38.60
      Together                  211  2:37.36

    Total time: 2:37.36
    """

  with_sheets(roster, teams, () => {
    expect run_command("roster teams") == CommandResult { stdout: "{expected}\n" }
  })
}

test "a garbled mark after a name is overlooked, and an invisible name is blank" with scenarios {
  teams = """
    team,lowest,highest,fly,free
    A,160,199,Kim\u{fffd},\u{200b} \u{9d}
    """

  expected = """
    A (age sum 160 to 199)
      Backstroke    Bo    28    31.00
      Breaststroke  Ann   62    36.00
      Butterfly     Kim   52    41.77
      Freestyle     Cy    33    29.80
      Together           175  2:18.57

    Total time: 2:18.57
    """

  with_sheets(club_of_ten, teams, () => {
    expect run_command("roster teams") == CommandResult { stdout: "{expected}\n" }
  })
}
