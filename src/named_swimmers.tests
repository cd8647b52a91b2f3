// Runs the command on teams that name the swimmer for a leg. Which names match is in names.tests.
import server/scenarios { CommandResult, run_command }
import ./clubs { club, club_of_ten }
import ./main { not_filled_because, refused, with_files, with_sheets }

// Teams that can be filled.

test "Hal swims the anchor leg that he was promised" with scenarios {
  teams = """
    team,lowest,highest,free
    A,160,199,Hal
    """

  expected = """
    A (age sum 160 to 199)
      Backstroke    Eli   35    34.00
      Breaststroke  Ann   62    36.00
      Butterfly     Bo    28    30.25
      Freestyle     Hal   71    38.60
      Together           196  2:18.85

    Total time: 2:18.85
    """

  with_sheets(club_of_ten, teams, () => {
    expect run_command("roster teams") == CommandResult { stdout: "{expected}\n" }
  })
}

test "Ann swims butterfly on B, and the open places are filled around her" with scenarios {
  teams = """
    team,lowest,highest,back,breast,fly,free
    A,120,159,,,,
    B,240,279,,,Ann,
    """

  expected = """
    A (age sum 120 to 159)
      Backstroke    Bo    28    31.00
      Breaststroke  Cy    33    37.45
      Butterfly     Dee   41    33.00
      Freestyle     Eli   35    30.05
      Together           137  2:11.50

    B (age sum 240 to 279)
      Backstroke    Kim   52    43.01
      Breaststroke  Gus   58    43.80
      Butterfly     Ann   62    34.20
      Freestyle     Hal   71    38.60
      Together           243  2:39.61

    Total time: 4:51.11
    """

  with_sheets(club_of_ten, teams, () => {
    expect run_command("roster teams") == CommandResult { stdout: "{expected}\n" }
  })
}

test "two teams in one bracket name different swimmers" with scenarios {
  teams = """
    team,lowest,highest,back,breast,fly,free
    A,160,199,Eli,,,
    B,160,199,,Cy,,Bo
    """

  expected = """
    A (age sum 160 to 199)
      Backstroke    Eli       35    34.00
      Breaststroke  Ann       62    36.00
      Butterfly     Dee       41    33.00
      Freestyle     Mary Jo   47    33.46
      Together               185  2:16.46

    B (age sum 160 to 199)
      Backstroke    Kim   52    43.01
      Breaststroke  Cy    33    37.45
      Butterfly     Gus   58    38.63
      Freestyle     Bo    28    27.10
      Together           171  2:26.19

    Total time: 4:42.65
    """

  with_sheets(club_of_ten, teams, () => {
    expect run_command("roster teams") == CommandResult { stdout: "{expected}\n" }
  })
}

test "all four swimmers of a team are named" with scenarios {
  teams = """
    team,lowest,highest,back,breast,fly,free
    A,120,159,Cy,Eli,Dee,Bo
    B,200,239,,,,
    """

  expected = """
    A (age sum 120 to 159)
      Backstroke    Cy    33    35.55
      Breaststroke  Eli   35    40.20
      Butterfly     Dee   41    33.00
      Freestyle     Bo    28    27.10
      Together           137  2:15.85

    B (age sum 200 to 239)
      Backstroke    Kim       52    43.01
      Breaststroke  Ann       62    36.00
      Butterfly     Gus       58    38.63
      Freestyle     Mary Jo   47    33.46
      Together               219  2:31.10

    Total time: 4:46.95
    """

  with_sheets(club_of_ten, teams, () => {
    expect run_command("roster teams") == CommandResult { stdout: "{expected}\n" }
  })
}

test "blank columns for the strokes change nothing" with scenarios {
  teams = """
    team,lowest,highest,back,breast,fly,free
    A,120,159,,,,
    B,240,279,,,,
    """

  expected = """
    A (age sum 120 to 159)
      Backstroke    Eli       35    34.00
      Breaststroke  Cy        33    37.45
      Butterfly     Bo        28    30.25
      Freestyle     Mary Jo   47    33.46
      Together               143  2:15.16

    B (age sum 240 to 279)
      Backstroke    Flo   66    44.20
      Breaststroke  Ann   62    36.00
      Butterfly     Dee   41    33.00
      Freestyle     Hal   71    38.60
      Together           240  2:31.80

    Total time: 4:46.96
    """

  with_sheets(club_of_ten, teams, () => {
    expect run_command("roster teams") == CommandResult { stdout: "{expected}\n" }
  })
}

// Teams that can't be filled.

test "a name that can't be followed isn't a mistake, but leaves the teams unfilled" with scenarios {
  (teams, reason) = each(
    ("A,0,600,hal,", "Hal is named for butterfly on A, but has no time for it"),
    ("A,0,600,,Hal\nB,0,600,,HAL", "Hal is named for both freestyle on A and freestyle on B"),
    (
      "A,120,149,,Hal",
      "no four swimmers can cover the strokes for A (age sum 120 to 149) with Hal on freestyle",
    ),
    ("A,0,600,,Hal\nB,240,279,,", "each could be on its own, but not all at once"),
  )

  with_sheets(club, "team,lowest,highest,fly,free\n{teams}", () => {
    expect run_command("roster teams") == not_filled_because(reason)
  })
}

test "a swimmer who's named twice is shown as in the roster, with both places" with scenarios {
  with_sheets(
    club_of_ten,
    "team,lowest,highest,back,free\nA,160,199,,Hal\nB,240,279,hal,\n",
    () => {
      expect run_command("roster teams")
        == not_filled_because("Hal is named for both freestyle on A and backstroke on B")
    },
  )
}

test "a name without a time is blamed before an earlier one that's there twice" with scenarios {
  teams = """
    team,lowest,highest,back,breast,fly,free
    A,120,159,Bo,,,Bo
    B,240,279,,,Hal,
    """

  with_sheets(club_of_ten, "{teams}\n", () => {
    expect run_command("roster teams")
      == not_filled_because("Hal is named for butterfly on B, but has no time for it")
  })
}

// Mistakes, and the help.

test "a named swimmer has to be in the roster" with scenarios {
  teams = """
    team,lowest,highest,fly
    A,120,159,Bo
    B,200,239,Anne
    """

  with_sheets(club_of_ten, teams, () => {
    expect run_command("roster teams")
      == refused(`teams, line 3: fly should be blank or a name in the roster, but is "Anne"`)
  })
}

test "the help explains the columns that name swimmers" with scenarios {
  with_files(club, "", () => {
    help = run_command("--help").stdout.words().list().join(" ")
    expect help.contains("TEAMS may also have any of the columns back, breast, fly and free")
  })
}
