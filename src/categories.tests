// Runs the command on men's, women's and mixed teams.
import server/scenarios { CommandResult, run_command }
import ./clubs { club, club_of_ten_with_sexes }
import ./main { not_filled_because, refused, with_categories, with_files }

// Teams that can be filled.

test "a men's, a women's and a mixed team" with scenarios {
  roster = """
    name,sex,age,back,breast,fly,free
    Ann,F,65,44.11,50.91,41.98,38.54
    Bo,M,29,28.15,33.81,,23.20
    Cy,M,36,41.54,43.60,39.07,35.36
    Dee,F,45,43.06,50.47,39.67,38.48
    Eli,M,27,34.20,37.24,,26.18
    Flo,F,32,31.76,,28.65,28.90
    Gina,F,41,41.14,49.58,,35.54
    Gus,M,37,,38.30,28.97,28.69
    Hal,M,59,48.26,54.07,40.88,40.15
    Hana,F,27,30.77,33.60,,26.37
    Iris,F,37,,44.47,,30.61
    Ivan,M,55,,45.46,40.06,34.76
    Jon,M,55,38.17,42.28,36.53,33.48
    """

  expected = """
    A (men, age sum 120 to 159)
      Backstroke    Bo   M   29    28.15
      Breaststroke  Cy   M   36    43.60
      Butterfly     Gus  M   37    28.97
      Freestyle     Eli  M   27    26.18
      Together              129  2:06.90

    B (women, age sum 160 to 199)
      Backstroke    Ann   F   65    44.11
      Breaststroke  Hana  F   27    33.60
      Butterfly     Flo   F   32    28.65
      Freestyle     Iris  F   37    30.61
      Together               161  2:16.97

    C (mixed, age sum 200 to 239)
      Backstroke    Dee   F   45    43.06
      Breaststroke  Jon   M   55    42.28
      Butterfly     Hal   M   59    40.88
      Freestyle     Gina  F   41    35.54
      Together               200  2:41.76

    Total time: 7:05.63
    """

  with_categories(roster, "A,men,120,159\nB,women,160,199\nC,mixed,200,239", () => {
    expect run_command("roster teams") == CommandResult { stdout: "{expected}\n" }
  })
}

test "teams that may choose are headed with what was chosen" with scenarios {
  roster = """
    name,Sex,age,back,breast,fly,free
    Ann,female,46,40.40,,39.87,33.46
    Bo,Male,50,39.71,44.29,36.94,34.92
    Cy,Male,39,36.37,37.05,34.64,31.16
    Dee,f,34,44.80,49.46,38.94,34.82
    Eli,Male,45,,34.12,28.97,27.40
    Flo,F,41,44.66,48.73,41.68,39.21
    Gus,M,39,42.20,45.74,34.63,33.28
    Hal,M,68,48.75,52.57,40.49,37.68
    Ivan,M,35,35.38,41.08,32.84,32.47
    Jon,M,61,38.15,43.75,,34.81
    """

  expected = """
    A (mixed, age sum 120 to 159)
      Backstroke    Ivan  M   35    35.38
      Breaststroke  Cy    M   39    37.05
      Butterfly     Dee   F   34    38.94
      Freestyle     Ann   F   46    33.46
      Together               154  2:24.83

    B (men, age sum 200 to 239)
      Backstroke    Jon  M   61    38.15
      Breaststroke  Eli  M   45    34.12
      Butterfly     Gus  M   39    34.63
      Freestyle     Hal  M   68    37.68
      Together              213  2:24.58

    Total time: 4:49.41
    """

  with_categories(roster, "A,Choose,120,159\nB,choose,200,239", () => {
    expect run_command("roster teams") == CommandResult { stdout: "{expected}\n" }
  })
}

test "X swims on the team with no category" with scenarios {
  roster = """
    name,sex,age,back,breast,fly,free
    Ann,F,68,54.61,58.88,45.35,42.20
    Bo,M,50,39.71,44.29,36.94,34.92
    Cy,M,39,36.37,37.05,34.64,31.16
    Dee,F,35,39.63,46.01,36.78,36.37
    Eli,M,45,,34.12,28.97,27.40
    Flo,F,61,42.72,49.00,,38.99
    Gina,F,46,40.40,,39.87,33.46
    Gus,M,39,42.20,45.74,34.63,33.28
    Wren,X,34,38.00,41.95,33.03,29.53
    """

  expected = """
    A (mixed, age sum 120 to 159)
      Backstroke    Dee   F   35    39.63
      Breaststroke  Cy    M   39    37.05
      Butterfly     Gus   M   39    34.63
      Freestyle     Gina  F   46    33.46
      Together               159  2:24.77

    Fun (age sum 160 to 239)
      Backstroke    Flo   F   61    42.72
      Breaststroke  Eli   M   45    34.12
      Butterfly     Bo    M   50    36.94
      Freestyle     Wren  X   34    29.53
      Together               190  2:23.31

    Total time: 4:48.08
    """

  with_categories(roster, "A,mixed,120,159\nFun,,160,239", () => {
    expect run_command("roster teams") == CommandResult { stdout: "{expected}\n" }
  })
}

test "sex is ignored if no team has a category" with scenarios {
  roster = """
    name,sex,age,back,breast,fly,free
    Ann,F,41,33.76,41.09,32.18,30.38
    Bo,?,41,33.25,34.01,29.93,26.31
    Cy,,59,39.77,43.71,40.26,36.47
    Eli,M,38,32.82,35.77,30.25,25.84
    """

  expected = """
    A (age sum 120 to 239)
      Backstroke    Cy    59    39.77
      Breaststroke  Bo    41    34.01
      Butterfly     Ann   41    32.18
      Freestyle     Eli   38    25.84
      Together           179  2:11.80

    Total time: 2:11.80
    """

  with_categories(roster, "A,,120,239", () => {
    expect run_command("roster teams") == CommandResult { stdout: "{expected}\n" }
  })
}

// Teams that can't be filled.

test "too few women" with scenarios {
  roster = """
    name,sex,age,back,breast,fly,free
    Ann,F,51,42.09,46.78,38.32,36.49
    Bo,M,34,32.80,39.52,31.73,29.29
    Cy,M,50,34.67,41.93,36.54,29.25
    Dee,F,59,52.66,54.25,47.90,43.74
    Eli,M,27,37.24,41.15,32.82,31.53
    Flo,F,36,40.11,44.34,35.80,32.84
    Gina,F,55,50.91,53.90,49.28,42.22
    Gus,M,61,36.98,40.81,37.24,32.97
    Hal,M,37,35.05,41.57,33.35,30.34
    Hana,F,34,38.11,44.22,34.11,32.29
    Ivan,M,68,43.21,47.01,39.32,35.23
    Wren,X,48,34.79,36.91,33.33,29.28
    """

  with_categories(roster, "A,women,120,239\nB,mixed,120,239\nC,choose,120,239", () => {
    expect run_command("roster teams")
      == not_filled_because("it takes 6 women, and the roster has 5")
  })
}

test "too few men with a butterfly time" with scenarios {
  roster = """
    name,sex,age,back,breast,fly,free
    Ann,F,49,45.13,54.02,42.43,37.83
    Bo,M,29,28.15,33.81,,25.41
    Cy,M,53,42.73,43.67,,35.96
    Dee,F,67,43.88,48.40,38.28,38.17
    Eli,M,49,36.69,40.90,33.22,30.59
    Gus,M,34,34.35,40.03,,30.44
    Hal,M,49,43.86,42.81,,34.70
    Ivan,M,57,37.74,42.06,,32.64
    Jon,M,61,43.16,50.40,,39.87
    Karl,M,45,35.89,37.52,,28.79
    """

  with_categories(roster, "A,men,120,239\nB,men,120,239", () => {
    expect run_command("roster teams")
      == not_filled_because("it takes 2 men with a butterfly time, and the roster has 1")
  })
}

test "everyone is needed, and no choice of categories comes out even" with scenarios {
  roster = """
    name,sex,age,back,breast,fly,free
    Ann,F,48,,45.47,37.39,36.45
    Bo,M,50,39.71,44.29,36.94,34.92
    Cy,M,39,36.37,37.05,34.64,31.16
    Dee,F,56,47.33,57.70,,43.68
    Eli,M,45,,34.12,28.97,27.40
    Flo,F,47,,46.88,,37.21
    Gina,F,58,50.85,53.71,47.46,44.84
    Gus,M,39,42.20,45.74,34.63,33.28
    Hal,M,68,48.75,52.57,40.49,37.68
    Hana,F,60,,46.43,,38.72
    Iris,F,66,,1:01.85,47.65,47.26
    Ivan,M,35,35.38,41.08,32.84,32.47
    Jon,M,61,38.15,43.75,,34.81
    Joy,F,36,34.90,39.15,32.37,29.49
    Karl,M,46,36.07,,35.60,29.87
    Kate,F,68,,,49.12,47.54
    Lena,F,64,52.17,56.77,50.77,41.97
    Leo,M,34,40.00,44.16,34.76,31.09
    Max,M,41,39.88,43.50,37.22,35.01
    Mia,F,66,53.74,,51.76,44.40
    Ned,M,48,32.49,37.26,,25.90
    Nora,F,26,44.19,,38.54,37.52
    Olga,F,37,33.52,,,29.73
    Omar,M,40,,34.78,32.87,29.73
    Paul,M,66,50.88,,46.56,41.08
    Pia,F,42,36.23,40.77,,27.92
    Raj,M,49,,43.56,39.65,36.09
    Sam,M,29,,39.63,,32.92
    """

  teams = """
    A,choose,120,159
    B,choose,160,199
    C,choose,160,199
    D,choose,160,199
    E,choose,160,199
    F,choose,200,239
    G,choose,200,239
    """

  with_categories(roster, teams, () => {
    expect run_command("roster teams")
      == not_filled_because("each could be on its own, but not all at once")
  })
}

// Mistakes, and the help.

test "a blank sex is a mistake" with scenarios {
  roster = """
    name,sex,age,back,breast,fly,free
    Ann,F,26,41.30,42.36,38.73,34.52
    Bo,M,41,38.66,40.38,35.70,30.93
    Cy,M,38,42.12,44.82,37.90,33.93
    Dee,F,50,44.77,49.25,44.20,36.25
    Flo,,39,37.73,39.25,33.92,30.14
    """

  with_categories(roster, "A,mixed,120,239", () => {
    expect run_command("roster teams")
      == refused(`roster, line 6: sex should be M, male, F, female or X, but is ""`)
  })
}

test "a mistake about a category or a sex is put down to the right file" with scenarios {
  (teams, message) = each(
    ("A,,0,600\nB,men,0,600", `roster, line 1: the header has no column "sex"`),
    (
      "A,men,0,600\nB,open,0,600",
      `teams, line 3: category should be men, women, mixed, choose or blank, but is "open"`,
    ),
  )

  with_categories(club, teams, () => { expect run_command("roster teams") == refused(message) })
}

test "a wrong category is pointed out before a wrong sex" with scenarios {
  roster = club_of_ten_with_sexes.replace("Flo,F", "Flo,?")
  with_categories(roster, "A,mixed,120,159\nB,open,200,239\n", () => {
    expect run_command("roster teams") == refused(
      `teams, line 3: category should be men, women, mixed, choose or blank, but is "open"`
    )
  })
}

test "the help explains the columns category and sex" with scenarios {
  with_files(club, "", () => {
    help = run_command("--help").stdout
    expect ["category", "mixed", "choose", "sex", "female"].all(word => help.contains(word))
  })
}
