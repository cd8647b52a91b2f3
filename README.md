# medley

This command picks the medley relay teams for a masters swimming club. You give it your roster, with each swimmer's age and best times, and the teams that you want to enter. It prints the lineups that have the lowest total time across all the teams, and keeps each team inside its age bracket and its category.

## Running it
Build it once, from this folder.

```sh
stet build -o tmp/medley
```

Then give it two files, the roster and the teams. In the examples, a line that starts with `$` is a command, and the lines below it are what that prints.

```console
$ cat examples/roster.csv
name,sex,age,back,breast,fly,free
Ann,F,62,30.10,36.00,29.50,26.00
Bo,M,28,31.00,,30.25,27.10
Cy,M,33,,37.45,,28.00
Dee,F,41,35.50,41.00,33.00,29.99
Eli,M,35,34.00,,,28.40
Flo,F,66,44.20,1:01.05,,37.00
Gus,M,58,41.00,47.30,,35.15
Hal,M,71,,52.00,,38.60
Ida,F,25,45.00,,,39.00
$ cat examples/teams.csv
team,lowest,highest
A,120,159
B,240,279
$ tmp/medley examples/roster.csv examples/teams.csv
A (age sum 120 to 159)
  Backstroke    Eli   35    34.00
  Breaststroke  Cy    33    37.45
  Butterfly     Bo    28    30.25
  Freestyle     Gus   58    35.15
  Together           154  2:16.85

B (age sum 240 to 279)
  Backstroke    Flo   66    44.20
  Breaststroke  Ann   62    36.00
  Butterfly     Dee   41    33.00
  Freestyle     Hal   71    38.60
  Together           240  2:31.80

Total time: 4:48.65
```

Each team gets a card, which has the age and time of each swimmer, and their sums. Ann is the fastest swimmer, but she isn't on A, because B can't be filled without her.

## Writing the two files
Both files are CSV in UTF-8, with commas between the cells. In a spreadsheet, save them as "CSV UTF-8".

**The roster** needs the columns `name`, `age`, `back`, `breast`, `fly` and `free`. A time has at most two decimals, and its minutes need a colon, so `1.05` is just over a second. If a swimmer has no time for a stroke, leave the cell blank, or write `-` or `NT`.

**The teams file** needs the columns `team`, `lowest` and `highest`. A team's four ages have to add up to at least `lowest` and at most `highest`. For a bracket such as 320 and over, give a `highest` of 999.

The columns can be in any order, and a stroke's column can also be headed `backstroke`, `breaststroke`, `butterfly` or `freestyle`. In a heading or a name, capitals, extra spaces, invisible characters and the style of a quote or a dash don't matter, so `mary  JO` is Mary Jo.

Other columns are ignored. If one in the teams file has anything in it, a line on standard error says so, unless either file has a mistake. That line doesn't change the lineups or the exit code.

```console
$ cat examples/ignored.csv
team,Gender,lowest,highest
A,women,160,199
$ tmp/medley examples/roster.csv examples/ignored.csv
medley: examples/ignored.csv: the column "Gender" was ignored
A (age sum 160 to 199)
  Backstroke    Bo    28    31.00
  Breaststroke  Cy    33    37.45
  Butterfly     Dee   41    33.00
  Freestyle     Ann   62    26.00
  Together           164  2:07.45

Total time: 2:07.45
```

## Men's, women's and mixed teams
The teams file may have a column `category`.

| `category` | The team has |
|-|-|
| `men` | four men |
| `women` | four women |
| `mixed` | two men and two women, on any strokes |
| `choose` | whichever of those three gives the lowest total for all the teams together |
| blank | any four swimmers |

If any team has a category, the roster needs a column `sex`, with `M` or `male`, `F` or `female`, or `X` for every swimmer. A blank is a mistake. X is neither a man nor a woman, and can only swim on a team with no category. Capitals don't matter in either column. If no team has a category, `sex` is ignored.

A team's heading gives its category, or the one that was chosen, and every card shows the swimmers' sexes.

```console
$ cat examples/categories.csv
team,category,lowest,highest
A,mixed,120,159
B,choose,200,239
$ tmp/medley examples/roster.csv examples/categories.csv
A (mixed, age sum 120 to 159)
  Backstroke    Eli  M   35    34.00
  Breaststroke  Cy   M   33    37.45
  Butterfly     Dee  F   41    33.00
  Freestyle     Ida  F   25    39.00
  Together              134  2:23.45

B (mixed, age sum 200 to 239)
  Backstroke    Gus  M   58    41.00
  Breaststroke  Ann  F   62    36.00
  Butterfly     Bo   M   28    30.25
  Freestyle     Flo  F   66    37.00
  Together              214  2:24.25

Total time: 4:47.70
```

Nobody swims twice, even in two categories. If a meet allows that, run the command once for each event.

## Naming the swimmer for a leg
The teams file may have any of the columns `back`, `breast`, `fly` and `free`, with or without categories. A name puts that swimmer on that stroke for that team, even if someone else is faster, and a blank leaves the place open. You can name one swimmer on a team, or all four. The open places are filled for the lowest total across all the teams together.

```console
$ cat examples/named.csv
team,lowest,highest,fly,free
A,160,199,,Hal
B,160,199,Ann,
$ tmp/medley examples/roster.csv examples/named.csv
A (age sum 160 to 199)
  Backstroke    Bo    28    31.00
  Breaststroke  Gus   58    47.30
  Butterfly     Dee   41    33.00
  Freestyle     Hal   71    38.60
  Together           198  2:29.90

B (age sum 160 to 199)
  Backstroke    Eli   35    34.00
  Breaststroke  Cy    33    37.45
  Butterfly     Ann   62    29.50
  Freestyle     Flo   66    37.00
  Together           196  2:17.95

Total time: 4:47.85
```

The card spells the name as the roster does, and doesn't mark it. A name that isn't in the roster is a mistake.

## When there are no lineups
If the teams can't all be filled, the program says so, and gives the reason. That's also what happens if a swimmer is named twice, is named for a stroke that they have no time for, or doesn't fit the team's bracket or category.

```console
$ cat examples/unfilled.csv
team,lowest,highest,fly
A,160,199,Hal
$ tmp/medley examples/roster.csv examples/unfilled.csv
The teams can't all be filled: Hal is named for butterfly on A, but has no time for it.
```

If a file has a mistake, the program says what it is, and gives the file and the line.

The exit code is 0 if it printed lineups, 1 if the teams can't all be filled, 2 for a mistake in the command or a file, and 3 if the output was lost.

## Limits
**Some clubs are slow.** A club of up to about 50, with up to 12 teams, usually takes a tenth of a second. But the program never settles for less than the best, so no time is promised.
- A club with many equal or estimated times, and brackets that are narrow or overlap, can be slow. About 1 in 500 of those that were tried took over ten seconds. Minutes are possible, most of all if each bracket is a single sum.
- A club with many `choose` teams, two age groups and a few swimmers between or above those groups can take several seconds, though that's rare.
- A large roster needs time and memory. One of 100 takes about a second and 100 MB, a few seconds if many lineups nearly tie, and 8 seconds and 600 MB if twelve brackets overlap. One of 200 takes 15 seconds and 1.4 GB.

**A stray quote can swallow a row.** In CSV, a quote opens a cell that goes on until the next one, so don't use ditto marks (`"`). The program catches them by refusing a quoted cell of several lines that begins, spaces aside, with a comma or a line break. It accepts other cells of several lines, such as an address. So a stray quote with text after it, as in `"same`, can still swallow a row unnoticed, if a later cell ends with a quote.

**A file that's cut short may go unnoticed.** The last line needs no ending, so if the cut is inside the last cell, `39.00` could be read as `3`.

## What's proved
The compiler proves these statements for every roster and list of teams, whenever the command finishes and its output isn't lost. They start from what was read from the files, and finding the columns is only tested. So if a heading in the teams file isn't recognized, no proof covers the names or categories under it.

**The lineups** are covered by the claims of `best_plan` in src/search.stet and `answer` in src/main.stet.
- Nobody swims twice, where each row of the roster counts as one swimmer.
- Nobody is given a stroke that they have no time for.
- Every team has four swimmers, whose ages add up to a sum inside its bracket.
- A men's team has four men, a women's team four women, and a mixed team two of each. A `choose` team is one of those. So X is never on a team with a category.
- Each swimmer who's named swims that stroke on that team, and has no other place.
- No other way to fill the teams, in their categories and brackets and with the named swimmers in their places, has a lower total, counted exactly in hundredths.
- If the teams can be filled, the program prints the report of those lineups and exits with 0. If they can't, it says so and exits with 1.

**The report** is covered by the claims in src/report.stet.
- It has a card for each team, in order, and then the exact total.
- The cells of a team's table hold each swimmer's own name, age and time for that stroke, and the exact sums of those ages and times.
- The sex that's added to a row is that swimmer's own, and the row's other cells stay as they were.
- The category that's given to a card's heading is the team's own. For `choose`, it's men, women or mixed, and the four swimmers suit it.
- Turning those cells and that category into a card, and whether it shows sexes, is only tested.

**The reason why the teams can't be filled** is covered by the claims in src/obstacle.stet. Its wording, and which reason comes first, are only tested.
- If it says that there are too few swimmers, men or women, in all or for a stroke, its counts are right.
- If it says that a swimmer is named twice, or for a stroke that they have no time for, that's true.
- If it blames one team, that team can't be filled even on its own. It also blames that team's named swimmers if the team could be filled with nobody named, and only then.
- Each of those reasons is enough to rule out every way to fill the teams.
- If it says that each team could be filled on its own, each could, with its named swimmers in their places.

**Times and names** are covered by the claims in src/clock.stet and src/sheets.stet.
- Every time from 0.01 to 99:59.99 that's written as 75, 75.2, 75.25 or 1:15.25 is read as exactly that many hundredths, and nothing else is read as a time. A time or a total that's written out stands for exactly its value.
- A roster is only accepted if no two of its rows have names that count as the same.
- A name in the teams file is only ever matched to a swimmer whose name counts as the same. Once a stroke's column has been found, a cell in it leaves the place open only if it counts as blank.
- Which names count as the same, or as blank, is only tested. So is that a name from the roster is accepted, and goes to the right team and stroke.

## What's only tested
- Reading the files is tested. That covers the headings, the place of each row and column, the ages, sexes, brackets, categories and named swimmers, and which cells mean no time. It also covers when `sex` is ignored, the line about an ignored column, ditto marks and the messages about mistakes.
- The wording and layout of what's printed are tested, and so are the strokes' titles, the sexes' letters, and exit codes 2 and 3.
- It's tested that the search finishes promptly and without a crash. Indexes and sums that aren't proved safe are checked as it runs, so a slip there would stop it with exit code 101.

On small drawn clubs, the tests run the whole command and check every line against a separate, slow model of the rules. The scripts in test/ run over 300 clubs of up to 100 swimmers, under time limits, and check every line against the files. Most of those clubs were made to be hard, and only a few have a known best total.

## For programmers
Run `stet prove` to check the proofs, and `stet test --scripts` to run all the tests. NOTES.md has the rules that must always hold, and the smaller ones that aren't given here.

- src/main.stet is the command, and src/relay.stet has the rules that the claims name.
- src/sheets.stet turns the files' cells into swimmers and teams. src/csv_table.stet reads those cells, and src/names.stet decides which names are the same.
- src/candidates.stet lists every group of four in each division that they fit, and explains the search's terms.
- src/search.stet chooses among them by branch and bound. Floating-point code in src/relaxation.stet and src/guide.stet suggests where to look, but only the exact arithmetic in src/bound.stet can rule a plan out.
- src/report.stet words the answer, and src/obstacle.stet works out why teams can't be filled.
- The spec functions, src/model.tests, src/coach.tests and test/printout.awk check the program, so keep them separate from its code.
