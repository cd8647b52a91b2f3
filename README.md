# medley

Assigns a masters club's swimmers to medley relay teams for the lowest total time, keeping each team inside its age bracket and its category.

    stet build -o tmp/medley
    tmp/medley examples/roster.csv examples/teams.csv

```
A (age sum 120 to 159)
  Backstroke    Eli   35    34.00
  Breaststroke  Cy    33    37.45
  Butterfly     Bo    28    30.25
  Freestyle     Gus   58    35.15
  Together           154  2:16.85

B (age sum 240 to 279)
  Backstroke    Flo   66    44.20
  Breaststroke  Ann   62    36.00
  Butterfly     Dee   41    33.00
  Freestyle     Hal   71    38.60
  Together           240  2:31.80

Total time: 4:48.65
```

Ann is the fastest swimmer, but B can't be filled without her.

## The two files
Both are CSV in UTF-8, with commas between the cells. In a spreadsheet, save them as "CSV UTF-8". The columns can be in any order, and others are ignored. Headings match as names do, so capitals, extra spaces and invisible characters don't matter. A stroke's column can also be headed `backstroke`, `breaststroke`, `butterfly` or `freestyle`.

```
name,age,back,breast,fly,free
Bo,28,31.00,,30.25,27.10
Flo,66,44.20,1:01.05,,37.00
```
A time has at most two decimals, and its minutes need a colon: `1.05` is just over a second. For no time, leave the cell blank, or write `-` or `NT`.

```
team,lowest,highest
A,120,159
```
A team's four ages have to add up to at least `lowest` and at most `highest`. For a bracket such as 320 and over, give a `highest` of 999.

If a column of the teams file is ignored, but has anything in it for some team, a line on standard error says so. The output and the exit code stay the same, and the line is left out if either file has a mistake.

```
medley: teams.csv: the column "Gender" was ignored
```

Don't use ditto marks (`"`), since in CSV a quote opens a cell that goes on until the next one. In either file, a quoted cell that runs over several lines is a mistake if it begins, spaces aside, with a comma or a line break. Other cells of several lines, such as an address, are read as one cell. So a stray quote with text after it, as in `"same`, can still swallow a row unnoticed, if a later cell ends with a quote.

The last line needs no ending, so a file that's cut short inside its last cell may go unnoticed: `39.00` could be read as `3`.

## Men's, women's and mixed teams
The teams file may have a column `category`.

```
team,category,lowest,highest
A,mixed,120,159
B,choose,200,239
Fun,,160,239
```

| `category` | The team has |
|-|-|
| `men` | four men |
| `women` | four women |
| `mixed` | two men and two women, on any strokes |
| `choose` | whichever of those three gives the lowest total for all the teams together |
| blank | any four swimmers |

If any team has a category, the roster needs a column `sex`, with `M` or `male`, `F` or `female`, or `X` for every swimmer. A blank is a mistake. X is neither a man nor a woman, and can only swim on a team with no category. Capitals don't matter in either column. If no team has a category, `sex` is ignored.

A team's heading gives its category, or the one that was chosen, and every card shows the swimmers' sexes.

```
A (mixed, age sum 120 to 159)
  Backstroke    Dee   F   35    39.63
  Breaststroke  Cy    M   39    37.05
  Butterfly     Gus   M   39    34.63
  Freestyle     Gina  F   46    33.46
  Together               159  2:24.77
```

Nobody swims twice, even in two categories. Where a meet allows that, run it once for each event.

## Naming the swimmer for a leg
The teams file may have any of the columns `back`, `breast`, `fly` and `free`, with or without categories.

```
team,lowest,highest,fly,free
A,160,199,,Hal
B,240,279,Ann,
```

A name puts that swimmer on that stroke for that team, even if someone else is faster, and a blank leaves the place open. You can name one swimmer on a team, or all four. The open places are filled for the lowest total across all the teams together.

Capitals, extra spaces, invisible characters and the style of a quote or a dash don't matter, so `mary  JO` is Mary Jo. The card shows the roster's spelling, with no mark. A name that isn't in the roster is a mistake, and so is a second column for the same stroke.

The other rules still hold. If a swimmer is named twice, or for a stroke that they have no time for, or doesn't fit the team's bracket or category, it says that the teams can't all be filled:

```
The teams can't all be filled: Hal is named for butterfly on A, but has no time for it.
```

## Exit codes
The exit code is 0 if it printed lineups, 1 if the teams can't all be filled, 2 for a mistake in the command or a file, and 3 if the output was lost.

## How long it takes
A club of up to about 50, with up to 12 teams, usually takes a tenth of a second. It never settles for less than the best, so no time is promised. These are the times for drawn clubs, with and without categories and named swimmers, counting those that have no plan.

| Kind of club | Drawn | Over a second | Slowest |
|-|-:|-:|-:|
| Ages spread out, varied times and the usual brackets | 1,000 | 2 | 4 s |
| Two age groups, with several teams in 120 to 159, and varied or estimated times | 8,000 | 0 | 0.6 s |
| Other clubs of two or three age groups, in the usual brackets | 5,000 | 1 | 8 s |
| Equal, nearly equal or estimated times, often in brackets of ten years or of a single sum | 1,000 | 32 | 24 s |

Two kinds of club can still be slow:
- Those with many equal or estimated times, and brackets that are narrow or overlap. About 1 in 500 of the last row took over ten seconds, and minutes are possible, most of all if each bracket is a single sum.
- Those with many `choose` teams and two age groups, and a few swimmers between or above the groups. It's rare, but they can take several seconds.

It looks at every group of four, in each bracket that they fit. So 100 swimmers take about a second and 100 MB (a few seconds if many plans nearly tie, and 8 seconds and 600 MB if twelve brackets overlap), and 200 take 15 seconds and 1.4 GB.

The search is branch and bound (src/search.stet). Floating-point code suggests where to look (src/relaxation.stet and src/guide.stet), but only exact arithmetic can rule a plan out (src/bound.stet).

## What's proved
These hold for every roster and list of teams, whenever the command finishes and its output isn't lost. They start from what was read from the files, and finding the columns is only tested. If a heading in the teams file isn't recognized, no proof covers its names or categories, and the line that says so is only tested. The rules that the claims name are in src/relay.stet.

**The plan** (`best_plan` in src/search.stet, and `answer` in src/main.stet)
- Nobody swims twice. "Nobody" means no row of the roster.
- Nobody is given a stroke that they have no time for.
- Every team has four swimmers, whose ages add up to a sum inside its bracket.
- A men's team has four men, a women's team four women, and a mixed team two of each. A `choose` team is one of those. So X is never on a team with a category.
- Each swimmer who's named swims that stroke on that team, and has no other place.
- No other way to fill the teams, in their categories and brackets and with the named swimmers in their places, has a lower total, counted exactly in hundredths.
- It prints that plan's report and exits with 0 if the teams can be filled. If they can't, it prints the refusal and exits with 1.

**The report** (src/report.stet)
- It has a card for each team, in order, and then the plan's exact total.
- The cells of a team's table hold each swimmer's own name, age and time for that stroke, and the exact sums of those ages and times.
- The sex that's added to a row is that swimmer's own, and the row's other cells stay as they were.
- The category that's given to a card's heading is the team's own. For `choose`, it's men, women or mixed, and the four swimmers suit it.
- Turning those cells and that category into a card, and whether it shows sexes, is only tested.

**Why the teams can't be filled** (src/obstacle.stet). Putting it into words, and which reason comes first, is only tested.
- If it says that there are too few swimmers, men or women, in all or for a stroke, its counts are right.
- If it says that a swimmer is named twice, or for a stroke that they have no time for, that's true.
- If it blames one team, that team can't be filled even on its own. It also blames that team's named swimmers if the team could be filled with nobody named, and only then.
- Each of those reasons is enough to rule out every plan.
- If it says that each team could be filled on its own, each could, with its named swimmers in their places.

**Times and names** (src/clock.stet and src/sheets.stet)
- Every time from 0.01 to 99:59.99 that's written as 75, 75.2, 75.25 or 1:15.25 is read as exactly that many hundredths, and nothing else is read as a time. A time or a total that's written out stands for exactly its value.
- No two rows of a roster have names that count as the same.
- A name in the teams file is only ever matched to a swimmer whose name counts as the same. Once a stroke's column has been found, a cell in it leaves the place open only if it counts as blank.
- Which names count as the same, or as blank, is only tested. So is that a name from the roster is accepted, and goes to the right team and stroke.

## What's only tested
- Reading the files: that each row and column ends up in the right place, the ages, sexes, brackets, categories and named swimmers, which cells mean no time, when `sex` is ignored, which headings match, that each ignored teams column that's filled in is mentioned, that a ditto mark is refused, and the messages about mistakes.
- The wording and layout of what's printed, the strokes' titles, the sexes' letters, and exit codes 2 and 3.
- That the search finishes, promptly and without a crash. Indexes and overflow that aren't proved safe are checked as it runs, so a slip there would stop it with exit code 101.

On small drawn clubs, with and without categories and named swimmers, the tests run the whole command and check every line that it prints, or its reason for refusing, against a separate model (src/model.tests and src/coach.tests). On clubs of 36 to 100, test/large.sh checks every line against the files, and that the total doesn't depend on the order of the rows. Five of those clubs are built so that their best total is known. test/bunched.sh checks every line, under a time limit, for 121 clubs whose ages make the search hard. test/categories.sh does so for 36 clubs with twelve teams in categories, and checks that 18 more, whose men don't come out even, are refused in time. test/two_groups.sh checks every line for 123 clubs of two age groups, with ten seconds for each. Three have known totals, and the rest have to give the same total in two orders of their rows. test/named.sh checks every line for 50 clubs of 48 to 100 with named swimmers, and that 6 more, with a swimmer who's named twice, are refused in time.
