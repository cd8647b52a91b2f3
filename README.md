# medley

Assigns a masters club's swimmers to medley relay teams for the lowest total time, keeping each team inside its age bracket.

    stet build -o tmp/medley
    tmp/medley examples/roster.csv examples/teams.csv

```
A (age sum 120 to 159)
  Backstroke    Eli   35    34.00
  Breaststroke  Cy    33    37.45
  Butterfly     Bo    28    30.25
  Freestyle     Gus   58    35.15
  Together           154  2:16.85

B (age sum 240 to 279)
  Backstroke    Flo   66    44.20
  Breaststroke  Ann   62    36.00
  Butterfly     Dee   41    33.00
  Freestyle     Hal   71    38.60
  Together           240  2:31.80

Total time: 4:48.65
```

Ann is the fastest swimmer, but B can't be filled without her.

## The two files
Both are CSV in UTF-8, as a spreadsheet saves them. The columns can be in any order, and others are ignored.

```
name,age,back,breast,fly,free
Bo,28,31.00,,30.25,27.10
Flo,66,44.20,1:01.05,,37.00
```
A time has at most two decimals. For no time, leave the cell blank, or write `-` or `NT`.

```
team,lowest,highest
A,120,159
```
A team's four ages have to add up to at least `lowest` and at most `highest`. For a bracket such as 320 and over, give a `highest` of 999.

The exit code is 0 if it printed lineups, 1 if the teams can't all be filled, 2 for a mistake in the command or a file, and 3 if the output was lost.

## How long it takes
A club of 48 with up to 12 teams usually takes well under a second. It looks at every group of four, so 100 swimmers take about a second and 100 MB, and 200 take 10 seconds and 1.4 GB. It never settles for less than the best, so contrived input can take much longer. The slowest that we found had brackets of one even sum each, and nearly all ages even.

The search is branch and bound (src/search.stet). Floating-point code suggests where to look (src/relaxation.stet and src/guide.stet), but only exact arithmetic can rule a plan out (src/bound.stet).

## What's proved
These hold for every roster and list of teams, whenever the search gives an answer. They're the claims on `best_plan` in src/search.stet, and the rules that they name are in src/relay.stet.
- Nobody swims twice.
- Nobody is given a stroke that they have no time for.
- Every team has four swimmers, whose ages add up to a sum inside its bracket.
- No other way to fill the teams has a lower total, counted exactly in hundredths.
- It finds no plan only when there is none.

## What's only tested
- Reading the files, including the times, and refusing a name that's listed twice.
- Printing the lineups and their totals, and the reason that's given when the teams can't be filled.
- That the search finishes, promptly and without a crash.
