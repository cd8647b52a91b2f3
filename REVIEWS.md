# Reviews
Bugs 1 to 4 below have since been fixed, and the questions for the owner settled. README.md and NOTES.md say what holds today.

## 2027-01-07, at 3e574c5 (a second look)
Two more bugs were found, the second of them small. The program wasn't changed, so the two in the review below are still open.

### Bug 3: a club of 33 with seven plain teams gets no answer in eight minutes
Unlike bug 1, this has no categories. Nobody is named, and the brackets are the usual ones. There are 21 swimmers aged 27 to 30 and 12 aged 68 to 70. Each has a freestyle time of their own, and the coach has estimated the other strokes by adding 5, 9 and 3 seconds to it.

```sh
awk 'BEGIN { print "name,age,back,breast,fly,free"; x = 1
  for (i = 0; i < 33; i++) {
    age = i % 5 < 3 ? 27 + i % 4 : 68 + i % 3
    x = x * 75 % 65537; t = 26 + age / 5 + x % 600 / 100
    printf "S%d,%d,%.2f,%.2f,%.2f,%.2f\n", i, age, t + 5, t + 9, t + 3, t } }' > tmp/roster.csv
awk 'BEGIN { print "team,lowest,highest"
  for (i = 0; i < 7; i++) print "T" i "," (i < 5 ? "120,159" : "200,239") }' > tmp/teams.csv
timeout 500 tmp/main tmp/roster.csv tmp/teams.csv
```

- **The right answer** is lineups with a total of 19:22.83, within seconds, since SPEC.md says that "a roster of a few dozen should finish promptly". A separate search over how many swimmers of each age are used gave that total in under 2 seconds. The program gave it too, in 0.1 seconds, for 4 of 12 other orders of the same rows. The other 8 were stopped after 8 seconds.
- **The program** had printed nothing when it was stopped after 500 seconds.

With one team fewer in 120 to 159 it took 101 seconds, for the right total of 16:33.39. A club of 36 with eight teams, built in the same way, was stopped after 500 seconds, and so was the drawn club of 38 that led to these, which has men's, mixed and plain teams.

It's rare among drawn clubs, but common for these ages with such times: 47 of 318 clubs of 30 to 38, with 4 to 9 teams in these two brackets, were stopped after 3 seconds. With times in whole seconds, and up to 2 seconds added to each at random, 16 of 100 took over 5 seconds, and the four that were left to finish took 10 to 22. Times that vary by hundredths from stroke to stroke took a second at most. README.md warns of "many equal times", but few are equal here, and the slowest that it gives without categories is 11 seconds.

### Bug 4: a swimmer who's listed again with a control character, or a rarer quote or dash, swims twice
Here the second Ann is followed by U+009D, a control character with no shape, which garbled text can leave behind.

```sh
{ cat examples/roster.csv; printf 'Ann\302\235,62,30.10,36.00,29.50,26.00\n'; } > tmp/roster.csv
printf 'team,lowest,highest\nA,0,999\n' > tmp/teams.csv
tmp/main tmp/roster.csv tmp/teams.csv
```

- **The right answer** is exit code 2, saying that Ann is already on line 2. NOTES.md says that two swimmers can't have the same name, even if it differs in "characters that can't be seen, or the style of a letter, a quote or a dash".
- **The program** puts `Ann` on backstroke and `Ann�` on freestyle, and exits with 0. Only that mark on the card hints at it.

U+0000, U+001A and U+007F do the same. `Bob "B"` and `Bob ″B″` (U+2033) are taken for two people too, though `Bob “B”` is refused as a repeat. So are `O'Neil` and `O｀Neil` (U+FF40), and `Ann-M` and `Ann﹘M` (U+FE58).

### For the owner to decide
- **Should a cell that swallows whole rows be refused?** In a file that's typed by hand, a ditto mark (`"`) at the end of two rows, in a column that's ignored, makes one quoted cell of everything between them. That's valid CSV, so the second row is lost without warning. In a roster, the fastest swimmer was left out. With the teams `A,120,159,"` and `B,240,279,"` under `team,lowest,highest,event`, it printed A alone and exited with 0. A single ditto mark is refused, and a spreadsheet would save them safely.
- **A roster that's cut short gives a false time.** This adds to the question below about a last line with no ending. Without its last 5 bytes, examples/roster.csv gives Ida a freestyle time of 3.00, and she's picked for it.
- **Should a very large roster get a warning?** SPEC.md only asks for a few dozen, but a coach might give it the club's whole membership. With just two teams, 250 swimmers took 16 seconds and 2.9 GB, and 300 took 36 seconds and 6 GB.

### What was tried
- About 59,000 drawn clubs of up to 48, for time and crashes: specialists with one or two strokes, stand-in times such as 99:59.99, rounded and estimated times, ages in fives, brackets with no upper end, categories and names. None crashed or took over 4 seconds.
- About 46,000 more, with ages in two or three groups or tied to sex, times at both limits, and no `choose` teams. None crashed, and only the one in bug 3 took over 3 seconds. Eight minutes of changing clubs with varied times, step by step, to make them slower reached 2.4 seconds.
- 300 clubs with many ties, three times each. The output was the same every time.
- Files given by a pipe, a link, a loop of links or a name that isn't UTF-8, a folder, one pipe for both files, the output piped back in, and a closed output.
- 22 ways to write a time or no time, 31 pairs of nearly equal names, rows of odd spaces, and a quote that isn't closed.

## 2027-01-06, at 80186f7 (named swimmers)
Two bugs were found. The program wasn't changed.

### Bug 1: a club of 41 with nine `choose` teams gets no answer in eight minutes
The club has 27 swimmers aged 24 to 30 and 14 aged 64 to 69. Their times are varied, the brackets are the usual ones, and nobody is named.

```sh
awk 'BEGIN { print "name,sex,age,back,breast,fly,free"; x = 6
  for (i = 0; i < 41; i++) {
    age = i < 9 ? 30 : i < 27 ? 24 + i % 6 : 64 + i % 6
    printf "S%d,%s,%d", i, (i < 9 ? i < 6 : i % 5 < 2) ? "M" : "F", age
    for (s = 0; s < 4; s++) { x = x * 75 % 65537; printf ",%.2f", 26 + age / 5 + x % 600 / 100 }
    print "" } }' > tmp/roster.csv
awk 'BEGIN { print "team,category,lowest,highest"
  for (i = 0; i < 9; i++) {
    low = i < 4 ? 120 : i < 7 ? 160 : 200
    print "T" i ",choose," low "," low + 39 } }' > tmp/teams.csv
timeout 500 tmp/main tmp/roster.csv tmp/teams.csv
```

- **The right answer** is lineups with a total of 21:27.02, within seconds, since SPEC.md says that "a roster of a few dozen should finish promptly". That total is the lowest from running the program on each of the 314 ways to make these teams men's, women's or mixed that the club has enough men and women for. Those runs took 10 seconds in all. The best is men, men, mixed, mixed, mixed, mixed, women, mixed, women.
- **The program** had printed nothing when it was stopped after 500 seconds.

It's rare among drawn clubs, but it isn't alone. A club of 44 with ten teams, built in the same way, was stopped after 500 seconds too. So was the drawn club that led to these, after 520: it has 51 swimmers in the same two age groups, twelve `choose` teams and one name. That one was still running after 15 seconds in each of 12 orders of its rows, without the name, and with 5 of 12 fresh sets of times. With its categories blank it takes 0.4 seconds. None of these has the equal times or the narrow or overlapping brackets that README.md warns of, though several teams share each bracket.

### Bug 2: an invisible character in a heading drops the named swimmers without warning
Here `free` is followed by a zero-width space (U+200B), which can come along with pasted text.

```sh
printf 'team,lowest,highest,free\342\200\213\nA,160,199,Hal\n' > tmp/teams.csv
tmp/main examples/roster.csv tmp/teams.csv
```

- **The right answer** has Hal on freestyle, with a total of 2:16.40, as it does without that character. Refusing the file with exit code 2 would do too. The coach sees a column `free` with Hal in it, and rule 10 of NOTES.md says that he swims that leg in any lineups that are printed. The same character is overlooked in a swimmer's name.
- **The program** prints a team with Ann on freestyle and no Hal, with a total of 2:07.45, and exits with 0.

A direction mark (U+200E) before the heading does the same, and so does a second byte order mark if the stroke is the first column. It happens to `category` too: with U+200B after that heading, a `women` team was given two men.

### For the owner to decide
- **Should a heading that's nearly right be refused?** README.md says that other columns are ignored. So names under `Freestyle`, which is the card's own word, are dropped without warning, and the lineups leave Hal out. A category under `Gender` is dropped in the same way.
- **Should a file whose last line has no ending get a warning?** A teams file that's cut off just before its last name (`A,0,999,`) is read as leaving that place open. A cut inside the name, or before the comma, was refused.

An age of 6, a time of 1.05 and a second Ann with a Cyrillic А are still accepted, as the owner has already decided.

### What was tried
- 1,500 small drawn clubs with names, categories, missing times and ties, against a separate exhaustive search. Every total, exit code and named place agreed.
- About 51,000 drawn clubs of 24 to 52 with 6 to 12 teams and named swimmers, for time and crashes. None crashed, and only the one in bug 1 took over 8 seconds. 200 swimmers with five teams and two names took 5 seconds.
- Names with other capitals, spaces, accents, quotes, commas, line breaks and control characters, and a swimmer called NT. A swimmer named twice, without a time, or against the category, and four names at the edge of a bracket.
- Repeated and odd headings, byte order marks, CRLF, line numbers after blank rows and cells of several lines, huge brackets, an empty roster, a file doubled or cut short, a roster given as the teams, and output to a full disk.
