# Reviews

## 2027-01-06, at 80186f7 (named swimmers)
Two bugs were found. The program wasn't changed.

### Bug 1: a club of 41 with nine `choose` teams gets no answer in eight minutes
The club has 27 swimmers aged 24 to 30 and 14 aged 64 to 69. Their times are varied, the brackets are the usual ones, and nobody is named.

```sh
awk 'BEGIN { print "name,sex,age,back,breast,fly,free"; x = 6
  for (i = 0; i < 41; i++) {
    age = i < 9 ? 30 : i < 27 ? 24 + i % 6 : 64 + i % 6
    printf "S%d,%s,%d", i, (i < 9 ? i < 6 : i % 5 < 2) ? "M" : "F", age
    for (s = 0; s < 4; s++) { x = x * 75 % 65537; printf ",%.2f", 26 + age / 5 + x % 600 / 100 }
    print "" } }' > tmp/roster.csv
awk 'BEGIN { print "team,category,lowest,highest"
  for (i = 0; i < 9; i++) {
    low = i < 4 ? 120 : i < 7 ? 160 : 200
    print "T" i ",choose," low "," low + 39 } }' > tmp/teams.csv
timeout 500 tmp/main tmp/roster.csv tmp/teams.csv
```

- **The right answer** is lineups with a total of 21:27.02, within seconds, since SPEC.md says that "a roster of a few dozen should finish promptly". That total is the lowest from running the program on each of the 314 ways to make these teams men's, women's or mixed that the club has enough men and women for. Those runs took 10 seconds in all. The best is men, men, mixed, mixed, mixed, mixed, women, mixed, women.
- **The program** had printed nothing when it was stopped after 500 seconds.

It's rare among drawn clubs, but it isn't alone. A club of 44 with ten teams, built in the same way, was stopped after 500 seconds too. So was the drawn club that led to these, after 520: it has 51 swimmers in the same two age groups, twelve `choose` teams and one name. That one was still running after 15 seconds in each of 12 orders of its rows, without the name, and with 5 of 12 fresh sets of times. With its categories blank it takes 0.4 seconds. None of these has the equal times or the narrow or overlapping brackets that README.md warns of, though several teams share each bracket.

### Bug 2: an invisible character in a heading drops the named swimmers without warning
Here `free` is followed by a zero-width space (U+200B), which can come along with pasted text.

```sh
printf 'team,lowest,highest,free\342\200\213\nA,160,199,Hal\n' > tmp/teams.csv
tmp/main examples/roster.csv tmp/teams.csv
```

- **The right answer** has Hal on freestyle, with a total of 2:16.40, as it does without that character. Refusing the file with exit code 2 would do too. The coach sees a column `free` with Hal in it, and rule 10 of NOTES.md says that he swims that leg in any lineups that are printed. The same character is overlooked in a swimmer's name.
- **The program** prints a team with Ann on freestyle and no Hal, with a total of 2:07.45, and exits with 0.

A direction mark (U+200E) before the heading does the same, and so does a second byte order mark if the stroke is the first column. It happens to `category` too: with U+200B after that heading, a `women` team was given two men.

### For the owner to decide
- **Should a heading that's nearly right be refused?** README.md says that other columns are ignored. So names under `Freestyle`, which is the card's own word, are dropped without warning, and the lineups leave Hal out. A category under `Gender` is dropped in the same way.
- **Should a file whose last line has no ending get a warning?** A teams file that's cut off just before its last name (`A,0,999,`) is read as leaving that place open. A cut inside the name, or before the comma, was refused.

An age of 6, a time of 1.05 and a second Ann with a Cyrillic А are still accepted, as the owner has already decided.

### What was tried
- 1,500 small drawn clubs with names, categories, missing times and ties, against a separate exhaustive search. Every total, exit code and named place agreed.
- About 51,000 drawn clubs of 24 to 52 with 6 to 12 teams and named swimmers, for time and crashes. None crashed, and only the one in bug 1 took over 8 seconds. 200 swimmers with five teams and two names took 5 seconds.
- Names with other capitals, spaces, accents, quotes, commas, line breaks and control characters, and a swimmer called NT. A swimmer named twice, without a time, or against the category, and four names at the edge of a bracket.
- Repeated and odd headings, byte order marks, CRLF, line numbers after blank rows and cells of several lines, huge brackets, an empty roster, a file doubled or cut short, a roster given as the teams, and output to a full disk.
