# Notes

## Rules that must always hold
1. Nobody swims twice, on one team or on two, and two names that count as the same are never two swimmers.
2. Nobody is given a stroke that they have no time for.
3. Every team gets four swimmers, whose ages add up to a sum inside its bracket. Both ends count as inside.
4. A men's team has four men, a women's team four women, and a mixed team two of each. A `choose` team is one of those, and its heading says which. X is neither a man nor a woman.
5. In any lineups that are printed, each named swimmer swims that stroke on that team.
6. No other plan that keeps rules 1 to 5 has a lower total time.
7. The coach is told that the teams can't all be filled just when no plan keeps those rules, and the reason that she's given is true.
8. Each printed line agrees with her files, so that she can copy it onto an entry card. Times are read, added and printed exactly, in hundredths of a second.
9. No filled-in column of the teams file is ignored without her being told.

## Other rules

### Files
- A file with semicolons between its cells, an older encoding or lone CRs is refused.
- Every required column has to be in the header, even for a stroke that nobody swims. No column that's read can be there twice, even if it's blank, so `free` and `Freestyle` can't both be there. Ignored columns may share a heading.
- Blank rows are skipped, even above the header. Any other row has to have as many cells as the header.
- An age is a whole number from 0 to 150, which catches a year of birth. A time of 0 is refused, and isn't read as "no time".
- A teams file with no teams is a mistake, but an empty roster only means that the teams can't be filled.
- A ditto mark is pointed out even if no second one closes it, or its row seems blank. A mistake in an earlier row comes first.
- If both files have mistakes, the roster's is given, unless it's about `sex`, which is only looked at once the teams have been read.

### Names
- Two teams can't have names that count as the same, just as two swimmers can't.
- Besides the differences that README.md lists, these don't count: the dot of a Turkish i, the style of a letter, wide and small forms, and ″ for ". Tabs and line breaks are spacing. Other control characters are overlooked, and so is �, which a card shows in their place. Letters of different alphabets are different, even if they look alike.
- A name, a heading, a stroke's cell in the teams file or a cell of an ignored column is blank if nothing in it can be seen. One that has only � isn't blank.
- In a stroke's column of the teams file, `-` and `NT` are read as names.

### Output
- Each ignored teams column that's filled in gets its own line, from left to right, before the search starts. If its heading is blank, the line gives its position, counting from 1.
- Teams are printed in the order of their file. When plans tie, any of them may be printed, but the same files always give the same one.
- The message that the teams can't all be filled goes to standard output. It gives the first of these reasons that's true, and tries the strokes in the order that they're swum:
  1. There are too few swimmers.
  2. There are too few men, or else too few women. A men's team counts for four men, a mixed team for two and any other for none, and likewise for women.
  3. Too few swimmers have a time for a stroke.
  4. Too few men have a time for a stroke, or else too few women. Only men's teams need a man for each stroke, and likewise for women.
  5. A swimmer is named for a stroke that they have no time for. The first such swimmer is given.
  6. A swimmer is named a second time. The first such swimmer is given.
  7. No four swimmers fit a team. The first such team is given, and its named swimmers are only blamed if it could be filled without naming any.
  8. Each team could be filled on its own, but not all at once.
