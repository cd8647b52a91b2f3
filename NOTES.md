# Notes

## Open questions
None.

## Rules that must always hold
1. Nobody swims twice, on one team or on two, even in two categories.
2. Nobody is given a stroke that they have no time for.
3. Every team gets four swimmers, whose ages add up to a sum inside its bracket. Both ends count as inside.
4. No other way to fill the teams, in their categories and brackets and with the named swimmers in their places, has a lower total time.
5. I'm told that the teams can't all be filled when that's true, and only then.
6. Times are read, added and printed exactly, in hundredths of a second.
7. Each printed line agrees with my files, each swimmer's sex included, so that I can copy it onto an entry card.
8. The reason that I'm given for unfilled teams is true.
9. A men's team has four men, a women's team four women, and a mixed team two of each. A `choose` team is one of those, and its heading says which. X is neither a man nor a woman.
10. In any lineups that are printed, each swimmer whom I named swims that stroke on that team. No name gets round the rules above.
11. Two names that count as the same are never two swimmers.
12. No filled-in column of my teams file is ignored without my being told.

## Other rules
- An age is a whole number up to 150, which catches a year of birth. A time is from 0.01 to 99:59.99, so 0 is refused and isn't read as "no time". There's no lowest age and no shortest believable time.
- Two swimmers, or two teams, can't have the same name, even if it differs in capitals (with or without the dot of a Turkish i), spacing, characters that can't be seen, or the style of a letter, a quote or a dash, as with O'Neil and O’Neil. That includes wide and small forms, and ″ counts as ". Tabs and line breaks are spacing, and other control characters are overlooked. So is �, which a card shows in their place, though a name of nothing but � isn't blank. Letters of different alphabets are different, even if they look alike.
- CSV with semicolons, an older encoding or lone CRs is refused.
- Every column that's read has to be in the header, even for a stroke that nobody swims, and only once, so `free` and `Freestyle` can't both be there. The teams file's `category` and strokes may be left out, but can't be there twice, even if they're blank. Columns that are ignored may share a heading. Blank rows are skipped, even above the header. Any other row has to have as many cells as the header.
- In the teams file, a stroke's cell is blank if nothing in it can be seen. `-` and `NT` are read as names there.
- An ignored teams column is only mentioned if something in it can be seen. Each gets its own line, from left to right, before the search starts. If nothing in its heading can be seen, the line gives its position, counting from 1.
- A ditto mark is pointed out even if no second one closes it, or its row seems blank. A mistake in an earlier row comes first.
- A file with no teams is a mistake, but an empty roster only means that the teams can't be filled.
- If any team has a category, every swimmer needs a sex, even one who wouldn't be picked. If none has, `sex` is a column that's ignored.
- If both files have mistakes, the roster's is given, unless it's about `sex`, which is only looked at once the teams have been read.
- When plans tie, any of them may be printed, but the same files always give the same one.
- If several reasons explain why the teams can't be filled, the first of these is given: too few swimmers; too few men, and then women; too few for a stroke; too few men for a stroke, and then women; the first swimmer who's named for a stroke that they have no time for; the first who's named a second time; the first team that no four swimmers fit. That team's named swimmers are only blamed if it could be filled without naming any. Strokes are tried in the order that they're swum. In counting men, a men's team takes four, a mixed team two and any other none, and only men's teams need a man for each stroke. Likewise for women.
- Teams are printed in the order of their file. The message that they can't be filled goes to standard output.
