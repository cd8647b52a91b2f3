# Notes

## Open questions
- SPEC.md says that the swimmers are adults, but not from what age, and governing bodies differ (18 in some, 25 in others). The program leaves eligibility to the coach, and refuses nobody for being young. So 6, typed for 62, is accepted. Should an age under 18 be refused?
- Should a time that nobody could swim be refused? `1.05`, typed for `1:05`, is read as 1.05 seconds, and gets that swimmer picked. SPEC.md gives no distance, so the program sets no minimum.
- Should letters from different alphabets that look alike count as the same in a name? They don't, so someone who's listed once as Ann and once with a Cyrillic А can swim twice, as she can under any two spellings.
- Should it read CSV with semicolons, an older encoding or lone CRs, as some spreadsheets save it? It refuses those with exit code 2.

## Rules that must always hold
1. Nobody swims twice, on one team or on two.
2. Nobody is given a stroke that they have no time for.
3. Every team gets four swimmers, whose ages add up to a sum inside its bracket. Both ends count as inside.
4. No other way to fill the teams has a lower total time.
5. I'm told that the teams can't all be filled when that's true, and only then.
6. Times are read, added and printed exactly, in hundredths of a second.
7. Each printed line agrees with my files, so that I can copy it onto an entry card.
8. The reason that I'm given for unfilled teams is true.

## Other rules
- An age is a whole number up to 150, which catches a year of birth. A time is from 0.01 to 99:59.99, so 0 is refused and isn't read as "no time".
- Two swimmers, or two teams, can't have the same name, even if it differs in capitals (with or without the dot of a Turkish i), spacing, characters that can't be seen, or the style of a letter, a quote or a dash, as with O'Neil and O’Neil.
- Every column has to be in the header, even for a stroke that nobody swims, and only once. Columns that are ignored may share a heading. Blank rows are skipped, even above the header. Any other row has to have as many cells as the header.
- A file with no teams is a mistake, but an empty roster only means that the teams can't be filled.
- Men and women aren't told apart, since SPEC.md doesn't.
- When plans tie, any of them may be printed, but the same files always give the same one.
- If several reasons explain why the teams can't be filled, the first of these is given: too few swimmers, too few for a stroke, a team that no four swimmers fit.
- Teams are printed in the order of their file. The message that they can't be filled goes to standard output.
