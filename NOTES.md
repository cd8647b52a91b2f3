# Notes

## Open questions
- SPEC.md says that the swimmers are adults, but not from what age, and governing bodies differ (18 in some, 25 in others). The program leaves eligibility to the coach, and refuses nobody for being young.

## Rules that must always hold
1. Nobody swims twice, on one team or on two.
2. Nobody is given a stroke that they have no time for.
3. Every team gets four swimmers, whose ages add up to a sum inside its bracket. Both ends count as inside.
4. No other way to fill the teams has a lower total time.
5. I'm told that the teams can't all be filled when that's true, and only then.
6. Times are read, added and printed exactly, in hundredths of a second.
