#!/bin/sh
# Runs the built program, $PROGRAM, on clubs whose ages come in bunches, so that few mixes of them
# fit a bracket. Each takes a few seconds at most, so the time limit only catches a search that has
# lost its way.
set -eu
. "$(dirname "$0")/common.sh"
time_limit=20

use_club two_generations
expect_total 108595

# Writes roster.csv and teams.csv, and prints the total of one plan that keeps the rules: each team
# takes the next four swimmers, in the order of the strokes. The kinds are:
# - generations: two bunches of ages, close times, and brackets of 40 years
# - even: nearly all ages are even, and each bracket is one even sum
# - estimated: times are whole seconds that depend on age alone, and brackets are of 10 years
make_club() {
  awk -v kind="$1" -v draw="$2" "$awk_helpers"'
    BEGIN {
      seed = draw * 1000003
      size = 34 + below(7)
      teams = kind == "even" ? 8 : 6 + below(2)
      young = 20 + below(10)
      old = 60 + below(10)
      width = kind == "generations" ? 40 : kind == "even" ? 1 : 10
      print "name,age,back,breast,fly,free" > "roster.csv"
      print "team,lowest,highest" > "teams.csv"
      for (i = 0; i < size; i++) {
        ends_team = i % 4 == 3 && i < 4 * teams
        if (kind == "generations") age = (below(2) ? young : old) + below(8)
        if (kind == "even") age = 22 + 2 * below(30) + (ends_team ? sum % 2 : below(20) == 0)
        if (kind == "estimated") age = 22 + below(61)
        row = "s" i "," age
        for (stroke = 0; stroke < 4; stroke++) {
          time = 2400 + 30 * age
          time += kind == "estimated" ? -(time % 100) : below(kind == "even" ? 200 : 50)
          row = row "," in_seconds(time)
          if (stroke == i % 4 && i < 4 * teams) total += time
        }
        print row > "roster.csv"
        sum += age
        if (ends_team) {
          print "t" i "," (sum - sum % width) "," (sum - sum % width + width - 1) > "teams.csv"
          sum = 0
        }
      }
      print total
    }'
}

for kind in generations even estimated; do
  for draw in $(seq 40); do
    club="$kind $draw"
    known=$(make_club "$kind" "$draw")
    expect_total_at_most "$known"
  done
done
