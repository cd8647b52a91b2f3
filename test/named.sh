#!/bin/sh
# Runs the built program, $PROGRAM, on clubs of the real size and larger, with named swimmers on
# twelve teams. Each takes a few seconds at most, so the time limit only catches a search that has
# lost its way.
set -eu
. "$(dirname "$0")/common.sh"
time_limit=30

# Writes roster.csv and teams.csv, and prints the total of one plan that keeps the rules: each team
# takes the next four swimmers, in the order of the strokes. Of that plan's places, the first and
# then one in `step` is named. `category` is "none", "choose", or "fixed" for the one that they suit.
make_club() {
  awk -v category="$1" -v size="$2" -v step="$3" -v draw="$4" "$awk_helpers"'
    BEGIN {
      seed = draw * 1000003
      split("women mixed men", suited, " ")
      print "name,age,back,breast,fly,free,sex" > "roster.csv"
      print "team,lowest,highest,category,back,breast,fly,free" > "teams.csv"
      for (i = 0; i < size; i++) {
        if (i % 4 == 0) pairs = below(3)
        is_man = i % 4 < 2 * pairs
        age = 22 + below(61)
        row = "s" i "," age
        for (stroke = 0; stroke < 4; stroke++) {
          time = 2400 + 30 * age + (is_man ? 0 : 400) + below(800)
          has_time = stroke == i % 4 || below(5) > 0
          row = row "," (has_time ? in_seconds(time) : "")
          if (stroke == i % 4 && i < 48) total += time
        }
        print row "," (is_man ? "M" : "F") > "roster.csv"
        sum += age
        names = names "," (i % step == 0 ? "s" i : "")
        if (i % 4 == 3 && i < 48) {
          entered = category == "fixed" ? suited[pairs + 1] : category == "none" ? "" : category
          lowest = sum - sum % 40
          print "t" i "," lowest "," (lowest + 39) "," entered names > "teams.csv"
          sum = 0
          names = ""
        }
      }
      print total
    }'
}

# Rewrites teams.csv by an awk action on each team, in which $5 to $8 are the strokes.
edit_teams() {
  awk -F, -v OFS=, "NR > 1 { $1 } { print }" teams.csv > edited
  mv edited teams.csv
}

check_filled() {
  club=$*
  known=$(make_club "$@")
  expect_total_at_most "$known"

  # Naming the freestylers that it chose, as well, gives the same total.
  edit_teams 'do getline line < "out"; while (line !~ /Freestyle/); split(line, word, " "); $8 = word[2]'
  expect_same_total "with its freestylers named"
}

# The first team's backstroker is named for the last team too.
check_named_twice() {
  club="$* with a name twice"
  make_club "$@" > /dev/null
  edit_teams 'if ($1 == "t47") $5 = "s0"'
  expect_not_filled_because 's0 is named for both backstroke on t3 and backstroke on t47'
}

for draw in 1 2; do
  for category in none fixed choose; do
    for step in 1 2 5 19; do
      check_filled $category 48 $step $draw  # Everyone swims.
      check_filled $category 52 $step $draw
    done

    check_named_twice $category 48 19 $draw
  done
done

check_filled none 100 5 1

use_club same_time_for_every_stroke
expect_total 195100
