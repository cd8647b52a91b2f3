#!/bin/sh
# Runs the built program, $PROGRAM, on clubs of the real size and larger, with named swimmers on
# twelve teams. Each takes a few seconds at most, so the time limit only catches a search that has
# lost its way.
set -eu
. "$(dirname "$0")/common.sh"
. "$here/twelve_teams.sh"
time_limit=30

# Rewrites teams.csv by an awk action on each team, in which $5 to $8 are the strokes.
edit_teams() {
  awk -F, -v OFS=, "NR > 1 { $1 } { print }" teams.csv > edited
  mv edited teams.csv
}

# make_named_club CATEGORY SIZE STEP DRAW
#
# Does what `make_club` does, and then names the swimmers of its plan for the first place, and for
# one in every STEP after that.
make_named_club() {
  make_club "$1" spread "$2" 0 "$4"
  awk -v step="$3" '
    NR == 1 { print $0 ",back,breast,fly,free"; next }
    {
      for (i = 4 * (NR - 2); i < 4 * (NR - 1); i++) $0 = $0 "," (i % step == 0 ? "s" i : "")
      print
    }' teams.csv > edited
  mv edited teams.csv
}

check_filled() {
  club=$*
  known=$(make_named_club "$@")
  expect_total_at_most "$known"

  # Naming the freestylers that it chose, as well, gives the same total.
  edit_teams 'do getline line < "out"; while (line !~ /Freestyle/); split(line, word, " "); $8 = word[2]'
  expect_same_total "with its freestylers named"
}

# The first team's backstroker is named for the last team too.
check_named_twice() {
  club="$* with a name twice"
  make_named_club "$@" > /dev/null
  edit_teams 'if ($1 == "t11") $5 = "s0"'
  expect_not_filled_because 's0 is named for both backstroke on t0 and backstroke on t11'
}

for draw in 1 2; do
  for category in blank fixed choose; do
    for step in 1 2 5 19; do
      check_filled $category 48 $step $draw  # Everyone swims.
      check_filled $category 52 $step $draw
    done

    check_named_twice $category 48 19 $draw
  done
done

check_filled blank 100 5 1

use_club same_time_for_every_stroke
expect_total 195100
