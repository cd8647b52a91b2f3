#!/bin/sh
# Runs the built program, $PROGRAM, on clubs of the real size and larger. Each takes a few seconds
# at most, so the time limit only catches a search that has lost its way.
set -eu
. "$(dirname "$0")/common.sh"
time_limit=60

# Writes roster.csv and teams.csv, and prints the total of one plan that keeps the rules: each team
# takes the next four swimmers, in the order of the strokes. Its bracket is the one of that width
# that fits them. A time varies from the norm for its age by under `spread`.
#
# If the kind is "planted", no plan is faster than that one. Its swimmers each have a talent, which
# takes them under the norm. A time is never under the norm less the talent, and is just that in the
# plan. So it uses all the talent that there is, and each bracket starts at its team's age sum, so
# that no younger team is allowed.
make_club() {
  awk -v kind="$1" -v size="$2" -v teams="$3" -v width="$4" -v spread="$5" "$awk_helpers"'
    BEGIN {
      seed = size * 1000 + teams
      planted = kind == "planted"
      print "name,age,back,breast,fly,free" > "roster.csv"
      print "team,lowest,highest" > "teams.csv"
      for (i = 0; i < size; i++) {
        age = 22 + below(61)
        talent = planted && i < 4 * teams ? below(spread) : 0
        row = "s" i "," age
        for (stroke = 0; stroke < 4; stroke++) {
          in_plan = stroke == i % 4 && i < 4 * teams
          norm = planted ? 2400 + 60 * age : 2400 + 30 * age  # Planted times pass a minute.
          time = norm - talent + (planted && in_plan ? 0 : below(spread))
          has_time = stroke == i % 4 || below(5) > 0
          row = row "," (has_time ? in_seconds(time) : "")
          if (in_plan) total += time
        }
        print row > "roster.csv"
        sum += age
        if (i % 4 == 3 && i < 4 * teams) {
          lowest = planted ? sum : sum - sum % width
          print "t" i "," lowest "," (lowest + width - 1) > "teams.csv"
          sum = 0
        }
      }
      print total
    }'
}

reverse_rows() {
  awk '{ row[NR] = $0 } END { print row[1]; for (i = NR; i > 1; i--) print row[i] }' "$1" > reversed
  mv reversed "$1"
}

check() {
  club=$*
  known=$(make_club "$@")
  expect_total_at_most "$known"
  [ "$1" != planted ] || [ "$total" -eq "$known" ] || fail "the total is $total, and not $known"

  reverse_rows roster.csv
  reverse_rows teams.csv
  expect_same_total "with the rows reversed"
}

check drawn 36 6 40 800
check drawn 48 8 40 800
check drawn 48 12 40 800   # Everyone swims.
check drawn 48 8 40 20     # There are many near ties.
check drawn 48 8 40 1      # Time depends on age alone.
check drawn 48 12 1 800    # Each bracket is a single sum.
check drawn 100 12 40 800

check planted 36 6 40 800
check planted 48 8 40 20
check planted 48 12 40 800
check planted 48 8 1 800
check planted 100 12 40 800
