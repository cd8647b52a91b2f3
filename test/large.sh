#!/bin/sh
# Runs the built program, $PROGRAM, on clubs of the real size and larger. Each takes about a second
# at most, so the time limit only catches a search that has lost its way.
set -eu

# Writes roster.csv and teams.csv. Each team's bracket is the one of that width that fits the next
# four swimmers, so there's always a plan. A time varies from the norm for its age by under `spread`.
make_club() {
  awk -v size="$1" -v teams="$2" -v width="$3" -v spread="$4" '
    function below(n) { seed = seed * 16807 % 2147483647; return seed % n }
    BEGIN {
      seed = size * 1000 + teams
      print "name,age,back,breast,fly,free" > "roster.csv"
      print "team,lowest,highest" > "teams.csv"
      for (i = 0; i < size; i++) {
        age = 22 + below(61)
        row = "s" i "," age
        for (stroke = 0; stroke < 4; stroke++) {
          time = 2400 + 30 * age + below(spread)
          has_time = stroke == i % 4 || below(5) > 0
          row = row "," (has_time ? sprintf("%d.%02d", time / 100, time % 100) : "")
        }
        print row > "roster.csv"
        sum += age
        if (i % 4 == 3 && i < 4 * teams) {
          lowest = sum - sum % width
          print "t" i "," lowest "," (lowest + width - 1) > "teams.csv"
          sum = 0
        }
      }
    }'
}

check() {
  make_club "$@"
  timeout 60 "$PROGRAM" roster.csv teams.csv > out || { echo "club $*: exit code $?"; exit 1; }
  swimmers=$(awk '$2 ~ /^s[0-9]+$/ { print $2 }' out | sort -u | wc -l)
  [ "$swimmers" -eq $((4 * $2)) ] || { echo "club $*: $swimmers different swimmers"; exit 1; }
}

check 36 6 40 800
check 48 8 40 800
check 48 12 40 800   # Everyone swims.
check 48 8 40 20     # There are many near ties.
check 48 8 40 1      # Time depends on age alone.
check 48 12 1 800    # Each bracket is a single sum.
check 100 12 40 800
