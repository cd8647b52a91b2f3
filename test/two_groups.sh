#!/bin/sh
# Runs the built program, $PROGRAM, on clubs of two age groups, whose brackets can only just be
# reached by some mixes of them. The owner allows ten seconds for each, and most take a tenth of one.
set -eu
. "$(dirname "$0")/common.sh"
time_limit=10

# Writes the files for a club of $1, with times from the seed $2. Each stroke is estimated from the
# freestyle time. It has $3 teams in 120 to 159, and $4 in 200 to 239.
estimated_club() {
  club="estimated $*"
  awk -v size="$1" -v x="$2" 'BEGIN {
    print "name,age,back,breast,fly,free"
    for (i = 0; i < size; i++) {
      age = i % 5 < 3 ? 27 + i % 4 : 68 + i % 3
      x = x * 75 % 65537
      t = 26 + age / 5 + x % 600 / 100
      printf "S%d,%d,%.2f,%.2f,%.2f,%.2f\n", i, age, t + 5, t + 9, t + 3, t
    }
  }' > roster.csv
  echo team,lowest,highest > teams.csv
  add_teams "$3" 120,159
  add_teams "$4" 200,239
}

# The same for a club with varied times, and $3, $4 and $5 teams that may choose in 120 to 159, 160
# to 199 and 200 to 239. It has $6 swimmers aged 30, who can make a team without an old one.
choosing_club() {
  club="choosing $*"
  awk -v size="$1" -v x="$2" -v thirty="$6" 'BEGIN {
    print "name,age,back,breast,fly,free,sex"
    for (i = 0; i < size; i++) {
      age = i < thirty ? 30 : i < 27 ? 24 + i % 6 : 64 + i % 6
      printf "S%d,%d", i, age
      for (s = 0; s < 4; s++) { x = x * 75 % 65537; printf ",%.2f", 26 + age / 5 + x % 600 / 100 }
      print (i < 9 ? i < 6 : i % 5 < 2) ? ",M" : ",F"
    }
  }' > roster.csv
  echo team,lowest,highest,category > teams.csv
  add_teams "$3" 120,159,choose
  add_teams "$4" 160,199,choose
  add_teams "$5" 200,239,choose
}

add_teams() {
  for team in $(seq "$1"); do echo "T${2%%,*}-$team,$2"; done >> teams.csv
}

shuffle_rows() {
  awk -v seed="$2" "$awk_helpers"'
    NR > 1 { seed += 1000003 }
    { at = NR == 1 ? 1 : 2 + below(NR - 1); row[NR] = row[at]; row[at] = $0 }
    END { for (i = 1; i <= NR; i++) print row[i] }' "$1" > shuffled
  mv shuffled "$1"
}

# It finishes, and with the same total when the rows are in an order that's drawn from $1.
check() {
  solve
  shuffle_rows roster.csv "$1"
  shuffle_rows teams.csv "$1"
  expect_total "$total"
}

estimated_club 33 1 5 2
expect_total 116283

for draw in $(seq 30); do
  estimated_club $((32 + draw % 5)) "$draw" $((5 - draw % 3 / 2)) 2
  check "$draw"

  # One more swimmer joins, who may be in neither group.
  club="$club and one more"
  echo "New,$((31 + 2 * draw)),42.00,46.00,40.00,37.00" >> roster.csv
  check "$draw"
done

choosing_club 41 6 4 3 2 9
expect_total 128702

for draw in $(seq 30); do
  choosing_club $((41 + draw % 3)) "$draw" $((4 - draw % 5 / 4)) 3 2 $((9 + draw % 4 / 2))
  check "$draw"

  club="$club and one more"
  echo "New,$((31 + 2 * draw)),36.00,36.00,36.00,36.00,F" >> roster.csv
  check "$draw"
done

# Three of its swimmers, aged 33, 37 and 53, are in neither group.
use_club 48_with_three_between_groups
expect_total 127140
