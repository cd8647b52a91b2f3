# Helpers for the scripts that run the built program, $PROGRAM, on whole clubs. A club is the files
# roster.csv and teams.csv. The script sets `time_limit` to the seconds that one run may take, and
# `club` to a name for the messages.
here=$(dirname "$0")

fail() { echo "club $club: $1"; exit 1; }

# Takes one of the clubs that are kept in clubs/.
use_club() {
  club=$1
  cat "$here/clubs/$1/roster.csv" > roster.csv
  cat "$here/clubs/$1/teams.csv" > teams.csv
}

run_program() { timeout "$time_limit" "$PROGRAM" roster.csv teams.csv > out; }

# Runs the program, checks every line that it prints, and sets `total`.
solve() {
  run_program || fail "exit code $?"
  total=$(awk -f "$here/printout.awk" roster.csv teams.csv out) || fail "the printout is wrong"
}

expect_total() {
  solve
  [ "$total" -eq "$1" ] || fail "the total is $total, and not $1"
}

# $1 is the total of a plan that's known to keep the rules.
expect_total_at_most() {
  solve
  [ "$total" -le "$1" ] || fail "the total is $total, but there's a plan with $1"
}

# The club has been changed since it was solved, as $1 says, but that mustn't change its total.
expect_same_total() {
  club="$club, $1"
  expect_total "$total"
}

expect_not_filled_because() {
  code=0
  run_program || code=$?
  [ "$code" -eq 1 ] || fail "exit code $code"
  grep -qF "$1" out || fail "it printed $(cat out)"
}

# Goes in front of an awk program that draws a club. The program sets `seed`, and then gets the
# same numbers from any awk.
awk_helpers='
  function below(n) { seed = seed * 16807 % 2147483647; return seed % n }
  function in_seconds(time) { return sprintf("%d.%02d", time / 100, time % 100) }
'
