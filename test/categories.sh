#!/bin/sh
# Runs the built program, $PROGRAM, on clubs of the real size whose twelve teams have categories.
# Each takes a few seconds at most, so the time limit only catches a search that has lost its way.
set -eu
. "$(dirname "$0")/common.sh"
. "$here/twelve_teams.sh"
time_limit=30

check_filled() {
  club=$*
  known=$(make_club "$@")
  expect_total_at_most "$known"

  # The choices that it made, if they're entered as the teams' categories, give the same total.
  sed -n 's/^\(.*\) (\(\([a-z]*\), \)\{0,1\}age sum \(.*\) to \(.*\))$/\1,\4,\5,\3/p' out > entered
  { echo team,lowest,highest,category; cat entered; } > teams.csv
  expect_same_total "with the choices entered"
}

check_not_filled() {
  club=$*
  make_club "$@" > /dev/null
  expect_not_filled_because 'each could be on its own, but not all at once'
}

for draw in 1 2 3; do
  for ages in spread generations; do
    for categories in fixed choose choose,fixed,choose,none; do
      check_filled $categories $ages 48 0 $draw  # Everyone swims.
      check_filled $categories $ages 50 0 $draw
    done

    # Everyone is needed, and the men are an odd number.
    check_not_filled choose $ages 48 1 $draw
    check_not_filled choose,choose,fixed,none $ages 48 1 $draw
  done

  # The men are an even number in all, but an odd number in each generation.
  check_not_filled choose generations 48 2 $draw
  check_not_filled choose,choose,fixed,none generations 48 2 $draw
done
