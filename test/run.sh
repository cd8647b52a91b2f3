#!/bin/sh
# Tests the output and exit codes of the built program, $PROGRAM. It runs in an empty folder.
set -eu

# Runs a command, saves what it prints in the files out and err, and checks its exit code.
expect_exit() {
  expected_code=$1
  shift
  code=0
  "$@" > out 2> err || code=$?
  if [ "$code" != "$expected_code" ]; then
    echo "$*: expected exit code $expected_code, but got $code: $(cat err)"
    exit 1
  fi
}

expect_text() {
  grep -qF -- "$2" "$1" || { echo "expected '$2' in $1, but got: $(cat "$1")"; exit 1; }
}

cat > roster.csv <<END
name,age,back,breast,fly,free
Ann,62,30.10,36.00,29.50,26.00
Bo,28,31.00,,30.25,27.10
Cy,33,,37.45,,28.00
Dee,41,35.50,41.00,33.00,29.99
END

printf 'team,lowest,highest\nA,160,199\n' > teams.csv
expect_exit 0 "$PROGRAM" roster.csv teams.csv
expect_text out 'Total time: 2:07.45'

# A warning that can't be written changes nothing.
printf 'team,lowest,highest,Gender\nA,160,199,women\n' > teams.csv
expect_exit 0 "$PROGRAM" roster.csv teams.csv
expect_text err 'teams.csv: the column "Gender" was ignored'
"$PROGRAM" roster.csv teams.csv > unwarned 2> /dev/full
cmp out unwarned

printf 'team,lowest,highest\nA,120,159\n' > teams.csv
expect_exit 1 "$PROGRAM" roster.csv teams.csv
expect_text out "The teams can't all be filled"

expect_exit 2 "$PROGRAM" missing.csv teams.csv
expect_text err 'no such file or folder'

expect_exit 0 "$PROGRAM" --help
expect_text out usage
