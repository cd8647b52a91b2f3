#!/bin/sh
# Runs each example in README.md with the built program, $PROGRAM, and checks that it prints what's
# shown there. It runs in an empty folder.
set -eu
project=$(dirname "$0")/..

mkdir tmp examples
ln -s "$PROGRAM" tmp/medley
cp "$project"/examples/*.csv examples

sed -n '/^```console$/,/^```$/p' "$project/README.md" | grep -v '^```' > shown
sed -n 's/^\$ //p' shown | while read -r command; do
  echo "\$ $command"
  sh -c "$command" 2>&1 || true  # One example is a refusal. run.sh checks the exit codes.
done > printed

diff shown printed
