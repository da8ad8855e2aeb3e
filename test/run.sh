#!/bin/sh
# Tests the output and exit codes of the built program, $PROGRAM. It runs in an empty folder.
set -eu

# Runs a command, saves what it prints in the files out and err, and checks its exit code.
expect_exit() {
  expected_code=$1
  shift
  code=0
  "$@" > out 2> err || code=$?
  if [ "$code" != "$expected_code" ]; then
    echo "$*: expected exit code $expected_code, but got $code: $(cat err)"
    exit 1
  fi
}

expect_text() {
  grep -qF -- "$2" "$1" || { echo "expected '$2' in $1, but got: $(cat "$1")"; exit 1; }
}

example=$(dirname "$0")/../example

expect_exit 0 "$PROGRAM" "$example/rules.json" "$example/bids.json"
expect_text out 'WINNER: Brightway Ltd'

expect_exit 0 "$PROGRAM" --quality "$example/rules.json" "$example/bids.json"
expect_text out 'QUALIFIED: open the prices of these bids.'

sed 's/, "Chidi": 8.5//' "$example/bids.json" > unmarked.json
expect_exit 1 "$PROGRAM" "$example/rules.json" unmarked.json
expect_text out 'Brightway Ltd: no mark for Method from Chidi'

expect_exit 2 "$PROGRAM" missing missing
expect_text err 'no such file or folder'

# A report that was lost mustn't look like one that names a winner.
if [ -w /dev/full ]; then
  expect_exit 3 sh -c '"$@" > /dev/full' sh "$PROGRAM" "$example/rules.json" "$example/bids.json"
  expect_text err 'the report is incomplete'
fi

expect_exit 0 "$PROGRAM" --help
expect_text out usage
