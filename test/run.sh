#!/bin/sh
# Tests the output and exit codes of the built program, $PROGRAM. It runs in an empty folder.
set -eu

# Runs a command, saves what it prints in the files out and err, and checks its exit code.
expect_exit() {
  expected_code=$1
  shift
  code=0
  "$@" > out 2> err || code=$?
  if [ "$code" != "$expected_code" ]; then
    echo "$*: expected exit code $expected_code, but got $code: $(cat err)"
    exit 1
  fi
}

expect_text() {
  grep -qF -- "$2" "$1" || { echo "expected '$2' in $1, but got: $(cat "$1")"; exit 1; }
}

example=$(dirname "$0")/../example
set -- --table "$example/conductors.csv" --volts 120 --max-drop 3

expect_exit 1 "$PROGRAM" "$example/foremen.mbox" "$@"
diff "$example/report.txt" out

expect_exit 1 "$PROGRAM" "$example/foremen.mbox" "$@" --plan --labor 45
{ cat "$example/report.txt"; echo; cat "$example/plans.txt"; } | diff - out

expect_exit 2 "$PROGRAM" missing "$@"
expect_text err 'no such file or folder'

# A report that can't be written mustn't pass for a whole one.
if [ -w /dev/full ]; then
  expect_exit 3 sh -c '"$@" > /dev/full' sh "$PROGRAM" "$example/foremen.mbox" "$@"
  expect_text err 'the report is incomplete'
fi

expect_exit 0 "$PROGRAM" --help
expect_text out usage
