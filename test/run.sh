#!/bin/sh
# Tests the output and exit codes of the built program, $PROGRAM. It runs in an empty folder.
set -e

# Runs a command, saves what it prints in the files out and err, and checks its exit code.
expect_exit() {
  expected_code=$1
  shift
  code=0
  "$@" > out 2> err || code=$?
  if [ "$code" != "$expected_code" ]; then
    echo "$*: expected exit code $expected_code, but got $code: $(cat err)"
    exit 1
  fi
}

expect_text() {
  grep -qF -- "$2" "$1" || { echo "expected '$2' in $1, but got: $(cat "$1")"; exit 1; }
}

printf 'id,lat,lon,capacity\nAnn,0,0,20\nBob,0,1,20\n' > reps.csv
printf 'id,lat,lon,workload\na,0,0.1,5\nb,0,0.9,5\n' > accounts.csv
expect_exit 0 "$PROGRAM" accounts.csv reps.csv
expect_text out 'Ann: a'

expect_exit 0 "$PROGRAM" accounts.csv reps.csv --out plan.csv
expect_text plan.csv 'b,Bob,,11.1'

ln -s accounts.csv link.csv
expect_exit 2 "$PROGRAM" accounts.csv reps.csv --out link.csv
expect_text err 'would replace accounts.csv'

ln reps.csv hard.csv
expect_exit 2 "$PROGRAM" accounts.csv reps.csv --out hard.csv
expect_text err 'would replace reps.csv'

# A report that was lost mustn't pass for a balanced plan.
if [ -e /dev/full ]; then
  expect_exit 3 sh -c '"$PROGRAM" accounts.csv reps.csv > /dev/full'
  expect_text err 'the report is incomplete'
fi

expect_exit 2 "$PROGRAM" missing reps.csv
expect_text err 'no such file or folder'

expect_exit 0 "$PROGRAM" --help
expect_text out usage
