#!/bin/sh
# Tests the output and exit codes of the built program, $PROGRAM. It runs in an empty folder.
set -eu
examples=$(dirname "$0")/../examples

# Runs a command, saves what it prints in the files out and err, and checks its exit code.
expect_exit() {
  expected_code=$1
  shift
  code=0
  "$@" > out 2> err || code=$?
  if [ "$code" != "$expected_code" ]; then
    echo "$*: expected exit code $expected_code, but got $code: $(cat err)"
    exit 1
  fi
}

expect_text() {
  grep -qF -- "$2" "$1" || { echo "expected '$2' in $1, but got: $(cat "$1")"; exit 1; }
}

expect_exit 0 "$PROGRAM" "$examples/dining.chair"
expect_text out 'PASSES every case'

sed 's/weight 85/weight 400/' "$examples/dining.chair" > heavy.chair
expect_exit 1 "$PROGRAM" < heavy.chair
expect_text out 'Case leaning on two legs: OVERLOADS'

expect_exit 2 "$PROGRAM" missing
expect_text err 'no such file or folder'

printf '\377' > binary.chair
expect_exit 2 "$PROGRAM" binary.chair
expect_text err "isn't UTF-8"

# A chair that passes doesn't exit with 0 if its report is lost.
if [ -w /dev/full ]; then
  expect_exit 3 sh -c '"$0" "$1" > /dev/full' "$PROGRAM" "$examples/dining.chair"
  expect_text err 'the report is incomplete'
fi
