#!/bin/sh
# Tests the output and exit codes of the built program, $PROGRAM. It runs in an empty folder.
set -eu

# Runs a command, saves what it prints in the files out and err, and checks its exit code.
expect_exit() {
  expected_code=$1
  shift
  code=0
  "$@" > out 2> err || code=$?
  if [ "$code" != "$expected_code" ]; then
    echo "$*: expected exit code $expected_code, but got $code: $(cat err)"
    exit 1
  fi
}

expect_text() {
  grep -qF -- "$2" "$1" || { echo "expected '$2' in $1, but got: $(cat "$1")"; exit 1; }
}

printf 'terminal A 230\n' > yard
printf 'junction P 230\n' > plan
printf 'junction P 115\n' > other
expect_exit 0 "$PROGRAM" yard plan
expect_text out 'No differences'

expect_exit 1 "$PROGRAM" yard other
expect_text out 'P is only in the plan'

if [ -w /dev/full ]; then
  expect_exit 3 sh -c '"$PROGRAM" yard plan > /dev/full'
  expect_text err 'the output is incomplete'
fi

expect_exit 2 "$PROGRAM" yard missing
expect_text err 'no such file or folder'

expect_exit 0 "$PROGRAM" --help
expect_text out usage
expect_text out "--open SWITCH"
