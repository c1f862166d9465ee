#!/bin/sh
# Tests the output and exit codes of the built program, $PROGRAM. It runs in an empty folder.
set -eu

# Runs a command, saves what it prints in the files out and err, and checks its exit code.
expect_exit() {
  expected_code=$1
  shift
  code=0
  "$@" > out 2> err || code=$?
  if [ "$code" != "$expected_code" ]; then
    echo "$*: expected exit code $expected_code, but got $code: $(cat err)"
    exit 1
  fi
}

expect_text() {
  grep -qF -- "$2" "$1" || { echo "expected '$2' in $1, but got: $(cat "$1")"; exit 1; }
}

expect_exit 0 "$PROGRAM" 12 5x12.5
expect_text out 'Balanced: 5 samples and no dummies'

# Ruling these out takes between 40 and 80 million steps. If the search gets quicker, add a mass.
masses='100 101 116 181 356 725 1396 2501 4196 6661 10100'
expect_exit 0 "$PROGRAM" 30 $masses --effort 2
expect_text out 'stopped at its limit'
expect_exit 0 "$PROGRAM" 30 $masses --effort 4
expect_text out "can't balance by themselves"

expect_exit 1 "$PROGRAM" 7 5 --blocked 2
expect_text err 'found no balanced layout'

expect_exit 2 "$PROGRAM" 12 heavy
expect_text err "isn't a mass"

expect_exit 0 "$PROGRAM" --help
expect_text out usage
