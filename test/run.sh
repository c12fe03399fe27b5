#!/bin/sh
# Tests the output and exit codes of the built program, $PROGRAM. It runs in an empty folder.
set -eu

# Runs a command, saves what it prints in the files out and err, and checks its exit code.
expect_exit() {
  expected_code=$1
  shift
  code=0
  "$@" > out 2> err || code=$?
  if [ "$code" != "$expected_code" ]; then
    echo "$*: expected exit code $expected_code, but got $code: $(cat err)"
    exit 1
  fi
}

expect_text() {
  grep -qF -- "$2" "$1" || { echo "expected '$2' in $1, but got: $(cat "$1")"; exit 1; }
}

expect_exit 0 "$PROGRAM" submit storm "Storm closes schools" "No school today"
expect_exit 0 "$PROGRAM" withdraw storm 1
expect_exit 0 "$PROGRAM" status
expect_text out '1. withdrawn  Storm closes schools'

expect_exit 1 "$PROGRAM" override storm 1
expect_text err 'that headline was withdrawn'

expect_exit 1 "$PROGRAM" reword storm 2 "$(printf 'Caf\351 closes')"
expect_text err UTF-8

expect_exit 0 "$PROGRAM" --help
expect_text out usage
