#!/bin/sh
# Tests the output and exit codes of the built program, $PROGRAM. It runs in an empty folder.
set -eu

# Runs a command, saves what it prints in the files out and err, and checks its exit code.
expect_exit() {
  expected_code=$1
  shift
  code=0
  "$@" > out 2> err || code=$?
  if [ "$code" != "$expected_code" ]; then
    echo "$*: expected exit code $expected_code, but got $code: $(cat err)"
    exit 1
  fi
}

expect_text() {
  grep -qF -- "$2" "$1" || { echo "expected '$2' in $1, but got: $(cat "$1")"; exit 1; }
}

cat > plan.txt <<PLAN
piece wren: 25 g, 40 mm
piece robin: 10 g, 50 mm
rod pine: 200 mm, 10 g
arm top: wren, robin
PLAN
expect_exit 0 "$PROGRAM" plan.txt
expect_text out '70 mm  drill  BALANCE POINT'

expect_exit 2 "$PROGRAM" missing
expect_text err 'no such file or folder'

expect_exit 0 "$PROGRAM" --help
expect_text out usage

# A full disk loses the list.
code=0
"$PROGRAM" plan.txt > /dev/full 2> err || code=$?
[ "$code" = 3 ] || { echo "expected exit code 3 for lost output, but got $code"; exit 1; }
expect_text err 'the output is incomplete'
