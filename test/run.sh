#!/bin/sh
# Tests the output and exit codes of the built program.
set -eu
. "$(dirname "$0")/helpers.sh"

cat > plan.txt <<PLAN
piece wren: 25 g, 40 mm
piece robin: 10 g, 50 mm
rod pine: 200 mm, 10 g
arm top: wren, robin
PLAN
expect_exit 0 "$PROGRAM" plan.txt
expect_text out '70 mm  drill  BALANCE POINT'

expect_exit 2 "$PROGRAM" missing
expect_text err 'no such file or folder'

expect_exit 0 "$PROGRAM" --help
expect_text out usage

# A full disk loses the list.
expect_exit 3 sh -c '"$PROGRAM" plan.txt > /dev/full'
expect_text err 'the output is incomplete'
