#!/bin/sh
# Runs the deepest, the widest and the heaviest plans that are allowed, and a very large pile of rods.
set -eu
. "$(dirname "$0")/helpers.sh"

# The deepest mobile.
{
  fine_limits
  echo 'piece a0: 1 g, 1 mm'
  chain 999
} | expect_holes 1998

# The same, with counterweights and far too many choices of rods to compare.
{
  fine_limits
  printf 'piece a0: 1.01 g, 1 mm\nrod stub: 1 mm, 1 g\n'
  chain 999 100.01 9999 7
} | expect_holes 1998

# The widest mobile.
{
  fine_limits
  echo 'rod r: 10000 mm, 500 g'
  seq 999 | awk '{ print "piece p" $1 ": " 10 + $1 * 37 % 80 " g, 5 mm" }'
  echo "arm top: $(seq 999 | sed 's/^/p/' | paste -s -d , -)"
} | expect_holes 1000

# One arm, and 100,000 rods to pick from.
{
  printf 'piece a: 10.1 g, 20 mm\npiece b: 33 g, 50 mm\narm top: a, b\n'
  seq 100000 | awk '{ print "rod r" $1 ": " 101 + 2 * ($1 % 4000) " mm, " 1 + $1 % 900 ".01 g" }'
} | expect_holes 3

# The heaviest and longest numbers don't overflow.
expect_holes 3 <<PLAN
max counterweight: 100000 g
piece a: 100000 g, 4000 mm
piece b: 70000 g, 5000 mm
rod r: 10000 mm, 100000 g
arm top: a, b
PLAN
