#!/bin/sh
# Runs the deepest and the widest plans that are allowed, and a very large pile of rods.
set -eu

fine_limits() {
  printf 'end margin: 1 mm\nhole spacing: 1 mm\nclearance: 1 mm\n'
}

# Expects the plan on standard input to be made, with this many holes.
expect_holes() {
  "$PROGRAM" > list
  holes=$(grep -c ' mm  drill ' list)
  [ "$holes" = "$1" ] || { echo "expected $1 holes, but got $holes"; exit 1; }
}

{
  fine_limits
  echo 'piece a0: 1 g, 1 mm'
  seq 999 | awk '{ print "rod r" $1 ": 10000 mm, 100 g\narm a" $1 ": a" $1 - 1 }'
} | expect_holes 1998

{
  fine_limits
  echo 'rod r: 10000 mm, 500 g'
  seq 999 | awk '{ print "piece p" $1 ": " 10 + $1 * 37 % 80 " g, 5 mm" }'
  echo "arm top: $(seq 999 | sed 's/^/p/' | paste -s -d , -)"
} | expect_holes 1000

{
  printf 'piece a: 10.1 g, 20 mm\npiece b: 33 g, 50 mm\narm top: a, b\n'
  seq 100000 | awk '{ print "rod r" $1 ": " 101 + 2 * ($1 % 4000) " mm, " 1 + $1 % 900 ".01 g" }'
} | expect_holes 3

# The deepest mobile, with counterweights and far too many choices of rods to compare.
{
  fine_limits
  printf 'piece a0: 1.01 g, 1 mm\nrod stub: 1 mm, 1 g\n'
  seq 999 | awk '{ print "rod r" $1 ": " 9999 - $1 % 7 " mm, 100.01 g\narm a" $1 ": a" $1 - 1 }'
} | expect_holes 1998

# The heaviest and longest numbers don't overflow.
expect_holes 3 <<PLAN
max counterweight: 100000 g
piece a: 100000 g, 4000 mm
piece b: 70000 g, 5000 mm
rod r: 10000 mm, 100000 g
arm top: a, b
PLAN

# The deepest mobile, with every string chosen at the greatest length, from the bottom up.
{
  fine_limits
  printf 'piece a0: 1 g, 1 mm, 10000 mm tall\nknot allowance: 10000 mm\n'
  seq 999 | awk '{ print "rod r" $1 ": 10000 mm, 100 g\narm a" $1 ": a" $1 - 1 }'
  seq 0 999 | awk '{ print "string a" $1 ": 10000 mm" }'
} | expect_holes 1998
grep -qF 'reaches 10010000 mm below the ceiling, and takes 30000000 mm of string' list \
  || { echo "the longest strings came to: $(grep reaches list)"; exit 1; }

# The deepest mobile at the greatest step, with one string chosen off the marks.
{
  fine_limits
  printf 'piece a0: 1 g, 1 mm, 10000 mm tall\nround strings to: 10000 mm\nstring a500: 9999 mm\n'
  seq 999 | awk '{ print "rod r" $1 ": 10000 mm, 100 g\narm a" $1 ": a" $1 - 1 }'
} | expect_holes 1998
grep -qF 'reaches 10009999 mm below the ceiling, and takes 10079999 mm of string' list \
  || { echo "the rounded strings came to: $(grep reaches list)"; exit 1; }

# Nearly a thousand strings chosen off the marks, of which only the last can't be kept on them. The
# piece beside the top of the chain clears the next level on 30 mm, but not on 40 mm.
code=0
{
  fine_limits
  printf 'piece a0: 1 g, 1 mm, 1 mm tall\npiece b: 1 g, 1 mm, 35 mm tall\nround strings to: 20 mm\n'
  seq 997 | awk '{ print "rod r" $1 ": 10000 mm, 100 g\narm a" $1 ": a" $1 - 1 }'
  printf 'rod r: 10000 mm, 100000 g\narm top: a997, b\n'
  seq 0 997 | awk '{ print "string a" $1 ": 33 mm" }'
} | "$PROGRAM" > list 2> err || code=$?
[ "$code" = 1 ] && [ ! -s list ] && grep -qF 'the string that you chose for `a997`' err \
  || { echo "expected a clash, but it exited with $code: $(cat err)"; exit 1; }

# No rod of this small plan is too hard by itself, but together they use up the first search's effort.
expect_holes 17 <<PLAN
piece p0: 2075.07 g, 80 mm
piece p1: 2080.93 g, 70 mm
piece p2: 2039.58 g, 30 mm
piece p3: 536.63 g, 90 mm
piece p4: 988.10 g, 60 mm
piece p5: 894.37 g, 30 mm
piece p6: 647.60 g, 30 mm
piece p7: 1030.20 g, 100 mm
piece p8: 1320.71 g, 60 mm
piece p9: 994.67 g, 70 mm
rod r0: 632 mm, 14.99 g
rod r1: 832 mm, 42.41 g
rod r2: 792 mm, 27.08 g
rod r3: 208 mm, 9.17 g
rod r4: 180 mm, 4.34 g
rod r5: 318 mm, 14.43 g
arm a0: p2, p1, a1, p0
arm a1: a2, p3, a3
arm a2: p5, p4
arm a3: p7, p9, p6, p8
PLAN

# A search that would take far too long stops by itself, says so, and lists nothing.
code=0
"$PROGRAM" > list 2> err <<PLAN || code=$?
piece a: 99999.99 g, 40 mm
piece b: 77777.73 g, 40 mm
rod r: 9999 mm, 33333.37 g
arm top: a, b
PLAN
[ "$code" = 1 ] && [ ! -s list ] && grep -qF 'gave up on arm `top`' err \
  || { echo "expected it to give up, but it exited with $code: $(cat err)"; exit 1; }
