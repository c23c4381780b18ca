#!/bin/sh
# Runs plans that reach the real limits on the search's work.
set -eu
. "$(dirname "$0")/helpers.sh"

# No rod of this small plan is too hard by itself, but together they use up the first search's effort.
expect_holes 17 <<PLAN
piece p0: 2075.07 g, 80 mm
piece p1: 2080.93 g, 70 mm
piece p2: 2039.58 g, 30 mm
piece p3: 536.63 g, 90 mm
piece p4: 988.10 g, 60 mm
piece p5: 894.37 g, 30 mm
piece p6: 647.60 g, 30 mm
piece p7: 1030.20 g, 100 mm
piece p8: 1320.71 g, 60 mm
piece p9: 994.67 g, 70 mm
rod r0: 632 mm, 14.99 g
rod r1: 832 mm, 42.41 g
rod r2: 792 mm, 27.08 g
rod r3: 208 mm, 9.17 g
rod r4: 180 mm, 4.34 g
rod r5: 318 mm, 14.43 g
arm a0: p2, p1, a1, p0
arm a1: a2, p3, a3
arm a2: p5, p4
arm a3: p7, p9, p6, p8
PLAN

# A search that would take far too long stops by itself, and says so.
expect_refusal 'gave up on arm `top`' <<PLAN
piece a: 99999.99 g, 40 mm
piece b: 77777.73 g, 40 mm
rod r: 9999 mm, 33333.37 g
arm top: a, b
PLAN

# Eight nearly equal birds can be too hard, even with room to spare. See README.md.
advice='try a longer rod, fewer things on it, or weights with fewer decimals'
chosen='on rod `Stub`, which you chose for it'
expect_refusal "gave up on arm \`top\` after a long search $chosen: $advice" <<PLAN
piece b1: 85.01 g, 40 mm
piece b2: 85.02 g, 40 mm
piece b3: 85 g, 40 mm
piece b4: 85.01 g, 40 mm
piece b5: 85.02 g, 40 mm
piece b6: 85 g, 40 mm
piece b7: 85.02 g, 40 mm
piece b8: 85 g, 40 mm
rod Stub: 560 mm, 18.2 g
arm top on stub: b1, b2, b3, b4, b5, b6, b7, b8
PLAN
