#!/bin/sh
# Works out the strings of the deepest mobiles that are allowed.
set -eu
. "$(dirname "$0")/helpers.sh"

# Every string is chosen at the greatest length.
{
  fine_limits
  printf 'piece a0: 1 g, 1 mm, 10000 mm tall\nknot allowance: 10000 mm\n'
  chain 999
  chain_strings 999 10000
} | expect_holes 1998
expect_text out 'reaches 10010000 mm below the ceiling, and takes 30000000 mm of string'

# The greatest step, with one string chosen off the marks.
{
  fine_limits
  printf 'piece a0: 1 g, 1 mm, 10000 mm tall\nround strings to: 10000 mm\nstring a500: 9999 mm\n'
  chain 999
} | expect_holes 1998
expect_text out 'reaches 10009999 mm below the ceiling, and takes 10079999 mm of string'

# Nearly a thousand strings chosen off the marks, of which only the last can't be kept on them. The
# piece beside the top of the chain clears the next level on 30 mm, but not on 40 mm.
{
  fine_limits
  printf 'piece a0: 1 g, 1 mm, 1 mm tall\npiece b: 1 g, 1 mm, 35 mm tall\nround strings to: 20 mm\n'
  chain 997
  printf 'rod r: 10000 mm, 100000 g\narm top: a997, b\n'
  chain_strings 997 33
} | expect_refusal 'the string that you chose for `a997`'
