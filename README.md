# Where to Drill the Mobile

This command helps you make a hanging mobile from carved pieces and leftover rods. You tell it what
you have, and roughly what hangs from what. It picks the rods and prints where to drill them, in whole
millimeters, so that each one balances and everything has room to turn. Where no holes balance
exactly, it adds a small counterweight. If you give it the pieces' heights, it works out the strings
too.

Every mobile is checked for balance and room before its list is printed, and it's proved that no
mobile that breaks those rules can pass. Reading your plan, finding a mobile and wording the list are
only tested. The details are in
[What's proved, and what's only tested](#whats-proved-and-whats-only-tested).

## Making your first mobile

Build the program once, from this folder:

    stet release -o out/mobile

Weigh and measure your pieces and rods, and write a plan in a text file. This one has three birds and
two rods. An *arm* is one rod with the things that hang from it, from left to right. Save it as
plan.txt:

    piece wren: 25 g, 40 mm, 35 mm tall
    piece robin: 10 g, 50 mm, 45 mm tall
    piece galah: 45 g, 90 mm, 80 mm tall
    rod oak: 300 mm, 20 g
    rod pine: 200 mm, 10 g
    arm top: galah, lower
    arm lower: wren, robin

Then run `out/mobile plan.txt`, which prints this list:

    DRILLING LIST
    The mobile weighs 110 g, and turns in a circle 570 mm across.
    Holes are at least 10 mm from an end, and 10 mm from each other.
    Things on the same level pass at least 10 mm apart.
    Mark one end of each rod, and measure from it to the center of each hole.

    1. Arm lower, on level 1: use rod pine (200 mm, 10 g)
       10 mm  drill  for wren (25 g)
       70 mm  drill  BALANCE POINT, hangs from arm top
      190 mm  drill  for robin (10 g)
      Check (g x mm): 25 x 60 = 10 x 120 + 10 x 30

    2. Arm top, on level 0: use rod oak (300 mm, 20 g)
       10 mm  drill  for galah (45 g)
      150 mm  drill  BALANCE POINT, hangs from the ceiling
      290 mm  drill  for arm lower (45 g)
      Check (g x mm): 45 x 140 = 45 x 140

    STRINGS
    The mobile reaches 195 mm below the ceiling, and takes 670 mm of string.
      arm lower to wren: cut 170 mm, tie at 90 mm
      arm lower to robin: cut 170 mm, tie at 90 mm
      arm top to galah: cut 110 mm, tie at 30 mm
      arm top to arm lower: cut 110 mm, tie at 30 mm
      the ceiling to arm top: cut 110 mm, tie at 30 mm

Work through the arms in that order, which is from the bottom up. A thing's level is the number of
rods above it. Each `Check` line is that rod's balance, as weights times their distances from the
balance point, so you can test it with a pencil. It counts the rod's own weight too.

If a rod needs a counterweight, the list has a `stick` row for it. That's a wrap of wire or a dab of
putty, centered on its mark, and it needs no hole.

Last, cut each string to its first length, and tie it so that the second length is left between the
knots.

For a larger plan to start from, run `out/mobile --example > birds.txt`. That one has no heights, so
its list leaves the strings to you. If you name no file, the program reads the plan from standard
input.

## Writing a plan

| Line | Meaning |
|-|-|
| `piece NAME: 25 g, 40 mm` | This gives a piece's weight, and the width of the circle that it sweeps on its string. That's twice the distance from the string to the furthest beak or tail. |
| `rod NAME: 300 mm, 20 g` | This is a rod that you have. It's used whole, and has to be of even thickness. |
| `arm NAME: A, B, C` | These pieces or other arms hang from one rod, from left to right. |
| `arm NAME on ROD: A, B` | They hang from the rod that you choose. |
| `end margin: 10 mm` | No hole's center is closer than this to an end. |
| `hole spacing: 10 mm` | No two holes' centers are closer than this. |
| `clearance: 10 mm` | Things on the same level pass at least this far apart, and the levels are at least this far apart in height. |
| `max counterweight: 5 g` | No more than this is added to one rod. `0 g` allows none. |

The last four are optional, and are as shown if you leave them out. Lengths are whole millimeters, up
to 10,000. Weights can have two decimals, up to 100,000 g. A mobile can have 1,000 pieces and arms.

### Strings

| Line | Meaning |
|-|-|
| `piece NAME: 25 g, 40 mm, 60 mm tall` | A piece's height runs from where the string meets it to its lowest point. |
| `shortest string: 30 mm` | No string is tied shorter. It's 30 mm if you leave it out. |
| `knot allowance: 40 mm` | This much extra is cut for each of a string's two knots. It may be 0, and is 40 mm if you leave it out. |
| `max drop: 900 mm` | Nothing may reach further than this below the ceiling. There's no limit if you leave it out. |
| `round strings to: 10 mm` | Each tied length that you didn't choose is rounded up to a whole number of these steps, so 131 mm becomes 140 mm. Nothing is rounded if you leave it out. |
| `string NAME: 120 mm` | That piece or arm has its string tied at exactly this length. The top arm's is the one from the ceiling. |

If a piece in the mobile has a height, or the plan has any of the other five lines, every piece in the
mobile needs a height, and the list gets its `STRINGS` section. Otherwise, cut the strings long enough
that each level hangs clear below the one above. Strings never change the rods, holes or
counterweights.

A tied length runs from the rod or the ceiling to the top of what it holds. Everything hangs at least
the clearance below all that's on the higher levels, in any branch, and otherwise as high as it can.
An arm is let down further only if a string that you chose below it needs that.

With `round strings to`, those lengths are then rounded up, the ceiling's too. The cuts, the total, the
reach and the check of the max drop all go by the rounded lengths. A cut still has its two knot
allowances, so it needn't land on a mark.

A length is *on the marks* if it's a whole number of steps. With no step, every millimeter is a mark.
A string that you chose doesn't grow with those beside it. So if you chose any, rounding up might
bring two levels too close, or pass the max drop when other lengths on the marks wouldn't. Only then,
everything hangs as high as it can on the marks instead, and a length may be longer or shorter than
the rounded one.

## Which rods it picks

It keeps any rod that you chose. For the rest, it compares its list with those that you'd get by
choosing every rod with `on`, so that:

- No other choice of your rods gets a list with fewer counterweights. It will take a much longer rod
  to save one.
- No arm could take a shorter leftover rod, with the others keeping theirs, and get a list with no more
  counterweights.

That holds for a *small plan*, which has up to four arms and six rods, and no rod that's too hard to
work out. Other plans get the best list that's found within the limits below.

## When it refuses

It exits with 2 for a mistake in the plan, and with 3 if the output was lost. Only one mistake is
reported. A line that can't be read is reported before an unknown name, even an earlier one.

It exits with 1 if it finds no way to make the mobile, and names the arm that's in trouble. If you
chose that arm's rod, the refusal says so.

If an arm's rod is too short, the refusal gives a length, and then says why it had no longer rod:

| It says | Meaning |
|-|-|
| `its parts need at least 130 mm to turn` | The arm holds only pieces, and no shorter rod could hold them in that order. They may need a longer one to balance. |
| `in the closest try its parts took 232 mm to turn` | The arm holds another arm, which might take less room if it were drilled another way, so a shorter rod might do. In small random plans it often would, by up to 22 mm. If not every choice of rods was tried, the gap can be hundreds of millimeters. |
| ``rod `stub`, which you chose for it, is 100 mm`` | Only that rod was tried. Take out `on stub` to let it try the others. |
| `the longest rod left for it is 150 mm; the longer rods went to other arms` | You have longer rods, but you or the search had given each of them to another arm. |
| `the longest rod left for it is 150 mm` | Your plan has no longer rod. |

Once the rods are settled, there are three more refusals, which also exit with 1:

| It says | Meaning |
|-|-|
| ``the string that you chose for `low` can't hang clear`` | That's the first `string` line that can't be kept along with those before it, however the other strings are tied. |
| ``the string that you chose for `low` can't hang clear with the other strings rounded to 10 mm`` | Your strings could all hang clear without `round strings to`. That's the first that can't be kept along with those before it and with all the rest on the marks, even those that you chose on later lines. |
| `the mobile reaches 310 mm below the ceiling, and the max drop is 309 mm` | With the strings that you chose, and the rest on the marks if you gave a step, it can't hang any higher. |

## The limits of the search

The search tries three ways of drilling each rod and stops after a fixed amount of work, so it can miss
a mobile that only just fits. It passes over a rod that's too hard to work out, and if no other will
do, it says that it gave up.

- A looser limit may still bring a refusal. A smaller end margin might let a lower rod balance exactly
  in a way that takes more room, and a counterweight is never added just to save room.
- A large mobile may be missed, though choosing some of its rods with `on` would get a list.
- It may give up on eight nearly equal birds on one rod, even with room to spare, or on just four
  things that a rod can barely balance.
- If a small plan's search runs out of work, each choice of rods is then tried by itself. If that
  finds nothing, the refusal keeps its words, so it may still say that it gave up, or that it would
  have taken too long to try every choice.

Comparing a small plan's choices of rods usually takes a moment, but can take ten seconds or more if
the pieces weigh kilograms, to two decimals.

Other plans stop comparing after a fixed amount of work. The limit is 250 million steps to save
counterweights, and as many again to shorten rods, which is about a second in all. A small plan that
meets a hard rod partway through stops within 1.1 billion steps after it. These are steps of work, and
have nothing to do with rounding strings. src/budget.stet has every limit.

## What's proved, and what's only tested

A proof covers every plan, and a test only covers the plans that it tries.

src/rules.stet and src/string_rules.stet state the rules precisely. The proofs start from the plan as
it was read, and stop where the list's numbers are put into words. They treat a rod as a line and a
piece as a circle with a height. Strings take no room in them, so a turning piece or rod may still
brush a string that passes it. None of them says that a mobile will be found, or how soon.

**These rules are checked on every run.** The search's answer is checked, and the program stops if
it's wrong. It's proved that no list is written for a mobile that fails the check, and that in one
that passes:

- Every rod balances exactly, counting its own weight, its counterweight and all that hangs below it.
  So the two sides of each `Check` sum are equal.
- Pieces and rods on the same level stay the clearance apart, however the rods turn.
- No hole is closer to an end or to another hole than you allow.
- No counterweight is heavier, or closer to an end, than you allow.
- It's the mobile in the plan. Every arm is there once, with just its planned parts in their order,
  and no weight or size is changed. Each rod is one of yours, the one that you chose if you did, and
  none is used twice.

**These rules are proved, with no check needed:**

- A rod only gets a counterweight if no holes that keep the rules would balance it without one, with
  the same things hanging from it in the same order. Another rod, or other holes in a lower one, might
  still have saved it.
- Before it's put into words, the list has each arm once, from the bottom up, with its level and the
  arm above it. An arm's rows are just its holes and its counterweight, with the positions and weights
  that were checked.
- If a list is printed, it's the one that was written for the checked mobile.
- If the search finds that an arm's parts need at least some length, no shorter rod could hold them
  in their planned order within the rules. Putting that into words is only tested.

**These rules for the strings are proved too.** Here, "on the marks" is about the strings that you
didn't choose.

- Pieces and rods on different levels are at least the clearance apart in height, and nothing is below
  the max drop.
- Each string that you chose has your length, the rest are on the marks, and none is shorter than you
  allow.
- Before rounding, everything hangs as high as these rules allow.
- With a step, the lengths that you didn't choose are rounded up. If that would break the clearance or
  the max drop, everything hangs as high as it can on the marks instead.
- You're refused over a chosen string only if no lengths on the marks would keep all that you chose.
  The string that's named is the first to clash, as the table of refusals says. Your step is blamed
  just when your strings could all be kept unrounded.
- You're refused over the drop only if no lengths on the marks would stay within it. The reach that
  you're given is the least that they allow.

It's proved that the strings take every piece and arm of the mobile into account. That none is counted
twice is only tested, as is putting each length on its own row of the list.

**The rest is only tested:**

- Reading the plan and pointing out its mistakes are tested on examples of each mistake, and on
  hundreds of random plans that are typed untidily.
- The list's wording is tested, including its heading, the terms of each `Check` sum and what's left
  over. The tests build over a thousand random mobiles from their printed lists, and compare every
  line with their own working.
- A counterweight should be the lightest that works, and a rod should be turned down only if none
  does. The tests compare this with trying every drilling, on small rods and in small finished mobiles,
  with weights down to hundredths of a gram.
- The search should find a mobile if there is one. Random plans that are refused are searched again:
  tiny ones with every rod and every drilling, and full-size ones with every rod and the search's three
  ways of drilling. Other plans are taken from mobiles that are known to fit. These have up to four
  arms. Longer runs found that it misses fewer than one in a thousand of those that can be made, and
  the tests keep three such plans. It misses far more of those whose rods have just a few millimeters
  to spare.
- A rod that's too hard to work out shouldn't keep the others from being tried, and a refusal should
  name the right arm. The tests try both on random plans.
- What a refusal says about your rods should be true. The tests compare the words of hundreds of
  random refusals with their plans, and for tiny ones that say "at least", try every drilling of a rod
  that's a millimeter shorter.
- The `STRINGS` section's rows and total, and the words of its refusals, are compared with a slow
  model on hundreds of random plans, with a step and without. Those tests also check that strings
  change nothing else on the list.
- The two rules for picking rods are tested by comparing hundreds of random lists with those that
  other choices of rods get.
- Spreading the holes along a rod is only tested on examples.

## For programmers

NOTES.md has the rules that always have to hold. To check a change, run `stet prove --thorough`, and
then `stet test --thorough --scripts`.

| To find | Look in |
|-|-|
| How a plan is read | src/entries.stet and src/plan.stet |
| The order of the search's passes | `search` in src/design.stet |
| How much work a plan gets | src/budget.stet |
| How one rod is drilled | src/drilling.stet and src/lever.stet |
| How the strings are worked out | src/strings.stet |
| The words of a list, or of a refusal over rods | src/sheet.stet and src/refusals.stet |
| Worked cases, run through the command | src/main.tests and src/cases/ |
| Tests of random plans, and the slow models that judge them | src/random_plans/ and src/models/ |
| The largest and hardest plans | test/ |

The spec functions, src/checks.stet and the slow models look like the code that they check. Keep them
apart from it, so that one slip can't change both.
