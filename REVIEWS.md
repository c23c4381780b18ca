# Reviews

## 2027-01-08, at 52ddda4

One bug, a mild one. No list broke a rule of balance, clearance, holes or strings, and nothing panicked.

### What was tried
- 2,900 random plans of up to 40 pieces. A separate checker rebuilt each printed list in exact
  fractions: balance, holes, clearance, `Check` sums, strings, steps, reach and total.
- Refused plans again, mirrored, with fewer rods or with no counterweight allowed. Plans that got a
  counterweight again, with other rods chosen by `on`.
- Odd numbers, units and names, CR and CR LF, UTF-16, a plan cut short at every byte, a plan given
  twice, a list piped back in, a folder, and a full disk.
- Plans of nearly 1,000 pieces and arms, with up to 998 chosen strings. The slowest took 8 s.

### Bug 1: a counterweight is asked for, though another rod would save it

    piece wren: 22 g, 90 mm
    piece robin: 30 g, 110 mm
    piece galah: 47 g, 80 mm
    rod pine: 130 mm, 7 g
    rod oak: 180 mm, 5 g
    rod ash: 200 mm, 8 g
    arm low: wren, robin
    arm top: galah, low

**Right:** a list with no counterweight. NOTES.md says "A different rod is used, even a much longer
one, if that saves a counterweight." With `arm low on ash`, the program itself gives such a list, and
`top` stays on oak.

**Seen:** `low` goes on pine with a 0.5 g counterweight, `top` goes on oak, and ash is left over.

It's commoner where two arms would have to change rods:

    piece wren: 25 g, 100 mm
    piece robin: 39 g, 80 mm
    piece galah: 13 g, 80 mm
    rod pine: 330 mm, 8 g
    rod oak: 160 mm, 7 g
    rod ash: 120 mm, 3 g
    arm low: wren, robin
    arm top: galah, low

**Right:** `low` on oak and `top` on pine, with no counterweight, as `max counterweight: 0 g` gives.

**Seen:** `low` goes on ash with a 0.5 g counterweight, `top` goes on oak, and pine is left over.

Of 6,000 random plans with three birds, two arms and three rods, 246 got a counterweight where another
choice of rods needed none. README.md allows that this isn't proved, but NOTES.md gives it as a rule.

### Known gaps, for the owner to decide
These are as README.md or NOTES.md describes them, so they aren't counted as bugs. The first two start
from this plan:

    piece wren: 10 g, 40 mm, 35 mm tall
    piece robin: 10 g, 40 mm, 50 mm tall
    piece emu: 22 g, 100 mm, 120 mm tall
    rod pine: 70 mm, 2 g
    rod oak: 200 mm, 6 g
    arm low: wren, robin
    arm top: low, emu
    round strings to: 10 mm
    shortest string: 32 mm

- **A max drop can round a string down.** With `string emu: 39 mm`, the wren is tied at 140 mm and the
  reach is 270 mm. Add `max drop: 269 mm`, and the wren is tied at 130 mm, where the ticket's rounding
  would have led to a refusal. With 259 mm, the refusal says 260 mm and not 270 mm. The list is safe.
- **A refusal doesn't say that the step is the trouble.** With `string low: 35 mm` and
  `string wren: 130 mm`, it says that the wren's string can't hang clear. It can, with the emu on 35 mm,
  and adding `string emu: 35 mm` gets a list. Nothing points the maker to the emu or the step.
- **A large mobile can be refused though it fits.** A random plan with 17 arms was told that its top
  arm took 5,606 mm and the longest rod was 5,465 mm, with the remark that not every choice was tried.
  Choosing that very rod with `on` got a list. None was found among 700 plans of 6 to 16 pieces.
- **The mistake that's reported isn't always on the earliest line.** With an unknown name on line 2 and
  `10 kg` on line 3, it's line 3. NOTES.md says "the first mistake".

## 2027-01-08, a second review, at 7842a84

One bug, in the choice of rods. Nothing panicked. This looked at what the first review didn't, mostly
the "Other rules" in NOTES.md.

### What was tried
- 9,000 random plans, each list again with every shorter rod that was left over. For 3,000 of them,
  also with a spare rod added, with looser limits, and with the list's own rods chosen by `on`.
- 3,000 full-size rods with two pieces, against trying every drilling. Every refusal and every
  counterweight agreed. A lower arm's holes were spread in all of 3,000 plans that had room for it.
- 2,000 mobiles of 4 to 16 pieces that are known to fit, with the lines shuffled, and with spare rods.
  Just one was refused, with 15 pieces, and it said that not every choice was tried.
- 11,000 plans with heavy or matching birds, crowded rods, a single piece, piles of up to 40 rods, or
  very small and very large max counterweights.
- Large plans that can't be made, of up to 990 arms. The slowest refusal took 29 s and 40 MB.
- Names that look like the plan's own words, accents typed in two ways, loops, links and a missing file.

### Bug 1: a much longer rod is used, though it saves no counterweight

    piece wren: 47 g, 40 mm
    piece robin: 55 g, 40 mm
    piece galah: 31 g, 110 mm
    rod pine: 130 mm, 5 g
    rod oak: 160 mm, 8 g
    rod gum: 420 mm, 13 g
    arm low: wren, robin
    arm top: galah, low

**Right:** `top` on oak, drilled at 12, 111 and 142, in a mobile 308 mm across. NOTES.md says "Each arm
gets the shortest rod that works", and allows a longer one if that saves a counterweight. Oak needs
none. Without the `rod gum` line, the program itself gives that list, and `low` keeps its rod and holes.

**Seen:** `top` goes on the 420 mm gum, the mobile is 688 mm across, and oak is left over. The list
does balance.

Of 3,000 random plans with 2 to 9 pieces and weights of up to two decimals, 91 left over a shorter rod
that an arm could take, with the other arms on their same rods and no more counterweights. With three
birds and whole grams, it was 5 of 6,000.

### Known gaps, for the owner to decide
These are as README.md or NOTES.md describes them, so they aren't counted as bugs.

- **A looser limit can turn a list into a refusal.** The plan below gets a list, with 0.5 g on `low`.
  With `end margin: 5 mm`, it's told that `top` took 412 mm and the longest rod is 407 mm. `low` can
  then balance exactly, though it takes more room, and a counterweight is never added just to save room.
  Nothing tells the maker that a stricter margin would do. This was 1 of 2,934 plans that had a list.

      piece emu: 83.8 g, 60 mm
      piece galah: 58 g, 90 mm
      piece robin: 51.4 g, 70 mm
      piece wren: 12.3 g, 90 mm
      piece magpie: 57.6 g, 120 mm
      rod pine: 197 mm, 8.2 g
      rod oak: 407 mm, 11.6 g
      arm low: robin, wren
      arm top: low, magpie, emu, galah

- **It can give up on eight matching birds that aren't crowded.** They're 40 mm wide, and weigh 85.01,
  85.02, 85, 85.01, 85.02, 85, 85.02 and 85 g, in that order on one arm. The rod is 560 mm and 18.2 g,
  which leaves 190 mm to spare. NOTES.md speaks of a dozen that are crowded. It gave up on 6 of 1,500
  rows of 6 to 14 matching birds, within 2 s, and said so.
