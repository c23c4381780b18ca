# Notes

## Open questions
- **What is a level?** Here it's the number of rods above a thing. The spec gives no heights, so the
  maker has to cut the strings so that each level hangs clear below the one above. A lower rod may
  then turn underneath a higher piece.
- **Does a counterweight need a hole?** Here it doesn't. It's stuck or wrapped on the rod at a mark.
- **How far does "no exact position exists" reach?** Here it's judged for each rod, with what hangs
  from it already drilled. An exact position wins even if it's far from the rod's ends, or takes more
  room under the rod above than a counterweight would. That can get a plan refused: 30.3 g and 79.2 g
  on a 400 mm rod of 16.3 g only balance exactly at 305 mm, so the rod sweeps 610 mm. Should a
  counterweight be allowed where it's the only way to make the whole mobile fit?
- **Is a tiny counterweight worth listing?** The spec says "exactly", so even 0.005 g is listed,
  though it's less than a string weighs. About three in ten random mobiles of two to five arms get
  one that's under 0.1 g.
- **Must every mobile that can be made be found?** The spec only says "looking for". The search tries
  three drillings of each rod, so it refuses a plan that only fits with some other drilling of a lower
  arm. The length that a refusal asks for is likewise the least that those drillings need. With one
  or two lower arms, that was more than the true least in six of ten random plans, by up to 22 mm. If
  the search didn't try every choice of rods, it can be hundreds of millimeters more.

## Rules that must always hold
1. Every rod balances exactly, counting its own weight and any counterweight on the list.
2. Nothing can touch anything else on its level, however the rods turn.
3. No hole is closer to an end, or to another hole, than I allow.
4. I get the mobile that I planned, from the rods that I have, and no rod is used twice.
5. I'm only asked for a counterweight on a rod that can't balance without one, and it's never
   heavier than I allow.
6. A mistake in my file is pointed out, and never guessed at.

## Other rules
- Strings, the wood that's drilled out and a rod's thickness count for nothing.
- A rod needs room to turn just as a piece does. The balance point is a hole like any other, so
  nothing hangs directly under it.
- An arm can hold a single thing, which the rod's own weight then balances.
- Each arm gets the shortest rod that works, smallest arm first. A different rod is used, even a much
  longer one, if that saves a counterweight.
- Holes go near the ends and evenly between them, unless the arm above needs the room or that would
  take another counterweight.
- A rod has one counterweight at most, inside the end margins. Its mark can be a hole's, and then it
  goes on that string. It's the lightest multiple of 0.5 g that works, or failing that of 0.05 g, or
  of 0.005 g.
- A rod that takes too long to work out is passed over, and never gets a counterweight on a guess.
  That can happen with a dozen nearly equal pieces crowded on it, or with just four things that it
  can barely balance. If no other rod will do, the search says that it gave up.
- A refusal names the furthest arm that the search reached.
- The same plan always gets the same list.
- Names ignore case and extra spaces, and can't contain `,`, `:` or `#`. An arm's name can't contain
  the word `on`, in any case. A piece and an arm can't share a name.
- A piece that the plan doesn't hang isn't a mistake. It's named at the end of the list, as are the
  rods that are left over.
- A line ends with LF or CR LF. Any other line break in the middle of a comment is a mistake.
- Only the first mistake in a plan is reported. The file has to be UTF-8.
