# Notes

## Open questions
- **What is a level?** Here it's the number of rods above a thing. The spec gives no heights, so the
  maker has to cut the strings so that each level hangs clear below the one above. A lower rod may
  then turn underneath a higher piece.
- **Does a counterweight need a hole?** Here it doesn't. It's stuck or wrapped on the rod at a mark.
- **How far does "no exact position exists" reach?** Here it's judged for each rod, with what hangs
  from it already drilled. An exact position wins even if it's far from the rod's ends.

## Rules that must always hold
1. Every rod balances exactly, counting its own weight and any counterweight on the list.
2. Nothing can touch anything else on its level, however the rods turn.
3. No hole is closer to an end, or to another hole, than I allow.
4. I get the mobile that I planned, from the rods that I have, and no rod is used twice.
5. I'm only asked for a counterweight on a rod that can't balance without one, and it's never
   heavier than I allow.
6. A mistake in my file is pointed out, and never guessed at.
