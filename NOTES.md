# Notes

## Open questions
- About one list in 30,000 keeps rules 14 and 15, yet has other holes than you'd get by choosing its
  own rods with `on`. "If today's list keeps them, it stays" is taken to win over "mine should be one
  of those". Would you rather always have the holes that `on` gives?
- If a small plan's search runs out of work, each choice of rods is then tried by itself. Where none
  works, the refusal keeps its words, so it may still say that it gave up, or that it would have taken
  too long to try every choice. Would you like it to say that none works?

## Rules that must always hold
1. Every rod balances exactly, counting its own weight and any counterweight on the list.
2. Nothing can touch anything else on its level, however the rods turn.
3. No hole is closer to an end, or to another hole, than I allow.
4. I get the mobile that I planned, from the rods that I have, and no rod is used twice.
5. I'm only asked for a counterweight on a rod that can't balance without one, and it's never
   heavier than I allow.
6. A mistake in my file is pointed out, and never guessed at.
7. If I'm told that an arm's parts need at least some length, no shorter rod could hold them within
   the rules.
8. What a refusal says about my rods and my step is true of my plan.
9. With the strings tied as listed, any two pieces or rods on different levels stay at least the
   clearance apart in height.
10. Every string is tied at the length that I chose, if I did, and none is shorter than I allow.
11. I'm refused over strings or the drop only if no lengths would keep these rules.
12. If I give a step, every string whose length I didn't choose is tied at a whole number of steps.
13. A plan that gives no step has nothing rounded, and gets the same list as with a step of 1 mm.
14. In a small plan, no arm whose rod I didn't choose could take a shorter leftover rod, with the
    others keeping theirs, and get a list with no more counterweights.
15. In a small plan, no other choice of rods that keeps those I chose gets a list with fewer
    counterweights.

A small plan has up to four arms and six rods, and no rod that's too hard to work out. Its list is
compared with those that I'd get by choosing every rod with `on`.

## Other rules
- A thing's level is the number of rods above it, so a lower rod may turn underneath a higher piece.
- A counterweight needs no hole. It's stuck or wrapped on the rod at a mark.
- "No exact position" is judged for each rod, with what hangs from it already drilled. A
  counterweight is never added just to save room, even if the plan is then refused.
- Balance is exact, so even a tiny counterweight is listed.
- The search needn't find every mobile, and may give up on a hard rod if it says so. README.md has
  to give those limits.
- Strings and the wood that's drilled out weigh nothing, and rods and counterweights have no height.
  Strings never change the rods, holes or counterweights.
- A rod needs room to turn just as a piece does. The balance point is a hole like any other, so
  nothing hangs directly under it.
- An arm can hold a single thing, which the rod's own weight then balances.
- Each arm is first given the shortest rod that works, smallest arm first. Fewer counterweights beat
  shorter rods, however light the counterweights and however long the rods. A list that keeps rules 14
  and 15 is never traded for another.
- Holes go near the ends and evenly between them, unless the arm above needs the room or that would
  take another counterweight.
- A rod has one counterweight at most, inside the end margins. Its mark can be a hole's, and then it
  goes on that string. It's the lightest multiple of 0.5 g that works, or failing that of 0.05 g, or
  of 0.005 g.
- A rod that takes too long to work out is passed over, and never gets a counterweight on a guess.
  That can happen with eight nearly equal pieces and room to spare, or with just four things that it
  can barely balance. If no other rod will do, the search says that it gave up.
- A refusal names the furthest arm that the search reached. Its lengths are those of the try in which
  that arm's rod fell least short. Any remark about not trying every choice of rods comes last.
- A refusal that names an arm also names the rod that I chose for it, if I did.
- Before any rounding, everything hangs as high as the rules allow. Nothing reaches below the max drop,
  rounded or not. The ceiling isn't a level, so the top arm's string may be shorter than the clearance.
- Each length that I didn't choose is then rounded up to the step. Only if that brings two levels too
  close, or passes the max drop, does everything hang as high as it can on the marks instead. So a
  refusal over the drop gives the least reach that the marks allow.
- A chosen string that can't hang clear even unrounded is refused as it would be without the step.
  If only the marks are in the way, the refusal gives the step, whatever the max drop. It names the
  first `string` line that can't be kept with those before it, as if the later ones weren't there. A
  plan whose lines can all be kept together is never refused over them.
- The strings' rows follow the list's order of arms, each from left to right, with the ceiling's last.
- A height comes last on a piece's line. A piece that isn't hung needs none, and its height doesn't
  get the strings listed.
- A `string` line is a mistake if it names nothing in the mobile, names something a second time, or is
  under the shortest string, wherever that's set. Those and missing heights are looked for after all
  other mistakes, and the one on the earliest line is reported.
- Mistakes come first, then refusals over rods, then a chosen string that can't hang clear, and then
  the drop. A refusal spells a name as its own `piece` or `arm` line does.
- The same plan always gets the same list.
- Names ignore case and extra spaces, and can't contain `,`, `:` or `#`. An arm's name can't contain
  the word `on`, in any case. A piece and an arm can't share a name.
- A piece that the plan doesn't hang isn't a mistake. It's named at the end of the list, as are the
  rods that are left over.
- `#` always starts a comment, in an arm's list too.
- A line ends with LF or CR LF. Any other line break in the middle of a comment is a mistake.
- Only the first mistake in a plan is reported. The file has to be UTF-8.
