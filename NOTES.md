# Notes

"I" is the maker. README.md gives the plan's lines, the rules for strings and the search's limits.

## Rules that must always hold
1. Every rod balances exactly, counting its own weight and any counterweight on the list.
2. Nothing can touch anything else on its level, however the rods turn. With the strings tied as
   listed, any two pieces or rods on different levels stay at least the clearance apart in height.
3. No hole is closer to an end, or to another hole, than I allow.
4. I get the mobile that I planned, from the rods that I have, and no rod is used twice.
5. I'm only asked for a counterweight on a rod that can't balance without one, with what hangs from
   it already drilled. It's never heavier than I allow.
6. A mistake in my file is pointed out, and never guessed at.
7. What a refusal says about my rods and my step is true of my plan. If it says that an arm's parts
   need at least some length, no shorter rod could hold them within the rules.
8. Each string is tied at the length that I chose, or else at a whole number of steps, and none is
   shorter than I allow. A plan that gives no step has a step of 1 mm, which rounds nothing.
9. I'm refused over strings or the drop only if no lengths would keep these rules.
10. In a small plan, no other choice of rods gets a list with fewer counterweights. Nor could one arm
    take a shorter leftover rod, with the others keeping theirs, and get a list with no more. The
    rods that I chose stay where they are in both comparisons.

A small plan has up to four arms and six rods, and no rod that's too hard to work out. Its list is
compared with those that I'd get by choosing every rod with `on`.

## Other rules

### Rods and holes
- A lower rod may turn underneath a higher piece, since they're on different levels.
- Strings and the wood that's drilled out weigh nothing, and rods and counterweights have no height.
- The balance point is a hole like any other, so nothing hangs directly under it.
- An arm can hold a single thing, which the rod's own weight then balances.
- Each arm is first given the shortest rod that works, smallest arm first. Fewer counterweights beat
  shorter rods, however light the counterweights and however long the rods.
- A list that keeps both rules for picking rods stays, even if choosing its own rods with `on` gives
  other holes. That happens to about one list in 30,000.
- Holes go near the ends and evenly between them, unless the arm above needs the room or that would
  take another counterweight.
- A rod has one counterweight at most, inside the end margins. Its mark can be a hole's, and then it
  goes on that string. It's the lightest multiple of 0.5 g that works, or failing that of 0.05 g, or
  of 0.005 g. Balance is exact, so even a tiny one is listed.
- A rod that's too hard to work out never gets a counterweight on a guess. README.md has to give the
  limits of the search.
- The same plan always gets the same list.

### Strings
- The ceiling isn't a level, so the top arm's string may be shorter than the clearance.
- The strings' rows follow the list's order of arms, each from left to right, with the ceiling's last.

### Refusals
- Mistakes come first, then refusals over rods, then a chosen string that can't hang clear, and then
  the drop.
- A refusal names the furthest arm that the search reached. Its lengths are those of the try in which
  that arm's rod fell least short. Any remark about not trying every choice of rods comes last.
- A refusal spells a name as its own line in the plan does.

### Reading the plan
- The file has to be UTF-8. A line ends with LF or CR LF, and any other line break in the middle of a
  comment is a mistake.
- `#` always starts a comment, in an arm's list too.
- Names ignore case and extra spaces, and can't contain `,`, `:` or `#`. An arm's name can't contain
  the word `on`, in any case. A piece and an arm can't share a name.
- A piece that the plan doesn't hang isn't a mistake. It's named at the end of the list, as are the
  rods that are left over.
- A height comes last on a piece's line. A piece that isn't hung needs none, and its height doesn't
  get the strings listed.
- A `string` line is a mistake if it names nothing in the mobile, names something a second time, or is
  under the shortest string, wherever that's set. Those and missing heights are looked for after all
  other mistakes, and the one on the earliest line is reported.
