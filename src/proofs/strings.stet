// Why lowering things step by step finds the highest depths that keep the rules, if any do.
part of strings

// The rules for the strings that are tied so far, except that the one from the ceiling may be too
// long. That lets the whole mobile move down, which `top_is_never_let_down` shows that it doesn't.
spec fn fit(
  depths: [Int],
  things: [Thing],
  chosen: [Length?],
  shortest: Int,
  clearance: Int,
) -> Bool {
  chosen.size == things.size
    and levels_are_clear(things, depths, clearance)
    and are_long_enough(depths, things, chosen, shortest)
    and are_short_enough(depths, things, chosen)
}

spec fn are_long_enough(depths: [Int], things: [Thing], chosen: [Length?], shortest: Int) -> Bool {
  every at, length in chosen { tied_length(at, things, depths) >= (length else shortest) }
}

spec fn are_short_enough(depths: [Int], things: [Thing], chosen: [Length?]) -> Bool {
  every at in 1..chosen.size {
    if chosen[at] is some(length) { tied_length(at, things, depths) <= length }
  }
}

spec fn Hanging.allows(self, depths: [Int]) -> Bool {
  fit(depths, @things, @chosen, @settings.shortest, @clearance)
}

spec fn Hanging.is_well_formed(self) -> Bool {
  levels.is_top_down(@things) and @chosen.size == @things.size and @depths.size == @things.size
}

// Nothing has been lowered further than it had to be.
spec fn Hanging.is_highest(self) -> Bool {
  every other: List<Int> {
    if @allows(other) { is_no_lower(@depths, other) }
  }
}

spec fn Hanging.is_settled(self) -> Bool {
  @is_well_formed() and @allows(@depths) and @is_highest()
}

spec fn Hanging.can_settle(self) -> Bool {
  any depths: List<Int> { @allows(depths) }
}

// Just these strings have been tied.
spec fn Hanging.has_tied(self, strings: [ChosenString]) -> Bool {
  (every string in strings {
    at = named(string.name, @things)
    at < @chosen.size and @chosen[at] == string.length and string.length >= @settings.shortest
  })
    and every at, length in @chosen {
      length is none or any string in strings { named(string.name, @things) == at }
    }
}

// If it were, everything could hang a millimeter higher.
proof fn top_is_never_let_down(hanging: Hanging) {
  require hanging.is_settled()
  claim hanging.depths[0] == (hanging.chosen[0] else hanging.settings.shortest)

  if hanging.depths[0] > (hanging.chosen[0] else hanging.settings.shortest) {
    prove every depth in hanging.depths { depth > 0 }
    raised = hanging.depths.map(depth => depth - 1)
    prove hanging.allows(raised)
    prove is_no_lower(hanging.depths, raised)
  }
}

proof fn allows_all_that_the_rules_do(hanging: Hanging, tied: [ChosenString], plan: Plan) {
  require hanging.is_well_formed(), hanging.has_tied(tied), hanging.is_for(plan)
  claim every other: List<Int> {
    if are_kept(hanging.things, other, tied, plan) { hanging.allows(other) }
  }
}

proof fn keeps_the_rules(hanging: Hanging, tied: [ChosenString], plan: Plan) {
  require hanging.is_settled(), hanging.has_tied(tied), hanging.is_for(plan)
  claim are_kept(hanging.things, hanging.depths, tied, plan)

  top_is_never_let_down(hanging)
}
