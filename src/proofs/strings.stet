// Why lowering things a little at a time finds the highest depths that keep the rules, if any do.
part of strings

// The rules for the strings that are tied so far, except that the one from the ceiling may be too
// long. That lets the whole mobile move down, which `top_is_never_let_down` shows that it doesn't.
spec fn fit(
  depths: [Int],
  things: [Thing],
  chosen: [Length?],
  shortest: Int,
  clearance: Int,
  step: Length,
) -> Bool {
  chosen.size == things.size
    and levels_are_clear(things, depths, clearance)
    and are_long_enough(depths, things, chosen, shortest)
    and are_short_enough(depths, things, chosen)
    and are_on_marks(depths, things, chosen, step)
}

spec fn are_long_enough(depths: [Int], things: [Thing], chosen: [Length?], shortest: Int) -> Bool {
  every at, length in chosen { tied_length(at, things, depths) >= (length else shortest) }
}

spec fn are_short_enough(depths: [Int], things: [Thing], chosen: [Length?]) -> Bool {
  every at in 1..chosen.size {
    if chosen[at] is some(length) { tied_length(at, things, depths) <= length }
  }
}

// Each string is whole steps long, or whole steps from its chosen length.
spec fn are_on_marks(depths: [Int], things: [Thing], chosen: [Length?], step: Length) -> Bool {
  every at, length in chosen {
    is_whole_steps(tied_length(at, things, depths) - (length else 0), step)
  }
}

spec fn Hanging.allows(self, depths: [Int]) -> Bool {
  fit(depths, @things, @chosen, @shortest, @clearance, @step)
}

spec fn Hanging.is_well_formed(self) -> Bool {
  levels.is_top_down(@things) and @chosen.size == @things.size and @depths.size == @things.size
}

// Nothing has been lowered further than it had to be.
spec fn Hanging.is_highest(self) -> Bool {
  every other: List<Int> {
    if @allows(other) { is_no_lower(@depths, other) }
  }
}

spec fn Hanging.is_settled(self) -> Bool {
  @is_well_formed() and @allows(@depths) and @is_highest()
}

spec fn Hanging.can_settle(self) -> Bool {
  any depths: List<Int> { @allows(depths) }
}

// The rules can be kept with this many things left where they are.
spec fn Hanging.has_at_rest(self, count: Int) -> Bool {
  any other: List<Int> { @allows(other) and agreements(@depths, other) >= count }
}

spec fn agreements(depths: [Int], other: [Int]) -> Int {
  range_list(0, depths.size).count(at => depths.get(at) == other.get(at))
}

// Just these strings have been tied.
spec fn Hanging.has_tied(self, strings: [ChosenString]) -> Bool {
  (every string in strings {
    at = named(string.name, @things)
    at < @chosen.size and @chosen[at] == string.length and string.length >= @shortest
  })
    and every at, length in @chosen {
      length is none or any string in strings { named(string.name, @things) == at }
    }
}

proof fn whole_steps_add_up(a: Int, b: Int, step: Length) {
  require is_whole_steps(a, step), is_whole_steps(b, step)
  claim is_whole_steps(a + b, step) and is_whole_steps(a - b, step)
  claim a == b or a - b >= step or b - a >= step
}

// However a thing is hung on the marks, its depths are whole steps apart.
proof fn are_steps_apart(
  one: [Int],
  other: [Int],
  things: [Thing],
  chosen: [Length?],
  step: Length,
  at: Size,
) {
  require levels.is_top_down(things), one.size == things.size, other.size == things.size
  require at < chosen.size <= things.size
  require are_on_marks(one, things, chosen, step), are_on_marks(other, things, chosen, step)
  claim is_whole_steps(other[at] - one[at], step)
  decreases at

  if things[at].above is some(rod) { are_steps_apart(one, other, things, chosen, step, rod) }
}

// A thing that has to hang below one mark has to hang at least as low as the next.
proof fn next_mark_is_forced(hanging: Hanging, at: Size, depth: Int, other: List<Int>) {
  spec things = hanging.things
  spec step = hanging.step

  require hanging.is_well_formed(), at < things.size, hanging.allows(other)
  require are_on_marks(hanging.depths, things, hanging.chosen[..at], step)
  require is_whole_steps(
    depth - support_depth(at, things, hanging.depths) - (hanging.chosen[at] else 0),
    step,
  )
  require depth - step < other[at]

  claim depth <= other[at]

  are_steps_apart(
    hanging.depths.with_item_at(at, depth),
    other,
    things,
    hanging.chosen[..at + 1],
    step,
    at,
  )
}

// Take any depths that keep the rules. A pass has made room below all that was already at rest, so
// the others can be raised together, until one of them is where the pass left it.
proof fn one_more_rests(
  now: Hanging,
  before: [Int],
  let_down: [Int],
  other: List<Int>,
  count: Int,
) {
  spec things = now.things

  require now.is_well_formed(), now.depths != before
  require is_no_lower(before, let_down), is_no_lower(let_down, now.depths)
  require are_short_enough(let_down, things, now.chosen)
  require levels_are_clear(things, now.depths, now.clearance)
  require are_long_enough(now.depths, things, now.chosen, now.shortest)
  require are_on_marks(now.depths, things, now.chosen, now.step)
  require now.allows(other), is_no_lower(now.depths, other), agreements(before, other) >= count

  claim now.has_at_rest(count + 1)

  moving = range_list(0, things.size).filter(at => before[at] < other[at])
  if position_of_least(moving.map(at => other[at] - now.depths[at])) is some(position) {
    nearest = moving[position]
    rise = other[nearest] - now.depths[nearest]

    raised = range_list(0, things.size)
      .map(at => if before[at] < other[at] { other[at] - rise } else { other[at] })
    prove is_no_lower(now.depths, raised)
    prove levels_are_clear(things, raised, now.clearance)
    prove are_long_enough(raised, things, now.chosen, now.shortest)
    prove are_short_enough(raised, things, now.chosen)
    are_steps_apart(now.depths, other, things, now.chosen, now.step, nearest)
    prove every at, length in now.chosen {
      is_whole_steps(tied_length(at, things, raised) - (length else 0), now.step)
    } by {
      whole_steps_add_up(tied_length(at, things, other) - (length else 0), rise, now.step)
    }

    agrees_more(before, other, now.depths, raised, nearest)
  }
}

// This is `find_min_by` for a proof's lists, whose numbers have no limit.
spec fn position_of_least(numbers: [Int]) -> Int? {
  claim match result {
    none => numbers.size == 0
    some(at) => 0 <= at < numbers.size and every number in numbers { numbers[at] <= number }
  }

  last = numbers.size - 1
  if last < 0 { return none }
  if position_of_least(numbers[..last]) is some(at) and numbers[at] <= numbers[last] {
    at
  } else {
    last
  }
}

proof fn agrees_more(a: [Int], b: [Int], c: [Int], d: [Int], extra: Int) {
  require a.size == b.size == c.size == d.size, 0 <= extra < a.size
  require a[extra] != b[extra], c[extra] == d[extra]
  require every at in 0..a.size {
    if a[at] == b[at] { c[at] == d[at] }
  }

  claim agreements(c, d) > agreements(a, b)

  places = range_list(0, a.size)
  count_differs_at(
    places,
    extra,
    at => a.get(at) == b.get(at),
    at => a.get(at) == b.get(at) or at == extra,
  )
}

// If it were, everything could hang a step higher.
proof fn top_is_never_let_down(hanging: Hanging) {
  require hanging.is_settled()
  claim if hanging.chosen[0] is some(length) { hanging.depths[0] == length }

  if hanging.chosen[0] is some(length) and hanging.depths[0] > length {
    whole_steps_add_up(hanging.depths[0] - length, hanging.step, hanging.step)
    prove every depth in hanging.depths { depth > 0 }
    raised = hanging.depths.map(depth => depth - hanging.step)
    prove hanging.allows(raised)
    prove is_no_lower(hanging.depths, raised)
  }
}

proof fn allows_all_that_the_rules_do(hanging: Hanging, tied: [ChosenString], plan: Plan) {
  require hanging.is_well_formed(), hanging.has_tied(tied), hanging.is_for(plan)
  claim every other: List<Int> {
    if are_kept(hanging.things, other, tied, hanging.step, plan) { hanging.allows(other) }
  }
}

proof fn keeps_the_rules(hanging: Hanging, tied: [ChosenString], plan: Plan) {
  require hanging.is_settled(), hanging.has_tied(tied), hanging.is_for(plan)
  claim are_kept(hanging.things, hanging.depths, tied, hanging.step, plan)

  top_is_never_let_down(hanging)
}
