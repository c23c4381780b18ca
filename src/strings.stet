// Works out the strings, from how deep each thing has to hang. A thing's depth is how far its top
// is below the ceiling.
part proofs/strings

import ./entries { ChosenString }
import ./levels { Thing, position_of }
import ./measures { Length, Millimeters }
import ./plan { Plan, PlannedStrings }
import ./settings { StringSettings }
import ./string_rules {
  are_highest, are_kept, can_be_kept, is_first_to_clash, is_no_lower, is_whole_steps,
  levels_are_clear, named, stays_within, support_depth, tied_length,
}

// `chosen` and `depths` each have an item for every thing.
pub data Hanging {
  things: List<Thing>,
  clearance: Length,
  shortest: Length,
  knot_allowance: Millimeters,
  step: Length,  // The strings that weren't chosen are tied at multiples of this.
  chosen: List<Length?>,
  depths: List<Int>,
}

spec fn Hanging.is_for(self, plan: Plan) -> Bool {
  levels.is_top_down(@things)
    and levels.are_as_planned(@things, plan)
    and @clearance == plan.limits.clearance
    and plan.strings is some(wanted)
    and @shortest == wanted.settings.shortest
    and @knot_allowance == wanted.settings.knot_allowance
}

// It keeps all the rules for the plan's strings, and nothing could hang higher within them, but for
// the rounding that the plan asks for.
pub spec fn Hanging.is_right_for(self, plan: Plan) -> Bool {
  plan.strings is some(wanted)
    and @is_for(plan)
    and are_kept(@things, @depths, wanted.chosen, wanted.settings.step, plan)
    and string_rules.keeps_max_drop(@things, @depths, plan)
    and if wanted.settings.step == 1 {
      are_highest(@things, @depths, 1, plan)
    } else {
      string_rules.are_rounded_if_safe(@things, @depths, plan)
    }
}

pub type NoStrings =
  | not_clear(name: Text)                         // The chosen strings clash even unrounded.
  | not_clear_on_marks(name: Text, step: Length)  // They only clash because of the rounding.
  | too_low(reach: Int, max_drop: Int)

pub fn NoStrings.explain(self) -> Text {
  match self {
    :not_clear(name) => "the string that you chose for `{name}` can't hang clear"
    :not_clear_on_marks(name, step) => "the string that you chose for `{name}` can't hang clear "
      + "with the other strings rounded to {step} mm"
    :too_low(reach, max_drop) =>
      "the mobile reaches {reach} mm below the ceiling, and the max drop is {max_drop} mm"
  }
}

// Hangs everything as high as it can go, and then rounds the lengths to the plan's step. Returns
// none if the plan doesn't ask for its strings.
pub fn hang(plan: Plan) -> Hanging? {
  claim if succeeds {
    if result is some(hanging) { hanging.is_right_for(plan) } else { plan.strings is none }
  }

  claim if fails NoStrings.not_clear(name) {
    string_rules.clashes_unrounded(name, levels.top_down(plan), plan)
  }

  claim if fails NoStrings.not_clear_on_marks(name, step) {
    string_rules.clashes_only_on_marks(name, step, levels.top_down(plan), plan)
  }

  claim if fails NoStrings.too_low(reach, max_drop) {
    plan.strings?.settings.max_drop is some(allowed)
      and allowed == max_drop
      and reach > max_drop
      and string_rules.is_least_reach(reach, levels.top_down(plan), plan)
  }

  wanted = try plan.strings
  things = levels.top_down(plan)
  var hanging = match tie_in_turn(things, plan, wanted, step: 1) {
    :tied(unrounded) => unrounded
    :clash(name) => fail NoStrings.not_clear(name)
  }

  step = wanted.settings.step
  if step > 1 {
    hanging = move_to_marks(hanging, plan, wanted)
      else fail NoStrings.not_clear_on_marks(first_clash_on_marks(things, plan, wanted), step)
  }

  reach = hanging.reach()
  if wanted.settings.max_drop is some(max_drop) and reach > max_drop {
    fail NoStrings.too_low(reach, max_drop)
  }

  hanging
}

type Tying = tied(Hanging) | clash(name: Text)

// Hangs everything as high as it can go at this step, or stops at the first string that clashes.
fn tie_in_turn(things: [Thing], plan: Plan, wanted: PlannedStrings, step: Length) -> Tying {
  proved require plan.strings == wanted,
    levels.is_top_down(things),
    levels.are_as_planned(things, plan)
  claim if result is :tied(tied) {
    tied.things == things
      and tied.is_for(plan)
      and tied.is_well_formed()
      and tied.has_tied(wanted.chosen)
      and are_highest(tied.things, tied.depths, step, plan)
  }

  claim if result is :clash(name) { is_first_to_clash(name, things, step, plan) }

  var hanging = Hanging(things, plan.limits.clearance, wanted.settings, step)
  for count, string in wanted.chosen {
    // So far it's the answer for a plan whose `string` lines end here.
    invariant hanging.is_settled() and hanging.has_tied(wanted.chosen[..count])
    invariant every done in 0..count { can_be_kept(wanted.chosen[..done], things, step, plan) }

    proof keeps_the_rules(hanging, wanted.chosen[..count], plan)
    at = position_of(hanging.things, string.name)
    if not hanging.tie(at, string.length) {
      proof allows_all_that_the_rules_do(hanging, wanted.chosen[..count + 1], plan)
      prove not can_be_kept(wanted.chosen[..count + 1], things, step, plan)
      return :clash(string.name)
    }
  }

  proof allows_all_that_the_rules_do(hanging, wanted.chosen, plan)
  :tied(hanging)
}

// Rounds the lengths up to the plan's step if that's safe. A chosen string doesn't grow with those
// beside it, so rounding can close a gap between levels, or spend drop that needn't be spent.
// Returns none if no lengths on the marks would keep the chosen strings.
fn move_to_marks(take unrounded: Hanging, plan: Plan, wanted: PlannedStrings) -> Hanging? {
  proved require plan.strings == wanted
  proved require unrounded.is_for(plan),
    unrounded.has_tied(wanted.chosen),
    unrounded.is_well_formed()
  proved require are_highest(unrounded.things, unrounded.depths, 1, plan)

  spec things = (old unrounded).things
  spec step = wanted.settings.step
  claim if result is some(moved) {
    moved.things == things
      and moved.is_for(plan)
      and moved.is_well_formed()
      and are_kept(things, moved.depths, wanted.chosen, step, plan)
      and string_rules.are_rounded_if_safe(things, moved.depths, plan)
      and (string_rules.keeps_max_drop(things, moved.depths, plan)
        or are_highest(things, moved.depths, step, plan))
  }

  claim if result is none { not can_be_kept(wanted.chosen, things, step, plan) }

  var rounded = Hanging { ..unrounded, step: wanted.settings.step }
  rounded.round_up()
  prove string_rules.are_rounded_up(
    things,
    rounded.depths,
    (old unrounded).depths,
    wanted.chosen,
    step,
  )
  if rounded.is_clear() and rounded.is_within(wanted.settings.max_drop) { return rounded }
  hang_again(rounded, plan, wanted)
}

// Hangs everything as high as it can go on the marks. The chosen strings are tried all together,
// and not in turn, since a later one can move the marks so that an earlier one hangs clear.
fn hang_again(take hanging: Hanging, plan: Plan, wanted: PlannedStrings) -> Hanging? {
  proved require plan.strings == wanted
  proved require hanging.is_for(plan), hanging.has_tied(wanted.chosen), hanging.is_well_formed()

  spec things = (old hanging).things
  spec step = (old hanging).step
  claim if result is some(highest) {
    highest.things == things
      and highest.is_for(plan)
      and highest.is_well_formed()
      and are_highest(things, highest.depths, step, plan)
  }

  claim if result is none { not can_be_kept(wanted.chosen, things, step, plan) }

  hanging.start_again()
  proof allows_all_that_the_rules_do(hanging, wanted.chosen, plan)
  if not hanging.settle() { return none }
  proof keeps_the_rules(hanging, wanted.chosen, plan)
  hanging
}

// Finds the string to name, once it's known that they can't all be kept on the marks.
fn first_clash_on_marks(things: [Thing], plan: Plan, wanted: PlannedStrings) -> Text {
  proved require plan.strings == wanted,
    levels.is_top_down(things),
    levels.are_as_planned(things, plan)
  proved require not can_be_kept(wanted.chosen, things, wanted.settings.step, plan)
  claim is_first_to_clash(result, things, wanted.settings.step, plan)

  tying = tie_in_turn(things, plan, wanted, wanted.settings.step)
  prove tying is :clash(_)  // So the panic below can't happen.
  :clash(name) = tying else panic("some string has to be the first to clash")
  name
}

fn Hanging.new(
  things: [Thing],
  clearance: Length,
  settings: StringSettings,
  step: Length,
) -> Hanging {
  proved require levels.is_top_down(things)
  claim result.things == things and result.clearance == clearance and result.step == step
  claim result.shortest == settings.shortest and result.knot_allowance == settings.knot_allowance
  claim result.is_settled() and every length in result.chosen { length is none }

  depths = List.filled(things.size, 0)
  chosen = List<Length?>.filled(things.size, none)
  StringSettings { shortest, knot_allowance, .. } = settings
  var hanging = Hanging { things, clearance, shortest, knot_allowance, step, chosen, depths }
  hanging.lower_to_clear()
  hanging
}

fn Hanging.start_again(edit self) { @depths = List.filled(@things.size, 0) }

// Ties one more string at a chosen length, and lowers whatever has to give way. Returns false if no
// depths would keep it along with those that are tied already.
fn Hanging.tie(edit self, at: Size, length: Length) -> Bool {
  proved require @is_settled()
  require at < @chosen.size, @chosen[at] is none, length >= @shortest
  claim @is_well_formed() and @chosen == (old @chosen).with_item_at(at, length)
  claim if result { @is_settled() } else { not @can_settle() }

  // A length that's off the marks moves those of all that hangs from it, which may then hang
  // higher.
  if length % @step != 0 { @start_again() }
  @chosen[at] = length
  @settle()
}

// Lowers things until they keep the rules. Returns false if no depths would.
fn Hanging.settle(edit self) -> Bool {
  proved require @is_well_formed(), @is_highest()
  claim if result { @is_settled() } else { not @can_settle() }

  // If the rules can be kept, each pass that moves anything brings one more thing to rest for good.
  // So things that still move after that are chasing each other down for ever.
  for pass in 0..@things.size + 1 {
    // Each move is forced, so the first depths that keep the rules are the highest that do.
    invariant @is_well_formed() and @is_highest()
    invariant if @can_settle() { @has_at_rest(pass) }

    before = copy @depths
    @let_arms_down()
    spec let_down = @depths
    @lower_to_clear()
    if @depths == before { return true }

    prove every other: List<Int> {
      if @allows(other) and agreements(before, other) >= pass { @has_at_rest(pass + 1) }
    } by {
      one_more_rests(self, before, let_down, other, pass)
    }
  }

  false
}

// A chosen string can't be made longer, so its arm has to come down to it.
fn Hanging.let_arms_down(edit self) {
  proved require @is_well_formed(), @is_highest()
  claim is_no_lower(old @depths, @depths) and @is_highest()
  claim are_short_enough(@depths, @things, @chosen)

  for at, thing in reverse @things {
    invariant every done in max(at, 1)..@things.size {
      if @chosen[done] is some(length) { tied_length(done, @things, @depths) <= length }
    }

    if @chosen[at] is some(length) and thing.above is some(rod) {
      @depths[rod] = max(@depths[rod], @depths[at] - length)
    }
  }
}

// Lowers each thing to the end of its string, and then by whole steps until it's clear of the
// levels above it.
fn Hanging.lower_to_clear(edit self) {
  proved require @is_well_formed(), @is_highest()
  claim is_no_lower(old @depths, @depths) and @is_highest()
  claim levels_are_clear(@things, @depths, @clearance)
  claim are_long_enough(@depths, @things, @chosen, @shortest)
  claim are_on_marks(@depths, @things, @chosen, @step)

  var lowest_point = 0, clear_depth = 0
  for at, thing in @things {
    invariant is_no_lower(old @depths, @depths) and @is_highest()
    invariant are_long_enough(@depths, @things, @chosen[..at], @shortest)
    invariant are_on_marks(@depths, @things, @chosen[..at], @step)
    invariant every i in 0..at {
      bottom = @depths[i] + @things[i].height
      bottom <= lowest_point
        and (if @things[i].level < @things[at - 1].level { bottom + @clearance <= clear_depth })
        and every j in 0..at {
          if @things[i].level < @things[j].level { bottom + @clearance <= @depths[j] }
        }
    }

    invariant if at == 0 {
      lowest_point == 0
    } else {
      any i in 0..at { lowest_point == @depths[i] + @things[i].height }
    }

    invariant clear_depth == 0 or any i in 0..at {
      @things[i].level < @things[at - 1].level
        and clear_depth == @depths[i] + @things[i].height + @clearance
    }

    if at > 0 and thing.level > @things[at - 1].level { clear_depth = lowest_point + @clearance }
    string_end = @support_depth(at) + (@chosen[at] else @shortest)
    least = max(@depths[at], max(string_end, clear_depth))
    mark = @support_depth(at) + (@chosen[at] else 0)
    depth = mark + (least - mark).round_up(@step)
    prove every other: List<Int> {
      if @allows(other) { least <= other[at] }
    }

    prove every other: List<Int> {
      if @allows(other) { depth <= other[at] }
    } by {
      next_mark_is_forced(self, at, depth, other)
    }

    @depths[at] = depth
    lowest_point = max(lowest_point, @depths[at] + thing.height)
  }
}

// Lengthens each string that wasn't chosen to the next mark, taking along all that hangs from it.
fn Hanging.round_up(edit self) {
  proved require @is_well_formed()
  claim @is_well_formed()
  claim every at in 0..@things.size {
    length = tied_length(at, @things, @depths)
    if @chosen[at] is some(chosen) {
      length == chosen
    } else {
      is_whole_steps(length, @step) and 0 <= length - tied_length(at, @things, old @depths) < @step
    }
  }

  tied = List.filled_by(@things.size, at => @depths[at] - @support_depth(at))
  for at, length in tied {
    @depths[at] = @support_depth(at) + (@chosen[at] else length.round_up(@step))
  }
}

fn Hanging.is_clear(self) -> Bool {
  claim if @is_well_formed() { result == levels_are_clear(@things, @depths, @clearance) }

  for i, upper in @things {
    clear_depth = @depths[i] + upper.height + @clearance
    for j, lower in @things {
      if upper.level < lower.level and @depths[j] < clear_depth { return false }
    }
  }

  true
}

fn Hanging.is_within(self, max_drop: Length?) -> Bool {
  if max_drop is some(drop) { @reach() <= drop } else { true }
}

// The depth of the rod or the ceiling that a thing hangs from.
fn Hanging.support_depth(self, at: Size) -> Int {
  if @things[at].above is some(rod) { @depths[rod] } else { 0 }
}

// How far the lowest point is below the ceiling.
pub fn Hanging.reach(self) -> Int {
  claim if @is_well_formed() { stays_within(result, @things, @depths) }
  claim result == 0 or not stays_within(result - 1, @things, @depths)

  var lowest_point = 0
  for at, thing in @things { lowest_point = max(lowest_point, @depths[at] + thing.height) }
  lowest_point
}

pub data Lengths { tied: Int, cut: Int }

pub fn Hanging.string_for(self, name: Str) -> Lengths {
  claim result.tied == tied_length(named(name, @things), @things, @depths)
  claim result.cut - result.tied == 2 * @knot_allowance

  at = position_of(@things, name)
  tied = @depths[at] - @support_depth(at)
  Lengths { tied, cut: tied + 2 * @knot_allowance }
}
