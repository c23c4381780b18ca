// What it means for the strings to be right. Nothing here runs. The rules are about the depth of
// each thing's top below the ceiling. Each choice of lengths is just one choice of depths.
import ./entries { ChosenString }
import ./levels { Thing }
import ./measures { Length }
import ./plan { Plan }

// The rules that tied strings keep. The max drop is apart, since it's refused in other words. A
// step of 1 allows any lengths.
pub spec fn are_kept(
  things: [Thing],
  depths: [Int],
  chosen: [ChosenString],
  step: Length,
  plan: Plan,
) -> Bool {
  plan.strings is some(wanted)
    and levels_are_clear(things, depths, plan.limits.clearance)
    and (every at in 0..things.size { tied_length(at, things, depths) >= wanted.settings.shortest })
    and (every string in chosen {
      tied_length(named(string.name, things), things, depths) == string.length
    })
    and every at in 0..things.size {
      is_chosen(at, chosen, things) or is_whole_steps(tied_length(at, things, depths), step)
    }
}

pub spec fn is_chosen(at: Int, chosen: [ChosenString], things: [Thing]) -> Bool {
  any string in chosen { named(string.name, things) == at }
}

pub spec fn is_whole_steps(length: Int, step: Length) -> Bool { length % step == 0 }

// These keep the rules, and nothing could hang higher within them.
pub spec fn are_highest(things: [Thing], depths: [Int], step: Length, plan: Plan) -> Bool {
  plan.strings is some(wanted)
    and are_kept(things, depths, wanted.chosen, step, plan)
    and every other: List<Int> {
      if are_kept(things, other, wanted.chosen, step, plan) { is_no_lower(depths, other) }
    }
}

// These are the unrounded lengths rounded up, unless those would be too close or too low. Then
// they're the highest on the marks.
pub spec fn are_rounded_if_safe(things: [Thing], depths: [Int], plan: Plan) -> Bool {
  plan.strings is some(wanted) and any unrounded: List<Int> {
    are_highest(things, unrounded, 1, plan) and any rounded: List<Int> {
      are_rounded_up(things, rounded, unrounded, wanted.chosen, wanted.settings.step)
        and if levels_are_clear(things, rounded, plan.limits.clearance)
            and keeps_max_drop(things, rounded, plan) {
              depths == rounded
            } else {
              are_highest(things, depths, wanted.settings.step, plan)
            }
    }
  }
}

pub spec fn are_rounded_up(
  things: [Thing],
  rounded: [Int],
  unrounded: [Int],
  chosen: [ChosenString],
  step: Length,
) -> Bool {
  rounded.size == things.size and every at in 0..things.size {
    length = tied_length(at, things, rounded)
    extra = length - tied_length(at, things, unrounded)
    if is_chosen(at, chosen, things) {
      extra == 0
    } else {
      is_whole_steps(length, step) and 0 <= extra < step
    }
  }
}

pub spec fn keeps_max_drop(things: [Thing], depths: [Int], plan: Plan) -> Bool {
  if plan.strings?.settings.max_drop is some(drop) { stays_within(drop, things, depths) }
}

pub spec fn levels_are_clear(things: [Thing], depths: [Int], clearance: Int) -> Bool {
  depths.size == things.size and every i, upper in things {
    every j, lower in things {
      if upper.level < lower.level { depths[j] - (depths[i] + upper.height) >= clearance }
    }
  }
}

pub spec fn stays_within(drop: Int, things: [Thing], depths: [Int]) -> Bool {
  depths.size == things.size and every at, thing in things { depths[at] + thing.height <= drop }
}

// No lengths would keep the chosen strings, on the marks or off them, and this is the first to
// clash when nothing is rounded.
pub spec fn clashes_unrounded(name: Str, things: [Thing], plan: Plan) -> Bool {
  plan.strings is some(wanted)
    and not can_be_kept(wanted.chosen, things, 1, plan)
    and not can_be_kept(wanted.chosen, things, wanted.settings.step, plan)
    and is_first_to_clash(name, things, 1, plan)
}

// The chosen strings could all be kept unrounded, but not at the plan's step, where this is the
// first to clash.
pub spec fn clashes_only_on_marks(name: Str, step: Length, things: [Thing], plan: Plan) -> Bool {
  plan.strings is some(wanted)
    and step == wanted.settings.step
    and can_be_kept(wanted.chosen, things, 1, plan)
    and not can_be_kept(wanted.chosen, things, step, plan)
    and is_first_to_clash(name, things, step, plan)
}

// Each string that was chosen before this one can be kept with those before it, but this one can't.
pub spec fn is_first_to_clash(name: Str, things: [Thing], step: Length, plan: Plan) -> Bool {
  plan.strings is some(wanted) and any at, string in wanted.chosen {
    string.name == name
      and (every count in 0..=at { can_be_kept(wanted.chosen[..count], things, step, plan) })
      and not can_be_kept(wanted.chosen[..at + 1], things, step, plan)
  }
}

pub spec fn can_be_kept(chosen: [ChosenString], things: [Thing], step: Length, plan: Plan) -> Bool {
  any depths: List<Int> { are_kept(things, depths, chosen, step, plan) }
}

pub spec fn is_least_reach(reach: Int, things: [Thing], plan: Plan) -> Bool {
  can_stay_within(reach, things, plan) and not can_stay_within(reach - 1, things, plan)
}

pub spec fn can_stay_within(drop: Int, things: [Thing], plan: Plan) -> Bool {
  plan.strings is some(wanted) and any depths: List<Int> {
    are_kept(things, depths, wanted.chosen, wanted.settings.step, plan)
      and stays_within(drop, things, depths)
  }
}

pub spec fn is_no_lower(depths: [Int], other: [Int]) -> Bool {
  depths.size == other.size and every at, depth in depths { depth <= other[at] }
}

pub spec fn tied_length(at: Int, things: [Thing], depths: [Int]) -> Int {
  (depths.get(at) else 0) - support_depth(at, things, depths)
}

pub spec fn support_depth(at: Int, things: [Thing], depths: [Int]) -> Int {
  if things.get(at) is some(thing) and thing.above is some(rod) {
    depths.get(rod) else 0
  } else {
    0
  }
}

// A name that nothing has gets a position past the end, where no string can be tied.
pub spec fn named(name: Str, things: [Thing]) -> Int {
  things.find_where(thing => thing.name == name) else things.size
}

// Keeping the levels clear rules out this harm: with the strings tied at these lengths, a low rod
// swings into a higher piece's tail, or any other two things on different levels have wood at the
// same height.
pub proof fn levels_never_meet(
  things: [Thing],
  depths: [Int],
  chosen: [ChosenString],
  step: Length,
  plan: Plan,
) {
  require levels.is_top_down(things), are_kept(things, depths, chosen, step, plan)

  spec tied = range_list(0, things.size).map(at => tied_length(at, things, depths))
  claim every i, one in things {
    every j, other in things {
      gap = strings_up_from(j, things, tied) - strings_up_from(i, things, tied)
      one.level == other.level or gap > one.height or -gap > other.height
    }
  }

  prove every at, depth in depths { strings_up_from(at, things, tied) == depth }
}

// The length of all the strings between a thing and the ceiling.
spec fn strings_up_from(at: Int, things: [Thing], tied: [Int]) -> Int {
  decreases max(at, 0)

  own = tied.get(at) else 0
  if things.get(at)?.above is some(rod) and rod < at {
    own + strings_up_from(rod, things, tied)
  } else {
    own
  }
}
