// What it means for a mobile to be right. Nothing here runs: the checks are proved against it.
import ./mobile { Arm, Counterweight, Hanger, Part, Piece }
import ./plan { Plan, PlannedPart }
import ./settings { Limits }

// The mobile is the plan's top arm, no arm is left out, and no arm or rod appears twice.
pub spec fn is_as_planned(top: Arm, plan: Plan) -> Bool {
  arms = arms_in(top)
  plan.arms.size > 0
    and is_made_from(:arm(top), :arm(plan.arms.size - 1), plan)
    and every i, planned in plan.arms {
      (any arm in arms { arm.name == planned.name })
        and every j in 0..i { plan.arms[j].name != planned.name }
    }
    and every i, arm in arms {
      every j in 0..i {
        arms[j].name != arm.name and arms[j].rod.name != arm.rod.name
      }
    }
}

// An arm and all those below it, each after all that hang from it.
pub spec fn arms_in(top: Arm) -> [Arm] {
  top.hangers.flat_map(hanger => if hanger.part is :arm(lower) { arms_in(lower) } else { [] })
    + [top]
}

// Each piece and rod has the name, the weight and the size that the maker gave. An arm is on the
// chosen rod if there is one, and has just the planned parts, in their order.
pub spec fn is_made_from(part: Part, planned: PlannedPart, plan: Plan) -> Bool {
  match part {
    :piece(piece) => planned is :piece(wanted) and piece == wanted
    :arm(arm) => planned is :arm(position)
      and plan.arms.get(position) is some(wanted)
      and arm.name == wanted.name
      and plan.rods.has(arm.rod)
      and (if wanted.rod is some(chosen) { plan.rods.get(chosen) == arm.rod })
      and arm.hangers.size == wanted.parts.size
      and every at, hanger in arm.hangers { is_made_from(hanger.part, wanted.parts[at], plan) }
  }
}

// The rules hold for the part and for all that hangs from it.
pub spec fn are_kept(part: Part, limits: Limits) -> Bool {
  match part {
    :piece(_) => true
    :arm(arm) => hangs_level(arm)
      and holes_are_allowed(arm, limits)
      and branches_stay_apart(arm, limits)
      and counterweight_is_allowed(arm, limits)
      and every hanger in arm.hangers { are_kept(hanger.part, limits) }
  }
}

pub spec fn total_weight(part: Part) -> Int {
  match part {
    :piece(piece) => piece.weight
    :arm(arm) => arm.rod.weight
      + (arm.counterweight?.weight else 0)
      + arm.hangers.sum(hanger => total_weight(hanger.part))
  }
}

// The moments about the pivot cancel. They're doubled, so the rod's middle is at `length`.
pub spec fn hangs_level(arm: Arm) -> Bool {
  of_rod = arm.rod.weight * (arm.rod.length - 2 * arm.pivot)
  of_extra = if arm.counterweight is some(it) { 2 * it.weight * (it.mark - arm.pivot) } else { 0 }
  of_parts = arm.hangers.sum(hanger => 2 * total_weight(hanger.part) * (hanger.hole - arm.pivot))
  of_rod + of_extra + of_parts == 0
}

pub spec fn holes_are_allowed(arm: Arm, limits: Limits) -> Bool {
  holes = arm.hangers.map(hanger => hanger.hole) + [arm.pivot]
  every i, hole in holes {
    is_inside_margins(hole, arm, limits)
      and every j in 0..i { distance(hole, holes[j]) >= limits.hole_spacing }
  }
}

pub spec fn counterweight_is_allowed(arm: Arm, limits: Limits) -> Bool {
  if arm.counterweight is some(it) {
    it.weight <= limits.max_counterweight and is_inside_margins(it.mark, arm, limits)
  }
}

// No rod in the part has a counterweight that it could do without.
pub spec fn has_no_needless_counterweight(part: Part, limits: Limits) -> Bool {
  match part {
    :piece(_) => true
    :arm(arm) => (arm.counterweight is none or needs_a_counterweight(arm, limits))
      and every hanger in arm.hangers { has_no_needless_counterweight(hanger.part, limits) }
  }
}

// No other holes would balance this rod, with the same things hanging from it in the same order.
pub spec fn needs_a_counterweight(arm: Arm, limits: Limits) -> Bool {
  every other: Arm { not is_exact_redrilling(other, arm, limits) }
}

pub spec fn is_exact_redrilling(other: Arm, arm: Arm, limits: Limits) -> Bool {
  other.rod == arm.rod
    and other.hangers.size == arm.hangers.size
    and (every at, hanger in other.hangers { hanger.part == arm.hangers[at].part })
    and other.counterweight is none
    and hangs_level(other)
    and holes_are_allowed(other, limits)
    and branches_stay_apart(other, limits)
}

// No shorter rod could hold these parts within the rules, whether the maker has one or not.
pub spec fn need_at_least(parts: [PlannedPart], length: Int, plan: Plan) -> Bool {
  every arm: Arm {
    if holds(arm, parts, plan) and are_kept(:arm(arm), plan.limits) { arm.rod.length >= length }
  }
}

pub spec fn holds(arm: Arm, parts: [PlannedPart], plan: Plan) -> Bool {
  arm.hangers.size == parts.size
    and every at, hanger in arm.hangers { is_made_from(hanger.part, parts[at], plan) }
}

spec fn is_inside_margins(mark: Int, arm: Arm, limits: Limits) -> Bool {
  mark >= limits.end_margin and arm.rod.length - mark >= limits.end_margin
}

spec fn distance(a: Int, b: Int) -> Int { max(a - b, b - a) }

// Any two things on one level hang from different holes of some rod. Measured along that rod, they
// stay the clearance apart however everything below it is turned.
pub spec fn branches_stay_apart(arm: Arm, limits: Limits) -> Bool {
  every i, right in arm.hangers {
    every j in 0..i { stay_apart(arm.hangers[j], right, limits.clearance) }
  }
}

pub spec fn stay_apart(left: Hanger, right: Hanger, clearance: Int) -> Bool {
  every level: Int { stay_apart_on(level, left, right, clearance) }
}

pub spec fn stay_apart_on(level: Int, left: Hanger, right: Hanger, clearance: Int) -> Bool {
  every a: Int, b: Int {
    if can_be_at(left.part, level, a) and can_be_at(right.part, level, b) {
      (2 * right.hole + b) - (2 * left.hole + a) >= 2 * clearance
    }
  }
}

// Whether some turn of the rods puts wood `level` levels below the part, and `offset` half
// millimeters from its string in a given direction. A hole that circles a pivot can be shifted from
// it by anything up to the distance between them.
pub spec fn can_be_at(part: Part, level: Int, offset: Int) -> Bool {
  match part {
    :piece(piece) => level == 0 and distance(offset, 0) <= piece.width
    :arm(arm) if level == 0 => distance(offset, 0) <= 2 * arm.pivot
      or distance(offset, 0) <= 2 * (arm.rod.length - arm.pivot)
    :arm(arm) => level > 0 and any hanger in arm.hangers {
      any below: Int {
        distance(offset, below) <= 2 * distance(hanger.hole, arm.pivot)
          and can_be_at(hanger.part, level - 1, below)
      }
    }
  }
}

// Nothing hangs below a level that's empty, so a check can stop at the first one.
pub proof fn no_level_is_skipped(part: Part, higher: Int) {
  require higher >= 0
  claim every level: Int, offset: Int {
    if level >= higher and can_be_at(part, level, offset) { can_be_at(part, higher, 0) }
  }

  if part is :arm(arm) and higher > 0 {
    prove every hanger in arm.hangers {
      every level: Int, offset: Int {
        if level >= higher - 1 and can_be_at(hanger.part, level, offset) {
          can_be_at(hanger.part, higher - 1, 0)
        }
      }
    } by {
      no_level_is_skipped(hanger.part, higher - 1)
    }
  }
}

pub proof fn every_arm_hangs_level(top: Arm, limits: Limits) {
  require are_kept(:arm(top), limits)
  claim every arm in arms_in(top) { hangs_level(arm) }

  prove every hanger in top.hangers {
    if hanger.part is :arm(lower) {
      every arm in arms_in(lower) { hangs_level(arm) }
    }
  } by {
    if hanger.part is :arm(lower) { every_arm_hangs_level(lower, limits) }
  }
}

// The rule against needless counterweights isn't an empty one. It rejects any counterweight that's
// added to a rod that was fine without it.
pub proof fn a_sound_rod_needs_no_counterweight(arm: Arm, extra: Counterweight, limits: Limits) {
  require are_kept(:arm(arm), limits), arm.counterweight is none
  claim not has_no_needless_counterweight(:arm(Arm { ..arm, counterweight: extra }), limits)
}

// Following the plan rules out this harm: a carving that the plan hangs is left on the bench.
pub proof fn no_piece_is_left_out(top: Arm, plan: Plan, position: Size, piece: Piece) {
  require is_as_planned(top, plan)
  require position < plan.arms.size, plan.arms[position].parts.has(:piece(piece))
  claim any arm in arms_in(top) {
    any hanger in arm.hangers { hanger.part == :piece(piece) }
  }

  every_arm_is_planned(top, plan.arms.size - 1, plan)
}

proof fn every_arm_is_planned(top: Arm, position: Size, plan: Plan) {
  require is_made_from(:arm(top), :arm(position), plan)
  claim every arm in arms_in(top) { is_planned(arm, plan) }

  prove every at, hanger in top.hangers {
    if hanger.part is :arm(lower) {
      every arm in arms_in(lower) { is_planned(arm, plan) }
    }
  } by {
    if hanger.part is :arm(lower) and plan.arms[position].parts[at] is :arm(below) {
      every_arm_is_planned(lower, below, plan)
    }
  }
}

spec fn is_planned(arm: Arm, plan: Plan) -> Bool {
  any position: Size { is_made_from(:arm(arm), :arm(position), plan) }
}
