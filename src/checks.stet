// Tests a finished mobile against the rules. These checks share no arithmetic with the search that
// proposes the holes, so a slip there can't get past them.
import ./mobile { Arm, Hanger, Limits, Part }
import ./rules

// Whether the part keeps every rule, and so does all that hangs from it.
pub fn is_sound(part: Part, limits: Limits) -> Bool {
  claim if result { rules.are_kept(part, limits) }

  :arm(arm) = part else return true
  balances(arm)
    and has_safe_holes(arm, limits)
    and has_room_to_spin(arm, limits)
    and has_allowed_counterweight(arm, limits)
    and arm.hangers.all(hanger => is_sound(hanger.part, limits))
}

// The moments are doubled, since the middle of a rod may fall on half a millimeter.
fn balances(arm: Arm) -> Bool {
  claim result == rules.hangs_level(arm)

  var moment = arm.rod.weight * (arm.rod.length - 2 * arm.pivot)
  if arm.counterweight is some(extra) { moment += 2 * extra.weight * (extra.mark - arm.pivot) }
  for hanger in arm.hangers {
    moment += 2 * hanger.part.weight() * (hanger.hole - arm.pivot)
  }

  moment == 0
}

fn is_within_margins(arm: Arm, mark: Int, limits: Limits) -> Bool {
  limits.end_margin <= mark <= arm.rod.length - limits.end_margin
}

fn has_safe_holes(arm: Arm, limits: Limits) -> Bool {
  claim if result { rules.holes_are_allowed(arm, limits) }

  is_within_margins(arm, arm.pivot, limits) and every i, hanger in arm.hangers {
    is_within_margins(arm, hanger.hole, limits)
      and (hanger.hole - arm.pivot).abs() >= limits.hole_spacing
      and every j in 0..i { hanger.hole - arm.hangers[j].hole >= limits.hole_spacing }
  }
}

// Neighbors aren't enough: two wide arms can meet underneath a piece that hangs between them.
fn has_room_to_spin(arm: Arm, limits: Limits) -> Bool {
  claim if result { rules.branches_stay_apart(arm, limits) }

  every i, right in arm.hangers {
    every j in 0..i { are_clear(arm.hangers[j], right, limits.clearance) }
  }
}

fn are_clear(left: Hanger, right: Hanger, clearance: Int) -> Bool {
  claim if result { rules.stay_apart(left, right, clearance) }

  var level = 0
  loop {
    proof rules.no_level_is_skipped(left.part, level)
    proof rules.no_level_is_skipped(right.part, level)
    left_sweep = left.part.sweep(level) else return true
    right_sweep = right.part.sweep(level) else return true
    if 2 * (right.hole - left.hole - clearance) < left_sweep + right_sweep { return false }
    level += 1
  }
}

fn has_allowed_counterweight(arm: Arm, limits: Limits) -> Bool {
  claim result == rules.counterweight_is_allowed(arm, limits)

  extra = arm.counterweight else return true
  extra.weight <= limits.max_counterweight and is_within_margins(arm, extra.mark, limits)
}
