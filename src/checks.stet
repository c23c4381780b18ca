// Tests a finished mobile against the rules. These checks share no arithmetic with the search that
// proposes the holes, so a slip there can't get past them.
import ./mobile { Arm, Hanger, Part }
import ./plan { Plan, PlannedPart }
import ./rules
import ./settings { Limits }

// Whether this is the mobile that the maker asked for, on the maker's own rods.
pub fn follows_plan(top: Arm, plan: Plan) -> Bool {
  claim result == rules.is_as_planned(top, plan)

  if plan.arms.is_empty() or not matches(:arm(top), :arm(plan.arms.size - 1), plan) { return false }
  arms = top.bottom_up()
  names = Set.of(arms.map(arm => arm.name))
  names.size == arms.size
    and Set.of(plan.arms.map(planned => planned.name)).size == plan.arms.size
    and Set.of(arms.map(arm => arm.rod.name)).size == arms.size
    and plan.arms.all(planned => names.has(planned.name))
}

fn matches(part: Part, planned: PlannedPart, plan: Plan) -> Bool {
  claim result == rules.is_made_from(part, planned, plan)

  match planned {
    :piece(wanted) => part is :piece(piece) and piece == wanted
    :arm(position) => {
      :arm(arm) = part else return false
      wanted = plan.arms.get(position) else return false
      has_its_rod = match wanted.rod {
        some(chosen) => plan.rods.get(chosen) == arm.rod
        none => plan.rods.has(arm.rod)
      }

      if not has_its_rod or arm.name != wanted.name { return false }
      arm.hangers.size == wanted.parts.size
        and every at, hanger in arm.hangers { matches(hanger.part, wanted.parts[at], plan) }
    }
  }
}

// Whether the part keeps every rule, and so does all that hangs from it.
pub fn is_sound(part: Part, limits: Limits) -> Bool {
  claim if result { rules.are_kept(part, limits) }

  :arm(arm) = part else return true
  balances(arm)
    and has_safe_holes(arm, limits)
    and has_room_to_spin(arm, limits)
    and has_allowed_counterweight(arm, limits)
    and arm.hangers.all(hanger => is_sound(hanger.part, limits))
}

// The moments are doubled, since the middle of a rod may fall on half a millimeter.
fn balances(arm: Arm) -> Bool {
  claim result == rules.hangs_level(arm)

  var moment = arm.rod.weight * (arm.rod.length - 2 * arm.pivot)
  if arm.counterweight is some(extra) { moment += 2 * extra.weight * (extra.mark - arm.pivot) }
  for hanger in arm.hangers {
    moment += 2 * hanger.part.weight() * (hanger.hole - arm.pivot)
  }

  moment == 0
}

fn is_within_margins(arm: Arm, mark: Int, limits: Limits) -> Bool {
  limits.end_margin <= mark <= arm.rod.length - limits.end_margin
}

fn has_safe_holes(arm: Arm, limits: Limits) -> Bool {
  claim if result { rules.holes_are_allowed(arm, limits) }

  is_within_margins(arm, arm.pivot, limits) and every i, hanger in arm.hangers {
    is_within_margins(arm, hanger.hole, limits)
      and (hanger.hole - arm.pivot).abs() >= limits.hole_spacing
      and every j in 0..i { hanger.hole - arm.hangers[j].hole >= limits.hole_spacing }
  }
}

// Neighbors aren't enough: two wide arms can meet underneath a piece that hangs between them.
fn has_room_to_spin(arm: Arm, limits: Limits) -> Bool {
  claim if result { rules.branches_stay_apart(arm, limits) }

  every i, right in arm.hangers {
    every j in 0..i { are_clear(arm.hangers[j], right, limits.clearance) }
  }
}

fn are_clear(left: Hanger, right: Hanger, clearance: Int) -> Bool {
  claim if result { rules.stay_apart(left, right, clearance) }

  var level = 0
  loop {
    proof rules.no_level_is_skipped(left.part, level)
    proof rules.no_level_is_skipped(right.part, level)
    left_sweep = left.part.sweep(level) else return true
    right_sweep = right.part.sweep(level) else return true
    if 2 * (right.hole - left.hole - clearance) < left_sweep + right_sweep { return false }
    level += 1
  }
}

fn has_allowed_counterweight(arm: Arm, limits: Limits) -> Bool {
  claim result == rules.counterweight_is_allowed(arm, limits)

  extra = arm.counterweight else return true
  extra.weight <= limits.max_counterweight and is_within_margins(arm, extra.mark, limits)
}
