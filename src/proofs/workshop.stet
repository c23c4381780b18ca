// Why a rod that the search couldn't drill exactly can't be drilled exactly in the finished mobile,
// and why one that the search finds too short for some pieces really is.
part of workshop

// The load has the weight of the rod and all that's on it, and overstates none of their sweeps.
spec fn is_combined(load: Load, loads: [Load], rod: Rod, found: Drilling) -> Bool {
  load.weight == rod.weight + (found.counterweight?.weight else 0) + loads.sum(it => it.weight)
    and load.sweeps.get(0) == 2 * max(found.pivot, rod.length - found.pivot)
    and every level in 1..load.sweeps.size { is_swept(load.sweeps[level], level - 1, loads, found) }
}

spec fn is_swept(sweep: Int, level: Int, loads: [Load], found: Drilling) -> Bool {
  any at, load in loads {
    found.holes.get(at) is some(hole)
      and load.sweeps.get(level) is some(below)
      and 0 <= sweep <= orbit_width(hole, found.pivot) + max(below, 0)
  }
}

// The width of the circle that a hole makes around the pivot.
spec fn orbit_width(hole: Int, pivot: Int) -> Int { 2 * max(hole - pivot, pivot - hole) }

// The load has the part's weight, and the part really reaches as far as the load says.
spec fn describes(load: Load, part: Part) -> Bool {
  load.weight == rules.total_weight(part)
    and every level, sweep in load.sweeps { sweep >= 0 and reaches(part, level, sweep) }
}

spec fn reaches(part: Part, level: Int, sweep: Int) -> Bool {
  every offset: Int {
    if -sweep <= offset <= sweep { rules.can_be_at(part, level, offset) }
  }
}

spec fn carries(arm: Arm, loads: [Load]) -> Bool {
  arm.hangers.size == loads.size
    and every at, load in loads { describes(load, arm.hangers[at].part) }
}

proof fn combined_load_describes(arm: Arm, load: Load, loads: [Load], found: Drilling) {
  require carries(arm, loads), is_combined(load, loads, arm.rod, found)
  require arm.pivot == found.pivot, arm.counterweight == found.counterweight
  require every at, hanger in arm.hangers { found.holes.get(at) == hanger.hole }
  claim describes(load, :arm(arm))

  prove every level in 1..load.sweeps.size { reaches(:arm(arm), level, load.sweeps[level]) } by {
    prove every at, lower in loads {
      if lower.sweeps.get(level - 1) is some(below)
          and load.sweeps[level] <= orbit_width(arm.hangers[at].hole, arm.pivot) + below {
        reaches(:arm(arm), level, load.sweeps[level])
      }
    } by {
      orbit_adds_to_reach(arm, at, level - 1, lower.sweeps[level - 1], load.sweeps[level])
    }
  }
}

proof fn orbit_adds_to_reach(arm: Arm, at: Int, level: Int, below: Int, sweep: Int) {
  require 0 <= at < arm.hangers.size,
    level >= 0,
    below >= 0,
    reaches(arm.hangers[at].part, level, below)
  require sweep <= orbit_width(arm.hangers[at].hole, arm.pivot) + below
  claim reaches(:arm(arm), level + 1, sweep)

  prove every offset: Int {
    if -sweep <= offset <= sweep { rules.can_be_at(:arm(arm), level + 1, offset) }
  } by {
    prove rules.can_be_at(arm.hangers[at].part, level, max(-below, min(offset, below)))
  }
}

proof fn search_was_enough(arm: Arm, job: Job) {
  require carries(arm, job.loads)
  claim has_exact(job.row, arm.rod) or rules.needs_a_counterweight(arm, job.row.limits)

  prove every other: Arm {
    if rules.is_exact_redrilling(other, arm, job.row.limits) { has_exact(job.row, arm.rod) }
  } by {
    redrilling_is_exact(other, job)
  }
}

// Holes that keep the rules are among those that the search looks for.
proof fn redrilling_is_exact(arm: Arm, job: Job) {
  require carries(arm, job.loads), arm.counterweight is none, rules.hangs_level(arm)
  require rules.holes_are_allowed(arm, job.row.limits),
    rules.branches_stay_apart(arm, job.row.limits)
  claim has_exact(job.row, arm.rod)

  holes = arm.hangers.map(hanger => Int(hanger.hole))
  row_allows_holes(arm, job, holes)
  moments_agree(arm, job.row.weights, holes, holes.size)
  prove is_exact(job.row, arm.rod, arm.pivot, holes)
}

// Unlike an arm, a piece takes the same room however the mobile is made.
pub proof fn pieces_need_least_length(job: Job, plan: Plan, position: Size, done: [Drilled]) {
  require is_job_for(job, plan, position, done)
  claim if plan.arms[position].parts.all(part => part is :piece(_)) {
    rules.need_at_least(plan.arms[position].parts, job.row.least_length(), plan)
  }

  parts = plan.arms[position].parts
  if parts.all(part => part is :piece(_)) {
    prove every arm: Arm {
      if rules.holds(arm, parts, plan) and rules.are_kept(:arm(arm), plan.limits) {
        arm.rod.length >= job.row.least_length()
      }
    } by {
      row_allows_holes(arm, job, arm.hangers.map(hanger => Int(hanger.hole)))
    }
  }
}

proof fn row_allows_holes(arm: Arm, job: Job, holes: [Int]) {
  require carries(arm, job.loads), holes == arm.hangers.map(hanger => Int(hanger.hole))
  require rules.holes_are_allowed(arm, job.row.limits),
    rules.branches_stay_apart(arm, job.row.limits)
  claim job.row.allows(holes)

  limits = job.row.limits
  prove every right in 0..holes.size {
    every left in 0..right {
      is_far_enough(holes[right] - holes[left], job.loads[left], job.loads[right], limits)
    }
  } by {
    apart_is_far_enough(
      arm.hangers[left],
      arm.hangers[right],
      job.loads[left],
      job.loads[right],
      limits,
    )
  }
}

proof fn apart_is_far_enough(
  left: Hanger,
  right: Hanger,
  left_load: Load,
  right_load: Load,
  limits: Limits,
) {
  require describes(left_load, left.part), describes(right_load, right.part)
  require rules.stay_apart(left, right, limits.clearance)
  require max(right.hole - left.hole, left.hole - right.hole) >= limits.hole_spacing
  claim is_far_enough(right.hole - left.hole, left_load, right_load, limits)

  // Everything has wood under its own string, so the right hole really is on the right.
  prove rules.can_be_at(left.part, 0, 0) and rules.can_be_at(right.part, 0, 0)
  prove every level in 0..min(left_load.sweeps.size, right_load.sweeps.size) {
    2 * (right.hole - left.hole - limits.clearance)
      >= left_load.sweeps[level] + right_load.sweeps[level]
  } by {
    prove rules.can_be_at(left.part, level, left_load.sweeps[level])
    prove rules.can_be_at(right.part, level, -right_load.sweeps[level])
  }
}

proof fn moments_agree(arm: Arm, weights: [Int], holes: [Int], count: Int) {
  require 0 <= count <= arm.hangers.size,
    weights.size == arm.hangers.size,
    holes.size == arm.hangers.size
  require every at, hanger in arm.hangers {
    weights[at] == rules.total_weight(hanger.part) and holes[at] == hanger.hole
  }

  claim range_list(0, count).sum(load => 2 * weights[load] * (holes[load] - arm.pivot))
    == arm.hangers[..count].sum(
      hanger => 2 * rules.total_weight(hanger.part) * (hanger.hole - arm.pivot)
    )
}
