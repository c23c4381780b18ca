// Drills one arm of a plan at a time, given the arms below it.
part proofs/workshop

import ./budget { Stage }
import ./drilling { Style }
import ./effort { Effort, OutOfEffort }
import ./lever { Drilling, has_exact, is_exact }
import ./mobile { Arm, Hanger, Part, Rod }
import ./plan { Plan }
import ./row { Load, Row, have_room, is_far_enough }
import ./rules { has_no_needless_counterweight }
import ./settings { Limits }

// One of the plan's arms on one of its rods. `load` is what it amounts to for the rod above, and
// `job` is what it was drilled for.
pub data Drilled { rod: Size, style: Style, drilling: Drilling, load: Load, job: ProofOnly<Job> }

pub fn counterweights(done: [Drilled]) -> Int {
  done.count(arm => arm.drilling.counterweight is not none)
}

// Each arm was drilled for what hangs from it now, and not for some earlier version of that.
pub spec fn is_up_to_date(plan: Plan, done: [Drilled]) -> Bool {
  every arm, drilled in done {
    is_job_for(drilled.job, plan, arm, done) and is_well_drilled(drilled, plan)
  }
}

pub spec fn is_job_for(job: Job, plan: Plan, arm: Int, done: [Drilled]) -> Bool {
  plan.arms.get(arm) is some(planned)
    and job.row.limits == plan.limits
    and job.loads.size == planned.parts.size
    and every at, load in job.loads {
      match planned.parts[at] {
        :piece(piece) => load.weight == piece.weight and load.sweeps == [piece.width]
        :arm(lower) => lower < arm and lower < done.size and load == done[lower].load
      }
    }
}

pub spec fn is_well_drilled(drilled: Drilled, plan: Plan) -> Bool {
  plan.rods.get(drilled.rod) is some(rod)
    and (drilled.drilling.counterweight is none or not has_exact(drilled.job.row, rod))
    and is_combined(drilled.load, drilled.job.loads, rod, drilled.drilling)
}

// It would take too long to tell how an arm balances on this rod, or whether it does.
pub data TooHard {}

// Wherever a method takes `done`, that has the plan's first arms, including all below `arm`.
pub type Workshop {
  pub readonly plan: read Plan,
  pub effort: Effort,
  whole_budget: Int,  // The steps that `effort` began with.
  shortest_first: List<Size>,
  // A search that turns back meets the same row on the same rod many times.
  known: Map<(Row, Size, Style), Drilling?> = Map(),
  too_hard: Map<(Row, Size, Style), Int> = Map(),  // The steps that weren't enough.
}
  claim every key, found in @known {
    if found?.counterweight is not none {
      @plan.rods.get(key.1) is some(rod) and not has_exact(key.0, rod)
    }
  }

// `steps` is the budget for the first search.
pub fn Workshop.new(plan: Plan, steps: Int) -> Workshop {
  shortest_first = List<Size>
    .filled_by(plan.rods.size, rod => rod)
    .sorted_by(rod => (plan.rods[rod].length, plan.rods[rod].weight))
  Workshop { plan, effort: Effort { steps_left: steps }, whole_budget: steps, shortest_first }
}

pub fn Workshop.renew_effort(edit self, steps: Int) {
  @effort = Effort { steps_left: steps }
  @whole_budget = steps
}

pub fn Workshop.is_compared_in_full(self) -> Bool {
  budget.is_compared_in_full(@plan, @has_met_a_hard_rod())
}

pub fn Workshop.renew_effort_if_compared_in_full(edit self, stage: Stage) {
  if budget.steps_for_a_choice(stage, @plan, @has_met_a_hard_rod()) is some(steps) {
    @renew_effort(steps)
  }
}

// A rod may have been passed over just because the effort was running low.
pub fn Workshop.forget_hurried_tries(edit self) {
  @too_hard.retain((_, steps) => steps >= budget.steps_for_a_full_try)
}

fn Workshop.has_met_a_hard_rod(self) -> Bool { not @too_hard.is_empty() }

pub fn Workshop.longest_rod(self) -> read Rod {
  @plan.rods[@shortest_first[@shortest_first.size - 1]]
}

// The rods that the plan lets an arm take.
pub fn Workshop.rods_for(edit self, arm: Size, done: [Drilled]) -> List<Size> {
  if @plan.arms[arm].rod is some(reserved) { [reserved] } else { @free_rods(done) }
}

// The rods that are neither used nor reserved, shortest first, and only one of any that are alike.
pub fn Workshop.free_rods(edit self, done: [Drilled]) -> List<Size> {
  @effort.spend(4 * @plan.rods.size)
  var is_taken = List.filled(@plan.rods.size, false)
  for other in done { is_taken[other.rod] = true }
  for other in @plan.arms {
    if other.rod is some(reserved) { is_taken[reserved] = true }
  }

  var rods = @shortest_first.filter(rod => not is_taken[rod])
  rods.dedup_by(rod => (@plan.rods[rod].length, @plan.rods[rod].weight))
  rods
}

// Works out the room that an arm's parts need, for any number of calls of `drill`.
pub fn Workshop.prepare(edit self, arm: Size, done: [Drilled]) -> Job {
  claim if succeeds and is_below(@plan, arm, done) { is_job_for(result, @plan, arm, done) }

  loads = @plan.arms[arm].parts.map(part => match part {
    :piece(piece) => Load { weight: piece.weight, sweeps: [piece.width] }
    :arm(lower) => done[lower].load
  })

  @effort.spend(loads.size.pow(3) / 6 + loads.sum(load => 20 + loads.size * load.sweeps.size))
  Job { row: Row(loads, @plan.limits), loads }
}

pub type Job { loads: List<Load>, pub readonly row: Row }
  claim @row.weights == @loads.map(load => load.weight)
  claim every holes: List<Int> {
    if have_room(@loads, @row.limits, holes) { @row.allows(holes) }
  }

// Any arm in `done` that hangs from this one comes before it.
pub spec fn is_below(plan: Plan, arm: Int, done: [Drilled]) -> Bool {
  done.size <= arm
    or (plan.arms.get(arm) is some(planned) and every part in planned.parts {
      if part is :arm(lower) { lower < arm }
    })
}

pub fn Workshop.drill(edit self, job: Job, rod: Size, style: Style) -> Drilled? {
  claim if succeeds and result is some(drilled) {
    drilled.job == job and is_well_drilled(drilled, @plan)
  }

  @effort.spend(1)
  if @plan.rods[rod].length < job.row.least_length() { return none }

  @effort.spend(job.loads.sum(load => 50 + job.loads.size + load.sweeps.size))
  key = (job.row, rod, style)
  if not @known.has(key) and not @too_hard.has(key) {
    steps = budget.steps_for_a_rod(@whole_budget, @effort.steps_left)
    @effort.lend(steps, (edit allowance) => {
      found = drilling.drill(job.row, @plan.rods[rod], style, edit allowance) catch OutOfEffort {} {
        @too_hard[key] = steps
        return
      }

      @known[key] = found
    })
  }

  settled = @known.get(key) else fail TooHard {}
  found = try settled
  Drilled {
    rod,
    style,
    load: combined_load(job.loads, @plan.rods[rod], found),
    drilling: found,
    job: proof_only(job),
  }
}

fn combined_load(loads: [Load], rod: Rod, found: Drilling) -> Load {
  claim is_combined(result, loads, rod, found)

  var sweeps: List<Int> = [2 * max(found.pivot, rod.length - found.pivot)]
  for at, load in loads {
    orbit = 2 * (found.holes[at] - found.pivot).abs()
    sweeps.grow_to(load.sweeps.size + 1, 0)
    for level, sweep in load.sweeps { sweeps[level + 1] = max(sweeps[level + 1], orbit + sweep) }
  }

  extra = found.counterweight?.weight else 0
  Load { weight: rod.weight + extra + loads.sum(load => load.weight), sweeps }
}

// Builds one of the plan's arms, with all that hangs from it.
pub fn assemble(plan: Plan, arm: Size, done: [Drilled]) -> Arm {
  claim if is_up_to_date(plan, done) { arm < done.size and describes(done[arm].load, :arm(result)) }
  claim if is_up_to_date(plan, done) { has_no_needless_counterweight(:arm(result), plan.limits) }

  found = done[arm].drilling
  var hangers = List<Hanger>()
  for at, planned in plan.arms[arm].parts {
    invariant hangers.size == at
    invariant if is_up_to_date(plan, done) {
      every i, hanger in hangers {
        describes(done[arm].job.loads[i], hanger.part)
          and has_no_needless_counterweight(hanger.part, plan.limits)
      }
    }

    hangers.push(Hanger {
      hole: found.holes[at],
      part: match planned {
        :piece(piece) => :piece(piece)
        :arm(lower) => :arm(assemble(plan, lower, done))
      },
    })
  }

  made = Arm {
    name: plan.arms[arm].name,
    rod: plan.rods[done[arm].rod],
    pivot: found.pivot,
    hangers,
    counterweight: found.counterweight,
  }

  prove if is_up_to_date(plan, done) {
    describes(done[arm].load, :arm(made))
      and (made.counterweight is none or rules.needs_a_counterweight(made, plan.limits))
  } by {
    combined_load_describes(made, done[arm].load, done[arm].job.loads, found)
    search_was_enough(made, done[arm].job)
  }

  made
}
