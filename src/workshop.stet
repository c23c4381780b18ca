// Drills one arm of a plan at a time, given the arms below it.
import ./drilling { Style }
import ./effort { Effort }
import ./lever { Drilling }
import ./mobile { Arm, Hanger, Rod }
import ./plan { Plan }
import ./row { Load, Row }

// One of the plan's arms on one of its rods. `load` is what it amounts to for the rod above.
pub data Drilled { rod: Size, style: Style, drilling: Drilling, load: Load }

// Wherever a method takes `done`, that has the plan's first arms, including all below `arm`.
pub type Workshop {
  pub plan: read Plan,
  pub effort: Effort,
  shortest_first: List<Size>,
  // A search that turns back meets the same row on the same rod many times.
  known: Map<(Row, Size, Style), Drilling?> = Map(),
}

pub fn Workshop.new(plan: Plan, effort: Effort) -> Workshop {
  shortest_first = List<Size>
    .filled_by(plan.rods.size, rod => rod)
    .sorted_by(rod => (plan.rods[rod].length, plan.rods[rod].weight))
  Workshop { plan, effort, shortest_first }
}

// The rods that an arm could take, shortest first, and only one of any that are alike.
pub fn Workshop.rods_for(edit self, arm: Size, done: [Drilled]) -> List<Size> {
  if @plan.arms[arm].rod is some(reserved) { return [reserved] }
  @effort.spend(4 * @plan.rods.size)
  var is_taken = List.filled(@plan.rods.size, false)
  for other in done { is_taken[other.rod] = true }
  for other in @plan.arms {
    if other.rod is some(reserved) { is_taken[reserved] = true }
  }

  var rods = @shortest_first.filter(rod => not is_taken[rod])
  rods.dedup_by(rod => (@plan.rods[rod].length, @plan.rods[rod].weight))
  rods
}

// Works out the room that an arm's parts need, for any number of calls of `drill`.
pub fn Workshop.prepare(edit self, arm: Size, done: [Drilled]) -> Job {
  loads = @plan.arms[arm].parts.map(part => match part {
    :piece(piece) => Load { weight: piece.weight, sweeps: [piece.width] }
    :arm(lower) => done[lower].load
  })

  @effort.spend(loads.size.pow(3) / 6 + loads.sum(load => 20 + loads.size * load.sweeps.size))
  Job { row: Row(loads, @plan.limits), loads }
}

pub data Job { loads: List<Load>, row: Row }

pub fn Workshop.drill(edit self, job: Job, rod: Size, style: Style) -> Drilled? {
  @effort.spend(1)
  if @plan.rods[rod].length < job.row.least_length() { return none }

  @effort.spend(job.loads.sum(load => 50 + job.loads.size + load.sweeps.size))
  key = (job.row, rod, style)
  if not @known.has(key) {
    @known[key] = drilling.drill(job.row, @plan.rods[rod], style, edit @effort)
  }

  found = try @known[key]
  Drilled { rod, style, load: combined_load(job.loads, @plan.rods[rod], found), drilling: found }
}

fn combined_load(loads: [Load], rod: Rod, found: Drilling) -> Load {
  var sweeps: List<Int> = [2 * max(found.pivot, rod.length - found.pivot)]
  for at, load in loads {
    orbit = 2 * (found.holes[at] - found.pivot).abs()
    sweeps.grow_to(load.sweeps.size + 1, 0)
    for level, sweep in load.sweeps { sweeps[level + 1] = max(sweeps[level + 1], orbit + sweep) }
  }

  extra = found.counterweight?.weight else 0
  Load { weight: rod.weight + extra + loads.sum(load => load.weight), sweeps }
}

// Builds one of the plan's arms, with all that hangs from it.
pub fn assemble(plan: Plan, arm: Size, done: [Drilled]) -> Arm {
  found = done[arm].drilling
  var hangers = List<Hanger>()
  for at, planned in plan.arms[arm].parts {
    hangers.push(Hanger {
      hole: found.holes[at],
      part: match planned {
        :piece(piece) => :piece(piece)
        :arm(lower) => :arm(assemble(plan, lower, done))
      },
    })
  }

  Arm {
    name: plan.arms[arm].name,
    rod: plan.rods[done[arm].rod],
    pivot: found.pivot,
    hangers,
    counterweight: found.counterweight,
  }
}
