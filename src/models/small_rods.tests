// Rods that are small enough to try every drilling on, and a plain model that does so. The model is
// written from the spec, and calls none of the program's code.
import random
import ../mobile { Rod }
import ../row { Load }
import ../settings { Limits }
import ./seeds { second_rng }

pub data SmallRod { rod: Rod, loads: List<Load>, limits: Limits }

// How finely the wood was weighed.
pub type Scales = tenths | hundredths

pub fn small_rod(seed: Int, scales: Scales) -> SmallRod {
  match scales {
    :tenths => in_tenths(seed)
    :hundredths => in_hundredths(seed)
  }
}

// Most of these are light, since heavy loads that are weighed so finely seldom balance exactly.
fn in_hundredths(seed: Int) -> SmallRod {
  var small = in_tenths(seed), rng = second_rng(seed)
  most = [6, 20, 300][rng.below(3)]
  small.rod.weight = 10 * (1 + rng.below(most))
  for edit load in small.loads {
    load.weight = 10 * (1 + rng.below(most))

    // A lower arm may carry a counterweight of 0.005 g.
    if load.sweeps.size > 1 { load.weight += 5 * rng.below(2) }
  }

  small
}

fn in_tenths(seed: Int) -> SmallRod {
  var rng = random.new(u64(seed))
  unit = [100, 1_000][rng.below(2)]
  SmallRod {
    rod: Rod { name: "rod", weight: unit * (1 + rng.below(9)), length: 6 + rng.below(16) },
    loads: List.filled_by(1 + rng.below(4), _ => Load {
      weight: unit * (1 + rng.below(20)),
      sweeps: List.filled_by(1 + rng.below(2), level => 1 + rng.below(3 + 9 * level)),
    }),
    limits: Limits {
      end_margin: rng.below(3),
      hole_spacing: 1 + rng.below(3),
      clearance: 1 + rng.below(2),
      max_counterweight: 500 * rng.below(4),
    },
  }
}

pub fn SmallRod.marks(self) -> List<Int> {
  List
    .filled_by(@rod.length + 1, mark => mark)
    .filter(mark => min(mark, @rod.length - mark) >= @limits.end_margin)
}

// Whether the last of the holes leaves room for the loads before it.
fn SmallRod.has_room(self, holes: [Int]) -> Bool {
  last = holes.size - 1
  for other in 0..last {
    apart = holes[last] - holes[other]
    if apart < @limits.hole_spacing { return false }
    for level, sweep in @loads[last].sweeps {
      other_sweep = @loads[other].sweeps.get(level) else continue
      if F64(apart) - F64(sweep + other_sweep) / 2.0 < F64(@limits.clearance) { return false }
    }
  }

  true
}

// Every pivot and set of holes that the maker allows, whether it balances or not.
pub fn SmallRod.allowed(self) -> List<(Int, List<Int>)> {
  marks = @marks()
  var rows: List<List<Int>> = [[]]
  for _ in @loads {
    rows = rows.flat_map(holes => marks.map(mark => holes + [mark])).filter(it => @has_room(it))
  }

  rows.flat_map(
    holes => marks
      .filter(pivot => holes.all(hole => (hole - pivot).abs() >= @limits.hole_spacing))
      .map(pivot => (pivot, holes))
  )
}

// The moment about the pivot. A rod's weight here is even, so halving it is exact.
pub fn SmallRod.tilt(self, pivot: Int, holes: [Int]) -> Int {
  var moment = @rod.weight / 2 * @rod.length - @rod.weight * pivot
  for at, load in @loads { moment += load.weight * (holes[at] - pivot) }
  moment
}

pub fn SmallRod.exact(self) -> List<(Int, List<Int>)> {
  @allowed().filter(((pivot, holes)) => @tilt(pivot, holes) == 0)
}

// The same as `not exact().is_empty()`, but quick enough for a rod of real size.
pub fn SmallRod.has_exact(self) -> Bool {
  // Moving a hole or the pivot changes the tilt by a multiple of this.
  var step = @rod.weight
  for load in @loads { step = step.gcd(load.weight) }
  if @rod.weight / 2 * @rod.length % step != 0 { return false }

  // The pivot is at the center of mass, so the moment about the left end has to be a multiple of
  // the total weight. That leaves few marks for the last load.
  total = @rod.weight + @loads.sum(load => load.weight)
  last_marks = @marks().group_by(mark => @loads[@loads.size - 1].weight * mark % total)
  var holes = List<Int>()
  @can_finish(edit holes, @rod.weight / 2 * @rod.length, total, last_marks)
}

// Tries every mark for each load that has no hole yet.
fn SmallRod.can_finish(
  self,
  edit holes: List<Int>,
  moment: Int,
  total: Int,
  last_marks: Map<Int, List<Int>>,
) -> Bool {
  next = holes.size
  weight = @loads[next].weight
  if next == @loads.size - 1 {
    marks = last_marks.get((-moment).floor_mod(total)) else return false
    return marks.any(mark => @allows((moment + weight * mark) / total, holes + [mark]))
  }

  holes.push(@limits.end_margin)
  while not @has_room(holes) { holes[next] += 1 }
  while holes[next] <= @rod.length - @limits.end_margin {
    if @can_finish(edit holes, moment + weight * holes[next], total, last_marks) { return true }
    holes[next] += 1
  }

  holes.truncate(next)
  false
}

// Whether the last of the holes and the pivot may go where they are.
fn SmallRod.allows(self, pivot: Int, holes: [Int]) -> Bool {
  @has_room(holes)
    and min(pivot, @rod.length - pivot) >= @limits.end_margin
    and holes.all(hole => (hole - pivot).abs() >= @limits.hole_spacing)
}

test "the quick way to find an exact drilling agrees with the plain one" {
  scales = each(Scales.all)
  for seed in 0..1_000 {
    small = small_rod(seed, scales)
    expect small.has_exact() == not small.exact().is_empty()
  }
}

// The lightest counterweight that works, in half grams if possible, or else in the next decimal.
pub fn SmallRod.best_counterweight(self) -> Int? {
  var working = List<Int>()
  for (pivot, holes) in @allowed() {
    tilt = @tilt(pivot, holes)
    for mark in @marks() {
      if mark != pivot and tilt % (pivot - mark) == 0 { working.push(tilt / (pivot - mark)) }
    }
  }

  working.retain(weight => 0 < weight <= @limits.max_counterweight)
  working.filter(weight => weight % 500 == 0).min()
    else working.filter(weight => weight % 50 == 0).min()
    else working.filter(weight => weight % 5 == 0).min()
}

// What the drilled rod may amount to for the one above, if it only gets the counterweight that it
// needs.
pub fn SmallRod.outcomes(self) -> List<Load> {
  allowed = @allowed()
  if allowed.is_empty() { return [] }
  exact = allowed.filter(((pivot, holes)) => @tilt(pivot, holes) == 0)
  if not exact.is_empty() {
    return exact.map(((pivot, holes)) => @outcome(pivot, holes, 0))
  }

  extra = @best_counterweight() else return []
  marks = @marks()
  allowed.filter_map(((pivot, holes)) => {
    tilt = @tilt(pivot, holes)
    if tilt % extra == 0 and marks.has(pivot - tilt / extra) {
      @outcome(pivot, holes, extra)
    } else {
      none
    }
  })
}

pub fn SmallRod.outcome(self, pivot: Int, holes: [Int], extra: Int) -> Load {
  var sweeps: List<Int> = [2 * max(pivot, @rod.length - pivot)]
  for at, load in @loads {
    for level, sweep in load.sweeps {
      if sweeps.size == level + 1 { sweeps.push(0) }
      sweeps[level + 1] = max(sweeps[level + 1], sweep + 2 * (holes[at] - pivot).abs())
    }
  }

  Load { weight: @rod.weight + extra + @loads.sum(load => load.weight), sweeps }
}

// Marks holes for the loads, with up to `slack` to spare beside each, and cuts a rod to suit them.
// Returns it and what it amounts to, if a rod of up to 30 g would balance exactly.
pub fn cut_to_fit(loads: [Load], limits: Limits, slack: Int, edit rng: random.Rng) -> (Rod, Load)? {
  var small = SmallRod { rod: Rod { name: "rod", weight: 10, length: 1 }, loads, limits }
  var holes = List<Int>()
  for next in 0..loads.size {
    holes.push(holes.last() else limits.end_margin)
    while not small.has_room(holes) { holes[next] += 1 }
    holes[next] += rng.below(slack + 1)
  }

  small.rod.length = holes[holes.size - 1] + max(limits.end_margin, 1) + rng.below(slack + 1)
  for pivot in small.marks() {
    // Each hundredth of a gram in the rod adds this much to the tilt.
    step = 5 * small.rod.length - 10 * pivot
    small.rod.weight = 10
    tilt = small.tilt(pivot, holes)
    if step == 0 or tilt % step != 0 or not (0 <= -tilt / step < 3_000) { continue }
    small.rod.weight = 10 * (1 - tilt / step)
    if small.allows(pivot, holes) { return (small.rod, small.outcome(pivot, holes, 0)) }
  }

  none
}
