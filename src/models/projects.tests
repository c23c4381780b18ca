// Draws random projects for the tests. A project is what a maker has in mind before typing a plan.
import random
import ../mobile { Rod }
import ../row { Load }
import ../settings { Limits }
import ./small_rods { SmallRod, cut_to_fit }

// Arms are numbered from the top, so each hangs from one with a lower number.
pub fn arm_name(number: Int) -> Text { "arm{number}" }

pub const top_arm = arm_name(0)

// Weights are in milligrams. A piece's `size` is its width, and a rod's is its length.
pub data Wood { weight: Int, size: Int }

pub data Project {
  pieces: Map<Text, Wood> = Map(),
  rods: Map<Text, Wood> = Map(),
  arms: Map<Text, List<Text>> = Map(),
  chosen_rods: Map<Text, Text> = Map(),
  margin: Int,
  spacing: Int,
  clearance: Int,
  max_counterweight: Int,
}

// What a project's numbers are drawn from. A toy is small enough to try every way of making it.
pub table Kind | gap: Int | parts: Int | width: Int | shortest: Int | lengths: Int | weight: Int {
  real         | 10       | 4          | 100        | 80            | 600          | 30_000
  toy          | 1        | 3          | 5          | 10            | 24           | 3_000
}

pub fn Project.new(seed: Int, kind: Kind) -> Project {
  var rng = random.new(u64(seed))
  var project = Project {
    margin: rng.below(2 * kind.gap),
    spacing: 1 + rng.below(3 * kind.gap),
    clearance: 1 + rng.below(2 * kind.gap),
    max_counterweight: 1_000 * rng.below(6),
  }

  unit = [10, 100, 1_000][rng.below(3)]
  arm_count = 1 + rng.below(kind.parts)
  for arm in 0..arm_count {
    project.arms[arm_name(arm)] = []
    if arm > 0 { project.arms[arm_name(rng.below(arm))].push(arm_name(arm)) }
  }

  for arm in 0..arm_count {
    edit parts = project.arms[arm_name(arm)]
    for _ in parts.size..1 + rng.below(kind.parts) {
      name = "piece{project.pieces.size}"
      weight = unit * (1 + rng.below(3 * kind.weight / unit))
      project.pieces[name] = Wood { weight, size: 1 + rng.below(kind.width) }
      parts.insert(rng.below(parts.size + 1), name)
    }
  }

  for rod in 0..arm_count + rng.below(3) {
    weight = unit * (1 + rng.below(kind.weight / unit))
    project.rods["rod{rod}"] = Wood { weight, size: kind.shortest + rng.below(kind.lengths) }
  }

  if rng.below(4) == 0 { project.chosen_rods[top_arm] = "rod0" }
  for spare in 0..rng.below(3) {
    project.pieces["spare{spare}"] = Wood { weight: unit, size: 9 }
  }

  project
}

// Chooses the rod for about half of the arms.
pub fn Project.choose_rods(edit self, edit rng: random.Rng) {
  var rods = @rods.keys()
  rng.shuffle(edit rods)
  @chosen_rods = Map()
  for at, arm in @arms.keys() {
    if rng.below(2) == 0 { @chosen_rods[arm] = rods[at] }
  }
}

// Adds rods until there are this many. Each weighs as much as one of the others.
pub fn Project.stock_up(edit self, count: Int, kind: Kind, edit rng: random.Rng) {
  for rod in @rods.size..count {
    weight = @rods["rod{rng.below(rod)}"].weight
    @rods["rod{rod}"] = Wood { weight, size: kind.shortest + rng.below(kind.lengths) }
  }
}

// Cuts about half of the rods to a third of their length, so that any arm may be short of room.
pub fn Project.shorten_rods(edit self, edit rng: random.Rng) {
  for name in @rods.keys() {
    if rng.below(2) == 0 { @rods[name].size /= 3 }
  }
}

pub fn Project.on_rod(self, name: Str, loads: [Load]) -> SmallRod {
  SmallRod {
    rod: Rod { name, weight: @rods[name].weight, length: @rods[name].size },
    loads,
    limits: @limits(),
  }
}

pub fn Project.limits(self) -> Limits {
  Limits {
    end_margin: @margin,
    hole_spacing: @spacing,
    clearance: @clearance,
    max_counterweight: @max_counterweight,
  }
}

// A project whose rods are just those of a mobile that the maker has already made. Returns none if
// some arm wouldn't balance on any of the rods that were tried.
pub fn Project.known_to_fit(seed: Int, slack: Int) -> Project? {
  var project = Project(seed, :real), rng = random.new(u64(seed))
  project.rods = Map()
  project.chosen_rods = Map()
  _ = try project.cut_rods(top_arm, slack, edit rng)
  project
}

fn Project.cut_rods(edit self, name: Str, slack: Int, edit rng: random.Rng) -> Load? {
  if @pieces.get(name) is some(piece) { return Load { weight: piece.weight, sweeps: [piece.size] } }
  var loads = List<Load>()
  for part in copy @arms[name] { loads.push(try @cut_rods(part, slack, edit rng)) }
  for _ in 0..200 {
    (rod, load) = cut_to_fit(loads, @limits(), slack, edit rng) else continue
    @rods["rod{@rods.size}"] = Wood { weight: rod.weight, size: rod.length }
    return load
  }

  none
}
