// A model of the maker, who writes a random plan, builds the mobile from the printed list, and sees
// how it hangs. It's written from the spec, and calls none of the program's code.
import random
import ../mobile { Rod }
import ../row { Load }
import ../settings { Limits }
import ./list_reader { read_list }
import ./small_rods { SmallRod, cut_to_fit }

// Weights are in milligrams. A piece's `size` is its width, and a rod's is its length.
pub data Wood { weight: Int, size: Int }

pub data Project {
  pieces: Map<Text, Wood> = Map(),
  rods: Map<Text, Wood> = Map(),
  arms: Map<Text, List<Text>> = Map(),
  chosen_rods: Map<Text, Text> = Map(),
  margin: Int,
  spacing: Int,
  clearance: Int,
  max_counterweight: Int,
}

// What a project's numbers are drawn from. A toy is small enough to try every way of making it.
pub table Kind | gap: Int | parts: Int | width: Int | shortest: Int | lengths: Int | weight: Int {
  real         | 10       | 4          | 100        | 80            | 600          | 30_000
  toy          | 1        | 3          | 5          | 10            | 24           | 3_000
}

pub fn Project.new(seed: Int, kind: Kind) -> Project {
  var rng = random.new(u64(seed))
  var project = Project {
    margin: rng.below(2 * kind.gap),
    spacing: 1 + rng.below(3 * kind.gap),
    clearance: 1 + rng.below(2 * kind.gap),
    max_counterweight: 1_000 * rng.below(6),
  }

  unit = [10, 100, 1_000][rng.below(3)]
  arm_count = 1 + rng.below(kind.parts)
  for arm in 0..arm_count {
    project.arms["arm{arm}"] = []
    if arm > 0 { project.arms["arm{rng.below(arm)}"].push("arm{arm}") }
  }

  for arm in 0..arm_count {
    edit parts = project.arms["arm{arm}"]
    for _ in parts.size..1 + rng.below(kind.parts) {
      name = "piece{project.pieces.size}"
      weight = unit * (1 + rng.below(3 * kind.weight / unit))
      project.pieces[name] = Wood { weight, size: 1 + rng.below(kind.width) }
      parts.insert(rng.below(parts.size + 1), name)
    }
  }

  for rod in 0..arm_count + rng.below(3) {
    weight = unit * (1 + rng.below(kind.weight / unit))
    project.rods["rod{rod}"] = Wood { weight, size: kind.shortest + rng.below(kind.lengths) }
  }

  if rng.below(4) == 0 { project.chosen_rods["arm0"] = "rod0" }
  for spare in 0..rng.below(3) {
    project.pieces["spare{spare}"] = Wood { weight: unit, size: 9 }
  }

  project
}

// Chooses the rod for about half of the arms.
pub fn Project.choose_rods(edit self, edit rng: random.Rng) {
  var rods = @rods.keys()
  rng.shuffle(edit rods)
  @chosen_rods = Map()
  for at, arm in @arms.keys() {
    if rng.below(2) == 0 { @chosen_rods[arm] = rods[at] }
  }
}

// Adds rods until there are this many. Each weighs as much as one of the others.
pub fn Project.stock_up(edit self, count: Int, kind: Kind, edit rng: random.Rng) {
  for rod in @rods.size..count {
    weight = @rods["rod{rng.below(rod)}"].weight
    @rods["rod{rod}"] = Wood { weight, size: kind.shortest + rng.below(kind.lengths) }
  }
}

// Cuts about half of the rods to a third of their length, so that any arm may be short of room.
pub fn Project.shorten_rods(edit self, edit rng: random.Rng) {
  for name in @rods.keys() {
    if rng.below(2) == 0 { @rods[name].size /= 3 }
  }
}

// The same project, with each arm's rod chosen as it is on the list.
pub fn Project.on_rods_of(self, list: Str) -> Project {
  Project { ..self, chosen_rods: Map.of_pairs(read_list(list).map((arm, it) => (arm, it.rod))) }
}

// Each way to choose a rod for every arm that has none chosen yet.
pub fn Project.full_choices(self) -> List<Project> {
  arms = @arms.keys()
  arm = arms.first_where(it => not @chosen_rods.has(it)) else return [self]
  @free_rods().flat_map(rod => @choosing(arm, rod).full_choices())
}

// Each way to move one arm whose rod wasn't chosen to a shorter rod that the list leaves over, with
// the others keeping theirs.
pub fn Project.shorter_choices(self, list: Str) -> List<Project> {
  listed = @on_rods_of(list)
  var choices = List<Project>()
  for arm, own in listed.chosen_rods {
    if @chosen_rods.has(arm) { continue }
    for rod in listed.free_rods() {
      if @rods[rod].size < @rods[own].size { choices.push(listed.choosing(arm, rod)) }
    }
  }

  choices
}

fn Project.free_rods(self) -> List<Text> {
  @rods.keys().filter(rod => not @chosen_rods.values().has(rod))
}

fn Project.choosing(self, arm: Str, rod: Str) -> Project {
  var project = self
  project.chosen_rods[arm] = rod
  project
}

pub fn Project.on_rod(self, name: Str, loads: [Load]) -> SmallRod {
  SmallRod {
    rod: Rod { name, weight: @rods[name].weight, length: @rods[name].size },
    loads,
    limits: @limits(),
  }
}

pub fn Project.limits(self) -> Limits {
  Limits {
    end_margin: @margin,
    hole_spacing: @spacing,
    clearance: @clearance,
    max_counterweight: @max_counterweight,
  }
}

// Tries every rod for every arm, and every one of the drillings that `outcomes` gives for each.
pub fn Project.can_be_made(self, outcomes: fn(SmallRod) -> List<Load>) -> Bool {
  not @ways("arm0", outcomes).is_empty()
}

// One way to make a piece or an arm, and the rods that it uses up.
data Way { rods: List<Text>, load: Load }

fn Project.ways(self, name: Str, outcomes: fn(SmallRod) -> List<Load>) -> List<Way> {
  if @pieces.get(name) is some(piece) {
    return [Way { rods: [], load: Load { weight: piece.weight, sweeps: [piece.size] } }]
  }

  var found = Set<Way>()
  for row in @rows(name, outcomes) {
    for rod, _ in @rods {
      rods = (row.flat_map(way => way.rods) + [rod]).sorted()
      if Set.of(rods).size < rods.size { continue }
      if @chosen_rods.any((arm, chosen) => (rod == chosen) != (name == arm)) { continue }
      for load in outcomes(@on_rod(rod, row.map(way => way.load))) { found.add(Way { rods, load }) }

      if name == "arm0" and not found.is_empty() { return found.keys() }
    }
  }

  found.keys()
}

// Every choice of one way for each of an arm's parts. Two of them may want the same rod.
fn Project.rows(self, arm: Str, outcomes: fn(SmallRod) -> List<Load>) -> List<List<Way>> {
  var rows: List<List<Way>> = [[]]
  for part in @arms[arm] {
    ways = @ways(part, outcomes)
    rows = rows.flat_map(row => ways.map(way => row + [way]))
  }

  rows
}

// Whether a new rod of this length would have room for a toy arm's parts, drilled in any way.
pub fn Project.has_room_on(self, arm: Str, length: Int) -> Bool {
  rod = Rod { name: "new", weight: 1_000, length }
  @rows(arm, lower => lower.outcomes()).any(row => {
    used = row.flat_map(way => way.rods)
    small = SmallRod { rod, loads: row.map(way => way.load), limits: @limits() }
    Set.of(used).size == used.size and not small.allowed().is_empty()
  })
}

pub fn Project.holds_an_arm(self, arm: Str) -> Bool { @arms[arm].any(part => @arms.has(part)) }

// Each thing that a refusal could truly say of the rods that an arm had.
pub fn Project.truths_about_rods(self, arm: Str) -> List<Text> {
  if @chosen_rods.get(arm) is some(rod) {
    return ["rod `{rod}`, which you chose for it, is {@rods[rod].size} mm"]
  }

  chosen = @chosen_rods.values()
  free = @rods.keys().filter(rod => not chosen.has(rod)).map(rod => @rods[rod].size)

  // A longer rod that the plan leaves free can only have gone to another arm with no chosen rod.
  takers = @arms.size - chosen.size - 1
  free.filter(length => free.count(other => other > length) <= takers).map(length => {
    is_longest = @rods.all((_, rod) => rod.size <= length)
    others = if is_longest { "" } else { "; the longer rods went to other arms" }
    "the longest rod left for it is {length} mm{others}"
  })
}

// A project whose rods are just those of a mobile that the maker has already made. Returns none if
// some arm wouldn't balance on any of the rods that were tried.
pub fn Project.known_to_fit(seed: Int, slack: Int) -> Project? {
  var project = Project(seed, :real), rng = random.new(u64(seed))
  project.rods = Map()
  project.chosen_rods = Map()
  _ = try project.cut_rods("arm0", slack, edit rng)
  project
}

fn Project.cut_rods(edit self, name: Str, slack: Int, edit rng: random.Rng) -> Load? {
  if @pieces.get(name) is some(piece) { return Load { weight: piece.weight, sweeps: [piece.size] } }
  var loads = List<Load>()
  for part in copy @arms[name] { loads.push(try @cut_rods(part, slack, edit rng)) }
  for _ in 0..200 {
    (rod, load) = cut_to_fit(loads, @limits(), slack, edit rng) else continue
    @rods["rod{@rods.size}"] = Wood { weight: rod.weight, size: rod.length }
    return load
  }

  none
}
