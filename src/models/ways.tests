// Searches every way to make a project. It's written from the spec, and calls none of the program's
// code.
import ../mobile { Rod }
import ../row { Load }
import ./projects { Project, top_arm }
import ./small_rods { SmallRod }

// Tries every rod for every arm, and every one of the drillings that `outcomes` gives for each.
pub fn can_be_made(project: Project, outcomes: fn(SmallRod) -> List<Load>) -> Bool {
  not ways_to_make(project, top_arm, outcomes).is_empty()
}

// One way to make a piece or an arm, and the rods that it uses up.
data Way { rods: List<Text>, load: Load }

fn ways_to_make(project: Project, name: Str, outcomes: fn(SmallRod) -> List<Load>) -> List<Way> {
  if project.pieces.get(name) is some(piece) {
    return [Way { rods: [], load: Load { weight: piece.weight, sweeps: [piece.size] } }]
  }

  var found = Set<Way>()
  for row in rows_for(project, name, outcomes) {
    for rod, _ in project.rods {
      rods = (row.flat_map(way => way.rods) + [rod]).sorted()
      if Set.of(rods).size < rods.size { continue }
      if project.chosen_rods.any((arm, chosen) => (rod == chosen) != (name == arm)) { continue }
      for load in outcomes(project.on_rod(rod, row.map(way => way.load))) {
        found.add(Way { rods, load })
      }

      if name == top_arm and not found.is_empty() { return found.keys() }
    }
  }

  found.keys()
}

// Every choice of one way for each of an arm's parts. Two of them may want the same rod.
fn rows_for(project: Project, arm: Str, outcomes: fn(SmallRod) -> List<Load>) -> List<List<Way>> {
  var rows: List<List<Way>> = [[]]
  for part in project.arms[arm] {
    ways = ways_to_make(project, part, outcomes)
    rows = rows.flat_map(row => ways.map(way => row + [way]))
  }

  rows
}

// Whether a new rod of this length would have room for a toy arm's parts, drilled in any way.
pub fn has_room_on(project: Project, arm: Str, length: Int) -> Bool {
  rod = Rod { name: "new", weight: 1_000, length }
  rows_for(project, arm, lower => lower.outcomes()).any(row => {
    used = row.flat_map(way => way.rods)
    small = SmallRod { rod, loads: row.map(way => way.load), limits: project.limits() }
    Set.of(used).size == used.size and not small.allowed().is_empty()
  })
}
