// A model of the maker, who builds the mobile from the printed list, and sees how it hangs. It's
// written from the spec, and calls none of the program's code.
import ../row { Load }
import ./list_reader { Made, read_list }
import ./projects { Project, top_arm }
import ./small_rods { SmallRod }

// Tests the whole mobile against the project and the rules. Returns its weight and its width.
pub fn build(project: Project, made: Map<Text, Made>) -> (Int, Int) {
  expect Set.of(made.map((_, arm) => arm.rod)).size == project.arms.size
  for arm, rod in project.chosen_rods { expect made[arm].rod == rod }
  (weight, shadows) = hang(project, top_arm, made)
  (weight, shadows.map(it => it.to).max() else panic("the top rod casts a shadow"))
}

// Where a piece or a rod may be along a line, in half millimeters from some string. Things come
// closest when all the rods lie along one line, each one way round or the other.
data Shadow { level: Int, from: Int, to: Int }

// Tests a piece or an arm and all below it. Returns its weight, and every shadow that it can cast.
fn hang(project: Project, name: Str, made: Map<Text, Made>) -> (Int, List<Shadow>) {
  if project.pieces.get(name) is some(piece) {
    return (piece.weight, [Shadow { level: 0, from: -piece.size, to: piece.size }])
  }

  arm = made[name]
  rod = project.rods[arm.rod]
  pivot = arm.pivot else panic("an arm has a balance point")
  expect arm.holes.map(hole => hole.0) == project.arms[name]

  all_holes = (arm.holes.map(hole => hole.1) + [pivot]).sorted()
  expect all_holes.all(hole => hole >= project.margin and rod.size - hole >= project.margin)
  for i in 1..all_holes.size { expect all_holes[i] - all_holes[i - 1] >= project.spacing }

  // The moment is about the rod's left end, and doubled.
  var weight = rod.weight, moment = rod.weight * rod.size
  expect arm.counterweights.size <= 1
    and arm.counterweights.sum(it => it.0) <= project.max_counterweight
  for (extra, mark) in arm.counterweights {
    expect mark >= project.margin and rod.size - mark >= project.margin
    weight += extra
    moment += 2 * extra * mark
  }

  var shadows: List<Shadow> = [Shadow { level: 0, from: -2 * pivot, to: 2 * (rod.size - pivot) }]
  for (part, hole) in arm.holes {
    (part_weight, below) = hang(project, part, made)
    weight += part_weight
    moment += 2 * part_weight * hole
    shift = 2 * (hole - pivot)
    moved =
      below.map(it => Shadow { level: it.level + 1, from: it.from + shift, to: it.to + shift })
    for left in shadows {
      expect moved.all(
        right => right.level != left.level or right.from - left.to >= 2 * project.clearance
      )
    }

    shadows.extend(moved)
  }

  expect moment == 2 * weight * pivot
  (weight, shadows + shadows.map(it => Shadow { level: it.level, from: -it.to, to: -it.from }))
}

// What a piece or an arm amounts to for the rod above it.
pub fn load_of(project: Project, name: Str, made: Map<Text, Made>) -> Load {
  (weight, shadows) = hang(project, name, made)
  var sweeps = List<Int>()
  for shadow in shadows {
    sweeps.grow_to(shadow.level + 1, 0)
    sweeps[shadow.level] = max(sweeps[shadow.level], shadow.to)
  }

  Load { weight, sweeps }
}

// Each rod that the list gives a counterweight, with what really hangs from it, and that weight.
pub fn helped_rods(project: Project, list: Str) -> List<(SmallRod, Int)> {
  made = read_list(list)
  made.filter_map((name, arm) => {
    (weight, _) = try arm.counterweights.first()
    (project.on_rod(arm.rod, project.arms[name].map(part => load_of(project, part, made))), weight)
  })
}
