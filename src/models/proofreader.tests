// Checks a printed list word by word. It's written from the spec, and calls none of the program's
// code.
import ./list_reader { Made, read_list }
import ./maker { build, load_of }
import ./projects { Project, top_arm }

// Builds the mobile from the list, and then checks each of the list's lines.
pub fn check_list(project: Project, list: Str) {
  made = read_list(list)
  (weight, width) = build(project, made)

  // The rods, marks and counterweights settle every other word and number on the list.
  var lines: List<Text> = [
    "DRILLING LIST",
    "The mobile weighs {printed(weight)} g, and turns in a circle {width} mm across.",
    "Holes are at least {project.margin} mm from an end, and {project.spacing} mm from each other.",
    "Things on the same level pass at least {project.clearance} mm apart.",
    "Mark one end of each rod, and measure from it to the center of each hole.",
    "",
  ]

  for index, arm in bottom_up(project, top_arm) {
    lines.append(section(project, index + 1, arm, made))
  }

  lines.append(closing(project, made))
  expect list.lines().map(line => line.words().list().join(" ")) == lines
}

fn printed(thousandths: Int) -> Text {
  decimals = (thousandths % 1_000).zero_pad(3).trim_suffix("0").trim_suffix("0").trim_suffix("0")
  "{thousandths / 1_000}.{decimals}".trim_suffix(".")
}

fn bottom_up(project: Project, name: Str) -> List<Text> {
  parts = project.arms.get(name) else return []
  parts.flat_map(part => bottom_up(project, part)) + [name]
}

fn arm_above(project: Project, name: Str) -> Text? {
  project.arms.keys().first_where(arm => project.arms[arm].has(name))
}

fn level(project: Project, name: Str) -> Int {
  if arm_above(project, name) is some(above) { level(project, above) + 1 } else { 0 }
}

fn section(project: Project, number: Int, name: Str, made: Map<Text, Made>) -> List<Text> {
  arm = made[name]
  rod = project.rods[arm.rod]
  pivot = arm.pivot else panic("an arm has a balance point")
  support = if arm_above(project, name) is some(above) { "arm {above}" } else { "the ceiling" }
  var rows: List<(Int, Text)> = [(pivot, "drill BALANCE POINT, hangs from {support}")]
  var pulls = List<(Int, Int)>()  // Each weight, and its mark in thousandths of a millimeter.
  for (part, hole) in arm.holes {
    weight = load_of(project, part, made).weight
    kind = if project.arms.has(part) { "arm " } else { "" }
    rows.push((hole, "drill for {kind}{part} ({printed(weight)} g)"))
    pulls.push((weight, 1_000 * hole))
  }

  pulls.push((rod.weight, 500 * rod.size))
  for (weight, mark) in arm.counterweights {
    rows.push((mark, "stick a {printed(weight)} g counterweight (it needs no hole)"))
    pulls.push((weight, 1_000 * mark))
  }

  var left = List<Text>(), right = List<Text>()
  for (weight, mark) in pulls {
    reach = mark - 1_000 * pivot
    if reach < 0 { left.push("{printed(weight)} x {printed(-reach)}") }
    if reach > 0 { right.push("{printed(weight)} x {printed(reach)}") }
  }

  wood = "{arm.rod} ({rod.size} mm, {printed(rod.weight)} g)"
  var lines: List<Text> = ["{number}. Arm {name}, on level {level(project, name)}: use rod {wood}"]
  for (mark, words) in rows.sorted_by(row => row.0) { lines.push("{mark} mm {words}") }
  lines + ["Check (g x mm): {left.join(" + ")} = {right.join(" + ")}", ""]
}

fn closing(project: Project, made: Map<Text, Made>) -> List<Text> {
  var lines: List<Text> = ["Cut the strings so that each level hangs clear below the one above it."]
  rods = project.rods.keys().filter(rod => not made.any((_, arm) => arm.rod == rod))
  if not rods.is_empty() { lines.push("Rods left over: {rods.join(", ")}") }
  pieces = project.pieces.keys().filter(piece => arm_above(project, piece) is none)
  if not pieces.is_empty() {
    lines.push("Pieces that aren't in the plan: {pieces.join(", ")}")
  }

  lines
}
