// Writes the drilling list that the maker takes to the bench.
import unicode
import ./measures { grams, in_thousands }
import ./mobile { Arm, Limits, Part }
import ./plan { Plan }

// An arm and where it hangs. The top arm is on level 0.
type Step { arm: read Arm, above: Str?, level: Int }

// One row of an arm's table.
type Mark { at: Int, action: Text, purpose: Text }

pub fn write(plan: Plan, top: Arm) -> Text {
  steps = bottom_up(top, none, 0)
  var sections: List<Text> = [heading(plan, top)]
  for index, step in steps { sections.push(instructions(index + 1, step)) }
  sections.push(closing(plan, steps))
  sections.join("\n")
}

fn bottom_up(arm: Arm, above: Str?, level: Int) -> List<Step> {
  var steps = List<Step>()
  for hanger in arm.hangers {
    if hanger.part is :arm(lower) { steps.append(bottom_up(lower, arm.name, level + 1)) }
  }

  steps.push(Step { arm, above, level })
  steps
}

fn heading(plan: Plan, top: Arm) -> Text {
  whole: Part = :arm(top)
  var width = 0, level = 0
  while whole.sweep(level) is some(sweep) {
    width = max(width, sweep)
    level += 1
  }

  Limits { end_margin, hole_spacing, clearance, .. } = plan.limits
  """
    DRILLING LIST
    The mobile weighs {grams(whole.weight())}, and turns in a circle {width} mm across.
    Holes are at least {end_margin} mm from an end, and {hole_spacing} mm from each other.
    Things on the same level pass at least {clearance} mm apart.
    Mark one end of each rod, and measure from it to the center of each hole.

    """
}

fn instructions(number: Int, step: Step) -> Text {
  arm = step.arm
  rod = "{arm.rod.name} ({arm.rod.length} mm, {grams(arm.rod.weight)})"
  rows: List<List<Text>> = marks(step).map(mark => ["", "{mark.at} mm", mark.action, mark.purpose])
  table = unicode.format_table(rows, [:left, :right])
  "{number}. Arm {arm.name}, on level {step.level}: use rod {rod}\n{table}  {working(arm)}\n"
}

fn marks(step: Step) -> List<Mark> {
  arm = step.arm
  var all_marks = arm.hangers.map(hanger => Mark {
    at: hanger.hole,
    action: "drill",
    purpose: "for {name_of(hanger.part)} ({grams(hanger.part.weight())})",
  })

  support = if step.above is some(name) { "arm {name}" } else { "the ceiling" }
  all_marks.push(Mark {
    at: arm.pivot,
    action: "drill",
    purpose: "BALANCE POINT, hangs from {support}",
  })

  if arm.counterweight is some(extra) {
    purpose = "a {grams(extra.weight)} counterweight (it needs no hole)"
    all_marks.push(Mark { at: extra.mark, action: "stick", purpose })
  }

  all_marks.sorted_by(mark => mark.at)
}

fn name_of(part: Part) -> Text {
  match part {
    :piece(piece) => piece.name
    :arm(arm) => "arm {arm.name}"
  }
}

// The lever equation, so that the maker can check it with a pencil. The rod's own weight acts at
// its middle.
fn working(arm: Arm) -> Text {
  var pulls = arm.hangers.map(hanger => Pull {
    weight: hanger.part.weight(),
    halves: 2 * (hanger.hole - arm.pivot),
  })

  pulls.push(Pull { weight: arm.rod.weight, halves: arm.rod.length - 2 * arm.pivot })
  if arm.counterweight is some(extra) {
    pulls.push(Pull { weight: extra.weight, halves: 2 * (extra.mark - arm.pivot) })
  }

  left = pulls.filter(pull => pull.halves < 0).map(pull => pull.term())
  right = pulls.filter(pull => pull.halves > 0).map(pull => pull.term())
  "Check (g x mm): {left.join(" + ")} = {right.join(" + ")}"
}

// A weight, and how many half millimeters it is to the right of the pivot.
type Pull { weight: Int, halves: Int }

fn Pull.term(self) -> Text {
  "{in_thousands(@weight)} x {in_thousands(500 * @halves.abs())}"
}

fn closing(plan: Plan, steps: [Step]) -> Text {
  var text = "Cut the strings so that each level hangs clear below the one above it.\n"
  used = Set.of(steps.map(step => step.arm.rod.name))
  spare_rods = plan.rods.map(rod => rod.name).filter(name => not used.has(name))
  if not spare_rods.is_empty() { text.add("Rods left over: {spare_rods.join(", ")}\n") }
  if not plan.spare_pieces.is_empty() {
    text.add("Pieces that aren't in the plan: {plan.spare_pieces.map(it => it.name).join(", ")}\n")
  }

  text
}
