// Writes the drilling list that the maker takes to the bench.
import unicode
import ./measures { grams, in_thousands }
import ./mobile { Arm, Part }
import ./plan { Plan }
import ./rules
import ./settings { Limits }
import ./strings { Hanging, Lengths }

// One numbered section of the list: an arm and where it hangs. The top arm is on level 0.
type Section { arm: read Arm, above: Str?, level: Int }

// One row of an arm's table. The weights are in milligrams.
type Mark { at: Int, purpose: Purpose }
type Purpose = hole(part: read Part, weight: Int) | balance_point | counterweight(weight: Int)

pub fn write(plan: Plan, top: Arm, hanging: Hanging?) -> Text {
  proved require rules.are_kept(:arm(top), plan.limits)

  sections = bottom_up(top, none, 0)
  proof rules.every_arm_hangs_level(top, plan.limits)
  var paragraphs: List<Text> = [heading(plan, top)]
  for index, section in sections { paragraphs.push(instructions(index + 1, section)) }
  paragraphs.push(stringing(top, sections, hanging) + leftovers(plan, sections))
  paragraphs.join("\n")
}

fn bottom_up(arm: Arm, above: Str?, level: Int) -> List<Section> {
  // Each arm gets one section, after those that hang from it.
  claim result.map(section => section.arm) == rules.arms_in(arm)
  claim result.last() is some(section) and section.above == above and section.level == level

  // Every other section names the arm that it hangs from, and is one level below it.
  claim every section in result[..result.size - 1] {
    any upper in result { hangs_from(section, upper) }
  }

  var sections = List<Section>()
  for at, hanger in arm.hangers {
    invariant sections.map(section => section.arm)
      == arm.hangers[..at].flat_map(it => if it.part is :arm(lower) {
        rules.arms_in(lower)
      } else {
        []
      })

    if hanger.part is :arm(lower) { sections.append(bottom_up(lower, arm.name, level + 1)) }
  }

  sections.push(Section { arm, above, level })
  sections
}

spec fn hangs_from(section: Section, upper: Section) -> Bool {
  section.above == upper.arm.name
    and section.level == upper.level + 1
    and any hanger in upper.arm.hangers { hanger.part is :arm(lower) and lower == section.arm }
}

fn heading(plan: Plan, top: Arm) -> Text {
  whole: Part = :arm(top)
  var width = 0, level = 0
  while whole.sweep(level) is some(sweep) {
    width = max(width, sweep)
    level += 1
  }

  Limits { end_margin, hole_spacing, clearance, .. } = plan.limits
  """
    DRILLING LIST
    The mobile weighs {grams(whole.weight())}, and turns in a circle {width} mm across.
    Holes are at least {end_margin} mm from an end, and {hole_spacing} mm from each other.
    Things on the same level pass at least {clearance} mm apart.
    Mark one end of each rod, and measure from it to the center of each hole.

    """
}

fn instructions(number: Int, section: Section) -> Text {
  proved require rules.hangs_level(section.arm)

  arm = section.arm
  rod = "{arm.rod.name} ({arm.rod.length} mm, {grams(arm.rod.weight)})"
  table = unicode.format_table(marks(arm).map(mark => cells(mark, section.above)), [:left, :right])
  "{number}. Arm {arm.name}, on level {section.level}: use rod {rod}\n{table}  {working(arm)}\n"
}

fn marks(arm: Arm) -> List<Mark> {
  // There's a row for each hole and any counterweight, from left to right, and for nothing else.
  claim every hanger in arm.hangers {
    any mark in result {
      mark.at == hanger.hole
        and mark.purpose is :hole(part, weight)
        and part == hanger.part
        and weight == rules.total_weight(part)
    }
  }

  claim result.has(Mark { at: arm.pivot, purpose: :balance_point })
  claim if arm.counterweight is some(extra) {
    result.has(Mark { at: extra.mark, purpose: :counterweight(extra.weight) })
  }

  claim result.size == arm.hangers.size + if arm.counterweight is none { 1 } else { 2 }
  claim every i in 1..result.size { result[i - 1].at <= result[i].at }

  var all_marks = arm.hangers.map(hanger => Mark {
    at: hanger.hole,
    purpose: :hole(hanger.part, hanger.part.weight()),
  })

  all_marks.push(Mark { at: arm.pivot, purpose: :balance_point })
  if arm.counterweight is some(extra) {
    all_marks.push(Mark { at: extra.mark, purpose: :counterweight(extra.weight) })
  }

  all_marks.sorted_by(mark => mark.at)
}

fn cells(mark: Mark, above: Str?) -> List<Text> {
  at = "{mark.at} mm"
  match mark.purpose {
    :hole(part, weight) => ["", at, "drill", "for {name_of(part)} ({grams(weight)})"]
    :balance_point => {
      support = if above is some(name) { "arm {name}" } else { "the ceiling" }
      ["", at, "drill", "BALANCE POINT, hangs from {support}"]
    }
    :counterweight(weight) => [
      "",
      at,
      "stick",
      "a {grams(weight)} counterweight (it needs no hole)",
    ]
  }
}

fn name_of(part: Part) -> Text {
  match part {
    :piece(piece) => piece.name
    :arm(arm) => "arm {arm.name}"
  }
}

// The lever equation, so that the maker can check it with a pencil. The rod's own weight acts at
// its middle.
fn working(arm: Arm) -> Text {
  proved require rules.hangs_level(arm)

  var pulls = arm.hangers.map(hanger => Pull {
    weight: hanger.part.weight(),
    halves: 2 * (hanger.hole - arm.pivot),
  })

  pulls.push(Pull { weight: arm.rod.weight, halves: arm.rod.length - 2 * arm.pivot })
  if arm.counterweight is some(extra) {
    pulls.push(Pull { weight: extra.weight, halves: 2 * (extra.mark - arm.pivot) })
  }

  prove pulls.sum(pull => pull.weight * pull.halves) == 0
  proof sides_add_up(pulls)
  equation(pulls.filter(pull => pull.halves < 0), pulls.filter(pull => pull.halves > 0))
}

fn equation(left: [Pull], right: [Pull]) -> Text {
  // A maker who works out both sides gets the same number.
  proved require left.sum(pull => pull.weight * pull.halves.abs())
    == right.sum(pull => pull.weight * pull.halves.abs())

  left_side = left.map(pull => pull.term()).join(" + ")
  right_side = right.map(pull => pull.term()).join(" + ")
  "Check (g x mm): {left_side} = {right_side}"
}

proof fn sides_add_up(pulls: [Pull]) {
  claim pulls.sum(pull => pull.weight * pull.halves)
    == pulls.filter(pull => pull.halves > 0).sum(pull => pull.weight * pull.halves.abs())
      - pulls.filter(pull => pull.halves < 0).sum(pull => pull.weight * pull.halves.abs())
}

// A weight, and how many half millimeters it is to the right of the pivot.
type Pull { weight: Int, halves: Int }

fn Pull.term(self) -> Text {
  "{in_thousands(@weight)} x {in_thousands(500 * @halves.abs())}"
}

type StringRow { ends: Text, lengths: Lengths }

fn stringing(top: Arm, sections: [Section], worked_out: Hanging?) -> Text {
  hanging = worked_out
    else return "Cut the strings so that each level hangs clear below the one above it.\n"

  var rows = sections.flat_map(section => section.arm.hangers.map(hanger => StringRow {
    ends: "arm {section.arm.name} to {name_of(hanger.part)}",
    lengths: hanging.string_for(hanger.part.name()),
  }))

  rows.push(StringRow {
    ends: "the ceiling to arm {top.name}",
    lengths: hanging.string_for(top.name),
  })

  total = rows.sum(row => row.lengths.cut)
  var text = """
    STRINGS
    The mobile reaches {hanging.reach()} mm below the ceiling, and takes {total} mm of string.

    """
  for row in rows {
    text.add("  {row.ends}: cut {row.lengths.cut} mm, tie at {row.lengths.tied} mm\n")
  }

  text
}

fn leftovers(plan: Plan, sections: [Section]) -> Text {
  var text = ""
  used = Set.of(sections.map(section => section.arm.rod.name))
  spare_rods = plan.rods.map(rod => rod.name).filter(name => not used.has(name))
  if not spare_rods.is_empty() { text.add("Rods left over: {spare_rods.join(", ")}\n") }
  if not plan.spare_pieces.is_empty() {
    text.add("Pieces that aren't in the plan: {plan.spare_pieces.map(it => it.name).join(", ")}\n")
  }

  text
}
