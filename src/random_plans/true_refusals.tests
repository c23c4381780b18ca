// Checks that what a refusal says is true of the plan.
import ../entries { Mistake }
import ../main { drilling_list }
import ../models/projects { Project }
import ../models/seeds { second_rng }
import ../models/typist { typed, typed_untidily }
import ../models/ways { has_room_on }
import ../refusals { NoDesign }

// A refusal for want of length: "found no rod for arm `ARM`: LEAD LENGTH mm to turn, and RODS".
data Shortfall { arm: Text, lead: Text, length: Int, rods: Text }

fn shortfall(plan_file: Str) -> Shortfall? {
  _ = drilling_list(plan_file) catch NoDesign(reason) { return read_shortfall(reason.explain()) }
  none
}

fn read_shortfall(message: Str) -> Shortfall? {
  rest = try message.strip_prefix("found no rod for arm `")
  (arm, some(why)) = rest.cut_text("`: ") else panic("a refusal names an arm")
  (room, some(rods)) = why.cut_text(" mm to turn, and ") else panic("it goes on to the rods")
  (lead, some(length)) = room.cut_last(' ') else panic("it gives a length")
  Shortfall { arm, lead, length: length.to_int() else panic("a length is a whole number"), rods }
}

fn holds_an_arm(project: Project, arm: Str) -> Bool {
  project.arms[arm].any(part => project.arms.has(part))
}

test "no rod that's shorter than a toy's arm is said to need has room for its parts" {
  var just_enough = 0, tries = 0
  for seed in 0..2_000 {
    var project = Project(seed, :toy), rng = second_rng(seed)
    project.shorten_rods(edit rng)
    told = shortfall(typed(project)) else continue
    if told.lead == "its parts need at least" {
      expect not has_room_on(project, told.arm, told.length - 1)
      if has_room_on(project, told.arm, told.length) { just_enough += 1 }
    } else {
      expect told.lead == "in the closest try its parts took" and holds_an_arm(project, told.arm)
      tries += 1
    }
  }

  expect just_enough > 100 and tries > 100
}

// Each thing that a refusal could truly say of the rods that an arm had.
fn truths_about_rods(project: Project, arm: Str) -> List<Text> {
  if project.chosen_rods.get(arm) is some(rod) {
    return ["rod `{rod}`, which you chose for it, is {project.rods[rod].size} mm"]
  }

  chosen = project.chosen_rods.values()
  free = project.rods.keys().filter(rod => not chosen.has(rod)).map(rod => project.rods[rod].size)

  // A longer rod that the plan leaves free can only have gone to another arm with no chosen rod.
  takers = project.arms.size - chosen.size - 1
  free.filter(length => free.count(other => other > length) <= takers).map(length => {
    is_longest = project.rods.all((_, rod) => rod.size <= length)
    others = if is_longest { "" } else { "; the longer rods went to other arms" }
    "the longest rod left for it is {length} mm{others}"
  })
}

test "what a refusal says about the rods is true of the plan, however that was typed" {
  var said = List<Text>()
  for seed in 0..2_000 {
    var project = Project(seed, :real), rng = second_rng(seed)
    project.shorten_rods(edit rng)
    if rng.below(2) == 0 { project.choose_rods(edit rng) }
    told = shortfall(typed_untidily(project, edit rng)) else continue
    expect truths_about_rods(project, told.arm).has(told.rods)
    said.push(told.rods)
  }

  expect said.count(it => it.contains("you chose")) > 100
  expect said.count(it => it.contains("rod left") and it.ends_with("mm")) > 100
  expect said.count(it => it.ends_with("other arms")) > 100
}

test "a line that's typed twice is always pointed out" {
  for seed in 0..100 {
    text = typed(Project(seed, :real))
    lines = text.lines()
    for line in lines {
      expect drilling_list(text + line) fails Mistake { line: some(at), .. }
        and at == lines.size + 1
    }
  }
}
