// These tests run the real main on a simulated machine.
import random
import server/scenarios { CommandResult, run_command, start_command }
import ./cases/command { heading, refusal, with_tool }
import ./drilling { Style }
import ./effort { Effort }
import ./maker { Kind, Project, counterweights_on }
import ./row { Load, Row }
import ./small_rods { SmallRod }
import ./stringer { Stringer }

const two_arms = """
  piece wren: 25 g, 40 mm
  piece robin: 10 g, 50 mm
  piece galah: 45 g, 90 mm
  piece emu: 300 g, 200 mm
  rod oak: 300 mm, 20 g
  rod pine: 200 mm, 10 g
  rod broom: 1200 mm, 400 g
  arm top: galah, lower
  arm lower: wren, robin

  """

fn with_plan_file(scene: fn()) {
  scenarios.run(main, autostart: false, files: [("plan.txt", two_arms)], scene)
}

// The marks and the sums here were worked out by hand.
test "a plan in a file or on standard input gets its drilling list" with scenarios {
  stdout = heading("110 g", "570 mm") + """
    1. Arm lower, on level 1: use rod pine (200 mm, 10 g)
       10 mm  drill  for wren (25 g)
       70 mm  drill  BALANCE POINT, hangs from arm top
      190 mm  drill  for robin (10 g)
      Check (g x mm): 25 x 60 = 10 x 120 + 10 x 30

    2. Arm top, on level 0: use rod oak (300 mm, 20 g)
       10 mm  drill  for galah (45 g)
      150 mm  drill  BALANCE POINT, hangs from the ceiling
      290 mm  drill  for arm lower (45 g)
      Check (g x mm): 45 x 140 = 45 x 140

    Cut the strings so that each level hangs clear below the one above it.
    Rods left over: broom
    Pieces that aren't in the plan: emu

    """
  with_plan_file(() => {
    expect run_command("plan.txt") == CommandResult { stdout }
    expect run_command("", input: two_arms) == CommandResult { stdout }
  })
}

test "a counterweight is listed at its mark, and counted in the check" with scenarios {
  input = "piece a: 500 g, 40 mm\npiece b: 20 g, 40 mm\nrod r: 200 mm, 10 g\narm top: a, b"
  with_tool(() => {
    expect run_command("", input: input).stdout.contains("""
      1. Arm top, on level 0: use rod r (200 mm, 10 g)
         10 mm  drill  for a (500 g)
         20 mm  drill  BALANCE POINT, hangs from the ceiling
        180 mm  stick  a 5 g counterweight (it needs no hole)
        190 mm  drill  for b (20 g)
        Check (g x mm): 500 x 10 = 20 x 170 + 10 x 80 + 5 x 160
      """)
    expect run_command("", input: input + "\nmax counterweight: 0 g").exit_code == 1
  })
}

test "a plan that can't be read exits with 2, and says why" with scenarios {
  with_tool(() => {
    expect run_command("x") == refusal(2, "\"x\": no such file or folder")
    expect run_command("", input: "\narm top: owl")
      == refusal(2, "line 2: no piece or arm is named `owl`")
    expect run_command("", input: [0xff])
      == refusal(2, "the plan has to be saved as plain text, in UTF-8")
    expect run_command("--help").stdout.contains("usage")
  })
}

test "the example plan can be made" with scenarios {
  with_plan_file(() => {
    made = run_command("", input: run_command("--example").stdout)
    expect made.exit_code == 0 and made.stdout.contains("3. Arm top, on level 0: use rod jarrah")
    expect run_command("--example plan.txt").exit_code == 2
  })
}

test "a reader that goes away ends the tool with 141" with scenarios {
  with_plan_file(() => {
    process = start_command("plan.txt")
    process.close_output()
    expect process.wait_for_exit(1m) == 141
  })
}

test "a mobile that's built from the printed list keeps every rule" {
  set_time_limit(120s)
  var made = 0, with_counterweight = 0
  for seed in 0..1_000 {
    project = Project(seed, :real)
    list = drilling_list(project.plan_file()) catch NoDesign.no_fit(_) { continue }
    project.build_from(list)
    for (rod, _) in project.helped_rods(list) { expect not rod.has_exact() }
    made += 1
    if list.contains("counterweight") { with_counterweight += 1 }
  }

  // These are the search's scores today, which a change shouldn't lower. Refusals are tested below.
  expect made >= 621 and made - with_counterweight >= 292 and with_counterweight > 100
}

test "a finished toy has just the counterweights that the model picks" {
  var helped = 0
  for seed in 0..1_000 {
    project = Project(seed, :toy)
    list = drilling_list(project.plan_file()) catch NoDesign.no_fit(_) { continue }
    project.build_from(list)
    for (rod, weight) in project.helped_rods(list) {
      expect rod.exact().is_empty() and rod.best_counterweight() == weight
      helped += 1
    }
  }

  expect helped > 300
}

fn is_refused(project: Project) -> Bool {
  _ = drilling_list(project.plan_file()) catch NoDesign.no_fit(_) { return true }
  false
}

test "a toy is only refused if no choice of rods and holes would make it" {
  set_time_limit(120s)
  var refused = 0
  for seed in 0..1_000 {
    project = Project(seed, :toy)
    if is_refused(project) {
      expect not project.can_be_made(rod => rod.outcomes())
      refused += 1
    } else if seed < 200 {
      expect project.can_be_made(rod => rod.outcomes())  // Or the model could always say no.
    }
  }

  expect refused > 200
}

// A real rod has too many drillings to try, so these are the three that the search chooses among.
fn in_each_style(small: SmallRod) -> List<Load> {
  var loads = List<Load>()
  for style in Style.all {
    var effort = Effort { steps_left: 1_000_000_000 }
    found = drilling.drill(Row(small.loads, small.limits), small.rod, style, edit effort) catch _ {
      panic("a rod with four loads is soon drilled")
    }

    if found is some(it) {
      loads.push(small.outcome(it.pivot, it.holes, it.counterweight?.weight else 0))
    }
  }

  loads
}

test "a real plan is refused just when no choice of rods and styles would make it" {
  set_time_limit(120s)
  for seed in 0..1_000 {
    project = Project(seed, :real)
    expect is_refused(project) == not project.can_be_made(in_each_style)
  }
}

test "an untidy plan that chooses its own rods gets the mobile that was meant" {
  var made = 0
  for seed in 0..500 {
    var project = Project(seed, :real), rng = random.new(u64(seed + 1_000_000))
    project.choose_rods(edit rng)
    list = drilling_list(project.untidy_plan_file(edit rng)) catch NoDesign.no_fit(_) {
      expect not project.can_be_made(in_each_style)
      continue
    }

    project.build_from(list)
    made += 1
  }

  expect made > 200
}

fn list_for(project: Project) -> Text? {
  drilling_list(project.plan_file()) catch NoDesign.no_fit(_) { return none }
}

// It has up to four arms, and about one in three has some of its rods chosen.
fn project_with_six_rods(seed: Int, kind: Kind) -> Project {
  var project = Project(seed, kind), rng = random.new(u64(seed + 1_000_000))
  project.stock_up(6, kind, edit rng)
  if rng.below(4) == 0 { project.choose_rods(edit rng) }
  project
}

test "no arm could take a shorter leftover rod and get a list with no more counterweights" {
  set_time_limit(120s)
  kind = each(Kind.all)
  var compared = 0
  for seed in 0..400 {
    project = project_with_six_rods(seed, kind)
    list = list_for(project) else continue
    for other in project.shorter_choices(list).filter_map(list_for) {
      expect counterweights_on(other) > counterweights_on(list)
      compared += 1
    }
  }

  expect compared > 100
}

test "a list is one that some choice of every rod gets, and none gets fewer counterweights" {
  set_time_limit(120s)
  kind = each(Kind.all)
  var helped = 0, largest = 0
  for seed in 0..100 {
    project = project_with_six_rods(seed, kind)
    others = project.full_choices().filter_map(list_for)
    list = list_for(project) else {
      expect others.is_empty()
      continue
    }

    expect counterweights_on(list) == others.map(other => counterweights_on(other)).min()
    expect others.has(list)
    if counterweights_on(list) > 0 { helped += 1 }
    if project.arms.size == kind.parts { largest += 1 }
  }

  expect helped > 10 and largest > 10
}

test "the strings are listed or refused as the model says, and change nothing else" {
  set_time_limit(120s)
  has_step = each(false, true)
  var listed = 0, refused = 0
  for seed in 0..600 {
    project = Project(seed, :real)
    var rng = random.new(u64(seed + 1_000_000))
    var model = Stringer(project.arms, project.clearance, edit rng)
    if has_step { model.choose_step(edit rng) }
    strung = model.add_to(project.plan_file())
    plain = drilling_list(project.plan_file()) catch NoDesign(reason) {
      expect drilling_list(strung) fails NoDesign(same) and same == reason
      continue
    }

    if model.refusal() is some(message) {
      expect drilling_list(strung) fails NoStrings(reason) and reason.explain() == message
      refused += 1
    } else {
      advice = "Cut the strings so that each level hangs clear below the one above it.\n"
      expect drilling_list(strung) == plain.replace(advice, model.section())
      listed += 1
    }
  }

  expect listed > 100 and refused > 100
}

// A refusal for want of length: "found no rod for arm `ARM`: LEAD LENGTH mm to turn, and RODS".
data Shortfall { arm: Text, lead: Text, length: Int, rods: Text }

fn shortfall(plan_file: Str) -> Shortfall? {
  _ = drilling_list(plan_file) catch NoDesign(reason) { return read_shortfall(reason.explain()) }
  none
}

fn read_shortfall(message: Str) -> Shortfall? {
  rest = try message.strip_prefix("found no rod for arm `")
  (arm, some(why)) = rest.cut_text("`: ") else panic("a refusal names an arm")
  (room, some(rods)) = why.cut_text(" mm to turn, and ") else panic("it goes on to the rods")
  (lead, some(length)) = room.cut_last(' ') else panic("it gives a length")
  Shortfall { arm, lead, length: length.to_int() else panic("a length is a whole number"), rods }
}

test "no rod that's shorter than a toy's arm is said to need has room for its parts" {
  var just_enough = 0, tries = 0
  for seed in 0..2_000 {
    var project = Project(seed, :toy), rng = random.new(u64(seed + 1_000_000))
    project.shorten_rods(edit rng)
    told = shortfall(project.plan_file()) else continue
    if told.lead == "its parts need at least" {
      expect not project.has_room_on(told.arm, told.length - 1)
      if project.has_room_on(told.arm, told.length) { just_enough += 1 }
    } else {
      expect told.lead == "in the closest try its parts took" and project.holds_an_arm(told.arm)
      tries += 1
    }
  }

  expect just_enough > 100 and tries > 100
}

test "what a refusal says about the rods is true of the plan, however that was typed" {
  var said = List<Text>()
  for seed in 0..2_000 {
    var project = Project(seed, :real), rng = random.new(u64(seed + 1_000_000))
    project.shorten_rods(edit rng)
    if rng.below(2) == 0 { project.choose_rods(edit rng) }
    told = shortfall(project.untidy_plan_file(edit rng)) else continue
    expect project.truths_about_rods(told.arm).has(told.rods)
    said.push(told.rods)
  }

  expect said.count(it => it.contains("you chose")) > 100
  expect said.count(it => it.contains("rod left") and it.ends_with("mm")) > 100
  expect said.count(it => it.ends_with("other arms")) > 100
}

test "a line that's typed twice is always pointed out" {
  for seed in 0..100 {
    text = Project(seed, :real).plan_file()
    lines = text.lines()
    for line in lines {
      expect drilling_list(text + line) fails Mistake { line: some(at), .. }
        and at == lines.size + 1
    }
  }
}

test "a mobile that has been made before is found again from its rods" {
  slack = each(3, 10, 30, 100)
  var found = 0
  for seed in 0..1_000 {
    project = Project.known_to_fit(seed, slack) else continue
    project.build_from(drilling_list(project.plan_file()))
    found += 1
  }

  expect found > 200
}

// Five times as many seeds as the tests above try turned up just these two misses. See README.md.
test "the search is known to miss these random plans" {
  toy = Project(4_886, :toy)
  expect is_refused(toy) and toy.can_be_made(rod => rod.outcomes())
  real = Project.known_to_fit(3_510, slack: 10) else panic("this seed gives a mobile")
  expect is_refused(real) and not real.can_be_made(in_each_style)
}
