import ./helpers/workshops { with_steps }
import ./mobile { Hanger }
import ./models/projects { Project }
import ./models/seeds { second_rng }
import ./models/typist { typed, typed_untidily }
import ./plan as plan_file
import ./refusals { BlamedArm, Stuck }

fn designed(text: Str) -> Arm { design(plan_file.read(text)) }

// Each arm's rod, from the bottom up.
fn rods_in(arm: Arm) -> List<Text> {
  lower = arm.hangers.flat_map(it => if it.part is :arm(below) { rods_in(below) } else { [] })
  lower + [arm.rod.name]
}

const birds = """
  piece a: 10 g, 40 mm
  piece b: 10 g, 40 mm
  piece c: 30 g, 40 mm

  """

test "each arm gets the shortest rod that suits it, and a rod is used once" {
  rods = "rod long: 400 mm, 10 g\nrod stub: 60 mm, 2 g\nrod x: 200 mm, 10 g\nrod y: 200 mm, 10 g\n"
  expect rods_in(designed(birds + rods + "arm top: low, c\narm low: a, b")) == ["x", "y"]
}

test "a rod that the plan names is kept for its arm" {
  rods = "rod short: 200 mm, 10 g\nrod long: 300 mm, 10 g\n"
  top = designed(birds + rods + "arm top on short: low, c\narm low: a, b")
  expect rods_in(top) == ["long", "short"]
}

test "a plan that can't be made is refused" {
  expect designed(birds + "arm top: a, b") fails NoDesign.too_few_rods(1, 0)
  closest = Stuck {
    arm: BlamedArm { name: "top", chosen_rod: none },
    holds_only_pieces: true,
    least_length: 70,
    longest_rod: 69,
    plan_has_a_longer_rod: false,
  }

  expect designed(birds + "rod stub: 69 mm, 2 g\narm top: a, b") fails NoDesign.no_fit(NoFit {
    closest,
    tried_every_rod: true,
  })

  expect designed(birds + "rod stub: 70 mm, 2 g\narm top: a, b").pivot == 35
}

// The holes of the first thing that hangs from an arm.
fn lower_holes(top: Arm) -> List<Int> {
  :arm(lower) = top.hangers[0].part else panic("an arm hangs first")
  lower.hangers.map(hanger => hanger.hole)
}

test "a lower arm is spread out only if there's room for that above" {
  arms = """
    piece d: 10 g, 40 mm
    piece e: 10 g, 40 mm
    rod x: 100 mm, 10 g
    rod y: 100 mm, 10 g
    arm top on t: left, right
    arm left: a, b
    arm right: d, e

    """
  expect lower_holes(designed(birds + arms + "rod t: 150 mm, 10 g")) == [10, 90]
  expect lower_holes(designed(birds + arms + "rod t: 130 mm, 10 g")) == [25, 75]
}

test "a lower arm gives up a short rod that only the top can use" {
  // On the light rod, the lower arm is too light to lift the emu.
  top = designed("""
    piece a: 10 g, 40 mm
    piece b: 10 g, 40 mm
    piece emu: 1000 g, 40 mm
    rod light: 200 mm, 10 g
    rod heavy: 210 mm, 40 g
    max counterweight: 0 g
    end margin: 5 mm
    arm top: emu, low
    arm low: a, b
    """)
  expect rods_in(top) == ["heavy", "light"]
}

test "a spare rod is used if it saves a counterweight, unless the plan names the rod" {
  rods = "rod odd: 201 mm, 13 g\nrod even: 220 mm, 14 g\n"
  free = designed(birds + rods + "arm top: a, b")
  expect free.rod.name == "even" and free.counterweight is none
  named = designed(birds + rods + "arm top on odd: a, b")
  expect named.rod.name == "odd" and named.counterweight is not none
}

test "two arms swap rods if that saves a counterweight" {
  // The odd rod's own moment ends in a half, which only the 30.5 g piece can cancel.
  top = designed(
    birds + """
      piece d: 30.5 g, 40 mm
      rod odd: 301 mm, 13 g
      rod even: 320 mm, 14 g
      arm top: low, d
      arm low: a, b
      """
  )
  expect rods_in(top) == ["even", "odd"] and top.counterweight is none
}

test "a counterweight is never added just to save room, even if the plan is then refused" {
  // The lighter rod only balances exactly far from its middle, and so sweeps a wide circle.
  text = """
    piece a: 30.3 g, 40 mm
    piece b: 79.2 g, 40 mm
    piece c: 120 g, 40 mm
    rod y: 300 mm, 12 g
    arm low on x: a, b
    arm top on y: low, c

    """
  expect designed(text + "rod x: 400 mm, 16.3 g") fails NoDesign.no_fit(no_fit)
    and no_fit.closest.least_length == 325
  expect rods_in(designed(text + "rod x: 400 mm, 16.31 g")) == ["x", "y"]
}

// This records a limit of the search, and should change if that's ever lifted. See README.md.
test "a mobile is missed if it needs a drilling that none of the three styles picks" {
  wanted = plan_file.read("""
    piece a: 63.6 g, 57 mm
    piece b: 52.8 g, 65 mm
    piece c: 44.9 g, 87 mm
    piece d: 52.8 g, 95 mm
    piece e: 25.2 g, 14 mm
    rod short: 106 mm, 12.6 g
    rod middle: 197 mm, 26.8 g
    rod long: 219 mm, 21.4 g
    end margin: 7 mm
    hole spacing: 22 mm
    clearance: 7 mm
    max counterweight: 1 g
    arm top: left, right
    arm left: a, b
    arm right: c, d, e
    """)
  left = by_hand(wanted, 0, 49, [15, 89], [])
  right = by_hand(wanted, 1, 94, [16, 117, 180], [])
  top = by_hand(wanted, 2, 117, [8, 212], [left, right])
  expect checks.is_sound(:arm(top), wanted.limits) and checks.follows_plan(top, wanted)
  expect design(wanted) fails NoDesign.no_fit(_)
}

test "a mobile that's missed isn't said to need a longer rod" {
  wanted = plan_file.read("""
    piece wren: 17 g, 60 mm
    piece galah: 56 g, 80 mm
    piece robin: 21 g, 60 mm
    piece magpie: 52 g, 100 mm
    rod pine: 160 mm, 7 g
    rod ash: 180 mm, 5 g
    rod oak: 230 mm, 8 g
    arm top: left, right
    arm left on pine: wren, galah
    arm right on ash: robin, magpie
    """)
  left = by_hand(wanted, 0, 79, [16, 98], [])
  right = by_hand(wanted, 1, 102, [38, 129], [])
  top = by_hand(wanted, 2, 110, [12, 210], [left, right])
  expect checks.is_sound(:arm(top), wanted.limits) and checks.follows_plan(top, wanted)
  expect design(wanted) fails reason
    and reason.explain()
      == "found no rod for arm `top`: in the closest try its parts took 232 mm "
        + "to turn, and the longest rod left for it is 230 mm"
}

// Puts one of the plan's arms on the rod in the same position.
fn by_hand(wanted: Plan, arm: Size, pivot: Int, holes: [Int], below: [Arm]) -> Arm {
  hangers = List.filled_by(holes.size, at => Hanger {
    hole: holes[at],
    part: match wanted.arms[arm].parts[at] {
      :piece(piece) => :piece(piece)
      :arm(lower) => :arm(below[lower])
    },
  })

  Arm { name: wanted.arms[arm].name, rod: wanted.rods[arm], pivot, hangers }
}

// Whether these balance on a rod of about 700 mm takes too long to settle. On a rod of 600 mm they
// need a counterweight, and on one of 900 mm they don't.
fn matching_birds(arm: Str) -> Text {
  tenths = [8, 7, 8, 7, 7, 7, 8, 7, 7, 7, 7, 8]
  var text = ""
  for at, tenth in tenths { text.add("piece bird {at}: 70.{tenth} g, 31 mm\n") }
  text + "arm {arm}: {List.filled_by(tenths.size, at => "bird {at}").join(", ")}\n"
}

test "an arm that was put right isn't blamed when the search gives up on a later one" {
  // The emu can only be lifted once `low` has been moved to the heavy rod.
  text = matching_birds("row on dowel") + """
    piece wren: 10 g, 40 mm
    piece robin: 10 g, 40 mm
    piece emu: 700 g, 40 mm
    rod light: 200 mm, 5 g
    rod heavy: 210 mm, 40 g
    rod bar: 200 mm, 10 g
    rod dowel: 700 mm, 35.3 g
    rod beam: 1000 mm, 100 g
    max counterweight: 0 g
    arm low: wren, robin
    arm middle on bar: emu, low
    arm top on beam: middle, row
    """
  expect designed(text) fails NoDesign(reason)
    and reason.explain()
      == "gave up on arm `row` after a long search on rod `dowel`, which you chose for it: "
        + "try a longer rod, fewer things on it, or weights with fewer decimals"
}

test "a rod that's too hard to settle doesn't stop a longer one from being tried" {
  rods = "rod hard: 700 mm, 35.3 g\nrod long: 900 mm, 35.3 g\n"
  expect designed(matching_birds("top") + rods).rod.name == "long"
}

test "a rod that's too hard to settle doesn't stop a longer one from saving a counterweight" {
  rods = "rod short: 600 mm, 35.3 g\nrod hard: 700 mm, 35.3 g\nrod long: 900 mm, 35.3 g\n"
  top = designed(matching_birds("top") + rods)
  expect top.rod.name == "long" and top.counterweight is none
}

test "a rod that might only just balance doesn't stop a longer one from being tried" {
  top = designed("""
    piece a: 205.6 g, 106 mm
    piece b: 42.2 g, 111 mm
    piece c: 258.2 g, 107 mm
    piece d: 350.4 g, 106 mm
    piece e: 240.5 g, 105 mm
    piece f: 82.7 g, 31 mm
    piece g: 54.2 g, 61 mm
    piece h: 279.1 g, 35 mm
    rod x: 220 mm, 8.8 g
    rod y: 200 mm, 8 g
    rod hard: 550 mm, 22 g
    rod long: 600 mm, 24 g
    arm top: a, middle, b, c
    arm middle on y: low, d
    arm low on x: e, f, g, h
    """)
  expect top.rod.name == "long"
}

fn refusal_within(steps: Int, wanted: Plan) -> Text? {
  _ = with_steps(steps, wanted, search) catch reason { return reason.explain() }
  none
}

test "every refusal names the rod that was chosen for its arm, and no other" {
  set_time_limit(120s)
  var seen = Map<(Text, Bool), Int>()
  for seed in 0..1_000 {
    var project = Project(seed, :real), rng = second_rng(seed)
    project.stock_up(7, :real, edit rng)  // With fewer, a search that gave up would start again.
    project.choose_rods(edit rng)
    for steps_left in [3_000, 100_000, 3_000_000] {
      wanted = plan_file.read(typed_untidily(project, edit rng))
      message = refusal_within(steps_left, wanted) else continue
      [lead, arm, ..] = message.split('`').list() else panic("a refusal names an arm")
      if project.chosen_rods.get(arm) is some(rod) {
        expect message.contains("rod `{rod}`, which you chose for it")
      } else {
        expect not message.contains("rod `") and not message.contains("chose")
      }

      seen.increment((lead, project.chosen_rods.has(arm)))
    }
  }

  // Each of the three refusals came up, both with a chosen rod and without.
  expect seen.size == 6 and seen.values().all(count => count > 10)
}

test "a refusal keeps its words if the second search finds nothing" {
  var gave_up = 0
  for seed in 0..100 {
    wanted = plan_file.read(typed(Project(seed, :real)))
    message = refusal_within(3_000, wanted) else continue
    expect with_steps(3_000, wanted, fitting.fit) fails first and first.explain() == message
    if message.starts_with("gave up") and not wanted.chooses_every_rod() { gave_up += 1 }
  }

  expect gave_up > 10
}
