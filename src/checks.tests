import ./mobile { Counterweight, Piece, Rod }
import ./plan { PlannedArm }

fn bird(grams: Int, width: Int = 20) -> Part {
  :piece(Piece { name: "bird", weight: grams * 1000, width })
}

// An arm whose rod weighs 10 g.
fn arm(length: Int, pivot: Int, hangers: [(Int, Part)], extra: Counterweight? = none) -> Part {
  :arm(Arm {
    name: "arm",
    rod: Rod { name: "rod", weight: 10_000, length },
    pivot,
    hangers: hangers.map(((hole, part)) => Hanger { hole, part }),
    counterweight: extra,
  })
}

// A 100 mm arm of 30 g, whose birds sweep a circle of 80 mm plus their width.
fn pair(width: Int = 20) -> Part { arm(100, 50, [(10, bird(10, width)), (90, bird(10, width))]) }

test "the rod's own weight counts" {
  expect is_sound(arm(200, 70, [(10, bird(25)), (190, bird(10))]), Limits {})
  expect not is_sound(arm(200, 70, [(10, bird(20)), (190, bird(10))]), Limits {})
}

test "the middle of a rod isn't rounded" (pivot_is_left: Bool) {
  pivot = if pivot_is_left { 100 } else { 101 }
  expect not is_sound(arm(201, pivot, [(pivot - 50, bird(9)), (pivot + 50, bird(9))]), Limits {})
}

test "a counterweight counts on its own rod and on the one above, and has limits" {
  extra = Counterweight { mark: 90, weight: 2_000 }
  lower = arm(100, 50, [(10, bird(12)), (90, bird(10))], extra)
  expect is_sound(arm(200, 100, [(10, lower), (190, bird(34))]), Limits {})
  expect not is_sound(arm(200, 100, [(10, lower), (190, bird(32))]), Limits {})
  expect not is_sound(lower, Limits { max_counterweight: 1_999 })

  off_the_end = Counterweight { mark: 130, weight: 1_000 }
  expect not is_sound(arm(100, 50, [(10, bird(12)), (90, bird(10))], off_the_end), Limits {})
}

test "a counterweight may be at an end margin, and no further out" {
  // The birds hang well inside the margins, so only the counterweight can be too close to an end.
  left = arm(100, 50, [(30, bird(10)), (70, bird(14))], Counterweight { mark: 10, weight: 2_000 })
  right = arm(100, 50, [(30, bird(14)), (70, bird(10))], Counterweight { mark: 90, weight: 2_000 })
  helped = each(left, right)
  expect is_sound(helped, Limits { end_margin: 10 })
  expect not is_sound(helped, Limits { end_margin: 11 })
}

test "a lower rod has to balance too" {
  tilted = arm(100, 50, [(10, bird(11)), (90, bird(9))])
  expect is_sound(arm(200, 100, [(10, pair()), (190, bird(30))]), Limits {})
  expect not is_sound(arm(200, 100, [(10, tilted), (190, bird(30))]), Limits {})
}

test "holes may be exactly as close as the maker allows, and no closer" {
  expect is_sound(pair(), Limits { end_margin: 10, hole_spacing: 40 })
  expect not is_sound(pair(), Limits { end_margin: 11 })
  expect not is_sound(pair(), Limits { hole_spacing: 41 })

  four = arm(200, 100, [(10, bird(5)), (40, bird(5)), (160, bird(5)), (190, bird(5))])
  expect is_sound(four, Limits { hole_spacing: 30 })
  expect not is_sound(four, Limits { hole_spacing: 31 })
}

test "pieces keep their clearance from pieces and from rods" {
  expect is_sound(pair(70), Limits {})
  expect not is_sound(pair(71), Limits {})
  expect is_sound(arm(200, 100, [(10, pair()), (190, bird(30, 240))]), Limits {})
  expect not is_sound(arm(200, 100, [(10, pair()), (190, bird(30, 241))]), Limits {})
}

test "pieces on different rods of one level keep their clearance" {
  expect is_sound(arm(200, 100, [(35, pair(40)), (165, pair(40))]), Limits {})
  expect not is_sound(arm(200, 100, [(35, pair(40)), (165, pair(41))]), Limits {})
}

test "two arms can't meet underneath a piece that hangs between them" {
  limits = Limits { hole_spacing: 1, clearance: 1 }
  fits = [(43, pair(39)), (101, bird(30, 2)), (159, pair(31))]
  too_wide = [(43, pair(39)), (101, bird(30, 2)), (159, pair(32))]
  expect is_sound(arm(182, 100, fits), limits)
  expect not is_sound(arm(182, 100, too_wide), limits)
}

const wren = Piece { name: "wren", weight: 10_000, width: 20 }
const emu = Piece { name: "emu", weight: 90_000, width: 50 }

// These are alike but for their names, so only a name tells them apart.
fn dowel(name: Str) -> Rod { Rod { name, weight: 10_000, length: 200 } }

// The top arm has to be on the oak, and holds an arm with the wren, and then the emu.
fn two_arms() -> Plan {
  Plan {
    arms: [
      PlannedArm { name: "low", rod: none, parts: [:piece(wren)] },
      PlannedArm { name: "top", rod: 1, parts: [:arm(0), :piece(emu)] },
    ],
    rods: [dowel("pine"), dowel("oak"), dowel("ash")],
    spare_pieces: [],
    limits: Limits {},
  }
}

// Where the holes are has no bearing on whether a mobile follows its plan.
fn made(name: Str, rod: Rod, parts: [Part]) -> Arm {
  Arm { name, rod, pivot: 0, hangers: parts.map(part => Hanger { hole: 0, part }) }
}

fn low(rod: Rod = dowel("pine"), piece: Piece = wren) -> Part {
  :arm(made("low", rod, [:piece(piece)]))
}

fn is_accepted(parts: [Part], rod: Rod = dowel("oak")) -> Bool {
  follows_plan(made("top", rod, parts), two_arms())
}

test "an arm may be on any spare rod, unless the plan chooses one" {
  expect is_accepted([low(dowel(each("pine", "ash"))), :piece(emu)])
  expect not is_accepted([low(), :piece(emu)], dowel("ash"))
}

test "a rod can't be used twice, made up or altered" {
  pine = dowel("pine")
  rod = each(dowel("oak"), dowel("elm"), Rod { ..pine, length: 199 }, Rod { ..pine, weight: 9_990 })
  expect not is_accepted([low(rod), :piece(emu)])
}

test "a piece can't be dropped, added, moved or altered" {
  expect not is_accepted([low()])
  expect not is_accepted([low(), :piece(emu), :piece(emu)])
  expect not is_accepted([:piece(emu), low()])
  expect not is_accepted([low(piece: emu), :piece(wren)])
  expect not is_accepted([:piece(wren), :piece(emu)])
  altered =
    each(Piece { ..wren, weight: 10_010 }, Piece { ..wren, width: 19 }, Piece { ..wren, name: "x" })
  expect not is_accepted([low(piece: altered), :piece(emu)])
}

test "an arm can't be left out or made twice, even if the plan was put together wrongly" {
  var upside_down = two_arms()
  upside_down.arms.reverse()
  expect not follows_plan(made("low", dowel("pine"), [:piece(wren)]), upside_down)

  var namesakes = two_arms()
  namesakes.arms.insert(1, PlannedArm { name: "low", rod: none, parts: [:piece(emu)] })
  expect not follows_plan(made("top", dowel("oak"), [low(), :piece(emu)]), namesakes)

  var doubled = two_arms()
  doubled.arms[1].parts = [:arm(0), :arm(0)]
  expect not follows_plan(made("top", dowel("oak"), [low(), low(dowel("ash"))]), doubled)
}
