import ./mobile { Counterweight, Piece, Rod }

fn bird(grams: Int, width: Int = 20) -> Part {
  :piece(Piece { name: "bird", weight: grams * 1000, width })
}

// An arm whose rod weighs 10 g.
fn arm(length: Int, pivot: Int, hangers: [(Int, Part)], extra: Counterweight? = none) -> Part {
  :arm(Arm {
    name: "arm",
    rod: Rod { name: "rod", weight: 10_000, length },
    pivot,
    hangers: hangers.map(((hole, part)) => Hanger { hole, part }),
    counterweight: extra,
  })
}

// A 100 mm arm of 30 g, whose birds sweep a circle of 80 mm plus their width.
fn pair(width: Int = 20) -> Part { arm(100, 50, [(10, bird(10, width)), (90, bird(10, width))]) }

test "the rod's own weight counts" {
  expect is_sound(arm(200, 70, [(10, bird(25)), (190, bird(10))]), Limits {})
  expect not is_sound(arm(200, 70, [(10, bird(20)), (190, bird(10))]), Limits {})
}

test "the middle of a rod isn't rounded" (pivot_is_left: Bool) {
  pivot = if pivot_is_left { 100 } else { 101 }
  expect not is_sound(arm(201, pivot, [(pivot - 50, bird(9)), (pivot + 50, bird(9))]), Limits {})
}

test "a counterweight counts on its own rod and on the one above, and has limits" {
  extra = Counterweight { mark: 90, weight: 2_000 }
  lower = arm(100, 50, [(10, bird(12)), (90, bird(10))], extra)
  expect is_sound(arm(200, 100, [(10, lower), (190, bird(34))]), Limits {})
  expect not is_sound(arm(200, 100, [(10, lower), (190, bird(32))]), Limits {})
  expect not is_sound(lower, Limits { max_counterweight: 1_999 })

  off_the_end = Counterweight { mark: 130, weight: 1_000 }
  expect not is_sound(arm(100, 50, [(10, bird(12)), (90, bird(10))], off_the_end), Limits {})
}

test "a counterweight may be at an end margin, and no further out" {
  // The birds hang well inside the margins, so only the counterweight can be too close to an end.
  left = arm(100, 50, [(30, bird(10)), (70, bird(14))], Counterweight { mark: 10, weight: 2_000 })
  right = arm(100, 50, [(30, bird(14)), (70, bird(10))], Counterweight { mark: 90, weight: 2_000 })
  helped = each(left, right)
  expect is_sound(helped, Limits { end_margin: 10 })
  expect not is_sound(helped, Limits { end_margin: 11 })
}

test "a lower rod has to balance too" {
  tilted = arm(100, 50, [(10, bird(11)), (90, bird(9))])
  expect is_sound(arm(200, 100, [(10, pair()), (190, bird(30))]), Limits {})
  expect not is_sound(arm(200, 100, [(10, tilted), (190, bird(30))]), Limits {})
}

test "holes may be exactly as close as the maker allows, and no closer" {
  expect is_sound(pair(), Limits { end_margin: 10, hole_spacing: 40 })
  expect not is_sound(pair(), Limits { end_margin: 11 })
  expect not is_sound(pair(), Limits { hole_spacing: 41 })

  four = arm(200, 100, [(10, bird(5)), (40, bird(5)), (160, bird(5)), (190, bird(5))])
  expect is_sound(four, Limits { hole_spacing: 30 })
  expect not is_sound(four, Limits { hole_spacing: 31 })
}

test "pieces keep their clearance from pieces and from rods" {
  expect is_sound(pair(70), Limits {})
  expect not is_sound(pair(71), Limits {})
  expect is_sound(arm(200, 100, [(10, pair()), (190, bird(30, 240))]), Limits {})
  expect not is_sound(arm(200, 100, [(10, pair()), (190, bird(30, 241))]), Limits {})
}

test "pieces on different rods of one level keep their clearance" {
  expect is_sound(arm(200, 100, [(35, pair(40)), (165, pair(40))]), Limits {})
  expect not is_sound(arm(200, 100, [(35, pair(40)), (165, pair(41))]), Limits {})
}

test "two arms can't meet underneath a piece that hangs between them" {
  limits = Limits { hole_spacing: 1, clearance: 1 }
  fits = [(43, pair(39)), (101, bird(30, 2)), (159, pair(31))]
  too_wide = [(43, pair(39)), (101, bird(30, 2)), (159, pair(32))]
  expect is_sound(arm(182, 100, fits), limits)
  expect not is_sound(arm(182, 100, too_wide), limits)
}
