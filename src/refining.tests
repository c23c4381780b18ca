import random
import ./effort { OutOfEffort }
import ./helpers/workshops { try_to_fit, with_steps }
import ./plan { Plan }

// A row of nearly equal birds, and rods for it. Some rods take far more work than others.
fn crowded_plan(seed: Int) -> Plan {
  var rng = random.new(u64(seed)), text = ""
  birds = List.filled_by(9 + rng.below(6), at => "bird{at}")
  grams = 20 + rng.below(70)
  for bird in birds { text.add("piece {bird}: {grams}.{rng.below(2)} g, 30 mm\n") }
  for rod in 0..8 {
    length = 40 * birds.size + 2 * rng.below(300)
    text.add("rod r{rod}: {length} mm, {length / 20}.{rng.below(10)} g\n")
  }

  plan.read(text + "arm top: {birds.join(", ")}")
}

// Returns none if the plan is refused. Fitting and swapping each get this many steps.
fn counterweights_within(steps_left: Int, wanted: Plan) -> Int? {
  var done = try with_steps(steps_left, wanted, try_to_fit)
  with_steps(steps_left, wanted, (edit shop) => {
    swap_rods(edit shop, edit done) catch OutOfEffort {} {}
  })

  counterweights(done)
}

test "a rod that's easy to drill does as well among other rods as it does alone" {
  var easy = 0
  for seed in 0..2_000 {
    wanted = crowded_plan(seed)
    alone =
      wanted.rods.filter_map(rod => counterweights_within(50_000, Plan { ..wanted, rods: [rod] }))

    fewest = alone.min() else continue
    expect counterweights_within(5_000_000, wanted) is some(together) and together <= fewest
    easy += 1
  }

  expect easy > 500
}
