import ./plan as plan_file

// A chain of arms, with this many rods to choose from.
fn plan_with(arms: Int, rods: Int) -> Plan {
  var text = "piece a0: 1 g, 1 mm\n"
  for arm in 1..=arms { text.add("arm a{arm}: a{arm - 1}\n") }
  for rod in 0..rods { text.add("rod r{rod}: 100 mm, 1 g\n") }
  plan_file.read(text)
}

test "only a small plan that has met no hard rod gets new steps for each choice" {
  stage = each(Stage.all)
  expect steps_for_a_choice(stage, plan_with(arms: 4, rods: 6), false) is not none
  expect steps_for_a_choice(stage, plan_with(arms: 4, rods: 6), true) is none
  expect steps_for_a_choice(stage, plan_with(arms: 5, rods: 6), false) is none
  expect steps_for_a_choice(stage, plan_with(arms: 4, rods: 7), false) is none
}

test "the first search can give a rod a full try, and a pass that improves a mobile can't" {
  steps = steps_to_fit(plan_with(arms: 1, rods: 1))
  expect steps_for_a_rod(steps, steps) >= steps_for_a_full_try
  expect Pass.all.all(pass => steps_for_a_rod(pass.steps, pass.steps) < steps_for_a_full_try)
}

// README.md gives this limit. The worst case is a hard rod in the second search.
test "a small plan stops comparing within 1.1 billion steps of a hard rod" {
  steps = steps_to_fit(plan_with(arms: 4, rods: 6))
  left_after_the_rod = steps - steps_for_a_rod(steps, steps)
  expect left_after_the_rod + Pass.try_all_choices.steps + Pass.shorten_rods.steps <= 1_100_000_000
}
