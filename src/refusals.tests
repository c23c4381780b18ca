test "the remark about not trying every choice of rods comes last" {
  chosen_rod: Text? = each(some("oak"), none)
  closest = Stuck {
    arm: BlamedArm { name: "top", chosen_rod },
    holds_only_pieces: each(true, false),
    least_length: 70,
    longest_rod: 69,
    plan_has_a_longer_rod: each(true, false),
  }

  plain = NoDesign.no_fit(NoFit { closest, tried_every_rod: true }).explain()
  expect NoDesign.no_fit(NoFit { closest, tried_every_rod: false }).explain()
    == plain + " (it would have taken too long to try every choice of rods)"
}
