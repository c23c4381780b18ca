import ./effort { OutOfEffort }
import ./models/small_rods { Scales, small_rod }
import ./row { Load }
import ./settings { Limits }

test "a drilling is found whenever trying them all finds one" {
  scales = each(Scales.all)
  var solved = 0
  for seed in 0..2_000 {
    small = small_rod(seed, scales)
    row = Row(small.loads, small.limits)
    lever = Lever(row, small.rod)
    var effort = Effort { steps_left: 1_000_000 }
    if lever.solve(lever.whole_rod(), edit effort) is some(found) {
      expect small.exact().has((found.pivot, found.holes))
      solved += 1
    } else {
      expect small.exact().is_empty()
    }
  }

  expect 300 < solved < 1_700  // Both answers have to be common for this test to mean much.
}

test "a search that runs out of effort doesn't say that there's no drilling" {
  row = Row(
    [Load { weight: 10_000, sweeps: [20] }, Load { weight: 7_000, sweeps: [20] }],
    Limits {},
  )
  lever = Lever(row, Rod { name: "rod", weight: 5_000, length: 300 })
  var effort = Effort { steps_left: 3 }
  expect lever.solve(lever.whole_rod(), edit effort) fails OutOfEffort {}
}
