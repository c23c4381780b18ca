import ./mobile { Limits }
import ./row { Load }
import ./small_rods { small_rod }

// Drills a rod for pieces that are 40 mm wide. The weights are in milligrams.
fn drilled(length: Int, rod_weight: Int, weights: [Int]) -> Drilling? {
  var effort = Effort { steps_left: 50_000_000 }
  row = Row(weights.map(weight => Load { weight, sweeps: [40] }), Limits {})
  drill(row, Rod { name: "rod", weight: rod_weight, length }, edit effort)
}

test "the holes go at the end margins, and evenly between them, if that balances" {
  expect drilled(200, 10_000, [25_000, 10_000]) == Drilling { pivot: 70, holes: [10, 190] }
  expect drilled(320, 10_000, [9_000; 4]) == Drilling { pivot: 160, holes: [10, 110, 210, 310] }
}

test "a piece that hangs alone is balanced by the rod" {
  expect drilled(200, 10_000, [20_000]) == Drilling { pivot: 40, holes: [10] }
}

test "a long row of nearly equal pieces is solved" {
  count = each(5, 8, 12)
  odd_one = each(0, 2, 4)
  weights = List.filled_by(count, at => if at == odd_one { 20_100 } else { 20_000 })
  expect drilled(900, 35_300, weights) is not none
}

test "a rod is drilled whenever trying every drilling finds one" {
  for seed in 0..2_000 {
    small = small_rod(seed)
    var effort = Effort { steps_left: 50_000_000 }
    if drill(Row(small.loads, small.limits), small.rod, edit effort) is some(found) {
      expect small.exact().has((found.pivot, found.holes))
    } else {
      expect small.exact().is_empty()
    }
  }
}
