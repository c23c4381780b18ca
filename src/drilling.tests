import ./mobile { Counterweight }
import ./models/small_rods { Scales, small_rod }
import ./row { Load }
import ./settings { Limits }

// Drills a rod for pieces that are 40 mm wide. The weights are in milligrams.
fn drilled(length: Int, rod_weight: Int, weights: [Int], style: Style = :spread) -> Drilling? {
  var effort = Effort { steps_left: 50_000_000 }
  row = Row(weights.map(weight => Load { weight, sweeps: [40] }), Limits {})
  drill(row, Rod { name: "rod", weight: rod_weight, length }, style, edit effort)
}

test "the holes go at the end margins, and evenly between them, if that balances" {
  expect drilled(200, 10_000, [25_000, 10_000]) == Drilling { pivot: 70, holes: [10, 190] }
  expect drilled(320, 10_000, [9_000; 4]) == Drilling { pivot: 160, holes: [10, 110, 210, 310] }
}

test "the other styles save room" {
  expect drilled(400, 10_000, [30_000, 10_000]) == Drilling { pivot: 124, holes: [10, 390] }
  expect drilled(400, 10_000, [10_000, 10_000], :tight)
    == Drilling { pivot: 200, holes: [175, 225] }
  centered = drilled(400, 10_000, [30_000, 10_000], :centered) else panic("it balances")
  expect 180 <= centered.pivot <= 200 and centered.holes[1] > 300
}

test "a piece that hangs alone is balanced by the rod" {
  expect drilled(200, 10_000, [20_000]) == Drilling { pivot: 40, holes: [10] }
}

test "a long row of nearly equal pieces is solved" {
  count = each(5, 8, 12)
  odd_one = each(0, 2, 4)
  weights = List.filled_by(count, at => if at == odd_one { 20_100 } else { 20_000 })
  expect drilled(900, 35_300, weights) is not none
}

test "a piece that's too light to lift its partner is helped by a counterweight" {
  // With the heavy piece 10 mm from the pivot, 500 x 10 = 20 x 170 + 10 x 80 + 5 x 160.
  extra = Counterweight { mark: 180, weight: 5_000 }
  expect drilled(200, 10_000, [500_000, 20_000])
    == Drilling { pivot: 20, holes: [10, 190], counterweight: extra }
  expect drilled(200, 10_000, [506_000, 20_000]) is none
}

test "a rod of odd length and odd weight gets a counterweight with one more decimal" {
  expect drilled(301, 13_000, [20_000, 31_000])?.counterweight?.weight == 500
  expect drilled(301, 12_300, [20_000, 31_000])?.counterweight?.weight == 50
  expect drilled(301, 12_370, [20_000, 31_000])?.counterweight?.weight == 5
}

test "a counterweight is used only if no drilling is exact, and is the one that the model picks" {
  style = each(Style.all)
  scales = each(Scales.all)
  var exact = 0, helped = 0, impossible = 0
  for seed in 0..2_000 {
    small = small_rod(seed, scales)
    var effort = Effort { steps_left: 50_000_000 }
    found = drill(Row(small.loads, small.limits), small.rod, style, edit effort) else {
      expect small.exact().is_empty() and small.best_counterweight() is none
      impossible += 1
      continue
    }

    if found.counterweight is some(extra) {
      expect small.exact().is_empty() and small.best_counterweight() == extra.weight
      expect small.allowed().has((found.pivot, found.holes)) and small.marks().has(extra.mark)
      expect small.tilt(found.pivot, found.holes) + extra.weight * (extra.mark - found.pivot) == 0
      helped += 1
    } else {
      expect small.exact().has((found.pivot, found.holes))
      exact += 1
    }
  }

  expect exact > 200 and helped > 200 and impossible > 200
}

test "the last resort finds a drilling whenever trying them all finds one" {
  scales = each(Scales.all)
  for seed in 0..1_000 {
    small = small_rod(seed, scales)
    row = Row(small.loads, small.limits)
    var effort = Effort { steps_left: 50_000_000 }
    if search_each_pivot(Lever(row, small.rod), edit effort) is some(found) {
      expect small.exact().has((found.pivot, found.holes))
    } else {
      expect small.exact().is_empty()
    }
  }
}

test "a crowded row of matching birds is solved" {
  weights = List.filled_by(12, at => 50_000 + 100 * (at * at % 4))
  var effort = Effort { steps_left: 200_000_000 }
  row = Row(weights.map(weight => Load { weight, sweeps: [30] }), Limits {})
  rod = Rod { name: "rod", weight: 35_370, length: each(600, 1_201) }
  expect drill(row, rod, :tight, edit effort) is not none
}

test "a high limit on counterweights doesn't slow the search for a fine one" {
  var effort = Effort { steps_left: 50_000_000 }
  loads = [Load { weight: 99_990, sweeps: [40] }, Load { weight: 77_770, sweeps: [50] }]
  row = Row(loads, Limits { max_counterweight: 100_000_000 })
  found = drill(row, Rod { name: "rod", weight: 9_970, length: 999 }, :spread, edit effort)
  expect found?.counterweight?.weight == 5
}

test "a row of a hundred pieces is solved" {
  expect drilled(10_000, 500_100, List.filled_by(100, at => 10_000 + 100 * (at * 389 % 800)))
    is not none
}

test "a search that's short of effort gives up, and never settles for a counterweight" {
  var finished = 0, gave_up = 0
  for seed in 0..1_000 {
    small = small_rod(seed, :tenths)
    if not small.has_exact() { continue }
    for steps_left in 0..3_000 by 50 {
      var effort = Effort { steps_left }
      found = drill(Row(small.loads, small.limits), small.rod, :tight, edit effort) catch _ {
        gave_up += 1
        continue
      }

      expect found is some(drilling) and drilling.counterweight is none
      finished += 1
    }
  }

  expect finished > 1_000 and gave_up > 1_000
}
