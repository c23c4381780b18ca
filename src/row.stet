// The things that hang from one rod, and how far apart their holes have to be.
import ./settings { Limits }

// All that a rod needs to know about something that hangs from it. `sweeps` has the width of the
// circle that it sweeps on each level, from its own downward.
pub data Load { weight: Int, sweeps: List<Int> }

pub type Row {
  pub readonly weights: List<Int>,
  pub readonly limits: Limits,
  distances: List<List<Int>>,
}
  claim @weights.size > 0 and every weight in @weights { weight > 0 }
  claim @distances.size == @weights.size
  claim every right, to_right in @distances { to_right.size == right + 1 }

// The first holes are the loads', and are at least as far apart as the row says.
pub spec fn Row.allows(self, holes: [Int]) -> Bool {
  holes.size >= @weights.size and every right in 0..@weights.size {
    every left in 0..=right { holes[right] - holes[left] >= @distances[right][left] }
  }
}

// Every two loads keep the hole spacing, and the clearance on each level that they share.
pub spec fn have_room(loads: [Load], limits: Limits, holes: [Int]) -> Bool {
  holes.size == loads.size and every right in 0..loads.size {
    every left in 0..right {
      is_far_enough(holes[right] - holes[left], loads[left], loads[right], limits)
    }
  }
}

pub spec fn is_far_enough(distance: Int, left: Load, right: Load, limits: Limits) -> Bool {
  distance >= limits.hole_spacing and every level in 0..min(left.sweeps.size, right.sweeps.size) {
    2 * (distance - limits.clearance) >= left.sweeps[level] + right.sweeps[level]
  }
}

// The loads are in order from left to right.
pub fn Row.new(loads: [Load], limits: Limits) -> Row {
  require not loads.is_empty(), loads.all(load => load.weight > 0)
  claim result.weights == loads.map(load => load.weight) and result.limits == limits

  // The row asks for no more room than the loads need.
  claim every holes: List<Int> {
    if have_room(loads, limits, holes) { result.allows(holes) }
  }

  var distances = List<List<Int>>()
  for right, load in loads {
    var to_right = List.filled(right + 1, 0)
    for left in reverse 0..right {
      var least = distance_to_spin(loads[left], load, limits)
      for between in left + 1..right {
        least = max(least, distances[between][left] + to_right[between])
      }

      to_right[left] = least
    }

    distances.push(to_right)
  }

  Row { weights: loads.map(load => load.weight), limits, distances }
}

fn distance_to_spin(left: Load, right: Load, limits: Limits) -> Int {
  var least: Int = limits.hole_spacing
  for level in 0..min(left.sweeps.size, right.sweeps.size) {
    least = max(least, (left.sweeps[level] + right.sweeps[level]).ceil_div(2) + limits.clearance)
  }

  least
}

pub fn Row.size(self) -> Int { @weights.size }

// The least distance between two loads' holes that leaves room for them and all that's between.
pub fn Row.distance(self, left: Int, right: Int) -> Int {
  require 0 <= left <= right

  @distances[right][left]
}

// No shorter rod has room for the loads.
pub fn Row.least_length(self) -> Int { @distance(0, @size() - 1) + 2 * @limits.end_margin }

test "the distance is set by the level that needs most room, whatever hangs between" {
  wide = Load { weight: 1, sweeps: [20, 201] }
  row = Row([wide, Load { weight: 1, sweeps: [5] }, wide], Limits {})
  expect (row.distance(0, 1), row.distance(1, 2), row.distance(0, 2)) == (23, 23, 211)
  expect row.least_length() == 231
}
