// A finished mobile, with every hole marked. A mark is a distance from its rod's left end.
import ./measures { Length, Millimeters, Weight }
import ./rules

// A piece's width is that of the circle that it sweeps as it turns on its string. Its height runs
// from where the string meets it to its lowest point.
pub data Piece { name: Text, weight: Weight, width: Length, height: Length? = none }

// A rod's weight is spread evenly along it.
pub data Rod { name: Text, weight: Weight, length: Length }

pub data Counterweight { mark: Millimeters, weight: Weight }

// Something that hangs on a string.
pub type Part = piece(Piece) | arm(Arm)
pub data Hanger { hole: Millimeters, part: Part }

// A rod that hangs by the hole at `pivot`, with its hangers from left to right.
pub data Arm {
  name: Text,
  rod: Rod,
  pivot: Millimeters,
  hangers: List<Hanger>,
  counterweight: Counterweight? = none,
}

// The arm and all those below it, each after all that hang from it.
pub fn Arm.bottom_up(self) -> List<read Arm> {
  claim result == rules.arms_in(self)

  var arms = List<read Arm>()
  for hanger in @hangers {
    if hanger.part is :arm(lower) { arms.append(lower.bottom_up()) }
  }

  arms.push(self)
  arms
}

pub fn Part.name(self) -> Str {
  match self {
    :piece(piece) => piece.name
    :arm(arm) => arm.name
  }
}

// The pull on the part's string, in milligrams.
pub fn Part.weight(self) -> Int {
  claim result == rules.total_weight(self)

  match self {
    :piece(piece) => piece.weight
    :arm(arm) => {
      var total = arm.rod.weight + (arm.counterweight?.weight else 0)
      for hanger in arm.hangers { total += hanger.part.weight() }
      total
    }
  }
}

// The width of the circle that's swept `level` levels below the part, or none if nothing hangs that
// low. Level 0 is the piece or the rod itself.
pub fn Part.sweep(self, level: Int) -> Int? {
  claim every offset: Int {
    if rules.can_be_at(self, level, offset) { result is some(width) and -width <= offset <= width }
  }

  match self {
    :piece(piece) => if level == 0 { piece.width } else { none }
    :arm(arm) if level == 0 => 2 * max(arm.pivot, arm.rod.length - arm.pivot)
    :arm(arm) => {
      var widest: Int? = none
      for hanger in arm.hangers {
        below = hanger.part.sweep(level - 1) else continue
        width = 2 * (hanger.hole - arm.pivot).abs() + below
        widest = max(widest else width, width)
      }

      widest
    }
  }
}
