// Works out the strings, from how deep each thing has to hang. A thing's depth is how far its top
// is below the ceiling.
import ./levels { Thing, position_of }
import ./measures { Length }
import ./mobile { StringSettings }
import ./plan { Plan }

// `depths` has one for each of the things.
pub data Hanging {
  things: List<Thing>,
  clearance: Length,
  settings: StringSettings,
  depths: List<Int>,
}

pub type NoStrings = too_low(reach: Int, max_drop: Int)

pub fn NoStrings.explain(self) -> Text {
  match self {
    :too_low(reach, max_drop) =>
      "the mobile reaches {reach} mm below the ceiling, and the max drop is {max_drop} mm"
  }
}

// Hangs everything as high as it can go. Returns none if the plan doesn't ask for its strings.
pub fn hang(plan: Plan) -> Hanging? {
  wanted = try plan.strings
  hanging = Hanging(levels.top_down(plan), plan.limits.clearance, wanted.settings)
  reach = hanging.reach()
  if wanted.settings.max_drop is some(max_drop) and reach > max_drop {
    fail NoStrings.too_low(reach, max_drop)
  }

  hanging
}

fn Hanging.new(take things: List<Thing>, clearance: Length, settings: StringSettings) -> Hanging {
  depths = List.filled(things.size, 0)
  var hanging = Hanging { things, clearance, settings, depths }
  hanging.lower_to_clear()
  hanging
}

// Lowers each thing to the end of its string, and until it's clear of the levels above it.
fn Hanging.lower_to_clear(edit self) {
  var lowest_point = 0, clear_depth = 0
  for at, thing in @things {
    if at > 0 and thing.level > @things[at - 1].level { clear_depth = lowest_point + @clearance }
    string_end = @support_depth(at) + @settings.shortest
    @depths[at] = max(string_end, clear_depth)
    lowest_point = max(lowest_point, @depths[at] + thing.height)
  }
}

// The depth of the rod or the ceiling that a thing hangs from.
fn Hanging.support_depth(self, at: Size) -> Int {
  if @things[at].above is some(rod) { @depths[rod] } else { 0 }
}

// How far the lowest point is below the ceiling.
pub fn Hanging.reach(self) -> Int {
  var lowest_point = 0
  for at, thing in @things { lowest_point = max(lowest_point, @depths[at] + thing.height) }
  lowest_point
}

pub data Lengths { tied: Int, cut: Int }

pub fn Hanging.string_for(self, name: Str) -> Lengths {
  at = position_of(@things, name)
  tied = @depths[at] - @support_depth(at)
  Lengths { tied, cut: tied + 2 * @settings.knot_allowance }
}
