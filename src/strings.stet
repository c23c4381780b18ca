// Works out the strings, from how deep each thing has to hang. A thing's depth is how far its top
// is below the ceiling.
import ./levels { Thing, position_of }
import ./measures { Length }
import ./mobile { StringSettings }
import ./plan { Plan }

// `chosen` and `depths` each have an item for every thing.
pub data Hanging {
  things: List<Thing>,
  clearance: Length,
  settings: StringSettings,
  chosen: List<Length?>,
  depths: List<Int>,
}

pub type NoStrings = not_clear(name: Text) | too_low(reach: Int, max_drop: Int)

pub fn NoStrings.explain(self) -> Text {
  match self {
    :not_clear(name) => "the string that you chose for `{name}` can't hang clear"
    :too_low(reach, max_drop) =>
      "the mobile reaches {reach} mm below the ceiling, and the max drop is {max_drop} mm"
  }
}

// Hangs everything as high as it can go. Returns none if the plan doesn't ask for its strings.
pub fn hang(plan: Plan) -> Hanging? {
  wanted = try plan.strings
  var hanging = Hanging(levels.top_down(plan), plan.limits.clearance, wanted.settings)
  for string in wanted.chosen {
    at = position_of(hanging.things, string.name)
    if not hanging.tie(at, string.length) { fail NoStrings.not_clear(string.name) }
  }

  reach = hanging.reach()
  if wanted.settings.max_drop is some(max_drop) and reach > max_drop {
    fail NoStrings.too_low(reach, max_drop)
  }

  hanging
}

fn Hanging.new(take things: List<Thing>, clearance: Length, settings: StringSettings) -> Hanging {
  depths = List.filled(things.size, 0)
  chosen = List<Length?>.filled(things.size, none)
  var hanging = Hanging { things, clearance, settings, chosen, depths }
  hanging.lower_to_clear()
  hanging
}

// Ties one more string at a chosen length, and lowers whatever has to give way. Returns false if no
// depths would keep it along with those that are tied already.
fn Hanging.tie(edit self, at: Size, length: Length) -> Bool {
  upper_end = @support_depth(at)
  lower_end = @depths[at]
  @chosen[at] = length
  loop {
    before = copy @depths
    @let_arms_down()
    @lower_to_clear()
    if @depths == before { return true }

    // One end of the string may have to move. If that has pushed the other end down too, the two
    // would chase each other for ever.
    if @support_depth(at) > upper_end and @depths[at] > lower_end { return false }
  }
}

// A chosen string can't be made longer, so its arm has to come down to it.
fn Hanging.let_arms_down(edit self) {
  for at, thing in reverse @things {
    if @chosen[at] is some(length) and thing.above is some(rod) {
      @depths[rod] = max(@depths[rod], @depths[at] - length)
    }
  }
}

// Lowers each thing to the end of its string, and until it's clear of the levels above it.
fn Hanging.lower_to_clear(edit self) {
  var lowest_point = 0, clear_depth = 0
  for at, thing in @things {
    if at > 0 and thing.level > @things[at - 1].level { clear_depth = lowest_point + @clearance }
    string_end = @support_depth(at) + (@chosen[at] else @settings.shortest)
    @depths[at] = max(@depths[at], max(string_end, clear_depth))
    lowest_point = max(lowest_point, @depths[at] + thing.height)
  }
}

// The depth of the rod or the ceiling that a thing hangs from.
fn Hanging.support_depth(self, at: Size) -> Int {
  if @things[at].above is some(rod) { @depths[rod] } else { 0 }
}

// How far the lowest point is below the ceiling.
pub fn Hanging.reach(self) -> Int {
  var lowest_point = 0
  for at, thing in @things { lowest_point = max(lowest_point, @depths[at] + thing.height) }
  lowest_point
}

pub data Lengths { tied: Int, cut: Int }

pub fn Hanging.string_for(self, name: Str) -> Lengths {
  at = position_of(@things, name)
  tied = @depths[at] - @support_depth(at)
  Lengths { tied, cut: tied + 2 * @settings.knot_allowance }
}
