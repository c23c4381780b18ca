// A slow model of the strings, for random heights and choices. It's written from the rules,
// compares every pair of things, and calls none of the program's code.
import random
import ./projects { top_arm }

const ceiling = "the ceiling"

pub type Stringer {
  arms: Map<Text, List<Text>>,
  clearance: Int,
  shortest: Int,
  allowance: Int,
  max_drop: Int? = none,
  step: Int? = none,
  heights: Map<Text, Int> = Map(),
  chosen: List<(Text, Int)> = [],
}

// The numbers are a few multiples of one unit, so that many things only just clear.
pub fn Stringer.new(arms: Map<Text, List<Text>>, clearance: Int, edit rng: random.Rng) -> Stringer {
  unit = [1, clearance][rng.below(2)]
  shortest = unit * (1 + rng.below(3))
  var model = Stringer { arms, clearance, shortest, allowance: rng.below(50) }
  var names = model.names()
  rng.shuffle(edit names)
  for name in names {
    if not arms.has(name) { model.heights[name] = unit * (1 + rng.below(5)) }
  }

  spread = 2 + rng.below(14)
  for name in names[..rng.below(names.size + 1)] {
    model.chosen.push((name, shortest + unit * rng.below(spread)))
  }

  if rng.below(3) == 0 and model.depths(model.chosen, step: 1) is some(depths) {
    model.max_drop = model.reach(depths) - rng.below(2)
  }

  model
}

// Gives it a step near the size of its other numbers, and often a drop that it only just meets or
// misses, either as it's rounded or as high as the marks allow.
pub fn Stringer.choose_step(edit self, edit rng: random.Rng) {
  step = 1 + rng.below(3 * @clearance + 3)
  @step = step
  @max_drop = none
  highest = @depths(@chosen, step) else return
  if rng.below(2) == 0 {
    @max_drop = @reach([highest, @rounded_depths()][rng.below(2)]) - rng.below(2)
  }
}

// Adds the heights and the lines about strings to a plan that has neither.
pub fn Stringer.add_to(self, plan_file: Str) -> Text {
  var text = "shortest string: {@shortest} mm\nknot allowance: {@allowance} mm\n"
  if @max_drop is some(drop) { text.add("max drop: {drop} mm\n") }
  if @step is some(step) { text.add("round strings to: {step} mm\n") }
  for (name, length) in @chosen { text.add("string {name.upper_ascii()}: {length} mm\n") }
  for line in plan_file.lines() {
    text.add(line)
    if line.cut(':').0.strip_prefix("piece ") is some(name) and @heights.get(name) is some(height) {
      text.add(", {height} mm tall")
    }

    text.add("\n")
  }

  text
}

// Everything that hangs, in the order that its string is listed.
pub fn Stringer.names(self) -> List<Text> { @names_below(top_arm) + [top_arm] }

fn Stringer.names_below(self, name: Str) -> List<Text> {
  parts = @arms.get(name) else return []
  parts.flat_map(part => @names_below(part)) + parts
}

fn Stringer.support(self, name: Str) -> Text {
  @arms.keys().first_where(arm => @arms[arm].has(name)) else ceiling
}

fn Stringer.level(self, name: Str) -> Int {
  if name == top_arm { 0 } else { @level(@support(name)) + 1 }
}

// The total of the chosen strings between a thing and the ceiling. The rest are whole steps.
fn Stringer.chosen_above(self, name: Str, chosen: [(Text, Int)]) -> Int {
  if name == ceiling { return 0 }
  chosen.filter(it => it.0 == name).sum(it => it.1) + @chosen_above(@support(name), chosen)
}

// The least depth of each thing's top, or none if the rules put something below itself. This is
// Floyd and Warshall's method, in which `gaps[i][j]` is how far j has to be below i.
fn Stringer.depths(self, chosen: [(Text, Int)], step: Int) -> Map<Text, Int>? {
  names = @names() + [ceiling]
  levels = @names().map(name => @level(name))
  var gaps = List.filled(names.size, List<Int?>.filled(names.size, none))
  for j, level in levels {
    for i, higher in levels {
      if higher < level { gaps[i][j] = (@heights.get(names[i]) else 0) + @clearance }
    }

    support = names.find(@support(names[j])) else panic("everything hangs from something")
    length = chosen.first_where(it => it.0 == names[j]).map(it => it.1)
    gaps[support][j] = max(gaps[support][j] else 0, length else @shortest)
    gaps[j][support] = length.map(it => -it)
  }

  // Two things can only be apart by their chosen strings and some whole steps.
  offsets = names.map(name => @chosen_above(name, chosen))
  for i in 0..names.size {
    for j in 0..names.size {
      gaps[i][j] = gaps[i][j].map(gap => gap + (offsets[j] - offsets[i] - gap).floor_mod(step))
    }
  }

  for via in 0..names.size {
    for i in 0..names.size {
      first = gaps[i][via] else continue
      for j in 0..names.size {
        both = first + (gaps[via][j] else continue)
        if i == j and both > 0 { return none }
        gaps[i][j] = max(gaps[i][j] else both, both)
      }
    }
  }

  var depths: Map<Text, Int> = Map.of_pairs([(ceiling, 0)])
  for j, name in @names() {
    depths[name] = gaps[levels.size][j] else panic("it's below the ceiling")
  }

  depths
}

fn Stringer.reach(self, depths: Map<Text, Int>) -> Int {
  @heights.map((name, height) => depths[name] + height).max() else panic("a mobile has a piece")
}

// The depths if each unchosen length is just rounded up, whether or not that's safe.
fn Stringer.rounded_depths(self) -> Map<Text, Int> {
  unrounded = @depths(@chosen, step: 1) else panic("these strings should have been refused")
  var depths: Map<Text, Int> = Map.of_pairs([(ceiling, 0)])
  for name in @names().reversed() {
    var length = unrounded[name] - unrounded[@support(name)]
    while length % (@step else 1) != 0 and not @chosen.any(it => it.0 == name) { length += 1 }
    depths[name] = depths[@support(name)] + length
  }

  depths
}

fn Stringer.is_clear(self, depths: Map<Text, Int>) -> Bool {
  things = @names().map(name => (@level(name), depths[name], @heights.get(name) else 0))
  things.all(((level, depth, height)) => {
    things.all(lower => lower.0 <= level or lower.1 - (depth + height) >= @clearance)
  })
}

// What comes of just rounding each length up.
pub type Rounding = no_lengths | none_on_the_marks | too_close | too_low | fine

pub fn Stringer.rounding(self) -> Rounding {
  if @depths(@chosen, step: 1) is none { return :no_lengths }
  if @depths(@chosen, @step else 1) is none { return :none_on_the_marks }
  depths = @rounded_depths()
  if not @is_clear(depths) { return :too_close }
  if @max_drop is some(drop) and @reach(depths) > drop { :too_low } else { :fine }
}

pub fn Stringer.refusal(self) -> Text? {
  match @rounding() {
    :no_lengths => @first_clash(step: 1)
    :none_on_the_marks => {
      step = @step else panic("with no step, every length is on a mark")
      "{@first_clash(step)} with the other strings rounded to {step} mm"
    }
    else => {
      drop = try @max_drop
      reach = @reach(@final_depths())
      if reach <= drop { return none }
      "the mobile reaches {reach} mm below the ceiling, and the max drop is {drop} mm"
    }
  }
}

fn Stringer.first_clash(self, step: Int) -> Text {
  for at, (name, _) in @chosen {
    if @depths(@chosen[..at + 1], step) is none {
      return "the string that you chose for `{name}` can't hang clear"
    }
  }

  panic("these strings can all be kept")
}

fn Stringer.final_depths(self) -> Map<Text, Int> {
  if @rounding() is :fine { return @rounded_depths() }
  @depths(@chosen, @step else 1) else panic("these strings should have been refused")
}

// These are in the order of `names`.
pub fn Stringer.tied_lengths(self) -> List<Int> {
  depths = @final_depths()
  @names().map(name => depths[name] - depths[@support(name)])
}

pub fn Stringer.section(self) -> Text {
  tied = @tied_lengths()
  total = tied.sum() + 2 * @allowance * tied.size
  var text = "STRINGS\nThe mobile reaches {@reach(@final_depths())} mm below the ceiling, "
  text.add("and takes {total} mm of string.\n")
  for at, name in @names() {
    text.add("  {@written(@support(name))} to {@written(name)}: ")
    text.add("cut {@allowance + tied[at] + @allowance} mm, tie at {tied[at]} mm\n")
  }

  text
}

fn Stringer.written(self, name: Str) -> Text {
  if @arms.has(name) { "arm {name}" } else { name }
}
