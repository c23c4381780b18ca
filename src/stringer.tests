// A slow model of the strings, for random heights and choices. It's written from the rules,
// compares every pair of things, and calls none of the program's code.
import random

const top = "arm0"
const ceiling = "the ceiling"

pub type Stringer {
  arms: Map<Text, List<Text>>,
  clearance: Int,
  shortest: Int,
  allowance: Int,
  max_drop: Int? = none,
  heights: Map<Text, Int> = Map(),
  chosen: List<(Text, Int)> = [],
}

// The numbers are a few multiples of one unit, so that many things only just clear.
pub fn Stringer.new(arms: Map<Text, List<Text>>, clearance: Int, edit rng: random.Rng) -> Stringer {
  unit = [1, clearance][rng.below(2)]
  shortest = unit * (1 + rng.below(3))
  var model = Stringer { arms, clearance, shortest, allowance: rng.below(50) }
  var names = model.names()
  rng.shuffle(edit names)
  for name in names {
    if not arms.has(name) { model.heights[name] = unit * (1 + rng.below(5)) }
  }

  spread = 2 + rng.below(14)
  for name in names[..rng.below(names.size + 1)] {
    model.chosen.push((name, shortest + unit * rng.below(spread)))
  }

  if rng.below(3) == 0 and model.depths(model.chosen) is some(depths) {
    model.max_drop = model.reach(depths) - rng.below(2)
  }

  model
}

// Adds the heights and the lines about strings to a plan that has neither.
pub fn Stringer.add_to(self, plan_file: Str) -> Text {
  var text = "shortest string: {@shortest} mm\nknot allowance: {@allowance} mm\n"
  if @max_drop is some(drop) { text.add("max drop: {drop} mm\n") }
  for (name, length) in @chosen { text.add("string {name.upper_ascii()}: {length} mm\n") }
  for line in plan_file.lines() {
    text.add(line)
    if line.cut(':').0.strip_prefix("piece ") is some(name) and @heights.get(name) is some(height) {
      text.add(", {height} mm tall")
    }

    text.add("\n")
  }

  text
}

// Everything that hangs, in the order that its string is listed.
pub fn Stringer.names(self) -> List<Text> { @names_below(top) + [top] }

fn Stringer.names_below(self, name: Str) -> List<Text> {
  parts = @arms.get(name) else return []
  parts.flat_map(part => @names_below(part)) + parts
}

fn Stringer.support(self, name: Str) -> Text {
  @arms.keys().first_where(arm => @arms[arm].has(name)) else ceiling
}

fn Stringer.level(self, name: Str) -> Int {
  if name == top { 0 } else { @level(@support(name)) + 1 }
}

// The least depth of each thing's top, or none if the rules put something below itself. This is
// Floyd and Warshall's method, in which `gaps[i][j]` is how far j has to be below i.
fn Stringer.depths(self, chosen: [(Text, Int)]) -> Map<Text, Int>? {
  names = @names() + [ceiling]
  levels = @names().map(name => @level(name))
  var gaps = List.filled(names.size, List<Int?>.filled(names.size, none))
  for j, level in levels {
    for i, higher in levels {
      if higher < level { gaps[i][j] = (@heights.get(names[i]) else 0) + @clearance }
    }

    support = names.find(@support(names[j])) else panic("everything hangs from something")
    length = chosen.first_where(it => it.0 == names[j]).map(it => it.1)
    gaps[support][j] = max(gaps[support][j] else 0, length else @shortest)
    gaps[j][support] = length.map(it => -it)
  }

  for via in 0..names.size {
    for i in 0..names.size {
      first = gaps[i][via] else continue
      for j in 0..names.size {
        both = first + (gaps[via][j] else continue)
        if i == j and both > 0 { return none }
        gaps[i][j] = max(gaps[i][j] else both, both)
      }
    }
  }

  var depths: Map<Text, Int> = Map.of_pairs([(ceiling, 0)])
  for j, name in @names() {
    depths[name] = gaps[levels.size][j] else panic("it's below the ceiling")
  }

  depths
}

fn Stringer.reach(self, depths: Map<Text, Int>) -> Int {
  @heights.map((name, height) => depths[name] + height).max() else panic("a mobile has a piece")
}

pub fn Stringer.refusal(self) -> Text? {
  for at, (name, _) in @chosen {
    if @depths(@chosen[..at + 1]) is none {
      return "the string that you chose for `{name}` can't hang clear"
    }
  }

  drop = try @max_drop
  reach = @reach(@final_depths())
  if reach <= drop { return none }
  "the mobile reaches {reach} mm below the ceiling, and the max drop is {drop} mm"
}

fn Stringer.final_depths(self) -> Map<Text, Int> {
  @depths(@chosen) else panic("these strings should have been refused")
}

// These are in the order of `names`.
pub fn Stringer.tied_lengths(self) -> List<Int> {
  depths = @final_depths()
  @names().map(name => depths[name] - depths[@support(name)])
}

pub fn Stringer.section(self) -> Text {
  tied = @tied_lengths()
  total = tied.sum() + 2 * @allowance * tied.size
  var text = "STRINGS\nThe mobile reaches {@reach(@final_depths())} mm below the ceiling, "
  text.add("and takes {total} mm of string.\n")
  for at, name in @names() {
    text.add("  {@written(@support(name))} to {@written(name)}: ")
    text.add("cut {@allowance + tied[at] + @allowance} mm, tie at {tied[at]} mm\n")
  }

  text
}

fn Stringer.written(self, name: Str) -> Text {
  if @arms.has(name) { "arm {name}" } else { name }
}
