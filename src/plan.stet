// What the maker asks for: what hangs from what, and the rods to make it from.
import ./entries { ArmEntry, ChosenString, Entries, Located, Mistake, name_key }
import ./mobile { Piece, Rod }
import ./settings { Limits, StringSettings }

// The search and the checks recurse once for each part, so this keeps them inside the stack.
const max_parts = 1_000

// An arm is named by its position in the plan's `arms`.
pub type PlannedPart = piece(Piece) | arm(Size)

// `rod` is a position in the plan's `rods`, or none if any rod will do.
pub data PlannedArm { name: Text, rod: Size?, parts: List<PlannedPart> }

pub fn PlannedArm.holds_only_pieces(self) -> Bool { @parts.all(part => part is :piece(_)) }

// The chosen strings are in the file's order, with each name spelled as its piece or arm spells it.
pub data PlannedStrings { settings: StringSettings, chosen: List<ChosenString> }

pub data Plan {
  // Arms with fewer parts below them come first, and so get first pick of the short rods. That also
  // puts each arm after all that hangs from it, and the top one last.
  arms: List<PlannedArm>,
  rods: List<Rod>,
  spare_pieces: List<Piece>,
  limits: Limits,
  strings: PlannedStrings? = none,  // This is none if the strings aren't to be listed.
}

pub fn Plan.chooses_every_rod(self) -> Bool { @arms.all(arm => arm.rod is not none) }

pub fn read(text: Str) -> Plan {
  listed = entries.read(text)
  var names = Names.new(listed)
  arms = listed.arms.map(arm => names.resolve(arm))
  top = find_top(listed, names)
  if names.hung.size + 1 > max_parts {
    fail Mistake { line: none, message: "a mobile can have {max_parts} pieces and arms at most" }
  }

  var sizes = List.filled(arms.size, 0)
  count_parts(arms, top, edit sizes)
  if sizes.find(0) is some(unreached) { fail loop_mistake(listed.arms[unreached]) }

  Plan {
    arms: smallest_first(arms, sizes),
    rods: listed.rods.map(rod => rod.entry),
    spare_pieces: listed.pieces.map(it => it.entry).filter(it => not names.is_hung(it.name)),
    limits: listed.limits,
    strings: plan_strings(listed, names),
  }
}

// What each name stands for, and the line that has used it so far.
type Names {
  parts: Map<Text, PlannedPart> = Map(),
  rods: Map<Text, Size> = Map(),
  hung: Map<Text, Int> = Map(),
  reserved: Map<Size, Int> = Map(),
}

fn Names.new(listed: Entries) -> Names {
  var names = Names {}
  for piece in listed.pieces {
    names.add_part(piece.line, piece.entry.name, :piece(piece.entry))
  }

  for at, arm in listed.arms { names.add_part(arm.line, arm.entry.name, :arm(at)) }
  for at, rod in listed.rods {
    key = name_key(rod.entry.name)
    if names.rods.has(key) {
      fail Mistake { line: rod.line, message: "another rod is named `{rod.entry.name}`" }
    }

    names.rods[key] = at
  }

  names
}

fn Names.add_part(edit self, line: Int, name: Str, take part: PlannedPart) {
  key = name_key(name)
  if @parts.has(key) {
    fail Mistake { line, message: "another piece or arm is named `{name}`" }
  }

  @parts[key] = part
}

fn Names.is_hung(self, name: Str) -> Bool { @hung.has(name_key(name)) }

fn Names.resolve(edit self, arm: Located<ArmEntry>) -> PlannedArm {
  PlannedArm {
    name: arm.entry.name,
    rod: if arm.entry.rod is some(name) { @reserve(arm.line, name) } else { none },
    parts: arm.entry.parts.map(name => @hang(arm.line, name)),
  }
}

fn Names.reserve(edit self, line: Int, name: Str) -> Size {
  rod = @rods.get(name_key(name)) else fail Mistake { line, message: "no rod is named `{name}`" }
  if @reserved.get(rod) is some(earlier) {
    fail Mistake { line, message: "rod `{name}` is already used on line {earlier}" }
  }

  @reserved[rod] = line
  rod
}

fn Names.part_named(self, line: Int, name: Str) -> PlannedPart {
  @parts.get(name_key(name))
    else fail Mistake { line, message: "no piece or arm is named `{name}`" }
}

fn Names.hang(edit self, line: Int, name: Str) -> PlannedPart {
  key = name_key(name)
  part = @part_named(line, name)
  if @hung.get(key) is some(earlier) {
    fail Mistake { line, message: "`{name}` is already hung on line {earlier}" }
  }

  @hung[key] = line
  part
}

// Returns the position of the one arm that hangs from nothing.
fn find_top(listed: Entries, names: Names) -> Size {
  first = listed.arms.first()
    else fail Mistake { line: none, message: "the plan needs an arm, as in `arm top: wren, robin`" }

  top = listed.arms.find_where(arm => not names.is_hung(arm.entry.name))
    else fail loop_mistake(first)
  if listed.arms[top + 1..].first_where(arm => not names.is_hung(arm.entry.name)) is some(other) {
    both = "`{listed.arms[top].entry.name}` and `{other.entry.name}`"
    fail Mistake {
      line: other.line,
      message: "{both} both hang from nothing, but only one can be the top",
    }
  }

  top
}

fn loop_mistake(arm: Located<ArmEntry>) -> Mistake {
  Mistake {
    line: arm.line,
    message: "the arms above `{arm.entry.name}` hang from each other in a loop",
  }
}

// Counts all the parts below an arm, and below each arm under it. Nothing is hung twice, so no loop
// can be reached from the top.
fn count_parts(arms: [PlannedArm], at: Size, edit sizes: [Int]) {
  sizes[at] = arms[at].parts.size
  for part in arms[at].parts {
    :arm(lower) = part else continue
    count_parts(arms, lower, edit sizes)
    sizes[at] += sizes[lower]
  }
}

fn smallest_first(arms: [PlannedArm], sizes: [Int]) -> List<PlannedArm> {
  order = List<Size>.filled_by(arms.size, at => at).sorted_by(at => sizes[at])
  var new_position = List<Size>.filled(arms.size, 0)
  for position, at in order { new_position[at] = position }

  var ordered = order.map(at => arms[at])
  for edit arm in ordered {
    for edit part in arm.parts {
      if part is :arm(lower) { part = :arm(new_position[lower]) }
    }
  }

  ordered
}

fn plan_strings(listed: Entries, names: Names) -> PlannedStrings? {
  has_a_height =
    listed.pieces.any(it => it.entry.height is not none and names.is_hung(it.entry.name))
  if not (listed.asks_for_strings or has_a_height) { return none }

  unmeasured =
    listed.pieces.first_where(it => it.entry.height is none and names.is_hung(it.entry.name))

  var chosen = List<Located<ChosenString>>()
  for string in listed.chosen_strings {
    // The mistake on the earliest line is the one to report.
    if unmeasured is some(piece) and piece.line < string.line { break }
    chosen.push(resolve_string(string, chosen, listed, names))
  }

  if unmeasured is some(piece) {
    fail Mistake { line: piece.line, message: "piece `{piece.entry.name}` has no height" }
  }

  PlannedStrings { settings: listed.string_settings, chosen: chosen.map(it => it.entry) }
}

fn resolve_string(
  string: Located<ChosenString>,
  earlier: [Located<ChosenString>],
  listed: Entries,
  names: Names,
) -> Located<ChosenString> {
  line = string.line
  ChosenString { name, length } = string.entry
  own_name: Text = match names.part_named(line, name) {
    :arm(at) => listed.arms[at].entry.name
    :piece(piece) if names.is_hung(name) => piece.name
    :piece(_) => fail Mistake { line, message: "piece `{name}` isn't hung, so it has no string" }
  }

  if earlier.first_where(it => it.entry.name == own_name) is some(other) {
    fail Mistake { line, message: "the string for `{name}` is already chosen on line {other.line}" }
  }

  shortest = listed.string_settings.shortest
  if length < shortest {
    fail Mistake {
      line,
      message: "{length} mm is under the shortest string, which is {shortest} mm",
    }
  }

  Located { line, entry: ChosenString { name: own_name, length } }
}
