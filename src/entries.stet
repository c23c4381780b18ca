// Reads the lines of a plan file, each by itself. A line has the form `KIND NAME: VALUE, VALUE`.
import unicode
import ./measures { Length, grams, max_milligrams, max_millimeters }
import ./mobile { Piece, Rod }
import ./settings { Limits, StringSettings }

// `line` is none for a mistake in the plan as a whole.
pub data Mistake { line: Int?, message: Text }

pub fn Mistake.explain(self) -> Text {
  if @line is some(number) { "line {number}: {@message}" } else { @message }
}

pub data ArmEntry { name: Text, rod: Text?, parts: List<Text> }
pub data ChosenString { name: Text, length: Length }
pub data Located<T> { line: Int, entry: T }

pub data Entries {
  pieces: List<Located<Piece>> = [],
  rods: List<Located<Rod>> = [],
  arms: List<Located<ArmEntry>> = [],
  chosen_strings: List<Located<ChosenString>> = [],
  limits: Limits = Limits {},
  string_settings: StringSettings = StringSettings {},
  asks_for_strings: Bool = false,  // Some line is about the strings, even if it sets a default.
}

type BadLine { message: Text }

table Setting       | words: Str          | is_about_strings: Bool {
  end_margin        | "end margin"        | false
  hole_spacing      | "hole spacing"      | false
  clearance         | "clearance"         | false
  max_counterweight | "max counterweight" | false
  shortest_string   | "shortest string"   | true
  knot_allowance    | "knot allowance"    | true
  max_drop          | "max drop"          | true
  round_strings_to  | "round strings to"  | true
}

pub fn read(text: Str) -> Entries {
  var entries = Entries {}, settings = Set<Setting>()
  for index, raw in text.trim_prefix("\u{feff}").lines() {
    (code, comment) = raw.cut('#')
    if hides_a_line(comment else "") {
      message = "there's an unusual line break in this comment, which would hide the next line"
      fail Mistake { line: index + 1, message }
    }

    content = tidy(code)
    if content.is_empty() { continue }
    entries.add(content, index + 1, edit settings) catch bad {
      fail Mistake { line: index + 1, message: bad.message }
    }
  }

  entries
}

// Some editors start a new line at these characters and some don't, so what follows one may or may
// not be meant as a part of the comment.
fn hides_a_line(comment: Str) -> Bool {
  chars = comment.char_list()
  chars.find_where(is_line_break) is some(at) and not chars[at..].all(c => c.is_space())
}

fn is_line_break(c: Char) -> Bool {
  c is '\r' | '\u{b}' | '\u{c}' | '\u{85}' | '\u{2028}' | '\u{2029}'
}

// Leaves one plain space between words, and none at the ends.
fn tidy(text: Str) -> Text {
  var spaced = ""
  for c in text.chars {
    spaced.push_char(if c.is_space() { ' ' } else { c })
  }

  spaced.words().list().join(" ")
}

fn Entries.add(edit self, content: Str, line: Int, edit settings: Set<Setting>) {
  if content.char_list().any(c => c.is_unsafe_to_print()) {
    fail BadLine { message: "there's an invisible control character in this line" }
  }

  (head, some(values)) = content.cut(':')
    else fail BadLine { message: "expected a colon, as in `piece wren: 12 g, 45 mm`" }

  if Setting.all.first_where(it => it.words == head.trim().lower_ascii()) is some(setting) {
    if not settings.add(setting) { fail BadLine { message: "{setting.words} is set twice" } }
    return @set(setting, values.trim())
  }

  (kind, rest) = head.trim().cut(' ')
  match kind.lower_ascii() {
    "piece" => @pieces.push(Located { line, entry: read_piece(rest else "", values) })
    "rod" => {
      (weight, length) = read_weight_and_length(values)
      @rods.push(Located { line, entry: Rod { name: read_name(rest else ""), weight, length } })
    }
    "arm" => @arms.push(Located { line, entry: read_arm(rest else "", values) })
    "string" => {
      name = read_name(rest else "")
      length = read_length(values.trim(), least: 1)
      @chosen_strings.push(Located { line, entry: ChosenString { name, length } })
      @asks_for_strings = true
    }
    else => {
      known = Setting.all.map(it => it.words).join(", ")
      fail BadLine { message: "a line has to begin with one of: piece, rod, arm, {known}, string" }
    }
  }
}

fn Entries.set(edit self, setting: Setting, value: Str) {
  match setting {
    :end_margin => @limits.end_margin = read_length(value, least: 0)
    :hole_spacing => @limits.hole_spacing = read_length(value, least: 1)
    :clearance => @limits.clearance = read_length(value, least: 1)
    :max_counterweight => @limits.max_counterweight = read_weight(value, least: 0)
    :shortest_string => @string_settings.shortest = read_length(value, least: 1)
    :knot_allowance => @string_settings.knot_allowance = read_length(value, least: 0)
    :max_drop => @string_settings.max_drop = read_length(value, least: 1)
    :round_strings_to => @string_settings.step = read_length(value, least: 1)
  }

  if setting.is_about_strings { @asks_for_strings = true }
}

fn read_piece(name: Str, values: Str) -> Piece {
  (others, tall) = cut_height(values)
  (weight, width) = read_weight_and_length(others)
  height: Length? = if tall is some(length) { read_length(length, least: 1) } else { none }
  Piece { name: read_name(name), weight, width, height }
}

// Splits `25 g, 40 mm, 60 mm tall` into `25 g, 40 mm` and `60 mm`.
fn cut_height(values: Str) -> (Str, Str?) {
  (others, some(last)) = values.cut_last(',') else return (values, none)
  if not others.has(',') or not last.lower_ascii().ends_with("tall") { return (values, none) }
  (others, last[..last.size - "tall".size].trim())
}

fn read_arm(heading: Str, parts: Str) -> ArmEntry {
  words = heading.words().list()
  on = words.find_where(word => word.lower_ascii() == "on")
  ArmEntry {
    name: read_name(words[..on else words.size].join(" ")),
    rod: if on is some(at) { read_name(words[at + 1..].join(" ")) } else { none },
    parts: parts.split(',').list().map(part => read_name(part)),
  }
}

fn read_name(text: Str) -> Text {
  if text.is_blank() { fail BadLine { message: "a name is missing" } }
  if text.has(',') { fail BadLine { message: "a name can't have a comma in it" } }
  text.trim()
}

// Names that differ only in case are the same name.
pub fn name_key(name: Str) -> Text { unicode.name_key(name) }

// The units say which is which, so the two can come in either order.
fn read_weight_and_length(values: Str) -> (Int, Int) {
  [first, second] = values.split(',').list().map(value => value.trim())
    else fail BadLine { message: "expected a weight and a length, as in `12.5 g, 45 mm`" }

  (weight, length) = if first.lower_ascii().ends_with("mm") {
    (second, first)
  } else {
    (first, second)
  }

  (read_weight(weight, least: hundredth_of_a_gram), read_length(length, least: 1))
}

fn read_length(text: Str, least: Int) -> Int {
  if number_before("mm", text)?.to_int() is some(length) and least <= length <= max_millimeters {
    return length
  }

  range = "from {least} mm to {max_millimeters} mm"
  fail BadLine { message: "expected whole millimeters {range}, but found `{text}`" }
}

type Grams = Decimal(2)
const hundredth_of_a_gram = 10

fn read_weight(text: Str, least: Int) -> Int {
  if number_before("g", text) is some(number)
      and Grams.read(number) is some(weight)
      and weight.units.checked_mul(hundredth_of_a_gram) is some(milligrams)
      and least <= milligrams <= max_milligrams {
    return milligrams
  }

  range = "from {grams(least)} to {grams(max_milligrams)}"
  fail BadLine { message: "expected grams {range}, to two decimals at most, but found `{text}`" }
}

fn number_before(unit: Str, text: Str) -> Text? {
  lower = text.lower_ascii()
  (try lower.strip_suffix(unit)).trim()
}
