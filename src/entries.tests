import ./helpers/mistakes { mistake_in }

test "each kind of line is read" {
  entries = read("""
    piece fairy wren: 12.25 g, 45 mm  # blue
    rod oak: 600 mm, 40 g

    arm top on oak: fairy wren, lower
    end margin: 0 mm
    hole spacing: 7 mm
    clearance: 8 mm
    max counterweight: 2.5 g
    """)
  wren = Piece { name: "fairy wren", weight: 12_250, width: 45 }
  top = ArmEntry { name: "top", rod: "oak", parts: ["fairy wren", "lower"] }
  expect entries == Entries {
    pieces: [Located { line: 1, entry: wren }],
    rods: [Located { line: 2, entry: Rod { name: "oak", weight: 40_000, length: 600 } }],
    arms: [Located { line: 4, entry: top }],
    limits: Limits { end_margin: 0, hole_spacing: 7, clearance: 8, max_counterweight: 2_500 },
  }
}

test "capitals, spacing and a Windows editor's marks make no difference" {
  expect read("\u{feff}  Piece\tfairy \u{a0} wren :45MM,12G\r\nEnd  Margin: 5mm\r\n")
    == read("piece fairy wren: 12 g, 45 mm\nend margin: 5 mm")
}

test "the rod that's chosen for an arm is never taken for a part of its name" {
  chosen = read("arm top bar {each("on", "On", "ON")} red gum: a").arms[0].entry
  expect chosen == ArmEntry { name: "top bar", rod: "red gum", parts: ["a"] }
  expect mistake_in("arm on oak: a") == "1: a name is missing"
  expect mistake_in("arm top on: a") == "1: a name is missing"
  expect read("arm only onions: a").arms[0].entry.name == "only onions"
}

test "a comment doesn't hide a line that follows an unusual line break" {
  line_break = each("\r", "\u{b}", "\u{c}", "\u{85}", "\u{2028}", "\u{2029}")
  expect mistake_in("clearance: 5 mm  # close{line_break}end margin: 25 mm")
    == "1: there's an unusual line break in this comment, which would hide the next line"
  expect read("clearance: 5 mm  # close{line_break}\r\nend margin: 25 mm").limits.end_margin == 25
}

test "a weight is never rounded or guessed at" {
  weight = each("12", "0 g", "-1 g", "1.234 g", "1 kg", "100000.01 g", "90000000000000000 g", "g")
  expect mistake_in("piece a: {weight}, 5 mm")
    == "1: expected grams from 0.01 g to 100000 g, to two decimals at most, but found `{weight}`"
}

test "a length is never rounded or guessed at" {
  length = each("12", "0 mm", "-1 mm", "1.5 mm", "3 cm", "10001 mm", "5 g")
  expect mistake_in("rod a: 5 g, {length}")
    == "1: expected whole millimeters from 1 mm to 10000 mm, but found `{length}`"
}

test "a bad line is reported with its number" {
  expect mistake_in("\n# hello\nwren 12 g")
    == "3: expected a colon, as in `piece wren: 12 g, 45 mm`"
  expect mistake_in("bird a: 1 g, 1 mm").starts_with("1: a line has to begin with one of: piece,")
  expect mistake_in("piece a: 12,5 g, 4 mm")
    == "1: expected a weight and a length, as in `12.5 g, 45 mm`"
  expect mistake_in("piece: 1 g, 1 mm") == "1: a name is missing"
  expect mistake_in("arm top: a,, b") == "1: a name is missing"
  expect mistake_in("arm top:") == "1: a name is missing"
  expect mistake_in("rod a, b: 1 g, 1 mm") == "1: a name can't have a comma in it"
  expect mistake_in("clearance: 1 mm\nclearance: 2 mm") == "2: clearance is set twice"
  expect mistake_in("clearance: 0 mm").starts_with("1: expected whole millimeters from 1 mm")
  expect mistake_in("arm \u{1b}[2J: a") == "1: there's an invisible control character in this line"
}

test "a # starts a comment in an arm's list too" {
  expect read("arm top: a, wren #2, b").arms[0].entry.parts == ["a", "wren"]
}

test "a piece may end with its height" {
  values = each("25 g, 40 mm, 60 mm tall", "40MM,25G,60MM  Tall ")
  expect read("piece wren: {values}").pieces[0].entry
    == Piece { name: "wren", weight: 25_000, width: 40, height: 60 }
}

test "a height is never rounded or guessed at" {
  height = each("60", "0 mm", "1.5 mm", "6 cm", "10001 mm", "")
  expect mistake_in("piece a: 5 g, 5 mm, {height} tall")
    == "1: expected whole millimeters from 1 mm to 10000 mm, but found `{height}`"
}

test "only a piece has a height, which comes after its weight and width and says `tall`" {
  line = each(
    "rod a: 5 g, 5 mm, 6 mm tall",
    "piece a: 5 g, 5 mm, 6 mm",
    "piece a: 5 g, 6 mm tall, 5 mm",
    "piece a: 5 g, 5 mm, 6 mm tall, 6 mm tall",
  )
  expect mistake_in(line) == "1: expected a weight and a length, as in `12.5 g, 45 mm`"
  expect mistake_in("piece a: 5 g, 6 mm tall")
    == "1: expected whole millimeters from 1 mm to 10000 mm, but found `6 mm tall`"
}

test "the settings for strings are read like the others" {
  entries = read("Shortest  String: 5MM\nknot allowance: 0 mm\nmax drop: 10000 mm")
  expect entries.string_settings
    == StringSettings { shortest: 5, knot_allowance: 0, max_drop: 10_000 }

  expect read("Round  Strings To :10000MM").string_settings == StringSettings { step: 10_000 }

  (words, least) =
    each(("shortest string", 1), ("knot allowance", 0), ("max drop", 1), ("round strings to", 1))
  length = each(least - 1, 10_001)
  expect mistake_in("{words}: {length} mm")
    == "1: expected whole millimeters from {least} mm to 10000 mm, but found `{length} mm`"
  expect mistake_in("{words}: 9 mm\n{words}: 9 mm") == "2: {words} is set twice"
}

test "a string line has a name and a length" {
  expect read("STRING  bird on a wire :120MM").chosen_strings
    == [Located { line: 1, entry: ChosenString { name: "bird on a wire", length: 120 } }]
  expect mistake_in("string: 120 mm") == "1: a name is missing"

  length = each("0 mm", "10001 mm", "120", "40 mm, 50 mm")
  expect mistake_in("string a: {length}")
    == "1: expected whole millimeters from 1 mm to 10000 mm, but found `{length}`"
}
