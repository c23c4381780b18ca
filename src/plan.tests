import ./helpers/mistakes { mistake_in }

const stock = "piece a: 1 g, 1 mm\npiece b: 2 g, 2 mm\nrod r: 3 g, 3 mm\n"

test "arms are put in order from the bottom up" {
  plan = read(stock + "arm middle on R: Low\narm top: middle\narm low: A")
  expect plan.arms == [
    PlannedArm {
      name: "low",
      rod: none,
      parts: [:piece(Piece { name: "a", weight: 1000, width: 1 })],
    },
    PlannedArm { name: "middle", rod: 0, parts: [:arm(0)] },
    PlannedArm { name: "top", rod: none, parts: [:arm(1)] },
  ]
  expect plan.spare_pieces.map(piece => piece.name) == ["b"]
}

test "a small arm comes before a large one on another branch" {
  plan = read(stock + "arm top: left, right\narm left: low\narm low: a\narm right: b")
  expect plan.arms.map(arm => arm.name) == ["low", "right", "left", "top"]
  expect plan.arms[3].parts == [:arm(2), :arm(1)]
}

test "each name stands for one thing, which is used once" {
  expect mistake_in(stock + "arm top: a, c") == "4: no piece or arm is named `c`"
  expect mistake_in(stock + "arm top on q: a") == "4: no rod is named `q`"
  expect mistake_in(stock + "arm A: b") == "4: another piece or arm is named `A`"
  expect mistake_in(stock + "rod R: 1 g, 1 mm") == "4: another rod is named `R`"
  expect mistake_in(stock + "arm top: a, a") == "4: `a` is already hung on line 4"
  expect mistake_in(stock + "arm x on r: a\narm y on r: x")
    == "5: rod `r` is already used on line 4"
  expect mistake_in(stock + "arm r on r: a") == "no mistake"
}

test "everything hangs from one top arm" {
  expect mistake_in(stock) == "0: the plan needs an arm, as in `arm top: wren, robin`"
  expect mistake_in(stock + "arm x: a\narm y: b")
    == "5: `x` and `y` both hang from nothing, but only one can be the top"
  expect mistake_in(stock + "arm x: x") == "4: the arms above `x` hang from each other in a loop"
  expect mistake_in(stock + "arm top: a\narm x: y\narm y: x, b")
    == "5: the arms above `x` hang from each other in a loop"
}

test "a mobile can have 1,000 parts, and no more" {
  var chain = "arm 1: a\n"
  for n in 2..=999 { chain.add("arm {n}: {n - 1}\n") }
  expect mistake_in(stock + chain) == "no mistake"
  expect mistake_in(stock + chain + "arm top: 999")
    == "0: a mobile can have 1000 pieces and arms at most"
}

test "a damaged file is read or refused, with no panic" (position: u16, new_byte: u8?) {
  var input = copy "{stock}clearance: 5 mm # c\narm x on r: a, y\narm y: b\n".bytes
  index = Int(position) % input.size
  if new_byte is some(byte) { input[index] = byte } else { input.truncate(index) }
  _ = read(input.utf8_lossy()) catch e { expect not e.message.is_empty() }
}

const tall_piece = "piece c: 1 g, 1 mm, 9 mm tall\n"

test "if one piece in the mobile has a height, the first in the file that has none is a mistake" {
  expect mistake_in(stock + tall_piece + "arm top: c, B, A") == "1: piece `a` has no height"
  expect mistake_in(stock + tall_piece + "arm top: c, b") == "2: piece `b` has no height"
}

test "a piece that isn't hung needs no height, and its height doesn't ask for the strings" {
  expect read(stock + tall_piece + "arm top: c").strings is not none
  expect read(stock + tall_piece + "arm top: a, b").strings is none
}

test "any line about the strings calls for heights, even one that only repeats a default" {
  line = each(
    "shortest string: 30 mm",
    "knot allowance: 40 mm",
    "max drop: 900 mm",
    "round strings to: 1 mm",
    "string b: 30 mm",
  )
  expect mistake_in(stock + "arm top: b\n{line}") == "2: piece `b` has no height"
}

test "a string is chosen once, for something in the mobile, and is no shorter than the shortest" {
  mobile = tall_piece + "arm Top: c\n"
  expect mistake_in(stock + mobile + "string r: 50 mm") == "6: no piece or arm is named `r`"
  expect mistake_in(stock + mobile + "string a: 50 mm")
    == "6: piece `a` isn't hung, so it has no string"
  expect mistake_in(stock + mobile + "string c: 50 mm\nstring C: 50 mm")
    == "7: the string for `C` is already chosen on line 6"
  expect mistake_in(stock + mobile + "string top: 29 mm")
    == "6: 29 mm is under the shortest string, which is 30 mm"
  expect read(stock + mobile + "string TOP: 29 mm\nshortest string: 29 mm").strings?.chosen
    == [ChosenString { name: "Top", length: 29 }]
}

test "of a missing height and a bad string line, the earlier one is reported" {
  expect mistake_in(stock + "arm top: d\npiece d: 1 g, 1 mm\nstring x: 50 mm")
    == "5: piece `d` has no height"
  expect mistake_in(stock + "arm top: d\nstring x: 50 mm\npiece d: 1 g, 1 mm")
    == "5: no piece or arm is named `x`"
}
