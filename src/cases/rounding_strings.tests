// The strings that the command lists or refuses, when the plan gives a step.
import server/scenarios { CommandResult, run_command }
import ./command { refusal, with_tool }
import ./tall_plans { tall_emu, tall_emu_drilling, tall_pair, tall_pair_drilling }

test "every string is rounded up to the step, the ceiling's too" with scenarios {
  stdout = tall_pair_drilling + """
    STRINGS
    The mobile reaches 180 mm below the ceiling, and takes 390 mm of string.
      arm top to wren: cut 130 mm, tie at 50 mm
      arm top to robin: cut 130 mm, tie at 50 mm
      the ceiling to arm top: cut 130 mm, tie at 50 mm

    """
  with_tool(() => {
    expect run_command("", input: tall_pair + "round strings to: 25 mm") == CommandResult { stdout }
  })
}

const odd_emu = tall_emu.replace("50 mm tall", "52 mm tall").replace("120 mm tall", "121 mm tall")

test "the cuts, the reach and the drop go by the rounded lengths" with scenarios {
  input = odd_emu + "round strings to: 10 mm\n"
  stdout = tall_emu_drilling + """
    STRINGS
    The mobile reaches 252 mm below the ceiling, and takes 490 mm of string.
      arm low to wren: cut 164 mm, tie at 140 mm
      arm low to robin: cut 164 mm, tie at 140 mm
      arm top to arm low: cut 54 mm, tie at 30 mm
      arm top to emu: cut 54 mm, tie at 30 mm
      the ceiling to arm top: cut 54 mm, tie at 30 mm

    """
  with_tool(() => {
    expect run_command("", input: input + "knot allowance: 12 mm\nmax drop: 252 mm")
      == CommandResult { stdout }
    expect run_command("", input: input + "max drop: 251 mm")
      == refusal(1, "the mobile reaches 252 mm below the ceiling, and the max drop is 251 mm")
  })
}

test "a step of 1 mm rounds nothing" with scenarios {
  stdout = tall_emu_drilling + """
    STRINGS
    The mobile reaches 243 mm below the ceiling, and takes 752 mm of string.
      arm low to wren: cut 211 mm, tie at 131 mm
      arm low to robin: cut 211 mm, tie at 131 mm
      arm top to arm low: cut 110 mm, tie at 30 mm
      arm top to emu: cut 110 mm, tie at 30 mm
      the ceiling to arm top: cut 110 mm, tie at 30 mm

    """
  with_tool(() => {
    expect run_command("", input: odd_emu + "Round  Strings To: 1 mm") == CommandResult { stdout }
    expect run_command("", input: odd_emu) == CommandResult { stdout }
  })
}

test "a chosen string isn't rounded, but the shortest is" with scenarios {
  input = odd_emu + "round strings to: 10 mm\nstring top: 305 mm\nshortest string: 32 mm"
  stdout = tall_emu_drilling + """
    STRINGS
    The mobile reaches 537 mm below the ceiling, and takes 1065 mm of string.
      arm low to wren: cut 220 mm, tie at 140 mm
      arm low to robin: cut 220 mm, tie at 140 mm
      arm top to arm low: cut 120 mm, tie at 40 mm
      arm top to emu: cut 120 mm, tie at 40 mm
      the ceiling to arm top: cut 385 mm, tie at 305 mm

    """
  with_tool(() => {
    expect run_command("", input: input) == CommandResult { stdout }
  })
}

const emu_on_marks = tall_emu + "round strings to: 10 mm\nshortest string: 32 mm\n"

// Unrounded, the emu is on 32 mm and the wren on 127 mm. At 40 mm and 130 mm they'd be 5 mm apart.
test "a string gets another step if rounding would bring two levels too close" with scenarios {
  stdout = tall_emu_drilling + """
    STRINGS
    The mobile reaches 265 mm below the ceiling, and takes 795 mm of string.
      arm low to wren: cut 220 mm, tie at 140 mm
      arm low to robin: cut 220 mm, tie at 140 mm
      arm top to arm low: cut 115 mm, tie at 35 mm
      arm top to emu: cut 120 mm, tie at 40 mm
      the ceiling to arm top: cut 120 mm, tie at 40 mm

    """
  with_tool(() => {
    expect run_command("", input: emu_on_marks + "string low: 35 mm") == CommandResult { stdout }
  })
}

// Unrounded, arm low is on 32 mm and the wren on 137 mm. With the arm on 40 mm, 130 mm is enough.
test "a rounded length only gives way to a shorter one to stay within the drop" with scenarios {
  input = emu_on_marks + "string emu: 39 mm\nmax drop: 270 mm"
  rounded = tall_emu_drilling + """
    STRINGS
    The mobile reaches 270 mm below the ceiling, and takes 799 mm of string.
      arm low to wren: cut 220 mm, tie at 140 mm
      arm low to robin: cut 220 mm, tie at 140 mm
      arm top to arm low: cut 120 mm, tie at 40 mm
      arm top to emu: cut 119 mm, tie at 39 mm
      the ceiling to arm top: cut 120 mm, tie at 40 mm

    """
  highest = rounded
    .replace("270 mm below the ceiling, and takes 799", "260 mm below the ceiling, and takes 779")
    .replace("cut 220 mm, tie at 140 mm", "cut 210 mm, tie at 130 mm")
  with_tool(() => {
    expect run_command("", input: input) == CommandResult { stdout: rounded }
    expect run_command("", input: input.replace("270", "269")) == CommandResult { stdout: highest }
    expect run_command("", input: input.replace("270", "259"))
      == refusal(1, "the mobile reaches 260 mm below the ceiling, and the max drop is 259 mm")
  })
}

// The wren's top is 165 mm below the top arm, which clears the emu on 35 mm but not on 40 mm.
test "a string that can't hang clear on the marks is refused, unless a later one makes room"
    with scenarios {
  input = emu_on_marks + "string low: 35 mm\nstring wren: 130 mm\nstring robin: 200 mm\n"
  stdout = tall_emu_drilling + """
    STRINGS
    The mobile reaches 325 mm below the ceiling, and takes 840 mm of string.
      arm low to wren: cut 210 mm, tie at 130 mm
      arm low to robin: cut 280 mm, tie at 200 mm
      arm top to arm low: cut 115 mm, tie at 35 mm
      arm top to emu: cut 115 mm, tie at 35 mm
      the ceiling to arm top: cut 120 mm, tie at 40 mm

    """
  with_tool(() => {
    expect run_command("", input: input) == refusal(
      1,
      "the string that you chose for `wren` can't hang clear "
        + "with the other strings rounded to 10 mm",
    )
    expect run_command("", input: input + "string emu: 35 mm") == CommandResult { stdout }

    // The robin's string is now too short at any step.
    expect run_command("", input: input.replace("robin: 200", "robin: 100"))
      == refusal(1, "the string that you chose for `robin` can't hang clear")
  })
}

test "a refusal gives the step only if the chosen strings could hang clear without it"
    with scenarios {
  chosen = "string low: 35 mm\nstring wren: 130 mm"
  with_tool(() => {
    expect run_command("", input: tall_emu + "shortest string: 32 mm\n" + chosen).exit_code == 0
    expect run_command("", input: emu_on_marks + chosen) == refusal(
      1,
      "the string that you chose for `wren` can't hang clear "
        + "with the other strings rounded to 10 mm",
    )
    expect run_command("", input: emu_on_marks + chosen.replace("130", "126"))
      == refusal(1, "the string that you chose for `wren` can't hang clear")
  })
}

test "a step needs heights, is at least 1 mm and is given once" with scenarios {
  step = "round strings to: 10 mm\n"
  unmeasured = tall_pair.replace(", 60 mm tall", "").replace(", 80 mm tall", "")
  with_tool(() => {
    expect run_command("", input: unmeasured + step)
      == refusal(2, "line 1: piece `wren` has no height")
    expect run_command("", input: tall_pair + "round strings to: 0 mm")
      == refusal(2, "line 5: expected whole millimeters from 1 mm to 10000 mm, but found `0 mm`")
    expect run_command("", input: tall_pair + step + step)
      == refusal(2, "line 6: round strings to is set twice")
  })
}
