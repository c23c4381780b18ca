// The strings that the command lists or refuses, when nothing is rounded.
import server/scenarios { CommandResult, run_command }
import ./command { heading, refusal, with_tool }
import ./tall_plans { tall_emu, tall_emu_drilling, tall_pair, tall_pair_drilling }

test "a plan with heights has its strings listed" with scenarios {
  stdout = tall_pair_drilling + """
    STRINGS
    The mobile reaches 140 mm below the ceiling, and takes 330 mm of string.
      arm top to wren: cut 110 mm, tie at 30 mm
      arm top to robin: cut 110 mm, tie at 30 mm
      the ceiling to arm top: cut 110 mm, tie at 30 mm

    """
  with_tool(() => {
    expect run_command("", input: tall_pair) == CommandResult { stdout }
  })
}

test "the strings follow the settings, and the leftovers come after them" with scenarios {
  input = tall_emu + """
    piece owl: 30 g, 70 mm
    rod stub: 20 mm, 1 g
    shortest string: 5 mm
    knot allowance: 0 mm
    max drop: 195 mm
    """
  stdout = tall_emu_drilling + """
    STRINGS
    The mobile reaches 195 mm below the ceiling, and takes 285 mm of string.
      arm low to wren: cut 130 mm, tie at 130 mm
      arm low to robin: cut 130 mm, tie at 130 mm
      arm top to arm low: cut 10 mm, tie at 10 mm
      arm top to emu: cut 10 mm, tie at 10 mm
      the ceiling to arm top: cut 5 mm, tie at 5 mm
    Rods left over: stub
    Pieces that aren't in the plan: owl

    """
  with_tool(() => {
    expect run_command("", input: input) == CommandResult { stdout }
    expect run_command("", input: input.replace("195", "194"))
      == refusal(1, "the mobile reaches 195 mm below the ceiling, and the max drop is 194 mm")
  })
}

test "a missing height comes before a short rod, and a short rod before the drop" with scenarios {
  unmeasured = """
    piece owl: 30 g, 70 mm
    piece wren: 10 g, 100 mm
    piece robin: 10 g, 100 mm
    rod oak: 100 mm, 6 g
    arm top: robin, wren
    max drop: 900 mm
    """
  with_tool(() => {
    expect run_command("", input: unmeasured) == refusal(2, "line 2: piece `wren` has no height")
    expect run_command("", input: tall_pair.replace("130", "100") + "max drop: 1 mm") == refusal(
      1,
      "found no rod for arm `top`: its parts need at least 130 mm to turn, "
        + "and the longest rod left for it is 100 mm",
    )
  })
}

test "an arm is let down so that a chosen string below it hangs clear" with scenarios {
  input = tall_emu + "string top: 300 mm\nstring Wren: 40 mm\nknot allowance: 25 mm"
  stdout = tall_emu_drilling + """
    STRINGS
    The mobile reaches 510 mm below the ceiling, and takes 780 mm of string.
      arm low to wren: cut 90 mm, tie at 40 mm
      arm low to robin: cut 90 mm, tie at 40 mm
      arm top to arm low: cut 170 mm, tie at 120 mm
      arm top to emu: cut 80 mm, tie at 30 mm
      the ceiling to arm top: cut 350 mm, tie at 300 mm

    """
  with_tool(() => {
    expect run_command("", input: input) == CommandResult { stdout }
  })
}

test "two chosen strings in a row let down the arm above both, to clear another branch"
    with scenarios {
  input = """
    piece wren: 10 g, 40 mm, 35 mm tall
    piece robin: 10 g, 40 mm, 50 mm tall
    piece galah: 22 g, 60 mm, 20 mm tall
    piece magpie: 22 g, 60 mm, 90 mm tall
    piece owl: 22 g, 60 mm, 70 mm tall
    piece emu: 40 g, 100 mm, 150 mm tall
    rod pine: 70 mm, 2 g
    rod ash: 160 mm, 6 g
    rod gum: 200 mm, 6 g
    rod oak: 600 mm, 20 g
    arm top: left, emu, right
    arm left: magpie, owl
    arm right: galah, low
    arm low: wren, robin
    string wren: 30 mm
    string low: 100 mm
    """
  stdout = heading("160 g", "854 mm") + """
    1. Arm left, on level 1: use rod ash (160 mm, 6 g)
       10 mm  drill  for magpie (22 g)
       80 mm  drill  BALANCE POINT, hangs from arm top
      150 mm  drill  for owl (22 g)
      Check (g x mm): 22 x 70 = 22 x 70

    2. Arm low, on level 2: use rod pine (70 mm, 2 g)
      10 mm  drill  for wren (10 g)
      35 mm  drill  BALANCE POINT, hangs from arm right
      60 mm  drill  for robin (10 g)
      Check (g x mm): 10 x 25 = 10 x 25

    3. Arm right, on level 1: use rod gum (200 mm, 6 g)
       10 mm  drill  for galah (22 g)
      100 mm  drill  BALANCE POINT, hangs from arm top
      190 mm  drill  for arm low (22 g)
      Check (g x mm): 22 x 90 = 22 x 90

    4. Arm top, on level 0: use rod oak (600 mm, 20 g)
       14 mm  drill  for arm left (50 g)
      287 mm  drill  for emu (40 g)
      298 mm  drill  BALANCE POINT, hangs from the ceiling
      590 mm  drill  for arm right (50 g)
      Check (g x mm): 50 x 284 + 40 x 11 = 50 x 292 + 20 x 2

    STRINGS
    The mobile reaches 370 mm below the ceiling, and takes 1560 mm of string.
      arm left to magpie: cut 240 mm, tie at 160 mm
      arm left to owl: cut 240 mm, tie at 160 mm
      arm low to wren: cut 110 mm, tie at 30 mm
      arm low to robin: cut 110 mm, tie at 30 mm
      arm right to galah: cut 110 mm, tie at 30 mm
      arm right to arm low: cut 180 mm, tie at 100 mm
      arm top to arm left: cut 110 mm, tie at 30 mm
      arm top to emu: cut 110 mm, tie at 30 mm
      arm top to arm right: cut 240 mm, tie at 160 mm
      the ceiling to arm top: cut 110 mm, tie at 30 mm

    """
  with_tool(() => {
    expect run_command("", input: input) == CommandResult { stdout }
  })
}

test "the first string that can't be kept with those before it is named, before the drop"
    with scenarios {
  input = tall_emu + "string wren: 40 mm\nstring LOW: 119 mm\nstring robin: 30 mm\nmax drop: 100 mm"
  with_tool(() => {
    expect run_command("", input: input)
      == refusal(1, "the string that you chose for `low` can't hang clear")
    expect run_command("", input: input.replace("119", "120"))
      == refusal(1, "the string that you chose for `robin` can't hang clear")
  })
}

test "a chosen string counts toward the drop, and can't be under the shortest" with scenarios {
  with_tool(() => {
    expect run_command("", input: tall_emu + "string emu: 100 mm\nmax drop: 309 mm")
      == refusal(1, "the mobile reaches 310 mm below the ceiling, and the max drop is 309 mm")
    expect run_command("", input: tall_pair + "string wren: 49 mm\nshortest string: 50 mm")
      == refusal(2, "line 5: 49 mm is under the shortest string, which is 50 mm")
  })
}
