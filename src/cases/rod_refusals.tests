// What the command says when it can't make a plan from the rods that it has.
import server/scenarios { CommandResult, run_command }
import ./command { heading, refusal, with_tool }

test "a plan that can't be made exits with 1, and says why" with scenarios {
  birds = "piece a: 1 g, 40 mm\npiece b: 900 g, 40 mm\narm top: a, b\n"
  with_tool(() => {
    expect run_command("", input: birds)
      == refusal(1, "each arm needs a rod, but the plan has 1 arm and 0 rods")
    expect run_command("", input: birds + "rod r: 60 mm, 2 g") == refusal(
      1,
      "found no rod for arm `top`: its parts need at least 70 mm to turn, "
        + "and the longest rod left for it is 60 mm",
    )
    expect run_command("", input: birds + "rod r: 100 mm, 2 g") == refusal(
      1,
      "found no way to balance arm `top`: "
        + "try a longer rod, closer weights or a higher max counterweight",
    )
  })
}

const wide_birds = "piece wren: 10 g, 100 mm\npiece robin: 10 g, 100 mm\n"

const low_arm_and_emu = """
  piece wren: 10 g, 40 mm
  piece robin: 10 g, 40 mm
  piece emu: 22 g, 100 mm
  rod pine: 70 mm, 2 g
  arm low: wren, robin

  """

test "a plan with fewer rods than arms is told how many it has of each" with scenarios {
  input = low_arm_and_emu.replace("pine: 70 mm, 2 g", "oak: 200 mm, 6 g") + "arm top: low, emu"
  with_tool(() => {
    expect run_command("", input: input)
      == refusal(1, "each arm needs a rod, but the plan has 2 arms and 1 rod")
  })
}

test "an arm of pieces is told the least length, and a rod of that length will do" with scenarios {
  birds = wide_birds + "arm top: wren, robin\n"
  with_tool(() => {
    expect run_command("", input: birds + "rod stub: 100 mm, 4 g\nrod oak: 129 mm, 6 g") == refusal(
      1,
      "found no rod for arm `top`: its parts need at least 130 mm to turn, "
        + "and the longest rod left for it is 129 mm",
    )
    stdout = heading("26 g", "210 mm") + """
      1. Arm top, on level 0: use rod oak (130 mm, 6 g)
         10 mm  drill  for wren (10 g)
         65 mm  drill  BALANCE POINT, hangs from the ceiling
        120 mm  drill  for robin (10 g)
        Check (g x mm): 10 x 55 = 10 x 55

      Cut the strings so that each level hangs clear below the one above it.

      """
    expect run_command("", input: birds + "rod oak: 130 mm, 6 g") == CommandResult { stdout }
  })
}

test "an arm that holds an arm is only told what the closest try took" with scenarios {
  input = low_arm_and_emu + "rod oak: 70 mm, 2 g\narm top: low, emu"
  with_tool(() => {
    expect run_command("", input: input) == refusal(
      1,
      "found no rod for arm `top`: in the closest try its parts took 115 mm to turn, "
        + "and the longest rod left for it is 70 mm",
    )
  })
}

test "a chosen rod that's too short is named as it's spelled on its own line" with scenarios {
  stub = "rod Old Stub: 100 mm, 4 g\nrod oak: 300 mm, 20 g\narm top on old stub: wren, robin"
  oak = "rod oak: 114 mm, 6 g\narm top on oak: low, emu"
  with_tool(() => {
    expect run_command("", input: wide_birds + stub) == refusal(
      1,
      "found no rod for arm `top`: its parts need at least 130 mm to turn, "
        + "and rod `Old Stub`, which you chose for it, is 100 mm",
    )
    expect run_command("", input: low_arm_and_emu + oak) == refusal(
      1,
      "found no rod for arm `top`: in the closest try its parts took 115 mm to turn, "
        + "and rod `oak`, which you chose for it, is 114 mm",
    )
  })
}

test "an arm that won't balance is told that its rod was chosen, if it was" with scenarios {
  birds = "piece emu: 500 g, 20 mm\npiece wren: 1 g, 20 mm\nrod Stub: 100 mm, 2 g\n"
  advice = "try a longer rod, closer weights or a higher max counterweight"
  with_tool(() => {
    expect run_command("", input: birds + "rod oak: 1000 mm, 30 g\narm top on stub: emu, wren")
      == refusal(
        1,
        "found no way to balance arm `top` on rod `Stub`, which you chose for it: {advice}",
      )
    expect run_command("", input: birds + "arm top: emu, wren")
      == refusal(1, "found no way to balance arm `top`: {advice}")
  })
}

test "a refusal says that the longer rods went to other arms, whoever chose them" with scenarios {
  chosen_below = """
    piece wren: 17 g, 60 mm
    piece galah: 56 g, 80 mm
    piece robin: 21 g, 60 mm
    piece magpie: 52 g, 100 mm
    rod pine: 160 mm, 7 g
    rod ash: 180 mm, 5 g
    rod oak: 150 mm, 8 g
    arm top: left, right
    arm left on pine: wren, galah
    arm right on ash: robin, magpie
    """
  picked_below = low_arm_and_emu + "rod stub: 60 mm, 2 g\narm top: low, emu"
  chosen_above = wide_birds + """
    piece emu: 22 g, 100 mm
    rod stub: 100 mm, 4 g
    rod oak: 300 mm, 20 g
    arm low: wren, robin
    arm top on oak: low, emu
    """
  with_tool(() => {
    expect run_command("", input: chosen_below) == refusal(
      1,
      "found no rod for arm `top`: in the closest try its parts took 232 mm to turn, "
        + "and the longest rod left for it is 150 mm; the longer rods went to other arms",
    )
    expect run_command("", input: picked_below) == refusal(
      1,
      "found no rod for arm `top`: in the closest try its parts took 115 mm to turn, "
        + "and the longest rod left for it is 60 mm; the longer rods went to other arms",
    )
    expect run_command("", input: chosen_above) == refusal(
      1,
      "found no rod for arm `low`: its parts need at least 130 mm to turn, "
        + "and the longest rod left for it is 100 mm; the longer rods went to other arms",
    )
  })
}
