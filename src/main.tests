// The command itself, run on a simulated machine: its input, its options and its exit codes. The
// worked cases of each feature are in cases/, and the tests of random plans are in random_plans/.
import server/scenarios { CommandResult, run_command, start_command }
import ./cases/command { heading, refusal, with_tool }
import ./settings { Limits }

const two_arms = """
  piece wren: 25 g, 40 mm
  piece robin: 10 g, 50 mm
  piece galah: 45 g, 90 mm
  piece emu: 300 g, 200 mm
  rod oak: 300 mm, 20 g
  rod pine: 200 mm, 10 g
  rod broom: 1200 mm, 400 g
  arm top: galah, lower
  arm lower: wren, robin

  """

fn with_plan_file(scene: fn()) {
  scenarios.run(main, autostart: false, files: [("plan.txt", two_arms)], scene)
}

// The marks and the sums here were worked out by hand.
test "a plan in a file or on standard input gets its drilling list" with scenarios {
  stdout = heading("110 g", "570 mm") + """
    1. Arm lower, on level 1: use rod pine (200 mm, 10 g)
       10 mm  drill  for wren (25 g)
       70 mm  drill  BALANCE POINT, hangs from arm top
      190 mm  drill  for robin (10 g)
      Check (g x mm): 25 x 60 = 10 x 120 + 10 x 30

    2. Arm top, on level 0: use rod oak (300 mm, 20 g)
       10 mm  drill  for galah (45 g)
      150 mm  drill  BALANCE POINT, hangs from the ceiling
      290 mm  drill  for arm lower (45 g)
      Check (g x mm): 45 x 140 = 45 x 140

    Cut the strings so that each level hangs clear below the one above it.
    Rods left over: broom
    Pieces that aren't in the plan: emu

    """
  with_plan_file(() => {
    expect run_command("plan.txt") == CommandResult { stdout }
    expect run_command("", input: two_arms) == CommandResult { stdout }
  })
}

test "a counterweight is listed at its mark, and counted in the check" with scenarios {
  input = "piece a: 500 g, 40 mm\npiece b: 20 g, 40 mm\nrod r: 200 mm, 10 g\narm top: a, b"
  with_tool(() => {
    expect run_command("", input: input).stdout.contains("""
      1. Arm top, on level 0: use rod r (200 mm, 10 g)
         10 mm  drill  for a (500 g)
         20 mm  drill  BALANCE POINT, hangs from the ceiling
        180 mm  stick  a 5 g counterweight (it needs no hole)
        190 mm  drill  for b (20 g)
        Check (g x mm): 500 x 10 = 20 x 170 + 10 x 80 + 5 x 160
      """)
    expect run_command("", input: input + "\nmax counterweight: 0 g").exit_code == 1
  })
}

test "the heading gives the maker's own limits" with scenarios {
  input = """
    piece wren: 12 g, 40 mm
    piece robin: 15 g, 40 mm
    rod pine: 75 mm, 3 g
    arm top: wren, robin
    end margin: 8 mm
    hole spacing: 12 mm
    clearance: 15 mm
    max counterweight: 2 g
    """
  stdout =
    heading("30.5 g", "104 mm", Limits { end_margin: 8, hole_spacing: 12, clearance: 15 }) + """
      1. Arm top, on level 0: use rod pine (75 mm, 3 g)
         8 mm  drill  for wren (12 g)
        13 mm  stick  a 0.5 g counterweight (it needs no hole)
        40 mm  drill  BALANCE POINT, hangs from the ceiling
        67 mm  drill  for robin (15 g)
        Check (g x mm): 12 x 32 + 3 x 2.5 + 0.5 x 27 = 15 x 27

      Cut the strings so that each level hangs clear below the one above it.

      """
  with_tool(() => {
    expect run_command("", input: input) == CommandResult { stdout }
  })
}

test "an untidy plan is read, and each name is spelled as on its own line" with scenarios {
  input = "# one bird\r\nARM Top: fairy   WREN\r\nPiece Fairy  Wren :40MM,30G  # blue\r\n"
    + "rod red gum: 12 g, 300 mm\r\n"
  stdout = heading("42 g", "500 mm") + """
    1. Arm Top, on level 0: use rod red gum (300 mm, 12 g)
      10 mm  drill  for Fairy Wren (30 g)
      50 mm  drill  BALANCE POINT, hangs from the ceiling
      Check (g x mm): 30 x 40 = 12 x 100

    Cut the strings so that each level hangs clear below the one above it.

    """
  with_tool(() => {
    expect run_command("", input: input) == CommandResult { stdout }
  })
}

test "a line that can't be read is reported before an earlier unknown name" with scenarios {
  input = "piece wren: 10 g, 40 mm\narm top: wren, owl\nrod oak: 200 mm, 10 kg\n"
  with_tool(() => {
    expect run_command("", input: input) == refusal(
      2,
      "line 3: expected grams from 0.01 g to 100000 g, to two decimals at most, but found `10 kg`",
    )
  })
}

test "a plan that can't be read exits with 2, and says why" with scenarios {
  with_tool(() => {
    expect run_command("x") == refusal(2, "\"x\": no such file or folder")
    expect run_command("", input: "\narm top: owl")
      == refusal(2, "line 2: no piece or arm is named `owl`")
    expect run_command("", input: [0xff])
      == refusal(2, "the plan has to be saved as plain text, in UTF-8")
    expect run_command("--help").stdout.contains("usage")
  })
}

test "the example plan can be made" with scenarios {
  with_plan_file(() => {
    made = run_command("", input: run_command("--example").stdout)
    expect made.exit_code == 0 and made.stdout.contains("3. Arm top, on level 0: use rod jarrah")
    expect run_command("--example plan.txt").exit_code == 2
  })
}

const readme: [u8] = embed "../README.md"

// The indented block of README.md that follows these words, without its indent.
fn shown_after(words: Str) -> Text {
  (_, some(rest)) = readme.utf8_lossy().cut_text(words) else panic("README.md has these words")
  var block = ""
  for line in rest.lines() {
    if not line.is_empty() and not line.starts_with("    ") { break }
    block.add("{line.trim_prefix("    ")}\n")
  }

  "{block.trim()}\n"
}

test "the plan in README.md gets the list that's shown there" with scenarios {
  stdout = shown_after("which prints this list:")
  with_tool(() => {
    expect run_command("", input: shown_after("plan.txt:")) == CommandResult { stdout }
  })
}

test "a reader that goes away ends the tool with 141" with scenarios {
  with_plan_file(() => {
    process = start_command("plan.txt")
    process.close_output()
    expect process.wait_for_exit(1m) == 141
  })
}
