// The command itself, run on a simulated machine: its input, its options and its exit codes. The
// worked cases of each feature are in cases/, and the tests of random plans are in random_plans/.
import server/scenarios { CommandResult, run_command, start_command }
import ./cases/command { heading, refusal, with_tool }

const two_arms = """
  piece wren: 25 g, 40 mm
  piece robin: 10 g, 50 mm
  piece galah: 45 g, 90 mm
  piece emu: 300 g, 200 mm
  rod oak: 300 mm, 20 g
  rod pine: 200 mm, 10 g
  rod broom: 1200 mm, 400 g
  arm top: galah, lower
  arm lower: wren, robin

  """

fn with_plan_file(scene: fn()) {
  scenarios.run(main, autostart: false, files: [("plan.txt", two_arms)], scene)
}

// The marks and the sums here were worked out by hand.
test "a plan in a file or on standard input gets its drilling list" with scenarios {
  stdout = heading("110 g", "570 mm") + """
    1. Arm lower, on level 1: use rod pine (200 mm, 10 g)
       10 mm  drill  for wren (25 g)
       70 mm  drill  BALANCE POINT, hangs from arm top
      190 mm  drill  for robin (10 g)
      Check (g x mm): 25 x 60 = 10 x 120 + 10 x 30

    2. Arm top, on level 0: use rod oak (300 mm, 20 g)
       10 mm  drill  for galah (45 g)
      150 mm  drill  BALANCE POINT, hangs from the ceiling
      290 mm  drill  for arm lower (45 g)
      Check (g x mm): 45 x 140 = 45 x 140

    Cut the strings so that each level hangs clear below the one above it.
    Rods left over: broom
    Pieces that aren't in the plan: emu

    """
  with_plan_file(() => {
    expect run_command("plan.txt") == CommandResult { stdout }
    expect run_command("", input: two_arms) == CommandResult { stdout }
  })
}

test "a counterweight is listed at its mark, and counted in the check" with scenarios {
  input = "piece a: 500 g, 40 mm\npiece b: 20 g, 40 mm\nrod r: 200 mm, 10 g\narm top: a, b"
  with_tool(() => {
    expect run_command("", input: input).stdout.contains("""
      1. Arm top, on level 0: use rod r (200 mm, 10 g)
         10 mm  drill  for a (500 g)
         20 mm  drill  BALANCE POINT, hangs from the ceiling
        180 mm  stick  a 5 g counterweight (it needs no hole)
        190 mm  drill  for b (20 g)
        Check (g x mm): 500 x 10 = 20 x 170 + 10 x 80 + 5 x 160
      """)
    expect run_command("", input: input + "\nmax counterweight: 0 g").exit_code == 1
  })
}

test "a plan that can't be read exits with 2, and says why" with scenarios {
  with_tool(() => {
    expect run_command("x") == refusal(2, "\"x\": no such file or folder")
    expect run_command("", input: "\narm top: owl")
      == refusal(2, "line 2: no piece or arm is named `owl`")
    expect run_command("", input: [0xff])
      == refusal(2, "the plan has to be saved as plain text, in UTF-8")
    expect run_command("--help").stdout.contains("usage")
  })
}

test "the example plan can be made" with scenarios {
  with_plan_file(() => {
    made = run_command("", input: run_command("--example").stdout)
    expect made.exit_code == 0 and made.stdout.contains("3. Arm top, on level 0: use rod jarrah")
    expect run_command("--example plan.txt").exit_code == 2
  })
}

test "a reader that goes away ends the tool with 141" with scenarios {
  with_plan_file(() => {
    process = start_command("plan.txt")
    process.close_output()
    expect process.wait_for_exit(1m) == 141
  })
}
