// Which rods the command picks, when several would do.
import server/scenarios { CommandResult, run_command }
import ./command { heading, with_tool }

const oak_or_gum = """
  piece wren: 47 g, 40 mm
  piece robin: 55 g, 40 mm
  piece galah: 31 g, 110 mm
  rod pine: 130 mm, 5 g
  rod oak: 160 mm, 8 g
  rod gum: 420 mm, 13 g
  arm low: wren, robin
  arm top: galah, low

  """

test "an arm isn't put on a long rod when a shorter one balances exactly too" with scenarios {
  stdout = heading("146 g", "308 mm") + """
    1. Arm low, on level 1: use rod pine (130 mm, 5 g)
       10 mm  drill  for wren (47 g)
       65 mm  drill  BALANCE POINT, hangs from arm top
      112 mm  drill  for robin (55 g)
      Check (g x mm): 47 x 55 = 55 x 47

    2. Arm top, on level 0: use rod oak (160 mm, 8 g)
       12 mm  drill  for galah (31 g)
      111 mm  drill  BALANCE POINT, hangs from the ceiling
      142 mm  drill  for arm low (107 g)
      Check (g x mm): 31 x 99 + 8 x 31 = 107 x 31

    Cut the strings so that each level hangs clear below the one above it.
    Rods left over: gum

    """
  with_tool(() => {
    expect run_command("", input: oak_or_gum) == CommandResult { stdout }
  })
}

test "a long rod that was chosen is kept, though a shorter one would do" with scenarios {
  input = oak_or_gum.replace("arm top", "arm top on gum")
  stdout = heading("151 g", "688 mm") + """
    1. Arm low, on level 1: use rod pine (130 mm, 5 g)
       10 mm  drill  for wren (47 g)
       65 mm  drill  BALANCE POINT, hangs from arm top
      112 mm  drill  for robin (55 g)
      Check (g x mm): 47 x 55 = 55 x 47

    2. Arm top, on level 0: use rod gum (420 mm, 13 g)
       22 mm  drill  for galah (31 g)
      311 mm  drill  BALANCE POINT, hangs from the ceiling
      407 mm  drill  for arm low (107 g)
      Check (g x mm): 31 x 289 + 13 x 101 = 107 x 96

    Cut the strings so that each level hangs clear below the one above it.
    Rods left over: oak

    """
  with_tool(() => {
    expect run_command("", input: input) == CommandResult { stdout }
  })
}

test "two arms both take other rods if that saves a counterweight" with scenarios {
  input = """
    piece wren: 25 g, 100 mm
    piece robin: 39 g, 80 mm
    piece galah: 13 g, 80 mm
    rod pine: 330 mm, 8 g
    rod oak: 160 mm, 7 g
    rod ash: 120 mm, 3 g
    arm low: wren, robin
    arm top: galah, low
    """
  stdout = heading("92 g", "582 mm") + """
    1. Arm low, on level 1: use rod oak (160 mm, 7 g)
       28 mm  drill  for wren (25 g)
       93 mm  drill  BALANCE POINT, hangs from arm top
      137 mm  drill  for robin (39 g)
      Check (g x mm): 25 x 65 + 7 x 13 = 39 x 44

    2. Arm top, on level 0: use rod pine (330 mm, 8 g)
       12 mm  drill  for galah (13 g)
      263 mm  drill  BALANCE POINT, hangs from the ceiling
      320 mm  drill  for arm low (71 g)
      Check (g x mm): 13 x 251 + 8 x 98 = 71 x 57

    Cut the strings so that each level hangs clear below the one above it.
    Rods left over: ash

    """
  with_tool(() => {
    expect run_command("", input: input) == CommandResult { stdout }
  })
}

test "a leftover rod is used if that saves a counterweight below a chosen one" with scenarios {
  input = """
    piece wren: 22 g, 90 mm
    piece robin: 30 g, 110 mm
    piece galah: 47 g, 80 mm
    rod pine: 130 mm, 7 g
    rod oak: 180 mm, 5 g
    rod ash: 200 mm, 8 g
    arm low: wren, robin
    arm top on oak: galah, low
    """
  stdout = heading("112 g", "406 mm") + """
    1. Arm low, on level 1: use rod ash (200 mm, 8 g)
       10 mm  drill  for wren (22 g)
      101 mm  drill  BALANCE POINT, hangs from arm top
      168 mm  drill  for robin (30 g)
      Check (g x mm): 22 x 91 + 8 x 1 = 30 x 67

    2. Arm top, on level 0: use rod oak (180 mm, 5 g)
       10 mm  drill  for galah (47 g)
       95 mm  drill  BALANCE POINT, hangs from the ceiling
      162 mm  drill  for arm low (60 g)
      Check (g x mm): 47 x 85 + 5 x 5 = 60 x 67

    Cut the strings so that each level hangs clear below the one above it.
    Rods left over: pine

    """
  with_tool(() => {
    expect run_command("", input: input) == CommandResult { stdout }
  })
}

test "a list that keeps both rules stays, though choosing its rods gives other holes"
    with scenarios {
  input = """
    piece a: 31.2 g, 40 mm
    piece b: 79.5 g, 20 mm
    piece c: 64.4 g, 30 mm
    piece d: 15.4 g, 60 mm
    piece e: 74.6 g, 60 mm
    piece f: 54.9 g, 50 mm
    piece g: 56.9 g, 40 mm
    rod ash: 458 mm, 24.5 g
    rod gum: 500 mm, 19.3 g
    rod oak: 545 mm, 16.2 g
    rod pine: 239 mm, 5 g
    arm top: left, right, a
    arm left: b, c, d
    arm right: e, f, g
    max counterweight: 1 g
    """
  stdout = heading("423.375 g", "894 mm") + """
    1. Arm left, on level 1: use rod ash (458 mm, 24.5 g)
      115 mm  drill  for b (79.5 g)
      227 mm  drill  BALANCE POINT, hangs from arm top
      326 mm  drill  for c (64.4 g)
      388 mm  drill  for d (15.4 g)
      Check (g x mm): 79.5 x 112 = 64.4 x 99 + 15.4 x 161 + 24.5 x 2

    2. Arm right, on level 1: use rod pine (239 mm, 5 g)
       21 mm  drill  for e (74.6 g)
      112 mm  drill  BALANCE POINT, hangs from arm top
      122 mm  drill  for f (54.9 g)
      221 mm  drill  for g (56.9 g)
      Check (g x mm): 74.6 x 91 = 54.9 x 10 + 56.9 x 109 + 5 x 7.5

    3. Arm top, on level 0: use rod oak (545 mm, 16.2 g)
       10 mm  drill  for arm left (183.8 g)
      226 mm  drill  BALANCE POINT, hangs from the ceiling
      378 mm  drill  for arm right (191.4 g)
      502 mm  stick  a 0.775 g counterweight (it needs no hole)
      535 mm  drill  for a (31.2 g)
      Check (g x mm): 183.8 x 216 = 191.4 x 152 + 31.2 x 309 + 16.2 x 46.5 + 0.775 x 276

    Cut the strings so that each level hangs clear below the one above it.
    Rods left over: gum

    """
  chosen = input
    .replace("top:", "top on oak:")
    .replace("left:", "left on ash:")
    .replace("right:", "right on pine:")
  with_tool(() => {
    expect run_command("", input: input) == CommandResult { stdout }
    (_, some(top)) = run_command("", input: chosen).stdout.cut_text("3. Arm top")
      else panic("the chosen rods get a list")
    expect top.contains("a 0.5 g counterweight")
  })
}
