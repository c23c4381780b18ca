// Two plans with heights, and what their lists say before the strings.
import ./command { heading }

pub const tall_pair = """
  piece wren: 10 g, 100 mm, 60 mm tall
  piece robin: 10 g, 100 mm, 80 mm tall
  rod oak: 130 mm, 6 g
  arm top: wren, robin

  """

pub const tall_pair_drilling = heading("26 g", "210 mm") + """
  1. Arm top, on level 0: use rod oak (130 mm, 6 g)
     10 mm  drill  for wren (10 g)
     65 mm  drill  BALANCE POINT, hangs from the ceiling
    120 mm  drill  for robin (10 g)
    Check (g x mm): 10 x 55 = 10 x 55


  """

pub const tall_emu = """
  piece wren: 10 g, 40 mm, 35 mm tall
  piece robin: 10 g, 40 mm, 50 mm tall
  piece emu: 22 g, 100 mm, 120 mm tall
  rod pine: 70 mm, 2 g
  rod oak: 200 mm, 6 g
  arm low: wren, robin
  arm top: low, emu

  """

pub const tall_emu_drilling = heading("50 g", "280 mm") + """
  1. Arm low, on level 1: use rod pine (70 mm, 2 g)
    10 mm  drill  for wren (10 g)
    35 mm  drill  BALANCE POINT, hangs from arm top
    60 mm  drill  for robin (10 g)
    Check (g x mm): 10 x 25 = 10 x 25

  2. Arm top, on level 0: use rod oak (200 mm, 6 g)
     10 mm  drill  for arm low (22 g)
    100 mm  drill  BALANCE POINT, hangs from the ceiling
    190 mm  drill  for emu (22 g)
    Check (g x mm): 22 x 90 = 22 x 90


  """
