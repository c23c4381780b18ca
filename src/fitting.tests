import ./effort { Effort }
import ./plan

fn fit_within(steps_left: Int, text: Str) {
  wanted = plan.read(text)
  var shop = Workshop(wanted, Effort { steps_left })
  _ = fit(edit shop)
}

test "a search that runs out of effort names the arm that it was on" {
  text = "piece a: 9 g, 40 mm\npiece b: 7 g, 40 mm\nrod r: 300 mm, 5 g\narm top: a, b"
  fit_within(1_000_000, text)
  expect fit_within(200, text) fails GaveUp { arm: "top" }
}

test "a search that's stuck says whether it tried every rod" {
  var text = "piece a: 9 g, 40 mm\npiece emu: 9 g, 900 mm\narm low: a\narm top: low, emu\n"
  for n in 0..50 { text.add("rod r{n}: {100 + 2 * n} mm, 10 g\n") }
  expect fit_within(100_000_000, text) fails NoFit { tried_every_rod: true, .. }
  expect fit_within(20_000, text) fails NoFit { tried_every_rod: false, .. }
}
