import ./models/projects { Project, top_arm }
import ./models/typist { typed }
import ./plan

fn fit_within(steps_left: Int, text: Str) {
  wanted = plan.read(text)
  var shop = Workshop(wanted, steps_left)
  _ = fit(edit shop)
}

test "a search that runs out of effort names the arm that it was on" {
  text = "piece a: 9 g, 40 mm\npiece b: 7 g, 40 mm\nrod r: 300 mm, 5 g\narm top: a, b"
  fit_within(1_000_000, text)
  expect fit_within(200, text) fails NoDesign.gave_up(BlamedArm { name: "top", chosen_rod: none })
}

test "a search that's stuck says whether it tried every rod" {
  var text = "piece a: 9 g, 40 mm\npiece emu: 9 g, 900 mm\narm low: a\narm top: low, emu\n"
  for n in 0..50 { text.add("rod r{n}: {100 + 2 * n} mm, 10 g\n") }
  expect fit_within(100_000_000, text) fails NoDesign.no_fit(all) and all.tried_every_rod
  expect fit_within(20_000, text) fails NoDesign.no_fit(hurried) and not hurried.tried_every_rod
}

fn fits_within(steps_left: Int, text: Str) -> Bool {
  fit_within(steps_left, text) catch _ { return false }
  true
}

test "whatever was made on the way, the refusal names the arm that the search couldn't get past" {
  // The effort runs out while the shorter row is drilled, and before the longer one is.
  birds = List.filled_by(each(100, 200), at => "bird{at}")
  var rest = "rod pole: 9000 mm, 900 g\nrod beam: 9999 mm, 999 g\n"
  for at, bird in birds { rest.add("piece {bird}: {10 + at * 37 % 80}.1 g, 5 mm\n") }
  rest.add("arm row on pole: {birds.join(", ")}\narm top on beam: {top_arm}, row\n")

  var made = 0
  for seed in 0..500 {
    lower = typed(Project(seed, :real))
    if not fits_within(200_000, lower) { continue }
    expect fit_within(500_000, lower + rest) fails NoDesign.gave_up(arm)
      and arm == BlamedArm { name: "row", chosen_rod: "pole" }
    made += 1
  }

  expect made > 100
}

test "a rod that was passed over is never counted as one that doesn't suit" {
  var gave_up = 0, unsure = 0
  for seed in 0..300 {
    text = typed(Project(seed, :real))
    if not fits_within(100_000_000, text) { continue }
    for steps_left in [3_000, 10_000, 30_000, 100_000] {
      fit_within(steps_left, text) catch e {
        match e {
          :no_fit(no_fit) => {
            expect not no_fit.tried_every_rod
            unsure += 1
          }
          else => gave_up += 1
        }
      }
    }
  }

  expect gave_up > 100 and unsure > 0
}
