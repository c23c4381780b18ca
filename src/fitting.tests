import ./helpers/workshops { try_to_fit, with_steps }
import ./models/projects { Project, top_arm }
import ./models/typist { typed }
import ./plan

test "a search that runs out of effort names the arm that it was on" {
  wanted = plan.read("piece a: 9 g, 40 mm\npiece b: 7 g, 40 mm\nrod r: 300 mm, 5 g\narm top: a, b")
  expect with_steps(1_000_000, wanted, fit) succeeds
  expect with_steps(200, wanted, fit) fails NoDesign.gave_up(BlamedArm {
    name: "top",
    chosen_rod: none,
  })
}

test "a search that's stuck says whether it tried every rod" {
  var text = "piece a: 9 g, 40 mm\npiece emu: 9 g, 900 mm\narm low: a\narm top: low, emu\n"
  for n in 0..50 { text.add("rod r{n}: {100 + 2 * n} mm, 10 g\n") }
  wanted = plan.read(text)
  expect with_steps(100_000_000, wanted, fit) fails NoDesign.no_fit(all) and all.tried_every_rod
  expect with_steps(20_000, wanted, fit) fails NoDesign.no_fit(hurried)
    and not hurried.tried_every_rod
}

test "whatever was made on the way, the refusal names the arm that the search couldn't get past" {
  // The effort runs out while the shorter row is drilled, and before the longer one is.
  birds = List.filled_by(each(100, 200), at => "bird{at}")
  var rest = "rod pole: 9000 mm, 900 g\nrod beam: 9999 mm, 999 g\n"
  for at, bird in birds { rest.add("piece {bird}: {10 + at * 37 % 80}.1 g, 5 mm\n") }
  rest.add("arm row on pole: {birds.join(", ")}\narm top on beam: {top_arm}, row\n")

  var made = 0
  for seed in 0..500 {
    lower = typed(Project(seed, :real))
    if with_steps(200_000, plan.read(lower), try_to_fit) is none { continue }
    expect with_steps(500_000, plan.read(lower + rest), fit) fails NoDesign.gave_up(arm)
      and arm == BlamedArm { name: "row", chosen_rod: "pole" }
    made += 1
  }

  expect made > 100
}

test "a rod that was passed over is never counted as one that doesn't suit" {
  var gave_up = 0, unsure = 0
  for seed in 0..300 {
    wanted = plan.read(typed(Project(seed, :real)))
    if with_steps(100_000_000, wanted, try_to_fit) is none { continue }
    for steps_left in [3_000, 10_000, 30_000, 100_000] {
      _ = with_steps(steps_left, wanted, fit) catch e {
        match e {
          :no_fit(no_fit) => {
            expect not no_fit.tried_every_rod
            unsure += 1
          }
          else => gave_up += 1
        }
      }
    }
  }

  expect gave_up > 100 and unsure > 0
}
