// Checks that a plan which can be made gets a list.
import ../drilling { Style }
import ../effort { Effort }
import ../helpers/answers { list_for }
import ../main { drilling_list }
import ../models/projects { Project }
import ../models/proofreader { check_list }
import ../models/seeds { second_rng }
import ../models/small_rods { SmallRod }
import ../models/typist { typed, typed_untidily }
import ../models/ways { can_be_made }
import ../refusals { NoDesign }
import ../row { Load, Row }

test "a toy is only refused if no choice of rods and holes would make it" {
  set_time_limit(120s)
  var refused = 0
  for seed in 0..1_000 {
    project = Project(seed, :toy)
    if list_for(project) is none {
      expect not can_be_made(project, rod => rod.outcomes())
      refused += 1
    } else if seed < 200 {
      expect can_be_made(project, rod => rod.outcomes())  // Or the model could always say no.
    }
  }

  expect refused > 200
}

// A real rod has too many drillings to try, so these are the three that the search chooses among.
fn in_each_style(small: SmallRod) -> List<Load> {
  var loads = List<Load>()
  for style in Style.all {
    var effort = Effort { steps_left: 1_000_000_000 }
    found = drilling.drill(Row(small.loads, small.limits), small.rod, style, edit effort) catch _ {
      panic("a rod with four loads is soon drilled")
    }

    if found is some(it) {
      loads.push(small.outcome(it.pivot, it.holes, it.counterweight?.weight else 0))
    }
  }

  loads
}

test "a real plan is refused just when no choice of rods and styles would make it" {
  set_time_limit(120s)
  for seed in 0..1_000 {
    project = Project(seed, :real)
    expect (list_for(project) is none) == not can_be_made(project, in_each_style)
  }
}

test "an untidy plan that chooses its own rods gets the mobile that was meant" {
  var made = 0
  for seed in 0..500 {
    var project = Project(seed, :real), rng = second_rng(seed)
    project.choose_rods(edit rng)
    list = drilling_list(typed_untidily(project, edit rng)) catch NoDesign.no_fit(_) {
      expect not can_be_made(project, in_each_style)
      continue
    }

    check_list(project, list)
    made += 1
  }

  expect made > 200
}

test "a mobile that has been made before is found again from its rods" {
  slack = each(3, 10, 30, 100)
  var found = 0
  for seed in 0..1_000 {
    project = Project.known_to_fit(seed, slack) else continue
    check_list(project, drilling_list(typed(project)))
    found += 1
  }

  expect found > 200
}

// Five times as many seeds as the tests above try turned up just these two misses. See README.md.
test "the search is known to miss these random plans" {
  toy = Project(4_886, :toy)
  expect list_for(toy) is none and can_be_made(toy, rod => rod.outcomes())
  real = Project.known_to_fit(3_510, slack: 10) else panic("this seed gives a mobile")
  expect list_for(real) is none and not can_be_made(real, in_each_style)
}
