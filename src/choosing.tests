import ./design
import ./helpers/answers { list_for }
import ./helpers/workshops { try_to_fit, unhurried, with_steps }
import ./models/choices { full_choices, shorter_choices }
import ./models/list_reader { counterweights_on }
import ./models/projects { Project }
import ./models/seeds { second_rng }
import ./models/typist { typed }
import ./plan as plan_file
import ./sheet

// The list that the project would get if it were compared with no others.
fn uncompared_list(project: Project) -> Text? {
  wanted = plan_file.read(typed(project))
  unhurried(wanted, (edit shop) => {
    var done = try_to_fit(edit shop) else return none
    design.improve(:swap_rods, edit shop, edit done)
    design.improve(:spread_out, edit shop, edit done)
    sheet.write(wanted, workshop.assemble(wanted, wanted.arms.size - 1, done), none)
  })
}

test "a list only changes if it had too many counterweights, or a rod that was too long" {
  set_time_limit(120s)
  var saved = 0, shortened = 0
  for seed in 0..1_000 {
    project = Project(seed, :real)
    before = uncompared_list(project) else continue
    after = list_for(project) else panic("comparing a list never loses it")
    if counterweights_on(after) < counterweights_on(before) {
      saved += 1
    } else if after != before {
      shorter = shorter_choices(project, before).filter_map(list_for)
      expect shorter.any(list => counterweights_on(list) <= counterweights_on(before))
      shortened += 1
    }
  }

  expect saved > 5 and shortened > 5
}

test "a plan with more than six rods is still compared, for as long as the effort lasts" {
  var changed = 0
  for seed in 0..100 {
    var project = Project(seed, :toy), rng = second_rng(seed)
    project.stock_up(7, :toy, edit rng)
    before = uncompared_list(project) else continue
    after = list_for(project) else panic("comparing a list never loses it")
    others = full_choices(project).filter_map(list_for)
    expect others.all(list => counterweights_on(list) >= counterweights_on(after))
    if after != before { changed += 1 }
  }

  expect changed > 0
}

test "a small plan that can be made is found again, wherever the first search's effort ran out" {
  var found = 0
  for seed in 0..300 {
    wanted = plan_file.read(typed(Project(seed, :real)))
    if wanted.chooses_every_rod() { continue }  // Its one choice shares its effort with no other.
    can_be_made = unhurried(wanted, try_to_fit) is not none
    for steps_left in [3_000, 30_000] {
      with_steps(steps_left, wanted, (edit shop) => {
        if try_to_fit(edit shop) is not none { return }
        expect (search_again(edit shop) is not none) == can_be_made
        if can_be_made { found += 1 }
      })
    }
  }

  expect found > 100
}
