// Compares each list with those that other choices of rods get.
import ../helpers/answers { list_for }
import ../models/choices { full_choices, shorter_choices }
import ../models/list_reader { counterweights_on }
import ../models/projects { Kind, Project }
import ../models/seeds { second_rng }

// It has up to four arms, and about one in three has some of its rods chosen.
fn project_with_six_rods(seed: Int, kind: Kind) -> Project {
  var project = Project(seed, kind), rng = second_rng(seed)
  project.stock_up(6, kind, edit rng)
  if rng.below(4) == 0 { project.choose_rods(edit rng) }
  project
}

test "no arm could take a shorter leftover rod and get a list with no more counterweights" {
  set_time_limit(120s)
  kind = each(Kind.all)
  var compared = 0
  for seed in 0..400 {
    project = project_with_six_rods(seed, kind)
    list = list_for(project) else continue
    for other in shorter_choices(project, list).filter_map(list_for) {
      expect counterweights_on(other) > counterweights_on(list)
      compared += 1
    }
  }

  expect compared > 100
}

test "a list is one that some choice of every rod gets, and none gets fewer counterweights" {
  set_time_limit(120s)
  kind = each(Kind.all)
  var helped = 0, largest = 0
  for seed in 0..100 {
    project = project_with_six_rods(seed, kind)
    others = full_choices(project).filter_map(list_for)
    list = list_for(project) else {
      expect others.is_empty()
      continue
    }

    expect counterweights_on(list) == others.map(other => counterweights_on(other)).min()
    expect others.has(list)
    if counterweights_on(list) > 0 { helped += 1 }
    if project.arms.size == kind.parts { largest += 1 }
  }

  expect helped > 10 and largest > 10
}
