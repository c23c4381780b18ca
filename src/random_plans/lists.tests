// Builds each mobile from its printed list, to see that it keeps the rules.
import ../helpers/answers { list_for }
import ../models/maker { helped_rods }
import ../models/projects { Project }
import ../models/proofreader { check_list }

test "a mobile that's built from the printed list keeps every rule" {
  set_time_limit(120s)
  var made = 0, with_counterweight = 0
  for seed in 0..1_000 {
    project = Project(seed, :real)
    list = list_for(project) else continue
    check_list(project, list)
    for (rod, _) in helped_rods(project, list) { expect not rod.has_exact() }
    made += 1
    if list.contains("counterweight") { with_counterweight += 1 }
  }

  // These are the search's scores today, which a change shouldn't lower. See also finding.tests.
  expect made >= 621 and made - with_counterweight >= 292 and with_counterweight > 100
}

test "a finished toy has just the counterweights that the model picks" {
  var helped = 0
  for seed in 0..1_000 {
    project = Project(seed, :toy)
    list = list_for(project) else continue
    check_list(project, list)
    for (rod, weight) in helped_rods(project, list) {
      expect rod.exact().is_empty() and rod.best_counterweight() == weight
      helped += 1
    }
  }

  expect helped > 300
}
