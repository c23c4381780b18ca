// Compares each list's strings with those of the slow model.
import ../main { drilling_list }
import ../models/projects { Project }
import ../models/seeds { second_rng }
import ../models/stringer { Stringer }
import ../models/typist { typed }
import ../refusals { NoDesign }
import ../strings { NoStrings }

test "the strings are listed or refused as the model says, and change nothing else" {
  set_time_limit(120s)
  has_step = each(false, true)
  var listed = 0, refused = 0
  for seed in 0..600 {
    project = Project(seed, :real)
    var rng = second_rng(seed)
    var model = Stringer(project.arms, project.clearance, edit rng)
    if has_step { model.choose_step(edit rng) }
    strung = model.add_to(typed(project))
    plain = drilling_list(typed(project)) catch NoDesign(reason) {
      expect drilling_list(strung) fails NoDesign(same) and same == reason
      continue
    }

    if model.refusal() is some(message) {
      expect drilling_list(strung) fails NoStrings(reason) and reason.explain() == message
      refused += 1
    } else {
      advice = "Cut the strings so that each level hangs clear below the one above it.\n"
      expect drilling_list(strung) == plain.replace(advice, model.section())
      listed += 1
    }
  }

  expect listed > 100 and refused > 100
}
