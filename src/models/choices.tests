// The projects that a maker could get by choosing rods with `on`.
import ./list_reader { read_list }
import ./projects { Project }

// The same project, with each arm's rod chosen as it is on the list.
fn on_rods_of(project: Project, list: Str) -> Project {
  Project { ..project, chosen_rods: Map.of_pairs(read_list(list).map((arm, it) => (arm, it.rod))) }
}

// Each way to choose a rod for every arm that has none chosen yet.
pub fn full_choices(project: Project) -> List<Project> {
  arms = project.arms.keys()
  arm = arms.first_where(it => not project.chosen_rods.has(it)) else return [project]
  free_rods(project).flat_map(rod => full_choices(choosing(project, arm, rod)))
}

// Each way to move one arm whose rod wasn't chosen to a shorter rod that the list leaves over, with
// the others keeping theirs.
pub fn shorter_choices(project: Project, list: Str) -> List<Project> {
  listed = on_rods_of(project, list)
  var choices = List<Project>()
  for arm, own in listed.chosen_rods {
    if project.chosen_rods.has(arm) { continue }
    for rod in free_rods(listed) {
      if project.rods[rod].size < project.rods[own].size {
        choices.push(choosing(listed, arm, rod))
      }
    }
  }

  choices
}

fn free_rods(project: Project) -> List<Text> {
  project.rods.keys().filter(rod => not project.chosen_rods.values().has(rod))
}

fn choosing(project: Project, arm: Str, rod: Str) -> Project {
  var chosen = project
  chosen.chosen_rods[arm] = rod
  chosen
}
