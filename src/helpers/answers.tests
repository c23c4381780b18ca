// Asks the program about a random plan. This leaves out the simulated machine, which is too slow
// for thousands of plans.
import ../main { drilling_list }
import ../models/projects { Project }
import ../models/typist { typed }
import ../refusals { NoDesign }

// Returns none if the plan is refused because nothing fits. Any other refusal fails the test.
pub fn list_for(project: Project) -> Text? {
  drilling_list(typed(project)) catch NoDesign.no_fit(_) { return none }
}
