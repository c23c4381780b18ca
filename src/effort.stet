// Balancing many things on one rod is a subset-sum problem, so a search can take for ever. Its
// work is counted in steps and not in seconds, so that a plan always gets the same answer.

pub data Effort { steps_left: Int }
pub data OutOfEffort {}

pub fn Effort.spend(edit self, steps: Int) {
  @steps_left -= steps
  if @steps_left < 0 { fail OutOfEffort {} }
}
