// Balancing many things on one rod is a subset-sum problem, so a search can take for ever. Its
// work is counted in steps and not in seconds, so that a plan always gets the same answer.

pub data Effort { steps_left: Int }
pub data OutOfEffort {}

pub fn Effort.spend(edit self, steps: Int) {
  @steps_left -= steps
  if @steps_left < 0 { fail OutOfEffort {} }
}

// Lets `work` have up to `steps` of this effort, and then spends what it used. So a task that runs
// out can catch that and be passed over. This only fails if the whole effort has run out too.
pub fn Effort.lend<T>(edit self, steps: Int, work: fn(edit Effort) -> T) -> T {
  lent = min(steps, @steps_left)
  var allowance = Effort { steps_left: lent }
  outcome = work(edit allowance)
  @spend(lent - allowance.steps_left)
  outcome
}
