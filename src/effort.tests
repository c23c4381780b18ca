// Returns whether the task was finished.
fn try_task(edit effort: Effort, steps: Int, cost: Int) -> Bool {
  effort.lend(steps, (edit allowance) => {
    allowance.spend(cost) catch OutOfEffort {} { return false }
    true
  })
}

test "a task is charged for what it used, whether or not it was finished" {
  var effort = Effort { steps_left: 100 }
  expect try_task(edit effort, steps: 30, cost: 20) and effort.steps_left == 80
  expect not try_task(edit effort, steps: 30, cost: 31) and effort.steps_left == 49
}

test "a task can't borrow more than is left" {
  var effort = Effort { steps_left: 10 }
  expect try_task(edit effort, steps: 30, cost: 11) fails OutOfEffort {}
}
