// Runs a part of the search by itself.
import ../budget
import ../fitting
import ../plan { Plan }
import ../workshop { Drilled, Workshop }

// Gives `work` a new workshop that has just this many steps.
pub fn with_steps<T, E>(steps: Int, plan: Plan, work: fn(edit Workshop) -> T fails E) -> T {
  var shop = Workshop(plan, steps)
  work(edit shop)
}

// The same, with the steps that the program would give the plan.
pub fn unhurried<T, E>(plan: Plan, work: fn(edit Workshop) -> T fails E) -> T {
  with_steps(budget.steps_to_fit(plan), plan, work)
}

// Runs the first search, and returns none if that refuses the plan.
pub fn try_to_fit(edit shop: Workshop) -> List<Drilled>? {
  fitting.fit(edit shop) catch _ { return none }
}
