// How much work a plan gets. Every limit on the search is here, counted in steps (see effort.stet).
// A billion steps are a second or two.
//
// The first search gets `steps_to_fit`, and each `Pass` after it starts afresh with its own steps.
// That's all that a plan gets, unless it's compared in full. Within each of those budgets, a rod
// and a window can only have a share.
//
// Changing any of this can change a list, and README.md gives some of these numbers.
import ./plan { Plan }

const least_steps_to_fit = 1_500_000_000

pub fn steps_to_fit(plan: Plan) -> Int { least_steps_to_fit + 30_000_000 * plan.arms.size }

// The passes that improve a mobile once it fits.
pub table Pass    | steps: Int {
  swap_rods       | 750_000_000
  spread_out      | 750_000_000
  try_all_choices | 250_000_000
  shorten_rods    | 250_000_000
}

// A small plan has few enough choices of rods to try them all, whatever that takes. But a rod
// that's too hard would use up a whole budget in choice after choice, so meeting one ends this,
// even partway through a pass.
pub fn is_compared_in_full(plan: Plan, has_met_a_hard_rod: Bool) -> Bool {
  plan.arms.size <= 4 and plan.rods.size <= 6 and not has_met_a_hard_rod
}

// The two stages of making the mobile on one choice of rods.
pub type Stage = fit | spread_out

// While a plan is compared in full, each stage of each choice starts afresh, with the steps that it
// would get if the maker had chosen those rods. Otherwise this is none, and the stage goes on with
// what's left. The second search has no steps but these.
pub fn steps_for_a_choice(stage: Stage, plan: Plan, has_met_a_hard_rod: Bool) -> Int? {
  if not is_compared_in_full(plan, has_met_a_hard_rod) { return none }
  match stage {
    :fit => steps_to_fit(plan)
    :spread_out => Pass.spread_out.steps
  }
}

// A rod that only just suits an arm can take thousands of times as long as a slightly longer one.
// So the last third of a budget is kept for quick tries, of which it allows at least twenty.
pub fn steps_for_a_rod(whole_budget: Int, steps_left: Int) -> Int {
  reserve = whole_budget / 3
  max(steps_left - reserve, min(reserve / 20, steps_left))
}

// What a rod gets at the start of the smallest first search. A rod that had this many steps and
// wasn't settled is too hard. One that had fewer may only have been hurried.
pub const steps_for_a_full_try = steps_for_a_rod(least_steps_to_fit, least_steps_to_fit)

// A narrow window only improves an answer, so one that takes longer than this is passed over. It's
// also where the last resort starts, which goes on until the rod's share is used up.
pub const steps_for_a_window = 500_000
