// Turns a plan into a finished mobile. The search proposes one, and the checks decide.
import ./budget
import ./checks
import ./choosing
import ./fitting
import ./mobile { Arm }
import ./plan { Plan }
import ./refining
import ./refusals { NoDesign, NoFit }
import ./rules
import ./workshop { Drilled, Workshop }

pub fn design(plan: Plan) -> Arm {
  claim if succeeds { rules.are_kept(:arm(result), plan.limits) }
  claim if succeeds { rules.is_as_planned(result, plan) }
  claim if succeeds {
    rules.has_no_needless_counterweight(:arm(result), plan.limits)
  }

  claim if fails NoDesign.no_fit(no_fit) { no_fit.closest.gives_no_false_minimum(plan) }

  if plan.rods.size < plan.arms.size { fail NoDesign.too_few_rods(plan.arms.size, plan.rods.size) }

  var shop = Workshop(plan, budget.steps_to_fit(plan))
  var done = first_mobile(edit shop)
  choosing.improve(edit shop, edit done)

  top = workshop.assemble(plan, plan.arms.size - 1, done)
  if not checks.is_sound(:arm(top), plan.limits) { panic("the search broke one of the rules") }
  if not checks.follows_plan(top, plan) { panic("the search didn't follow the plan") }
  top
}

fn first_mobile(edit shop: Workshop) -> List<Drilled> {
  claim shop.plan == old shop.plan
  claim if succeeds { workshop.is_up_to_date(shop.plan, result) }
  claim if fails NoDesign.no_fit(no_fit) { no_fit.closest.gives_no_false_minimum(shop.plan) }

  var done = fitting.fit(edit shop) catch refusal {
    if refusal is :no_fit(NoFit { tried_every_rod: true, .. }) { fail refusal }
    return choosing.search_again(edit shop) else fail refusal
  }

  refining.refine(edit shop, edit done)
  done
}
