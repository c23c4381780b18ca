// Turns a plan into a finished mobile. The search proposes one, and the checks decide.
import ./budget { Pass }
import ./checks
import ./choosing
import ./effort { OutOfEffort }
import ./fitting
import ./mobile { Arm }
import ./plan { Plan }
import ./refining
import ./refusals { NoDesign, NoFit }
import ./rules
import ./workshop { Drilled, Workshop, counterweights }

pub fn design(plan: Plan) -> Arm {
  claim if succeeds { rules.are_kept(:arm(result), plan.limits) }
  claim if succeeds { rules.is_as_planned(result, plan) }
  claim if succeeds {
    rules.has_no_needless_counterweight(:arm(result), plan.limits)
  }

  claim if fails NoDesign.no_fit(no_fit) { no_fit.closest.gives_no_false_minimum(plan) }

  if plan.rods.size < plan.arms.size { fail NoDesign.too_few_rods(plan.arms.size, plan.rods.size) }

  var shop = Workshop(plan, budget.steps_to_fit(plan))
  top = workshop.assemble(plan, plan.arms.size - 1, search(edit shop))
  if not checks.is_sound(:arm(top), plan.limits) { panic("the search broke one of the rules") }
  if not checks.follows_plan(top, plan) { panic("the search didn't follow the plan") }
  top
}

// The whole search, in order. budget.stet says how much work each part of it gets.
fn search(edit shop: Workshop) -> List<Drilled> {
  claim shop.plan == old shop.plan
  claim if succeeds { workshop.is_up_to_date(shop.plan, result) }
  claim if fails NoDesign.no_fit(no_fit) { no_fit.closest.gives_no_false_minimum(shop.plan) }

  var done = {
    var fitted = fitting.fit(edit shop)
    improve(:swap_rods, edit shop, edit fitted)
    improve(:spread_out, edit shop, edit fitted)
    fitted
  } catch refusal {
    // Unless the first search tried everything, a second may do better. It spreads its own holes.
    if refusal is :no_fit(NoFit { tried_every_rod: true, .. }) { fail refusal }
    choosing.search_again(edit shop) else fail refusal
  }

  if shop.plan.chooses_every_rod() { return done }

  // Two passes save counterweights. Swapping rods only drills the arms that a swap affects, so it
  // gets somewhere in a mobile of any size, but it misses a saving that takes several changes at
  // once. Trying all choices misses none, but is only sure to finish on a small plan. It keeps what
  // swapping found unless it can do better, so even a small plan's list depends on both.
  shop.forget_hurried_tries()
  improve(:try_all_choices, edit shop, edit done)
  improve(:shorten_rods, edit shop, edit done)
  done
}

// The mobile is sound after every change that a pass makes, so running out of effort only ends it.
pub fn improve(pass: Pass, edit shop: Workshop, edit done: List<Drilled>) {
  proved require workshop.is_up_to_date(shop.plan, done)
  claim shop.plan == old shop.plan and workshop.is_up_to_date(shop.plan, done)
  claim counterweights(done) <= counterweights(old done)

  shop.renew_effort(pass.steps)
  {
    match pass {
      :swap_rods => refining.swap_rods(edit shop, edit done)
      :spread_out => refining.spread_out(edit shop, edit done)
      :try_all_choices => choosing.try_all_choices(edit shop, edit done)
      :shorten_rods => choosing.shorten_rods(edit shop, edit done)
    }
  } catch OutOfEffort {} {}
}
