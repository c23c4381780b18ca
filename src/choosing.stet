// Compares a mobile with those that the maker would get by choosing every rod with `on`. It only
// gives way to one that's better.
import ./effort { OutOfEffort }
import ./fitting
import ./refining { counterweights }
import ./workshop { Drilled, Workshop, is_up_to_date }

// This limit on the work doesn't apply to a plan that's compared in full.
const steps_for_each_pass = 250_000_000

fn is_compared_in_full(shop: Workshop) -> Bool {
  shop.plan.arms.size <= 4 and shop.plan.rods.size <= 6 and not shop.has_met_a_hard_rod()
}

pub fn improve(edit shop: Workshop, edit done: List<Drilled>) {
  proved require is_up_to_date(shop.plan, done)
  claim is_up_to_date(old shop.plan, done)
  claim counterweights(done) <= counterweights(old done)

  shop.forget_hurried_tries()
  shop.renew_effort(steps_for_each_pass)
  shorten_rods(edit shop, edit done) catch OutOfEffort {} {}
}

// One arm's move can free a rod for another, or change what that one has to balance.
fn shorten_rods(edit shop: Workshop, edit done: List<Drilled>) {
  proved require is_up_to_date(shop.plan, done)
  claim shop.plan == old shop.plan and is_up_to_date(shop.plan, done)
  claim counterweights(done) <= counterweights(old done)

  while with_a_shorter_rod(edit shop, done) is some(shorter) { done = shorter }
}

fn with_a_shorter_rod(edit shop: Workshop, done: [Drilled]) -> List<Drilled>? {
  claim shop.plan == old shop.plan
  claim if succeeds and result is some(other) {
    is_up_to_date(shop.plan, other) and counterweights(other) <= counterweights(done)
  }

  for arm, drilled in done {
    var rods = done.map(it => it.rod)
    for rod in shop.rods_for(arm, done) {
      if shop.plan.rods[rod].length >= shop.plan.rods[drilled.rod].length { break }
      rods[arm] = rod
      other = make_on(edit shop, rods) else continue
      if counterweights(other) <= counterweights(done) { return other }
    }
  }

  none
}

// Makes the mobile as it would be made if the plan chose these rods.
fn make_on(edit shop: Workshop, rods: [Size]) -> List<Drilled>? {
  claim shop.plan == old shop.plan
  claim if succeeds and result is some(made) { is_up_to_date(shop.plan, made) }

  if is_compared_in_full(shop) { shop.renew_effort(fitting.steps_to_fit(shop.plan)) }
  var done = try fitting.fit_on(edit shop, rods)

  if is_compared_in_full(shop) { shop.renew_effort(refining.steps_for_each_pass) }
  refining.spread_out(edit shop, edit done)
  done
}
