// Compares a mobile with those that the maker would get by choosing every rod with `on`. It only
// gives way to one that's better.
import ./effort { OutOfEffort }
import ./fitting
import ./plan { Plan }
import ./refining
import ./workshop { Drilled, Workshop, counterweights, is_up_to_date }

// The first search shares its effort among all the choices of rods, so it can run out though no one
// rod is too hard. This gives each of a small plan's choices its own.
pub fn search_again(edit shop: Workshop) -> List<Drilled>? {
  claim shop.plan == old shop.plan
  claim if result is some(made) { is_up_to_date(shop.plan, made) }

  shop.forget_hurried_tries()
  if shop.plan.chooses_every_rod() or not shop.is_compared_in_full() { return none }
  first_within(edit shop, shop.plan.arms.size, []) catch OutOfEffort {} { none }
}

// Looks through the choices for one with fewer counterweights, again and again until none has.
pub fn try_all_choices(edit shop: Workshop, edit done: List<Drilled>) {
  proved require is_up_to_date(shop.plan, done)
  claim shop.plan == old shop.plan and is_up_to_date(shop.plan, done)
  claim counterweights(done) <= counterweights(old done)

  while first_within(edit shop, counterweights(done) - 1, []) is some(fewer) { done = fewer }
}

// Tries each choice of rods that starts with these, until one has `allowed` counterweights at most.
fn first_within(edit shop: Workshop, allowed: Int, rods: [Size]) -> List<Drilled>? {
  claim shop.plan == old shop.plan
  claim if succeeds and result is some(made) {
    is_up_to_date(shop.plan, made) and counterweights(made) <= allowed
  }

  if rods.size == shop.plan.arms.size {
    made = try make_choice(edit shop, rods)
    return if counterweights(made) <= allowed { made } else { none }
  }

  started = try fit_choice(edit shop, rods)
  if sure_counterweights(shop.plan, started) > allowed { return none }
  for rod in shop.rods_for(rods.size, started) {
    if first_within(edit shop, allowed, rods + [rod]) is some(made) { return made }
  }

  none
}

// An arm of pieces needs its counterweight however the other arms are drilled. Any other might lose
// its own when an arm below it is drilled again.
fn sure_counterweights(plan: Plan, started: [Drilled]) -> Int {
  var count = 0
  for arm, drilled in started {
    if plan.arms[arm].holds_only_pieces() and drilled.drilling.counterweight is not none {
      count += 1
    }
  }

  count
}

// One arm's move can free a rod for another, or change what that one has to balance.
pub fn shorten_rods(edit shop: Workshop, edit done: List<Drilled>) {
  proved require is_up_to_date(shop.plan, done)
  claim shop.plan == old shop.plan and is_up_to_date(shop.plan, done)
  claim counterweights(done) <= counterweights(old done)

  while with_a_shorter_rod(edit shop, done) is some(shorter) { done = shorter }
}

fn with_a_shorter_rod(edit shop: Workshop, done: [Drilled]) -> List<Drilled>? {
  claim shop.plan == old shop.plan
  claim if succeeds and result is some(other) {
    is_up_to_date(shop.plan, other) and counterweights(other) <= counterweights(done)
  }

  for arm, drilled in done {
    var rods = done.map(it => it.rod)
    for rod in shop.rods_for(arm, done) {
      if shop.plan.rods[rod].length >= shop.plan.rods[drilled.rod].length { break }
      rods[arm] = rod
      other = make_choice(edit shop, rods) else continue
      if counterweights(other) <= counterweights(done) { return other }
    }
  }

  none
}

// Makes the mobile as it would be made if the plan chose these rods.
fn make_choice(edit shop: Workshop, rods: [Size]) -> List<Drilled>? {
  claim shop.plan == old shop.plan
  claim if succeeds and result is some(made) { is_up_to_date(shop.plan, made) }

  var done = try fit_choice(edit shop, rods)
  shop.renew_effort_if_compared_in_full(:spread_out)
  refining.spread_out(edit shop, edit done)
  done
}

fn fit_choice(edit shop: Workshop, rods: [Size]) -> List<Drilled>? {
  shop.renew_effort_if_compared_in_full(:fit)
  fitting.fit_on(edit shop, rods)
}
