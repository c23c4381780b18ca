// Improves a mobile that already fits. Each change is kept only if every arm above it still fits.
import ./drilling { Style }
import ./workshop {
  Drilled, TooHard, Workshop, counterweights, is_job_for, is_up_to_date, is_well_drilled,
}

// Moves one arm at a time to another rod, wherever that saves a counterweight. The rod may balance
// exactly where the old one didn't, or have a weight that lets an arm above do so.
pub fn swap_rods(edit shop: Workshop, edit done: List<Drilled>) {
  proved require is_up_to_date(shop.plan, done)
  claim shop.plan == old shop.plan and is_up_to_date(shop.plan, done)
  claim counterweights(done) <= counterweights(old done)

  loop {
    before = counterweights(done)
    for arm in 0..done.size {
      if counterweights(done) == 0 { return }
      if with_better_rod(edit shop, done, arm) is some(changed) { done = changed }
    }

    if counterweights(done) == before { return }
  }
}

// Tries each rod that the plan doesn't reserve. If another arm has it, the two arms swap.
fn with_better_rod(edit shop: Workshop, done: [Drilled], arm: Size) -> List<Drilled>? {
  proved require is_up_to_date(shop.plan, done)
  claim shop.plan == old shop.plan
  claim if succeeds and result is some(after) {
    is_up_to_date(shop.plan, after) and counterweights(after) < counterweights(done)
  }

  if shop.plan.arms[arm].rod is not none { return none }
  var rods = shop.free_rods(done)
  for other in 0..arm {
    if shop.plan.arms[other].rod is none { rods.push(done[other].rod) }
  }

  for rod in rods {
    var changes: List<Change> = [Change { arm, rod, style: done[arm].style }]
    if done.find_where(it => it.rod == rod) is some(other) {
      changes.push(Change { arm: other, rod: done[arm].rod, style: done[other].style })
    }

    changed = redrill(edit shop, done, changes) else continue
    if counterweights(changed) < counterweights(done) { return changed }
  }

  none
}

// Moves each arm's holes out toward its ends, unless that takes another counterweight.
pub fn spread_out(edit shop: Workshop, edit done: List<Drilled>) {
  proved require is_up_to_date(shop.plan, done)
  claim shop.plan == old shop.plan and is_up_to_date(shop.plan, done)
  claim counterweights(done) <= counterweights(old done)

  for arm in reverse 0..done.size {
    for style in [Style.spread, Style.centered] {
      changed = redrill(edit shop, done, [Change { arm, rod: done[arm].rod, style }]) else continue
      if counterweights(changed) <= counterweights(done) {
        done = changed
        break
      }
    }
  }
}

type Change { arm: Size, rod: Size, style: Style }

// Drills the changed arms again, and all those above them.
fn redrill(edit shop: Workshop, before: [Drilled], changes: [Change]) -> List<Drilled>? {
  proved require is_up_to_date(shop.plan, before)
  claim shop.plan == old shop.plan
  claim if succeeds and result is some(after) { is_up_to_date(shop.plan, after) }

  shop.effort.spend(before.sum(arm => 50 + arm.load.sweeps.size))
  var done = copy before, is_redone = List.filled(before.size, false)
  for arm, drilled in before {
    invariant every other in 0..before.size {
      (other < arm and is_redone[other]) or done[other] == before[other]
    }

    invariant every other in 0..arm {
      is_job_for(done[other].job, shop.plan, other, done)
        and is_well_drilled(done[other], shop.plan)
    }

    change = changes.first_where(it => it.arm == arm)
    is_redone[arm] = change is not none
      or shop.plan.arms[arm].parts.any(part => part is :arm(lower) and is_redone[lower])
    if not is_redone[arm] { continue }

    job = shop.prepare(arm, done)
    (rod, style) = (change?.rod else drilled.rod, change?.style else drilled.style)
    redone = shop.drill(job, rod, style) catch TooHard {} { return none }
    done[arm] = try redone
  }

  done
}
