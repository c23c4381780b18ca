// Improves a mobile that already fits. Each change is kept only if every arm above it still fits.
import ./drilling { Style }
import ./effort { OutOfEffort }
import ./workshop { Drilled, Workshop }

// The mobile is sound after every change, so running out of effort only ends the improvements.
pub fn refine(edit shop: Workshop, edit done: List<Drilled>) {
  spread_out(edit shop, edit done) catch OutOfEffort {} {}
}

// Moves each arm's holes out toward its ends, unless that takes another counterweight.
fn spread_out(edit shop: Workshop, edit done: List<Drilled>) {
  for arm in reverse 0..done.size {
    for style in [Style.spread, Style.centred] {
      changed = redrill(edit shop, done, [Change { arm, rod: done[arm].rod, style }]) else continue
      if counterweights(changed) <= counterweights(done) {
        done = changed
        break
      }
    }
  }
}

fn counterweights(done: [Drilled]) -> Int {
  done.count(arm => arm.drilling.counterweight is not none)
}

type Change { arm: Size, rod: Size, style: Style }

// Drills the changed arms again, and all those above them.
fn redrill(edit shop: Workshop, before: [Drilled], changes: [Change]) -> List<Drilled>? {
  shop.effort.spend(before.sum(arm => 50 + arm.load.sweeps.size))
  var done = copy before, is_redone = List.filled(before.size, false)
  for arm, drilled in before {
    change = changes.first_where(it => it.arm == arm)
    is_redone[arm] = change is not none
      or shop.plan.arms[arm].parts.any(part => part is :arm(lower) and is_redone[lower])
    if not is_redone[arm] { continue }

    job = shop.prepare(arm, done)
    done[arm] = try shop.drill(job, change?.rod else drilled.rod, change?.style else drilled.style)
  }

  done
}
