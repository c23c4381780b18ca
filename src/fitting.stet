// Finds a rod and a drilling for every arm, from the bottom up. Each takes as little room as it
// can, which gives the arms above it their best chance.
import ./workshop { Drilled, Workshop }

// An arm that none of the rods that were left for it would suit.
pub data Stuck { arm: Text, least_length: Int, longest_rod: Int }

// The plan has to have a rod for each arm.
pub fn fit(edit shop: Workshop) -> List<Drilled> {
  var done = List<Drilled>()
  for arm in 0..shop.plan.arms.size { done.push(on_shortest_rod(edit shop, arm, done)) }
  done
}

fn on_shortest_rod(edit shop: Workshop, arm: Size, done: [Drilled]) -> Drilled {
  job = shop.prepare(arm, done)
  rods = shop.rods_for(arm, done)
  for rod in rods {
    if shop.drill(job, rod, :tight) is some(drilled) { return drilled }
  }

  fail Stuck {
    arm: shop.plan.arms[arm].name,
    least_length: job.row.least_length(),
    longest_rod: shop.plan.rods[rods[rods.size - 1]].length,
  }
}
