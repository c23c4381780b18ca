// Finds a rod and a drilling for every arm, from the bottom up.
//
// An arm's first choice is the shortest rod that suits it, drilled tightly, since that usually
// leaves the arms above their best chance. Any other choice is a detour. The search allows no
// detours at first, then one, and so on, so that a bad early choice is put right as soon as a bad
// late one.
import ./drilling { Style }
import ./effort { OutOfEffort }
import ./plan { Plan }
import ./refusals { BlamedArm, NoDesign, NoFit, Stuck }
import ./row { Load }
import ./workshop { Drilled, Job, TooHard, Workshop, is_job_for, is_up_to_date }

// Fits one arm for each item of `chosen_rods`. Where that's none, it may take any free rod.
type Search {
  chosen_rods: List<Size?>,
  done: List<Drilled> = [],
  has_skipped_a_detour: Bool = false,
  closest: (Int, Stuck)? = none,  // The furthest arm that the search has been stuck on.
  unsettled: Set<Int> = Set(),    // The arms for which some rod was too hard.
}

spec fn Search.has_no_false_minimum(self, plan: Plan) -> Bool {
  if @closest is some((_, stuck)) { stuck.gives_no_false_minimum(plan) }
}

// The plan has to have a rod for each arm.
pub fn fit(edit shop: Workshop) -> List<Drilled> {
  claim shop.plan == old shop.plan
  claim if succeeds { is_up_to_date(shop.plan, result) }
  claim if fails NoDesign.no_fit(no_fit) { no_fit.closest.gives_no_false_minimum(shop.plan) }

  var search = Search { chosen_rods: shop.plan.arms.map(arm => arm.rod) }
  fits = search.run(edit shop) catch OutOfEffort {} {
    arm = search.done.size
    if search.closest is some((furthest, _)) and furthest >= arm {
      search.refuse(shop.plan, has_effort_left: false)
    }

    fail NoDesign.gave_up(BlamedArm(shop.plan, arm))
  }

  if not fits { search.refuse(shop.plan, has_effort_left: true) }
  search.done
}

// Finds what `fit` would if the plan chose these rods, or none where that would be refused. With
// rods for just the first arms, it stops after those.
pub fn fit_on(edit shop: Workshop, rods: [Size]) -> List<Drilled>? {
  claim shop.plan == old shop.plan
  claim if succeeds and result is some(done) { is_up_to_date(shop.plan, done) }

  var search = Search { chosen_rods: rods.map(rod => some(rod)) }
  if search.run(edit shop) { search.done } else { none }
}

// Allows ever more detours, until the arms fit or there are no more to take.
fn Search.run(edit self, edit shop: Workshop) -> Bool {
  proved require is_up_to_date(shop.plan, @done), @has_no_false_minimum(shop.plan)
  claim shop.plan == old shop.plan
  claim @has_no_false_minimum(shop.plan)
  claim if succeeds { is_up_to_date(shop.plan, @done) }

  var detours = 0
  loop {
    @has_skipped_a_detour = false
    if @finish(edit shop, detours) { return true }
    if not @has_skipped_a_detour { return false }
    detours += 1
  }
}

fn Search.refuse(self, plan: Plan, has_effort_left: Bool) -> never {
  (arm, closest) = @closest else panic("a search only turns back at an arm that's stuck")
  if @unsettled.has(arm) { fail NoDesign.gave_up(BlamedArm(plan, arm)) }
  tried_every_rod = has_effort_left and @unsettled.is_empty()
  fail NoDesign.no_fit(NoFit { closest, tried_every_rod })
}

// Drills the arms that remain. If it can't, it leaves `done` as it was.
fn Search.finish(edit self, edit shop: Workshop, detours: Int) -> Bool {
  proved require is_up_to_date(shop.plan, @done), @has_no_false_minimum(shop.plan)
  claim shop.plan == old shop.plan
  claim @has_no_false_minimum(shop.plan)
  claim if succeeds {
    is_up_to_date(shop.plan, @done) and (result or @done == old @done)
  }

  arm = @done.size
  if arm == @chosen_rods.size { return true }

  job = shop.prepare(arm, @done)
  rods: List<Size> = if @chosen_rods[arm] is some(rod) { [rod] } else { shop.free_rods(@done) }
  var tried = List<Load>()
  for rod in rods {
    first_on_rod = tried.size
    for style in Style.all {
      found = shop.drill(job, rod, style) catch TooHard {} {
        @unsettled.add(arm)
        break
      }

      drilled = found else break
      if tried[first_on_rod..].any(load => is_as_good(load, drilled.load)) { continue }
      detours_left = if tried.is_empty() { detours } else { detours - 1 }
      if detours_left < 0 {
        @has_skipped_a_detour = true
        return false
      }

      tried.push(drilled.load)
      @done.push(drilled)
      if @finish(edit shop, detours_left) { return true }
      @done.truncate(arm)
    }
  }

  if tried.is_empty() { @note_stuck(shop, job, rods) }
  false
}

// Both loads are drillings of one arm, so they have the same levels.
fn is_as_good(load: Load, other: Load) -> Bool {
  load.weight == other.weight and every level, sweep in load.sweeps { sweep <= other.sweeps[level] }
}

fn Search.note_stuck(edit self, shop: Workshop, job: Job, rods: [Size]) {
  proved require is_job_for(job, shop.plan, @done.size, @done), @has_no_false_minimum(shop.plan)
  claim @has_no_false_minimum(shop.plan)

  arm = @done.size
  proof workshop.pieces_need_least_length(job, shop.plan, arm, @done)
  longest = shop.plan.rods[rods[rods.size - 1]]
  stuck = Stuck {
    arm: BlamedArm(shop.plan, arm),
    holds_only_pieces: shop.plan.arms[arm].holds_only_pieces(),
    least_length: job.row.least_length(),
    longest_rod: longest.length,
    plan_has_a_longer_rod: shop.longest_rod().length > longest.length,
  }

  if @closest is some((furthest, earlier))
      and (furthest, earlier.spare_length()) >= (arm, stuck.spare_length()) {
    return
  }

  @closest = (arm, stuck)
}
