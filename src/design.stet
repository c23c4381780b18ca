// Turns a plan into a finished mobile. The search proposes one, and the checks decide.
import ./checks
import ./choosing
import ./effort { Effort }
import ./fitting { GaveUp, NoFit, Stuck }
import ./mobile { Arm }
import ./plan { Plan }
import ./refining
import ./rules
import ./workshop { Drilled, Workshop }

pub type NoDesign = too_few_rods(arms: Int, rods: Int) | no_fit(NoFit) | gave_up(GaveUp)

pub fn NoDesign.explain(self) -> Text {
  match self {
    :too_few_rods(arms, rods) => "each arm needs a rod, but the plan has "
      + "{arms.with_noun("arm", "arms")} and {rods.with_noun("rod", "rods")}"
    :no_fit(NoFit { closest, tried_every_rod: true }) => explain_stuck(closest)
    :no_fit(NoFit { closest, tried_every_rod: false }) =>
      "{explain_stuck(closest)} (it would have taken too long to try every choice of rods)"
    :gave_up(GaveUp { arm, chosen_rod }) =>
      "gave up on arm `{arm}` after a long search{explain_choice(chosen_rod)}: "
        + "try a longer rod, fewer things on it, or weights with fewer decimals"
  }
}

fn explain_stuck(stuck: Stuck) -> Text {
  if stuck.spare_length() < 0 {
    "found no rod for arm `{stuck.arm}`: {explain_room(stuck)}, and {explain_rods(stuck)}"
  } else {
    "found no way to balance arm `{stuck.arm}`{explain_choice(stuck.chosen_rod())}: "
      + "try a longer rod, closer weights or a higher max counterweight"
  }
}

fn explain_choice(chosen_rod: Text?) -> Text {
  if chosen_rod is some(rod) { " on rod `{rod}`, which you chose for it" } else { "" }
}

// The search doesn't try every drilling of a lower arm, and another might take less room.
fn explain_room(stuck: Stuck) -> Text {
  if stuck.holds_only_pieces {
    "its parts need at least {stuck.least_length} mm to turn"
  } else {
    "in the closest try its parts took {stuck.least_length} mm to turn"
  }
}

fn explain_rods(stuck: Stuck) -> Text {
  match stuck.shortage {
    :chosen(rod) => "rod `{rod}`, which you chose for it, is {stuck.longest_rod} mm"
    :taken =>
      "the longest rod left for it is {stuck.longest_rod} mm; the longer rods went to other arms"
    :none_longer => "the longest rod left for it is {stuck.longest_rod} mm"
  }
}

pub fn design(plan: Plan) -> Arm {
  claim if succeeds { rules.are_kept(:arm(result), plan.limits) }
  claim if succeeds { rules.is_as_planned(result, plan) }
  claim if succeeds {
    rules.has_no_needless_counterweight(:arm(result), plan.limits)
  }

  claim if fails NoDesign.no_fit(no_fit) { no_fit.closest.gives_no_false_minimum(plan) }

  if plan.rods.size < plan.arms.size { fail NoDesign.too_few_rods(plan.arms.size, plan.rods.size) }

  var shop = Workshop(plan, Effort { steps_left: fitting.steps_to_fit(plan) })
  var done = first_mobile(edit shop)
  choosing.improve(edit shop, edit done)

  top = workshop.assemble(plan, plan.arms.size - 1, done)
  if not checks.is_sound(:arm(top), plan.limits) { panic("the search broke one of the rules") }
  if not checks.follows_plan(top, plan) { panic("the search didn't follow the plan") }
  top
}

fn first_mobile(edit shop: Workshop) -> List<Drilled> {
  claim shop.plan == old shop.plan
  claim if succeeds { workshop.is_up_to_date(shop.plan, result) }
  claim if fails NoDesign.no_fit(no_fit) { no_fit.closest.gives_no_false_minimum(shop.plan) }

  var done = fitting.fit(edit shop) catch e {
    refusal: NoDesign = match e {
      NoFit(no_fit) => :no_fit(no_fit)
      GaveUp(gave_up) => :gave_up(gave_up)
    }

    if refusal is :no_fit(NoFit { tried_every_rod: true, .. }) { fail refusal }
    return choosing.search_again(edit shop) else fail refusal
  }

  refining.refine(edit shop, edit done)
  done
}
