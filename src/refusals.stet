// Why the search found no mobile, and how that's put to the maker.
import ./plan { Plan }
import ./rules

// A search that gave up got no further than that arm, and couldn't tell whether it can be made.
pub type NoDesign = too_few_rods(arms: Int, rods: Int) | no_fit(NoFit) | gave_up(BlamedArm)

// The arm that a refusal names, and the rod that the plan chose for it, if it did.
pub data BlamedArm { name: Text, chosen_rod: Text? }

pub fn BlamedArm.new(plan: Plan, arm: Int) -> BlamedArm {
  planned = plan.arms[arm]
  BlamedArm { name: planned.name, chosen_rod: planned.rod.map(rod => plan.rods[rod].name) }
}

pub data NoFit { closest: Stuck, tried_every_rod: Bool }

// An arm that none of the rods that were left for it would suit. Unless it holds only pieces, its
// `least_length` depends on how the arms below it were made in this try.
pub data Stuck {
  arm: BlamedArm,
  holds_only_pieces: Bool,
  least_length: Int,
  longest_rod: Int,
  plan_has_a_longer_rod: Bool,
}

pub spec fn Stuck.gives_no_false_minimum(self, plan: Plan) -> Bool {
  if @holds_only_pieces {
    any planned in plan.arms {
      planned.name == @arm.name and rules.need_at_least(planned.parts, @least_length, plan)
    }
  }
}

pub fn Stuck.spare_length(self) -> Int { @longest_rod - @least_length }

pub fn NoDesign.explain(self) -> Text {
  match self {
    :too_few_rods(arms, rods) => "each arm needs a rod, but the plan has "
      + "{arms.with_noun("arm", "arms")} and {rods.with_noun("rod", "rods")}"
    :no_fit(NoFit { closest, tried_every_rod: true }) => explain_stuck(closest)
    :no_fit(NoFit { closest, tried_every_rod: false }) =>
      "{explain_stuck(closest)} (it would have taken too long to try every choice of rods)"
    :gave_up(arm) => "gave up on arm `{arm.name}` after a long search{explain_choice(arm)}: "
      + "try a longer rod, fewer things on it, or weights with fewer decimals"
  }
}

fn explain_stuck(stuck: Stuck) -> Text {
  if stuck.spare_length() < 0 {
    "found no rod for arm `{stuck.arm.name}`: {explain_room(stuck)}, and {explain_rods(stuck)}"
  } else {
    "found no way to balance arm `{stuck.arm.name}`{explain_choice(stuck.arm)}: "
      + "try a longer rod, closer weights or a higher max counterweight"
  }
}

fn explain_choice(arm: BlamedArm) -> Text {
  if arm.chosen_rod is some(rod) { " on rod `{rod}`, which you chose for it" } else { "" }
}

// The search doesn't try every drilling of a lower arm, and another might take less room.
fn explain_room(stuck: Stuck) -> Text {
  if stuck.holds_only_pieces {
    "its parts need at least {stuck.least_length} mm to turn"
  } else {
    "in the closest try its parts took {stuck.least_length} mm to turn"
  }
}

fn explain_rods(stuck: Stuck) -> Text {
  if stuck.arm.chosen_rod is some(rod) {
    "rod `{rod}`, which you chose for it, is {stuck.longest_rod} mm"
  } else if stuck.plan_has_a_longer_rod {
    "the longest rod left for it is {stuck.longest_rod} mm; the longer rods went to other arms"
  } else {
    "the longest rod left for it is {stuck.longest_rod} mm"
  }
}
