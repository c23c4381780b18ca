// Lists a plan's pieces and rods level by level, across all of its branches.
import ./measures { Millimeters }
import ./plan { Plan, PlannedPart }

// A piece or a rod. `above` is the position in the list of the rod that it hangs from, or none for
// the ceiling.
pub data Thing { part: PlannedPart, name: Text, height: Millimeters, level: Int, above: Size? }

// The top rod comes first. Everything else is one level below its rod, and the levels are in order.
pub spec fn is_top_down(things: [Thing]) -> Bool {
  things.size > 0 and every at, thing in things {
    (every earlier in 0..at { things[earlier].level <= thing.level }) and match thing.above {
      none => at == 0 and thing.level == 0
      some(rod) => rod < at and thing.level > 0 and thing.level == things[rod].level + 1
    }
  }
}

// The things are the plan's top arm and all that hangs from it, with their own names and heights.
pub spec fn are_as_planned(things: [Thing], plan: Plan) -> Bool {
  every at, thing in things {
    is_in_its_place(thing, things, plan) and has_its_parts(at, things, plan)
  }
}

spec fn is_in_its_place(thing: Thing, things: [Thing], plan: Plan) -> Bool {
  describes_its_part(thing, plan) and match thing.above {
    none => thing.part is :arm(arm) and arm == plan.arms.size - 1
    some(rod) => parts_of(rod, things, plan).has(thing.part)
  }
}

spec fn describes_its_part(thing: Thing, plan: Plan) -> Bool {
  match thing.part {
    :piece(piece) => piece.name == thing.name and piece.height is some(it) and it == thing.height
    :arm(arm) => plan.arms.get(arm) is some(it) and it.name == thing.name and thing.height == 0
  }
}

spec fn has_its_parts(at: Int, things: [Thing], plan: Plan) -> Bool {
  every part in parts_of(at, things, plan) {
    any lower in things {
      lower.part == part and lower.above is some(rod) and rod == at
    }
  }
}

spec fn parts_of(at: Int, things: [Thing], plan: Plan) -> [PlannedPart] {
  if things.get(at) is some(thing) and thing.part is :arm(arm) and plan.arms.get(arm) is some(it) {
    it.parts
  } else {
    []
  }
}

pub fn top_down(plan: Plan) -> List<Thing> {
  claim is_top_down(result) and are_as_planned(result, plan)

  var things: List<Thing> = [thing_for(plan, :arm(plan.arms.size - 1), 0, none)], at: Size = 0
  while at < things.size {
    invariant every thing in things {
      if thing.above is some(rod) { rod < at }
    }

    invariant every thing in things { is_in_its_place(thing, things, plan) }
    invariant every done in 0..at { has_its_parts(done, things, plan) }

    if things[at].part is :arm(arm) {
      level = things[at].level + 1
      things.append(plan.arms[arm].parts.map(part => thing_for(plan, part, level, at)))
    }

    at += 1
  }

  things
}

fn thing_for(plan: Plan, part: PlannedPart, level: Int, above: Size?) -> Thing {
  match part {
    :piece(piece) => {
      height = piece.height else panic("a missing height is found as the plan is read")
      Thing { part, name: piece.name, height, level, above }
    }
    :arm(arm) => Thing { part, name: plan.arms[arm].name, height: 0, level, above }
  }
}

pub fn position_of(things: [Thing], name: Str) -> Size {
  things.find_where(thing => thing.name == name) else panic("only what's hung has a string")
}
