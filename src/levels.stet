// Lists a plan's pieces and rods level by level, across all of its branches.
import ./measures { Millimeters }
import ./plan { Plan, PlannedPart }

// A piece or a rod. `above` is the position in the list of the rod that it hangs from, or none for
// the ceiling.
pub data Thing { part: PlannedPart, name: Text, height: Millimeters, level: Int, above: Size? }

pub fn top_down(plan: Plan) -> List<Thing> {
  var things: List<Thing> = [thing_for(plan, :arm(plan.arms.size - 1), 0, none)], at: Size = 0
  while at < things.size {
    if things[at].part is :arm(arm) {
      level = things[at].level + 1
      things.append(plan.arms[arm].parts.map(part => thing_for(plan, part, level, at)))
    }

    at += 1
  }

  things
}

fn thing_for(plan: Plan, part: PlannedPart, level: Int, above: Size?) -> Thing {
  match part {
    :piece(piece) => {
      height = piece.height else panic("a missing height is found as the plan is read")
      Thing { part, name: piece.name, height, level, above }
    }
    :arm(arm) => Thing { part, name: plan.arms[arm].name, height: 0, level, above }
  }
}

pub fn position_of(things: [Thing], name: Str) -> Size {
  things.find_where(thing => thing.name == name) else panic("only what's hung has a string")
}
