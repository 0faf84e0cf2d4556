// The steps that Find safer ground takes.
import ./placement { Placement, Plan }
import ./risk { PerMille, risk, touchdowns }
import ./terrain { Terrain }

fn risk_of(terrain: Terrain, plan: Plan) -> PerMille { risk(touchdowns(terrain, plan.placement)) }

// A nearby plan that's safer, if there is one. Short moves are tried first, so that a run of these
// slides the oval to the nearest good ground.
pub fn safer_step(terrain: Terrain, plan: Plan) -> Plan? {
  claim if result is some(next) { risk_of(terrain, next) < risk_of(terrain, plan) }

  // It never gains by changing to a more exact lander, or by leaving the corridor.
  claim if result is some(next) {
    next.placement.lander == plan.placement.lander and next.corridor == plan.corridor
  }

  // It stops only where no turn of a degree, and no move of a cell, is safer.
  claim if result is none {
    every other: Plan {
      if is_next_to(plan, other) { risk_of(terrain, plan) <= risk_of(terrain, other) }
    }
  }

  now = risk_of(terrain, plan)
  for tried, stride in [1, 2, 4, 8] {
    invariant if tried > 0 {
      every other: Plan {
        if is_next_to(plan, other) { now <= risk_of(terrain, other) }
      }
    }

    best = moves_from(plan, stride).min_by(move => risk_of(terrain, move)) else continue
    if risk_of(terrain, best) < now { return best }
  }

  none
}

spec fn is_next_to(plan: Plan, other: Plan) -> Bool {
  (here, there) = (plan.placement, other.placement)
  cells = max((there.aim.x - here.aim.x).abs(), (there.aim.y - here.aim.y).abs())
  other.corridor == plan.corridor
    and there.lander == here.lander
    and cells + (there.heading - here.heading).abs() == 1
}

fn moves_from(plan: Plan, stride: Int) -> List<Plan> {
  claim every move in result {
    move.placement.lander == plan.placement.lander and move.corridor == plan.corridor
  }

  claim if stride == 1 {
    every other: Plan {
      if is_next_to(plan, other) { result.has(other) }
    }
  }

  Placement { aim, heading, .. } = plan.placement
  var moves: List<Plan> = [
    plan.turned_to(heading - 2 * stride),
    plan.turned_to(heading + 2 * stride),
    plan.turned_to(heading - stride),
    plan.turned_to(heading + stride),
  ]
  for south in -1..=1 {
    for east in -1..=1 {
      moves.push(plan.aimed_at(aim.plus(east * stride, south * stride)))
    }
  }

  moves
}
