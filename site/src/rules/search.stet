// Looks for safer placements.
import ./placement { Placement, Plan }
import ./risk { PerMille, risk, touchdowns }
import ./terrain { Terrain }

fn risk_of(terrain: Terrain, plan: Plan) -> PerMille { risk(touchdowns(terrain, plan.placement)) }

// A nearby plan that's safer, if there is one. Short moves are tried first, so that a run of these
// slides the oval to the nearest good ground.
pub fn safer_step(terrain: Terrain, plan: Plan) -> Plan? {
  claim if result is some(next) { risk_of(terrain, next) < risk_of(terrain, plan) }

  // It never gains by changing to a more exact lander, or by leaving the corridor.
  claim if result is some(next) {
    next.placement.lander == plan.placement.lander and next.corridor == plan.corridor
  }

  now = risk_of(terrain, plan)
  for stride in [1, 2, 4, 8] {
    best = moves_from(plan, stride).min_by(move => risk_of(terrain, move)) else continue
    if risk_of(terrain, best) < now { return best }
  }

  none
}

fn moves_from(plan: Plan, stride: Int) -> List<Plan> {
  claim every move in result {
    move.placement.lander == plan.placement.lander and move.corridor == plan.corridor
  }

  Placement { aim, heading, .. } = plan.placement
  var moves: List<Plan> = [
    plan.turned_to(heading - 2 * stride),
    plan.turned_to(heading + 2 * stride),
  ]
  for south in -1..=1 {
    for east in -1..=1 {
      moves.push(plan.aimed_at(aim.plus(east * stride, south * stride)))
    }
  }

  moves
}
