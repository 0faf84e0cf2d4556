// How far the safe ground runs around an aim.
import ./grid { Spot, cell_meters }
import ./terrain { Ground, Terrain }

pub const step_meters = 10

// `meters` is zero if the aim's own cell isn't safe.
pub data Clearance { meters: Int, ended_by: Ground }

// Unsurveyed ground ends a clearance as any hazard does, since it's never counted as safe.
pub fn clearance(terrain: Terrain, aim: Spot) -> Clearance {
  // Any cell that isn't safe limits how far to look, and there's always one beyond the map's edge.
  var reach = 0
  while terrain.ground_at(aim.plus(-reach, 0)) == :safe { reach += 1 }

  var least = reach * reach, ended_by = terrain.ground_at(aim.plus(-reach, 0))
  for south in -reach..reach + 1 {
    for east in -reach..reach + 1 {
      squared = east * east + south * south
      if squared > least { continue }
      ground = terrain.ground_at(aim.plus(east, south))
      if ground != :safe and (squared < least or Int(ground) < Int(ended_by)) {
        least = squared
        ended_by = ground
      }
    }
  }

  meters = (cell_meters * cell_meters * least).isqrt().round_down(step_meters)
  Clearance { meters, ended_by }
}
