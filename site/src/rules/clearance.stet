// How far the safe ground runs around an aim.
import ./grid { Spot, cell_meters }
import ./terrain { Ground, Terrain }

pub const rounding_meters = 10

// `meters` is zero if the aim's own cell isn't safe.
pub data Clearance { meters: Int, ended_by: Ground }

// Unsurveyed ground ends a clearance as any hazard does, since it's never counted as safe.
pub fn clearance(terrain: Terrain, aim: Spot) -> Clearance {
  // It's the distance to the nearest cell that isn't safe, rounded down, and has that cell's class.
  claim any nearest: Spot {
    result.ended_by != :safe
      and terrain.ground_at(nearest) == result.ended_by
      and is_rounded_root(result.meters, 100 * 100 * cells_squared(aim, nearest))
      and every other: Spot {
        not comes_before(terrain, aim, other, cells_squared(aim, nearest), result.ended_by)
      }
  }

  // Nothing but safe ground is nearer than the analyst is told.
  claim every spot: Spot {
    if 100 * 100 * cells_squared(aim, spot) < result.meters * result.meters {
      terrain.ground_at(spot) == :safe
    }
  }

  claim (result.meters == 0) == (terrain.ground_at(aim) != :safe)
  claim if result.meters == 0 { result.ended_by == terrain.ground_at(aim) }

  // Any cell that isn't safe limits how far to look, and there's always one beyond the map's edge.
  var reach = 0
  while terrain.ground_at(aim.plus(-reach, 0)) == :safe { reach += 1 }

  var least = reach * reach, ended_by = terrain.ground_at(aim.plus(-reach, 0))
  spec var nearest = aim.plus(-reach, 0)
  for south in -reach..reach + 1 {
    for east in -reach..reach + 1 {
      invariant ended_by != :safe and terrain.ground_at(nearest) == ended_by
      invariant least == cells_squared(aim, nearest) and least <= reach * reach
      invariant every other: Spot {
        if comes_before(terrain, aim, other, least, ended_by) {
          other.y > aim.y + south or (other.y == aim.y + south and other.x >= aim.x + east)
        }
      }

      squared = east * east + south * south
      if squared > least { continue }
      ground = terrain.ground_at(aim.plus(east, south))
      if ground != :safe and (squared < least or Int(ground) < Int(ended_by)) {
        least = squared
        ended_by = ground
        spec nearest = aim.plus(east, south)
      }
    }
  }

  meters = (cell_meters * cell_meters * least).isqrt().round_down(rounding_meters)
  Clearance { meters, ended_by }
}

// The square of the distance between two cells' centers, in cells.
spec fn cells_squared(a: Spot, b: Spot) -> Int {
  (b.x - a.x) * (b.x - a.x) + (b.y - a.y) * (b.y - a.y)
}

spec fn is_rounded_root(meters: Int, square: Int) -> Bool {
  meters >= 0 and meters % 10 == 0 and meters * meters <= square < (meters + 10) * (meters + 10)
}

// The cell isn't safe, and is either nearer than this, or as near and in a class that's listed
// earlier.
spec fn comes_before(
  terrain: Terrain,
  aim: Spot,
  spot: Spot,
  squared: Int,
  ground: Ground,
) -> Bool {
  terrain.ground_at(spot) != :safe
    and (cells_squared(aim, spot) < squared
      or (cells_squared(aim, spot) == squared and Int(terrain.ground_at(spot)) < Int(ground)))
}
