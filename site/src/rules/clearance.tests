import ../world/region { invent_region }
import ./grid { Grid }
import ./sketches { example_of, sketch }

// The order of the panel's list.
const listed: List<Ground> = [:steep, :crater, :boulders, :slope, :unsurveyed]

// Measures to every cell on the map and just off it, in floats, a class at a time.
fn plain_clearance(terrain: Terrain, aim: Spot) -> Clearance {
  var nearest = 1e9, ended_by = Ground.safe
  for ground in listed {
    for y in -1..=terrain.cells.rows.size {
      for x in -1..=terrain.cells.rows[0].size {
        if terrain.ground_at(Spot { x, y }) != ground { continue }
        meters = F64(100 * (x - aim.x)).hypot(F64(100 * (y - aim.y)))
        if meters < nearest - 1e-6 {
          nearest = meters
          ended_by = ground
        }
      }
    }
  }

  Clearance { meters: 10 * (nearest / 10.0 + 1e-6).floor().to_int_clamped(), ended_by }
}

// A square of safe ground, apart from the given cells.
fn plain_with(side: Size, marks: [(Int, Int, Ground)]) -> Terrain {
  Terrain {
    cells: Grid.filled_by(side, side, spot => {
      example_of(marks.first_where(it => it.0 == spot.x and it.1 == spot.y)?.2 else :safe)
    }),
  }
}

// The marks are counted east and south from an aim that's far from the map's edges.
fn among(marks: [(Int, Int, Ground)]) -> (Int, Ground) {
  terrain = plain_with(41, marks.map(it => (20 + it.0, 20 + it.1, it.2)))
  found = clearance(terrain, Spot { x: 20, y: 20 })
  (found.meters, found.ended_by)
}

test "the distance is a straight line, rounded down to 10 m" {
  expect among([(1, 0, :crater)]) == (100, :crater)
  expect among([(1, -1, :crater)]) == (140, :crater)
  expect among([(-2, 4, :boulders)]) == (440, :boulders)
  expect among([(3, 4, :slope)]) == (500, :slope)
  expect among([(4, 4, :steep), (0, -5, :slope)]) == (500, :slope)
}

test "of two cells that are exactly as near, the class that's listed first is named" {
  for at, first in listed {
    for later in listed[at + 1..] {
      expect among([(-5, 0, first), (3, 4, later)]) == (500, first)
      expect among([(-5, 0, later), (3, 4, first)]) == (500, first)
    }
  }
}

test "a cell that only rounds to the same distance isn't as near" {
  expect among([(5, 0, :slope), (-5, -1, :steep)]) == (500, :slope)
}

test "an aim that isn't on safe ground has no clearance, and names its own class" {
  for ground in listed {
    expect among([(0, 0, ground), (1, 0, :steep)]) == (0, ground)
  }
}

test "unsurveyed ground ends a clearance, and so does each edge of the map" {
  expect among([(2, 0, :unsurveyed), (0, 9, :crater)]) == (200, :unsurveyed)
  expect among([]) == (2100, :unsurveyed)
  for (x, y) in [(1, 20), (39, 20), (20, 1), (20, 39)] {
    expect clearance(plain_with(41, []), Spot { x, y })
      == Clearance { meters: 200, ended_by: :unsurveyed }
  }

  expect clearance(sketch(["."]), Spot { x: 0, y: 0 }).meters == 100
}

type Place = Int where 0 <= it < 16

test "it matches a plain model among scattered hazards" (
  marks: List<(Place, Place, Ground)>,
  x: Place,
  y: Place,
) {
  terrain = plain_with(16, marks.map(it => (Int(it.0), Int(it.1), it.2)))
  expect clearance(terrain, Spot { x, y }) == plain_clearance(terrain, Spot { x, y })
}

test "it matches a plain model across a region" {
  set_time_limit(120s)
  terrain = invent_region(each(1, 23)).terrain
  for y in 0..160 by 53 {
    for x in 0..240 by 17 {
      expect clearance(terrain, Spot { x, y }) == plain_clearance(terrain, Spot { x, y })
    }
  }
}
