// Invents a landscape from a number. The same number always gives the same one.
import math { tau }
import random { Rng }
import extra/perlin { Noise }
import ../rules/grid { Grid, Spot }
import ../rules/placement { map_columns, map_rows }
import ./landforms { Basin, Canyon, Crater, Mesa, Point, ease }

pub data Landscape {
  seed: u64,
  basin: Basin,
  canyon: Canyon,
  mesas: List<Mesa>,
  craters: List<Crater>,
}

pub fn between(edit rng: Rng, low: F64, high: F64) -> F64 { low + (high - low) * rng.float() }

pub fn any_point(edit rng: Rng) -> Point {
  Point { x: between(edit rng, 0.0, F64(map_columns)), y: between(edit rng, 0.0, F64(map_rows)) }
}

// The canyon runs down the middle, with the basin on one side of it and the mesas on the other.
pub fn Landscape.invent(edit rng: Rng) -> Landscape {
  side = if rng.chance(0.5) { 1.0 } else { -1.0 }
  basin = invent_basin(edit rng, 120.0 - side * 72.0)
  mesas = invent_mesas(edit rng, 120.0 + side * 85.0)
  canyon = Canyon {
    x: 120.0 + side * between(edit rng, 12.0, 24.0),
    slant: between(edit rng, -0.25, 0.25),
    phase: between(edit rng, 0.0, tau),
    ford_y: between(edit rng, 30.0, 130.0),
  }

  // A crater there could block the way into the basin or along the canyon, or break the mesa's
  // cliff.
  craters = List.filled_by(150, _ => invent_crater(edit rng)).filter(crater => {
    crater.center.distance_to(basin.inlet) > crater.reach() + 8.0
      and (crater.center.x - canyon.middle_at(crater.center.y)).abs() > crater.reach() + 6.0
      and crater.center.distance_to(mesas[0].center) > crater.reach() + mesas[0].radius + 4.0
  })

  Landscape { seed: u64(rng.below(1_000_000)), basin, canyon, mesas, craters }
}

fn invent_basin(edit rng: Rng, x: F64) -> Basin {
  center = Point { x: x + between(edit rng, -8.0, 8.0), y: between(edit rng, 45.0, 115.0) }
  radius = between(edit rng, 25.0, 32.0)
  angle = between(edit rng, 0.0, tau)
  inlet = Point { x: center.x + radius * angle.cos(), y: center.y + radius * angle.sin() }
  Basin { center, radius, inlet }
}

// The first is the large one, and the others are buttes beside it.
fn invent_mesas(edit rng: Rng, x: F64) -> List<Mesa> {
  center = Point { x: x + between(edit rng, -8.0, 8.0), y: between(edit rng, 30.0, 130.0) }
  var mesas: List<Mesa> = [Mesa { center, radius: between(edit rng, 8.0, 11.0) }]
  var angle = between(edit rng, 0.0, tau)
  for _ in 0..2 {
    angle += between(edit rng, 0.8, 2.0)
    butte = Point { x: center.x + 22.0 * angle.cos(), y: center.y + 22.0 * angle.sin() }
    mesas.push(Mesa { center: butte, radius: between(edit rng, 1.0, 3.5) })
  }

  mesas
}

// Small craters are far more common than large ones.
fn invent_crater(edit rng: Rng) -> Crater {
  Crater {
    center: any_point(edit rng),
    radius: 1.2 + 5.5 * rng.float().powi(6),
    freshness: rng.float(),
  }
}

// Each layer is a separate pattern, from -1 to 1, whose bumps are about `spacing` cells apart.
pub fn Landscape.noise(self, layer: u64, point: Point, spacing: F64, octaves: Int = 1) -> F64 {
  Noise { grid_spacing: spacing, seed: 16 * @seed + layer, octaves }.sample(point.x, point.y)
}

fn Landscape.height_without_craters(self, point: Point) -> F64 {
  // Looking the landforms up a little way off makes their outlines ragged.
  near = Point {
    x: point.x + 2.4 * @noise(0, point, 20.0, octaves: 3),
    y: point.y + 2.4 * @noise(1, point, 20.0, octaves: 3),
  }

  var height = 110.0 * @noise(2, point, 130.0, octaves: 6) + @hills_at(point)
  height += @basin.height_at(near) + @canyon.height_at(near)
  for mesa in @mesas { height += mesa.height_at(near) }
  height
}

fn Landscape.hills_at(self, point: Point) -> F64 {
  ruggedness = ease(0.15, 0.75, @noise(3, point, 120.0))
    * ease(1.1, 1.7, point.distance_to(@basin.center) / @basin.radius)
    * ease(6.0, 24.0, (point.x - @canyon.middle_at(point.y)).abs())
    * ease(16.0, 30.0, point.distance_to(@mesas[0].center))
  if ruggedness == 0.0 { return 0.0 }
  200.0 * ruggedness * (0.8 - @noise(4, point, 30.0, octaves: 3).abs())
}

// The heights on a lattice with `detail` steps to a cell, including the map's far edges.
pub fn Landscape.heights(self, detail: Size) -> Grid<F64> {
  point_at = 1.0 / F64(detail)
  var heights = Grid.filled_by(map_columns * detail + 1, map_rows * detail + 1, spot => {
    @height_without_craters(Point { x: F64(spot.x) * point_at, y: F64(spot.y) * point_at })
  })

  for crater in @craters { dig(edit heights, crater, F64(detail)) }
  heights
}

fn dig(edit heights: Grid<F64>, crater: Crater, detail: F64) {
  reach = (crater.reach() * detail).to_int_clamped() + 1
  middle = Spot {
    x: (crater.center.x * detail).to_int_clamped(),
    y: (crater.center.y * detail).to_int_clamped(),
  }

  for south in -reach..=reach {
    for east in -reach..=reach {
      spot = middle.plus(east, south)
      height = heights.get(spot) else continue
      point = Point { x: F64(spot.x) / detail, y: F64(spot.y) / detail }
      heights.set(spot, height + crater.height_at(point))
    }
  }
}

// The percent of the ground that rocks cover.
pub fn Landscape.rocks_at(self, point: Point) -> F64 {
  var rocks = 3.0 + 20.0 * ease(0.22, 0.62, @noise(5, point, 55.0, octaves: 3))
  for mesa in @mesas { rocks += mesa.rocks_at(point) }
  for crater in @craters {
    if (point.x - crater.center.x).abs() < crater.reach() { rocks += crater.rocks_at(point) }
  }

  rocks * (1.0 + 0.35 * @noise(6, point, 4.0))
}

pub fn Landscape.is_in_crater(self, point: Point) -> Bool {
  @craters.any(crater => point.distance_to(crater.center) <= crater.radius)
}
