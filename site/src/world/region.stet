// A region to land in: its survey, its science targets and the approach that the orbit allows.
import random { Rng }
import ../rules/driving { Distances, distances_to, is_complete, is_drivable }
import ../rules/grid { Grid, Spot, cell_meters }
import ../rules/placement { Corridor, map_columns, map_rows }
import ../rules/terrain { Cell, Reading, Terrain, classify }
import ./landforms { Gap, Point }
import ./landscape { Landscape, any_point, between }

pub const last_region = 9999
pub type RegionNumber = Int where 1 <= it <= last_region

pub table Science | label: Str {
  lakebed         | "Lakebed clays"
  spring          | "Hot spring"
  canyon          | "Canyon strata"
  lava            | "Lava outcrop"
  mesa            | "Mesa caprock"
}

pub data Target { key science: Science, spot: Spot, distances: Distances }

pub data Region {
  number: RegionNumber,
  name: Text,
  landscape: Landscape,
  terrain: Terrain,
  corridor: Corridor,
  targets: List<Target>,
}

const first_names: List<Text> = [
  "Halcyon", "Tamarisk", "Oriel", "Vesper", "Kestrel", "Marrow", "Sable", "Ember", "Lorne",
  "Cinnabar", "Perrin",
]

const last_names: List<Text> = [
  "Planitia", "Terra", "Vallis", "Mensae", "Planum", "Chasma", "Fossae",
]

export fn invent_region(number: RegionNumber) -> Region {
  claim result.number == number

  // What's proved about drives only holds for distances to that target, over this same terrain.
  claim every target in result.targets {
    is_complete(result.terrain, target.spot, target.distances)
  }

  // No target is left out, or is unreachable just because of the cell that it was put on.
  claim result.targets.map(target => target.science) == Science.all
  claim every target in result.targets { is_drivable(result.terrain, target.spot) }

  var rng = random.new(number)
  var landscape = Landscape.invent(edit rng)
  sites = Science.all.map(science => (science, place_of(science, landscape)))
  landscape.craters.retain(
    crater => sites.all(it => crater.center.distance_to(it.1) > crater.reach())
  )
  terrain = survey(landscape, invent_gaps(edit rng, sites.map(it => it.1)))
  middle = rng.between(60, 120)
  Region {
    number,
    name: "{first_names[number % first_names.size]} {last_names[number % last_names.size]}",
    corridor: Corridor { first: middle - 30, last: middle + 30 },
    targets: sites.map(((science, point)) => {
      spot = drivable_near(terrain, point)
      Target { science, spot, distances: distances_to(terrain, spot) }
    }),
    landscape,
    terrain,
  }
}

fn place_of(science: Science, landscape: Landscape) -> Point {
  (basin, canyon, mesa) = (landscape.basin, landscape.canyon, landscape.mesas[0])
  match science {
    :lakebed => Point {
      x: basin.center.x + 0.25 * (basin.center.x - basin.inlet.x),
      y: basin.center.y + 0.25 * (basin.center.y - basin.inlet.y),
    }
    :spring => Point { x: 0.45 * basin.center.x + 0.55 * canyon.x, y: far_from(basin.center.y) }
    :canyon => {
      y = canyon.ford_y + if canyon.ford_y < 80.0 { 34.0 } else { -34.0 }
      Point { x: canyon.middle_at(y), y }
    }
    :lava => Point { x: 0.85 * mesa.center.x + 0.15 * canyon.x, y: far_from(mesa.center.y) }
    :mesa => mesa.center
  }
}

fn far_from(y: F64) -> F64 {
  if y < 80.0 { y + 58.0 } else { y - 58.0 }
}

// Scientists only choose targets that they've seen, so no gap comes near one.
fn invent_gaps(edit rng: Rng, targets: [Point]) -> List<Gap> {
  var gaps = List<Gap>()
  while gaps.size < 3 {
    gap = Gap {
      center: any_point(edit rng),
      half_width: between(edit rng, 3.0, 8.0),
      half_length: between(edit rng, 12.0, 30.0),
    }

    if not targets.any(target => gap.has(target, margin: 12.0)) { gaps.push(gap) }
  }

  gaps
}

fn survey(landscape: Landscape, gaps: [Gap]) -> Terrain {
  heights = landscape.heights(1)
  cells = Grid.filled_by<Cell>(map_columns, map_rows, spot => {
    point = Point.middle_of(spot)
    if gaps.any(gap => gap.has(point)) { return :unsurveyed }
    surveyed(slope_of(heights, spot), landscape.rocks_at(point), landscape.is_in_crater(point))
  })

  Terrain { cells }
}

fn surveyed(degrees: F64, rock_percent: F64, is_in_crater: Bool) -> Cell {
  // Rounding moves no measurement across a limit, in either direction.
  claim (classify(result) == :safe)
    == (degrees <= 10.0 and rock_percent <= 12.0 and not is_in_crater)
  claim (classify(result) != :steep) == (degrees <= 20.0)

  :surveyed(Reading {
    slope: rounded_up(degrees),
    rock_percent: rounded_up(rock_percent),
    is_in_crater,
  })
}

// Rounding up keeps a reading that's just over a limit from passing it. One that isn't a number
// counts as the worst.
fn rounded_up(reading: F64) -> u8 {
  if reading <= 100.0 { u8(reading.ceil().to_int_clamped(0, 100)) } else { 100 }
}

// A cell's slope in degrees, from the heights of its four corners.
fn slope_of(heights: Grid<F64>, spot: Spot) -> F64 {
  (north_west, north_east) = (heights.at(spot), heights.at(spot.plus(1, 0)))
  (south_west, south_east) = (heights.at(spot.plus(0, 1)), heights.at(spot.plus(1, 1)))
  rise_east = (north_east + south_east - north_west - south_west) / 2.0
  rise_south = (south_west + south_east - north_west - north_east) / 2.0
  (rise_east.hypot(rise_south) / F64(cell_meters)).atan().to_degrees()
}

fn drivable_near(terrain: Terrain, point: Point) -> Spot {
  wanted = Spot { x: point.x.to_int_clamped(), y: point.y.to_int_clamped() }
  var nearby = List<Spot>()
  for south in -6..=6 {
    for east in -6..=6 { nearby.push(wanted.plus(east, south)) }
  }

  nearby.retain(spot => is_drivable(terrain, spot))
  nearby.min_by(spot => (spot.x - wanted.x).pow(2) + (spot.y - wanted.y).pow(2))
    else panic("every target has drivable ground near it")
}
