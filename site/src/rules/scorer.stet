// Gives the scores that the panel does, but quickly enough to try every placement. Its lists are
// flat and hold small numbers, so that the loops run on vectors.
import ./driving { Distances, meters_from }
import ./grid { Spot }
import ./oval { Patch }
import ./placement { Aim, map_columns, map_rows }
import ./risk { rounded_up }
import ./score { Score }
import ./terrain { Terrain }

// No oval reaches more cells than this beyond the map's edge.
const margin = 50
const width = map_columns + 2 * margin
const height = map_rows + 2 * margin

// The length of a drive, in meters. A landing that's unsafe or has no route has the longest.
type Meters = i32 where it >= 0
const no_drive: Meters = 2_000_000_000

// A drive for each cell of the map and its margin, in reading order.
type DriveMap = List<Meters>

fn drive_map(terrain: Terrain, meters_at: fn(Spot) -> Int?) -> DriveMap {
  List.filled_by(width * height, at => {
    spot = Spot { x: at % width - margin, y: at / width - margin }
    if terrain.ground_at(spot) != :safe { return no_drive }
    meters = meters_at(spot) else return no_drive
    if meters >= no_drive { panic("no drive is as long as two million km") }
    Meters(meters)
  })
}

// An oval's patches, as places in a DriveMap and their weights.
pub type Stencil { offsets: List<i32>, weights: List<Small>, whole: Int }
type Small = i32 where 0 <= it <= 10_000

pub fn Stencil.new(patches: [Patch]) -> Stencil {
  Stencil {
    offsets: patches.map(it => i32((it.south + margin) * width + it.east + margin)),
    weights: patches.map(it => Small(it.weight)),
    whole: patches.sum(it => Int(it.weight)),
  }
}

// The drive from each of the oval's cells.
fn Stencil.drives(self, map: DriveMap, aim: Aim) -> List<Meters> {
  window = map[aim.y * width + aim.x..]
  @offsets.map(offset => window[offset])
}

simd fn weight_under(drives: [Meters], weights: [Small], limit: Meters) -> Int {
  require drives.size == weights.size <= 100_000

  var total: i32 = 0
  for at in 0..drives.size {
    weight = weights[at]
    total += if drives[at] < limit { weight } else { 0 }
  }

  total
}

// The median drive, by halving, or none if under half of the safe landings have a route.
fn median(drives: [Meters], weights: [Small], safe: Int) -> Int? {
  routed = weight_under(drives, weights, no_drive)
  if routed == 0 or 2 * routed < safe { return none }

  var low: Meters = no_drive, high: Meters = 0
  for meters in drives {
    low = min(low, meters)
    high = max(high, if meters < no_drive { meters } else { 0 })
  }

  while low < high {
    middle = low + (high - low) / 2
    if 2 * weight_under(drives, weights, middle + 1) >= safe {
      high = middle
    } else {
      low = middle + 1
    }
  }

  Int(low)
}

// `safe` has a drive of zero at each safe cell.
pub type Scorer { safe: DriveMap, ticked: List<DriveMap> }

pub fn Scorer.new(terrain: Terrain, ticked: [Distances]) -> Scorer {
  Scorer {
    safe: drive_map(terrain, _ => 0),
    ticked: ticked.map(distances => drive_map(terrain, spot => meters_from(distances, spot))),
  }
}

pub fn Scorer.score(self, oval: Stencil, aim: Aim) -> Score {
  // This comes to hold each cell's longest drive to a target in reach.
  var longest = oval.drives(@safe, aim)
  safe = weight_under(longest, oval.weights, no_drive)

  var medians = List<Int?>()
  for map in @ticked {
    drives = oval.drives(map, aim)
    typical = median(drives, oval.weights, safe)
    medians.push(typical)
    if typical is not none {
      longest = List.filled_by(drives.size, at => max(longest[at], drives[at]))
    }
  }

  stranded = rounded_up(safe - weight_under(longest, oval.weights, no_drive), oval.whole)
  Score {
    risk: rounded_up(oval.whole - safe, oval.whole),
    stranded: if medians.all(it => it is none) { none } else { stranded },
    drives: medians,
  }
}
