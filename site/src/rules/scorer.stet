// Gives the scores that `score_for` does, but quickly enough to try every placement. Its lists are
// flat and hold small numbers, so that the loops run on vectors.
import ./driving { Distances, meters_from }
import ./grid { Spot }
import ./oval { Patch, max_reach }
import ./placement { Aim, map_columns, map_rows }
import ./risk { Touchdown, per_mille_up }
import ./score { Score, is_score, is_served }
import ./terrain { Terrain }
import ./typical { is_typical, safe_weight_within }

part proofs/scorer

// The length of a drive. A landing that's unsafe or has no route has the longest.
type Meters = i32 where it >= 0
const no_drive: Meters = 2_000_000_000

// A drive for each cell, in reading order, on the map and as far around it as an oval can reach.
type DriveMap = List<Meters>
const width = map_columns + 2 * max_reach
const height = map_rows + 2 * max_reach

fn spot_at(index: Size) -> Spot {
  Spot { x: index % width - max_reach, y: index / width - max_reach }
}

// Each safe cell has a drive of zero.
fn safe_map(terrain: Terrain) -> DriveMap {
  claim maps_safety(result, terrain)

  List.filled_by(width * height, at => if terrain.ground_at(spot_at(at)) == :safe {
    0
  } else {
    no_drive
  })
}

fn drive_map(terrain: Terrain, distances: Distances) -> DriveMap {
  claim maps_drives(result, terrain, distances)

  List.filled_by(width * height, at => drive_from(terrain, distances, spot_at(at)))
}

fn drive_from(terrain: Terrain, distances: Distances, spot: Spot) -> Meters {
  if terrain.ground_at(spot) != :safe { return no_drive }
  meters = meters_from(distances, spot) else return no_drive
  if meters >= no_drive { panic("no drive is as long as two million km") }
  Meters(meters)
}

// An oval's patches, as places in a DriveMap and their weights.
pub type Stencil {
  pub readonly patches: ProofOnly<List<Patch>>,
  offsets: List<i32>,
  weights: List<SmallWeight>,
  whole: Int,
}
  claim @offsets.size == @patches.size == @weights.size
  claim every i, patch in @patches {
    @offsets[i] == (patch.south + max_reach) * width + patch.east + max_reach
      and @weights[i] == patch.weight
  }
  claim @whole == @patches.sum(it => Int(it.weight))

type SmallWeight = i32 where 0 <= it <= 10_000

pub fn Stencil.new(patches: [Patch]) -> Stencil {
  claim result.patches == patches

  Stencil {
    patches: proof_only(patches),
    offsets: patches.map(it => i32((it.south + max_reach) * width + it.east + max_reach)),
    weights: patches.map(it => SmallWeight(it.weight)),
    whole: patches.sum(it => Int(it.weight)),
  }
}

// The drive from each of the oval's cells.
fn Stencil.drives(self, map: DriveMap, aim: Aim) -> List<Meters> {
  claim is_read_from(result, map, @patches, aim)

  window = map[aim.y * width + aim.x..]
  @offsets.map(offset => window[offset])
}

// The weight of the landings whose drives are shorter than the limit.
simd fn weight_under(drives: [Meters], weights: [SmallWeight], limit: Meters) -> Int {
  // With so few, the total can't overflow, which is what lets this loop use vectors.
  require drives.size == weights.size <= 100_000
  claim result == weight_below(drives, weights, limit)

  var total: i32 = 0
  for at in 0..drives.size {
    weight = weights[at]
    total += if drives[at] < limit { weight } else { 0 }
  }

  total
}

// The median drive, by halving, or none if under half of the safe landings have a route.
fn median(drives: [Meters], weights: [SmallWeight], safe: Int) -> Int? {
  claim is_median(drives, weights, safe, result)

  routed = weight_under(drives, weights, no_drive)
  if routed == 0 or 2 * routed < safe { return none }

  var low: Meters = no_drive, high: Meters = 0
  for at, meters in drives {
    invariant high < no_drive and every earlier in drives[..at] {
      low <= earlier and (earlier <= high or earlier >= no_drive)
    }

    low = min(low, meters)
    high = max(high, if meters < no_drive { meters } else { 0 })
  }

  prove weight_below(drives, weights, low) == 0
  while low < high {
    invariant low <= high < no_drive and 2 * weight_below(drives, weights, high + 1) >= safe
    invariant safe <= 0 or 2 * weight_below(drives, weights, low) < safe

    middle = low + (high - low) / 2
    if 2 * weight_under(drives, weights, middle + 1) >= safe {
      high = middle
    } else {
      low = middle + 1
    }
  }

  Int(low)
}

pub type Scorer {
  pub readonly terrain: ProofOnly<Terrain>,
  pub readonly ticked: ProofOnly<List<Distances>>,
  safe: DriveMap,
  maps: List<DriveMap>,
}
  claim maps_safety(@safe, @terrain) and @maps.size == @ticked.size
  claim every i, map in @maps { maps_drives(map, @terrain, @ticked[i]) }

pub fn Scorer.new(terrain: Terrain, ticked: [Distances]) -> Scorer {
  claim identical(result.terrain, terrain) and identical(result.ticked, ticked)

  Scorer {
    terrain: proof_only(terrain),
    ticked: proof_only(ticked),
    safe: safe_map(terrain),
    maps: ticked.map(distances => drive_map(terrain, distances)),
  }
}

// The cells under an oval, as `touchdowns` lists them.
pub spec fn cells_under(terrain: Terrain, patches: [Patch], aim: Aim) -> [Touchdown] {
  patches.map(patch => {
    spot = Spot { x: aim.x + patch.east, y: aim.y + patch.south }
    Touchdown { spot, ground: terrain.ground_at(spot), weight: patch.weight }
  })
}

pub fn Scorer.score(self, oval: Stencil, aim: Aim) -> Score {
  spec under = cells_under(@terrain, oval.patches, aim)
  claim is_score(under, @ticked, result)

  // This comes to hold each cell's longest drive to a target in reach.
  var longest = oval.drives(@safe, aim)
  var medians = List<Int?>()
  safe = weight_under(longest, oval.weights, no_drive)
  prove lists_weights(oval.weights, under)
  proof reads_safety(@terrain, @safe, oval.patches, aim, longest)
  proof weighs_the_served(under, @ticked, medians, longest, oval.weights)
  prove safe == under.sum(it => if it.ground == :safe { Int(it.weight) } else { 0 })
  for at, map in @maps {
    invariant medians.size == at and lists_the_served(longest, under, @ticked, medians)
    invariant every i in 0..at { is_typical(under, @ticked[i], medians[i]) }

    drives = oval.drives(map, aim)
    typical = median(drives, oval.weights, safe)
    proof reads_drives(@terrain, @ticked[at], map, oval.patches, aim, drives)
    proof median_is_typical(under, @ticked[at], drives, oval.weights, typical)
    spec (before, earlier) = (longest, medians)
    medians.push(typical)
    if typical is not none {
      longest = List.filled_by(drives.size, i => max(longest[i], drives[i]))
    }

    proof one_more_target(under, @ticked, earlier, before, drives, medians, longest)
  }

  served = weight_under(longest, oval.weights, no_drive)
  proof weighs_the_served(under, @ticked, medians, longest, oval.weights)
  prove oval.whole == under.sum(it => Int(it.weight))
  prove oval.whole - safe == under.sum(it => if it.ground != :safe { Int(it.weight) } else { 0 })
  prove safe - served == under.sum(it => {
    if it.ground == :safe and not is_served(it, @ticked, medians) { Int(it.weight) } else { 0 }
  })

  Score {
    risk: per_mille_up(oval.whole - safe, oval.whole),
    stranded: if medians.all(it => it is none) {
      none
    } else {
      per_mille_up(safe - served, oval.whole)
    },
    drives: medians,
  }
}
