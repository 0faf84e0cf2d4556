// Where the rover may drive, and its shortest drive to a target from everywhere on the map.
import ./grid { Grid, Spot }
import ./terrain { Terrain }

part proofs/driving

// The rover picks its way round boulders and through shallow craters. Nobody plans a drive over
// ground that hasn't been surveyed.
pub fn is_drivable(terrain: Terrain, spot: Spot) -> Bool {
  claim result == (terrain.cells.get(spot) is some(:surveyed(found)) and found.slope <= 20)

  terrain.ground_at(spot) is not (:steep | :unsurveyed)
}

// The length of a step to one of the eight cells around, if the rover may take it. It can't cut the
// corner of a cell that it may not enter, so it never slips through a diagonal wall.
pub fn step_meters(terrain: Terrain, from: Spot, to: Spot) -> Int? {
  spec apart = (to.x - from.x).abs() + (to.y - from.y).abs()

  // A step is allowed just when it goes to a neighbor, and every cell that it touches is drivable.
  claim (result is not none)
    == (from != to
      and (to.x - from.x).abs() <= 1
      and (to.y - from.y).abs() <= 1
      and every x in [from.x, to.x] {
        every y in [from.y, to.y] { is_drivable(terrain, Spot { x, y }) }
      })

  claim if result is some(meters) {
    meters == (if apart == 1 { 100 } else { 141 })
  }

  if not is_drivable(terrain, from) or not is_drivable(terrain, to) { return none }
  match ((to.x - from.x).abs(), (to.y - from.y).abs()) {
    (1, 0) | (0, 1) => 100
    (1, 1)
      if is_drivable(terrain, Spot { x: from.x, y: to.y })
        and is_drivable(terrain, Spot { x: to.x, y: from.y }) => 141
    else => none
  }
}

// The length of a drive through these cells, or none if the rover can't make it.
pub spec fn length_of(terrain: Terrain, path: [Spot]) -> Int? {
  [first, ..] = path else return none
  if path.size == 1 {
    return if is_drivable(terrain, first) { some(0) } else { none }
  }

  step = try step_meters(terrain, first, path[1])
  some(step + try length_of(terrain, path[1..]))
}

// How many meters it is to the target from each cell, or none where the rover is cut off from it.
pub type Distances = Grid<Int?>

pub fn meters_from(distances: Distances, spot: Spot) -> Int? { try distances.get(spot) }

data Lead { meters: Int, spot: Spot }

fn is_shorter(a: Lead, b: Lead) -> Bool { a.meters < b.meters }

// This is Dijkstra's algorithm, working outward from the target.
pub fn distances_to(terrain: Terrain, target: Spot) -> Distances {
  claim is_complete(terrain, target, result)

  var distances = terrain.cells.blank()
  if not is_drivable(terrain, target) { return distances }
  distances.set(target, 0)

  var leads = Heap<Lead>()
  leads.push(Lead { meters: 0, spot: target }, is_shorter)
  loop {
    // Every distance so far is that of a real drive, and every cell that could still shorten a
    // neighbor's is among the leads.
    invariant is_sound(terrain, target, distances)
    invariant every spot: Spot { is_in_hand(terrain, distances, leads.items(), spot) }

    lead = leads.pop(is_shorter) else return distances
    if meters_from(distances, lead.spot) != lead.meters { continue }

    around = neighbors(lead.spot)
    for at, next in around {
      invariant is_sound(terrain, target, distances)
        and meters_from(distances, lead.spot) == lead.meters
      invariant every spot: Spot {
        spot == lead.spot or is_in_hand(terrain, distances, leads.items(), spot)
      }

      invariant every i in 0..at { is_no_shortcut(terrain, distances, lead.spot, around[i]) }

      step = step_meters(terrain, next, lead.spot) else continue
      meters = lead.meters + step
      if meters_from(distances, next) is some(known) and known <= meters { continue }

      spec (before, waiting) = (distances, leads.items())
      distances.set(next, meters)
      leads.push(Lead { meters, spot: next }, is_shorter)
      proof stays_in_hand(terrain, before, distances, waiting, leads.items(), next)
    }
  }
}

fn neighbors(spot: Spot) -> [Spot; 8] {
  claim every other: Spot {
    if other != spot and (other.x - spot.x).abs() <= 1 and (other.y - spot.y).abs() <= 1 {
      result.has(other)
    }
  }

  [
    spot.plus(1, 0), spot.plus(0, 1), spot.plus(-1, 0), spot.plus(0, -1),
    spot.plus(1, 1), spot.plus(-1, 1), spot.plus(-1, -1), spot.plus(1, -1),
  ]
}

// Where the rover can't reach the target, no distance is given, and where it can, no drive is
// shorter than the distance that's given.
pub proof fn no_drive_is_missed(terrain: Terrain, distances: Distances, path: [Spot]) {
  require path.size > 0 and is_complete(terrain, path[path.size - 1], distances)
  claim if length_of(terrain, path) is some(length) {
    meters_from(distances, path[0]) is some(meters) and meters <= length
  }

  if path.size > 1 { no_drive_is_missed(terrain, distances, path[1..]) }
}

// If a target is fenced in by ground that the rover can't cross, nowhere outside has a distance.
pub proof fn fence_cuts_off(
  terrain: Terrain,
  target: Spot,
  distances: Distances,
  inside: [Spot],
  start: Spot,
) {
  require is_complete(terrain, target, distances) and inside.has(target) and not inside.has(start)
  require every spot in inside {
    every other: Spot {
      inside.has(other) or step_meters(terrain, other, spot) is none
    }
  }

  claim meters_from(distances, start) is none
  decreases max(meters_from(distances, start) else 0, 0)

  prove every next: Spot { not leads_on(terrain, distances, start, next) } by {
    if leads_on(terrain, distances, start, next) {
      fence_cuts_off(terrain, target, distances, inside, next)
    }
  }
}

// The cells of a shortest drive, or an empty list if there's no way to the target.
pub fn route(terrain: Terrain, target: Spot, distances: Distances, start: Spot) -> List<Spot> {
  claim result.is_empty() == (meters_from(distances, start) is none)

  claim if is_complete(terrain, target, distances) and not result.is_empty() {
    result[0] == start
      and result[result.size - 1] == target
      and length_of(terrain, result) == meters_from(distances, start)
  }

  var meters = meters_from(distances, start) else return []
  var path: List<Spot> = [start], here = start
  while here != target {
    invariant path.size > 0 and path[0] == start and path[path.size - 1] == here
    invariant meters_from(distances, here) == meters
    invariant if is_complete(terrain, target, distances) {
      length_of(terrain, path) is some(driven) and meters_from(distances, start) == driven + meters
    }

    (next, rest) = next_step(terrain, distances, here, meters)
      else panic("each distance comes from a neighbor's")
    proof one_more_step(terrain, path, next)
    path.push(next)
    (here, meters) = (next, rest)
  }

  path
}

fn next_step(terrain: Terrain, distances: Distances, here: Spot, meters: Int) -> (Spot, Int)? {
  claim if result is some((next, rest)) {
    meters_from(distances, next) == rest and step_meters(terrain, here, next) == meters - rest
  }

  for next in neighbors(here) {
    step = step_meters(terrain, here, next) else continue
    if meters_from(distances, next) == meters - step { return (next, meters - step) }
  }

  none
}
