part of driving

spec fn fits(terrain: Terrain, distances: Distances) -> Bool {
  every spot: Spot { distances.has(spot) == terrain.cells.has(spot) }
}

// Each distance is the target's own, or comes by a step from a neighbor's.
spec fn is_backed(terrain: Terrain, target: Spot, distances: Distances) -> Bool {
  every spot: Spot {
    if meters_from(distances, spot) is some(meters) {
      meters >= 0
        and is_drivable(terrain, spot)
        and (spot == target or any next: Spot { leads_on(terrain, distances, spot, next) })
    }
  }
}

spec fn leads_on(terrain: Terrain, distances: Distances, spot: Spot, next: Spot) -> Bool {
  step_meters(terrain, spot, next) is some(step)
    and meters_from(distances, next) is some(rest)
    and meters_from(distances, spot) is some(meters)
    and step + rest <= meters
}

// Going by way of `spot` wouldn't shorten the drive from `other`.
spec fn is_no_shortcut(terrain: Terrain, distances: Distances, spot: Spot, other: Spot) -> Bool {
  if meters_from(distances, spot) is some(rest)
      and step_meters(terrain, other, spot) is some(step) {
    meters_from(distances, other) is some(meters) and meters <= step + rest
  } else {
    true
  }
}

spec fn is_settled(terrain: Terrain, distances: Distances, spot: Spot) -> Bool {
  every other: Spot { is_no_shortcut(terrain, distances, spot, other) }
}

spec fn is_waiting(leads: [Lead], distances: Distances, spot: Spot) -> Bool {
  any lead in leads {
    lead.spot == spot and meters_from(distances, spot) == lead.meters
  }
}

pub spec fn is_complete(terrain: Terrain, target: Spot, distances: Distances) -> Bool {
  is_backed(terrain, target, distances)
    and (if is_drivable(terrain, target) { meters_from(distances, target) == 0 })
    and every spot: Spot { is_settled(terrain, distances, spot) }
}

proof fn one_more_step(terrain: Terrain, path: [Spot], next: Spot) {
  require path.size > 0
  claim if length_of(terrain, path) is some(length)
      and step_meters(terrain, path[path.size - 1], next) is some(step) {
    length_of(terrain, path + [next]) == length + step
  }

  if path.size > 1 { one_more_step(terrain, path[1..], next) }
}

// What's true of the distances all the while that `distances_to` works them out.
spec fn is_sound(terrain: Terrain, target: Spot, distances: Distances) -> Bool {
  fits(terrain, distances)
    and is_backed(terrain, target, distances)
    and meters_from(distances, target) == 0
}

spec fn is_in_hand(terrain: Terrain, distances: Distances, leads: [Lead], spot: Spot) -> Bool {
  is_settled(terrain, distances, spot) or is_waiting(leads, distances, spot)
}

// The only change is that one cell has been given a distance, or a shorter one.
spec fn is_shortened(before: Distances, after: Distances, changed: Spot) -> Bool {
  meters_from(after, changed) is some(meters)
    and (if meters_from(before, changed) is some(known) { meters < known })
    and every spot: Spot {
      spot == changed or meters_from(after, spot) == meters_from(before, spot)
    }
}

proof fn stays_in_hand(
  terrain: Terrain,
  before: Distances,
  after: Distances,
  waiting: [Lead],
  leads: [Lead],
  changed: Spot,
) {
  require is_shortened(before, after, changed) and is_waiting(leads, after, changed)
  require every lead in waiting { leads.has(lead) }
  claim every spot: Spot {
    if is_in_hand(terrain, before, waiting, spot) { is_in_hand(terrain, after, leads, spot) }
  }
}
