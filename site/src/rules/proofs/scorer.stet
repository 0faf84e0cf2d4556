part of scorer

// This is the drive from a landing, as a DriveMap has it.
spec fn is_drive(meters: Int, is_safe: Bool, route: Int?) -> Bool {
  if is_safe and route is some(length) {
    meters == length and 0 <= length < no_drive
  } else {
    meters == no_drive
  }
}

spec fn maps_safety(map: [Meters], terrain: Terrain) -> Bool {
  every at in 0..map.size {
    is_drive(map[at], terrain.ground_at(spot_at(at)) == :safe, 0)
  }
}

spec fn maps_drives(map: [Meters], terrain: Terrain, distances: Distances) -> Bool {
  every at in 0..map.size {
    is_drive(map[at], terrain.ground_at(spot_at(at)) == :safe, meters_from(distances, spot_at(at)))
  }
}

spec fn index_of(patch: Patch, aim: Aim) -> Int {
  (aim.y + patch.south + max_reach) * width + aim.x + patch.east + max_reach
}

spec fn is_read_from(drives: [Meters], map: [Meters], patches: [Patch], aim: Aim) -> Bool {
  drives.size == patches.size and every i in 0..patches.size {
    index_of(patches[i], aim) < map.size and drives[i] == map[index_of(patches[i], aim)]
  }
}

spec fn lists_weights(weights: [SmallWeight], under: [Touchdown]) -> Bool {
  weights.size == under.size and every i in 0..under.size { weights[i] == under[i].weight }
}

spec fn lists_drives(drives: [Meters], under: [Touchdown], distances: Distances) -> Bool {
  drives.size == under.size and every i in 0..under.size {
    is_drive(drives[i], under[i].ground == :safe, meters_from(distances, under[i].spot))
  }
}

// A cell has a drive just if it's safe, and has a route to each target in reach so far.
spec fn lists_the_served(
  longest: [Meters],
  under: [Touchdown],
  ticked: [Distances],
  medians: [Int?],
) -> Bool {
  longest.size == under.size and every i in 0..under.size {
    (longest[i] < no_drive) == (under[i].ground == :safe and is_served(under[i], ticked, medians))
  }
}

spec fn weight_below(drives: [Meters], weights: [SmallWeight], limit: Int) -> Int {
  range_list(0, min(drives.size, weights.size))
    .sum(i => if drives[i] < limit { Int(weights[i]) } else { 0 })
}

spec fn is_median(drives: [Meters], weights: [SmallWeight], safe: Int, median: Int?) -> Bool {
  routed = weight_below(drives, weights, no_drive)
  if routed == 0 or 2 * routed < safe { return median is none }
  median is some(meters)
    and 0 <= meters < no_drive
    and 2 * weight_below(drives, weights, meters + 1) >= safe
    and (safe <= 0 or 2 * weight_below(drives, weights, meters) < safe)
}

proof fn reads_safety(
  terrain: Terrain,
  map: [Meters],
  patches: [Patch],
  aim: Aim,
  drives: [Meters],
) {
  require maps_safety(map, terrain) and is_read_from(drives, map, patches, aim)

  spec under = cells_under(terrain, patches, aim)
  claim every i in 0..patches.size { (drives[i] < no_drive) == (under[i].ground == :safe) }
}

proof fn reads_drives(
  terrain: Terrain,
  distances: Distances,
  map: [Meters],
  patches: [Patch],
  aim: Aim,
  drives: [Meters],
) {
  require maps_drives(map, terrain, distances) and is_read_from(drives, map, patches, aim)
  claim lists_drives(drives, cells_under(terrain, patches, aim), distances)
}

proof fn weighs_the_served(
  under: [Touchdown],
  ticked: [Distances],
  medians: [Int?],
  longest: [Meters],
  weights: [SmallWeight],
) {
  require lists_weights(weights, under) and lists_the_served(longest, under, ticked, medians)
  claim weight_below(longest, weights, no_drive) == under.sum(it => {
    if it.ground == :safe and is_served(it, ticked, medians) { Int(it.weight) } else { 0 }
  })
}

proof fn weighs_the_drives(
  under: [Touchdown],
  distances: Distances,
  drives: [Meters],
  weights: [SmallWeight],
  limit: Int,
) {
  require lists_weights(weights, under) and lists_drives(drives, under, distances)
  claim weight_below(drives, weights, min(limit + 1, no_drive))
    == safe_weight_within(under, distances, limit)
}

proof fn median_is_typical(
  under: [Touchdown],
  distances: Distances,
  drives: [Meters],
  weights: [SmallWeight],
  median: Int?,
) {
  spec safe = under.sum(it => if it.ground == :safe { Int(it.weight) } else { 0 })

  require lists_weights(weights, under) and lists_drives(drives, under, distances)
  require is_median(drives, weights, safe, median)

  claim is_typical(under, distances, median)

  weighs_the_drives(under, distances, drives, weights, Int.max_value())
}

proof fn one_more_target(
  under: [Touchdown],
  ticked: [Distances],
  earlier: [Int?],
  before: [Meters],
  drives: [Meters],
  medians: [Int?],
  longest: [Meters],
) {
  require medians.size == earlier.size + 1 <= ticked.size and medians[..earlier.size] == earlier
  require lists_the_served(before, under, ticked, earlier)
    and lists_drives(drives, under, ticked[earlier.size])
  require longest.size == under.size and every i in 0..under.size {
    longest[i] == if medians[earlier.size] is none { before[i] } else { max(before[i], drives[i]) }
  }

  claim lists_the_served(longest, under, ticked, medians)
}
