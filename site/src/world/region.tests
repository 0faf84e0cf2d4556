import ../rules/driving { meters_from }
import ../rules/terrain { Ground }

fn count_cells(is_wanted: fn(Spot) -> Bool) -> Int {
  var count = 0
  for y in 0..map_rows {
    for x in 0..map_columns {
      if is_wanted(Spot { x, y }) { count += 1 }
    }
  }

  count
}

test "a number always gives the same region, and the next number gives another" {
  expect invent_region(3).terrain == invent_region(3).terrain
  expect invent_region(3).terrain != invent_region(4).terrain
}

test "a region has every class of ground, and targets that a rover can stand on" {
  region = invent_region(each(1, 2, 3, 77, 9999))
  for ground in Ground.all {
    expect count_cells(spot => region.terrain.ground_at(spot) == ground) > 200
  }

  expect region.targets.all(target => is_drivable(region.terrain, target.spot))
}

test "only the mesa's own top is within reach of its target" {
  region = invent_region(each(1, 2, 3, 77, 9999))
  for target in region.targets {
    within_reach = count_cells(spot => meters_from(target.distances, spot) is not none)
    expect if target.science == :mesa { within_reach < 600 } else { within_reach > 20_000 }
  }
}

test "a rise of 100 m across a cell is a slope of 45°, in any direction" {
  (east, south) = each((100.0, 0.0), (0.0, -100.0), (-60.0, 80.0))
  heights = Grid.filled_by(2, 2, spot => east * F64(spot.x) + south * F64(spot.y))
  expect slope_of(heights, Spot { x: 0, y: 0 }).is_near(45.0, 1e-9)
}

test "the survey has no reading inside a gap, and one everywhere else" {
  gap = Gap { center: Point { x: 100.0, y: 80.0 }, half_width: 5.0, half_length: 20.0 }
  terrain = survey(invent_region(1).landscape, [gap])
  expect count_cells(
    spot => (terrain.ground_at(spot) == :unsurveyed) != gap.has(Point.middle_of(spot))
  ) == 0
  expect terrain.ground_at(Spot { x: 100, y: 80 }) == :unsurveyed
}
