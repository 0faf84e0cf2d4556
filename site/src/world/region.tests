import codec
import sha256
import ../rules/driving { meters_from }
import ../rules/terrain { Ground, classify }

fn count_cells(is_wanted: fn(Spot) -> Bool) -> Int {
  var count = 0
  for y in 0..map_rows {
    for x in 0..map_columns {
      if is_wanted(Spot { x, y }) { count += 1 }
    }
  }

  count
}

test "a number always gives the same region, and the next number gives another" {
  expect invent_region(3).terrain == invent_region(3).terrain
  expect invent_region(3).terrain != invent_region(4).terrain
}

// A digest of all that a region's figures come from: each cell's class, the corridor and the
// targets.
fn fingerprint(number: RegionNumber) -> Text {
  region = invent_region(number)
  classes = region.terrain.cells.rows.map(row => row.map(cell => classify(cell).name).join(" "))
  targets = region.targets.map(it => "{it.science.name} {it.spot.x} {it.spot.y}")
  corridor = "{region.corridor.first} {region.corridor.last}"
  codec.hex(sha256.sha256((classes + targets + [corridor]).join("\n"))[..8])
}

// Saved pins and shared links name a region by its number. If this fails, their figures have
// changed, so give the new terrain new numbers, and don't record new digests.
test fingerprint {
  1    => "38b9e7206fb5391f"
  2    => "6e7bf3aad3a5000d"
  3    => "dbc8656c883eb24c"
  23   => "0d2451d7e64ef5d5"
  77   => "e8b34e238ca29208"
  91   => "dbb2bc6839728107"
  500  => "9c93eff56f78a931"
  1234 => "afb95a8907cbf13c"
  4096 => "dc72ee902f9dd981"
  9999 => "048f2ded920499cd"
}

test "a region has every class of ground, and targets that a rover can stand on" {
  region = invent_region(each(1, 2, 3, 77, 9999))
  for ground in Ground.all {
    expect count_cells(spot => region.terrain.ground_at(spot) == ground) > 200
  }

  expect region.targets.all(target => is_drivable(region.terrain, target.spot))
}

test "only the mesa's own top is within reach of its target" {
  region = invent_region(each(1, 2, 3, 77, 9999))
  for target in region.targets {
    within_reach = count_cells(spot => meters_from(target.distances, spot) is not none)
    expect if target.science == :mesa { within_reach < 600 } else { within_reach > 20_000 }
  }
}

test "a rise of 100 m across a cell is a slope of 45°, in any direction" {
  (east, south) = each((100.0, 0.0), (0.0, -100.0), (-60.0, 80.0))
  heights = Grid.filled_by(2, 2, spot => east * F64(spot.x) + south * F64(spot.y))
  expect slope_of(heights, Spot { x: 0, y: 0 }).is_near(45.0, 1e-9)
}

test "the survey has no reading inside a gap, and one everywhere else" {
  gap = Gap { center: Point { x: 100.0, y: 80.0 }, half_width: 5.0, half_length: 20.0 }
  terrain = survey(invent_region(1).landscape, [gap])
  expect count_cells(
    spot => (terrain.ground_at(spot) == :unsurveyed) != gap.has(Point.middle_of(spot))
  ) == 0
  expect terrain.ground_at(Spot { x: 100, y: 80 }) == :unsurveyed
}

fn class_of(degrees: F64, rock_percent: F64) -> Ground {
  classify(surveyed(degrees, rock_percent, false))
}

test "a measurement that's just over a limit doesn't pass, and one that's on it does" {
  expect class_of(10.0, 12.0) == :safe
  expect class_of(10.001, 0.0) == :slope and class_of(0.0, 12.001) == :boulders
  expect class_of(20.0, 0.0) == :slope and class_of(20.001, 0.0) == :steep
}

test "a measurement that isn't a number is never safe" {
  expect class_of(F64.nan(), 0.0) == :steep and class_of(0.0, F64.nan()) == :boulders
}

// The class of the ground itself, with nothing rounded. The slope is taken along the diagonals.
fn true_class(landscape: Landscape, heights: List<List<F64>>, x: Int, y: Int) -> Ground {
  (one_way, other_way) =
    (heights[y + 1][x + 1] - heights[y][x], heights[y + 1][x] - heights[y][x + 1])
  gradient = one_way.hypot(other_way) / (100.0 * (2.0).sqrt())
  middle = Point { x: F64(x) + 0.5, y: F64(y) + 0.5 }
  if gradient > (20.0).to_radians().tan() { return :steep }
  if landscape.craters.any(
    it => (it.center.x - middle.x).hypot(it.center.y - middle.y) <= it.radius
  ) {
    return :crater
  }

  if landscape.rocks_at(middle) > 12.0 { return :boulders }
  if gradient > (10.0).to_radians().tan() { :slope } else { :safe }
}

test "each surveyed cell has the class of the ground that's there" {
  region = invent_region(each(1, 23))
  heights = region.landscape.heights(1).rows
  expect count_cells(spot => {
    ground = region.terrain.ground_at(spot)
    ground != :unsurveyed and ground != true_class(region.landscape, heights, spot.x, spot.y)
  }) == 0
}
