import ./driving { distances_to }
import ./sketches { sketch }

// The target is at the left end of a strip, and each cell of the strip has one of the weights.
fn drive_along(strip: Str, weights: List<Weight>) -> Drive {
  terrain = sketch([strip])
  under = List.filled_by(weights.size, x => {
    spot = Spot { x, y: 0 }
    Touchdown { spot, ground: terrain.ground_at(spot), weight: weights[x] }
  })

  drive(under, distances_to(terrain, Spot { x: 0, y: 0 }))
}

test "the typical drive is the median by weight" {
  expect drive_along(".....", [5, 10, 10, 66, 9])
    == :typical(Spread { short: 100, median: 300, long: 300, cut_off: :nothing })
}

test "a touchdown on a hazard has no drive" {
  expect drive_along(".**..", [1, 900, 900, 1, 1]).median() == 300
  expect drive_along("***", [1, 1, 1]) == :unreachable
}

test "stranded landings make the typical drive longer" {
  expect drive_along("...#.", [20, 20, 20, 1, 40])
    == :typical(Spread { short: 0, median: 200, long: none, cut_off: :percent(40) })
}

test "a target has no typical drive once more than half of the landings are stranded" {
  expect drive_along(".#.", [50, 1, 50]).median() == 0
  expect drive_along(".#.", [50, 1, 51]) == :mostly_unreachable(49)
  expect drive_along("*#.", [50, 1, 51]) == :unreachable
}

test "one stranded landing is never rounded away" {
  expect drive_along(".#.", [10_000, 1, 1]) is :typical(Spread { cut_off: :under_one_percent, .. })
}

test "exactly one percent isn't under one percent, and more is rounded up" {
  (weight, share) =
    each((9, CutOff.under_one_percent), (10, CutOff.percent(1)), (11, CutOff.percent(2)))
  expect drive_along(".#.", [1000 - weight, 1, weight]) is :typical(spread)
    and spread.cut_off == share
}

test "there's a range until more than a tenth of the landings are cut off" {
  expect drive_along("..#.", [450, 450, 1, 100]) is :typical(Spread { long: some(100), .. })
  expect drive_along("..#.", [450, 449, 1, 101]) is :typical(Spread { long: none, .. })
}
