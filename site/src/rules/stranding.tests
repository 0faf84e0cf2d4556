import ./driving { distances_to }
import ./grid { Spot }
import ./oval { Weight }
import ./sketches { sketch }
import ./typical { drive }

// Each cell of a strip has one of the weights, and there's a target in each of the given columns.
fn stranded_along(strip: Str, weights: List<Weight>, targets: List<Int>) -> Int? {
  terrain = sketch([strip])
  under = List.filled_by(weights.size, x => {
    spot = Spot { x, y: 0 }
    Touchdown { spot, ground: terrain.ground_at(spot), weight: weights[x] }
  })

  all_distances = targets.map(x => distances_to(terrain, Spot { x, y: 0 }))
  var goals = List<Goal>()
  for distances in all_distances {
    goals.push(Goal { distances, typical_drive: drive(under, distances).median() })
  }

  stranded(under, goals)
}

test "only safe landings are stranded, and they're a share of all the landings" {
  expect stranded_along(".#.*", [50, 10, 15, 25], [0]) == 150
  expect stranded_along("..#*", [50, 10, 15, 25], [0]) == 0
}

test "a landing is stranded if it misses any target in reach, and counts once if it misses two" {
  expect stranded_along("..#.", [30, 30, 20, 20], [0, 1]) == 200
  expect stranded_along(".#.", [40, 20, 40], [0, 2]) == 800
}

test "a target that's out of reach strands nobody" {
  expect stranded_along(".#.", [60, 10, 30], [0, 2]) == 300
  expect stranded_along(".#.", [60, 10, 30], [2]) is none
  expect stranded_along(".#.", [60, 10, 30], []) is none
  expect stranded_along("**", [1, 1], [0]) is none
}

test "the least likely stranded landing is rounded up" {
  expect stranded_along(".#.", [10_000, 1, 1], [0]) == 1
}
