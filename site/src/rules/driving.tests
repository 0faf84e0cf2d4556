import ./sketches { patchwork, sketch }
import ./terrain { Ground }

// The drive from the top left corner to the bottom right one.
fn drive_across(rows: List<Text>) -> Int? {
  corner = Spot { x: rows[0].size - 1, y: rows.size - 1 }
  meters_from(distances_to(sketch(rows), corner), Spot { x: 0, y: 0 })
}

test "a step is 100 m straight, and 141 m diagonally" {
  expect drive_across(["....", "...."]) == 341
}

test "the rover crosses gentle slopes, shallow craters and boulder fields" {
  expect drive_across(["./o*."]) == 400
}

test "the rover goes round a wall, without cutting its corners" {
  expect drive_across([".#.", ".#.", "...", ".#."]) == 500
}

test "steep slopes and unsurveyed ground cut a target off" {
  expect drive_across([".#.", ".#."]) is none
  expect drive_across([".?.", ".#."]) is none
  expect drive_across(["..#", ".#.", "#.."]) is none
}

test "a target that's on a steep slope can't be reached, even from itself" {
  expect drive_across([".#"]) is none and drive_across(["#"]) is none
}

test "a route goes through the gap" {
  terrain = sketch([".#.", "..."])
  (start, target) = (Spot { x: 0, y: 0 }, Spot { x: 2, y: 0 })
  path = route(terrain, target, distances_to(terrain, target), start)
  expect path.map(it => (it.x, it.y)) == [(0, 0), (0, 1), (1, 1), (2, 1), (2, 0)]
}

type Small = Int where 0 <= it < 6

// This fills outward by sides alone, since a diagonal step needs both cells beside it to be open.
fn is_joined(terrain: Terrain, start: Spot, target: Spot) -> Bool {
  var seen = Set<(Int, Int)>(), waiting: List<Spot> = [start]
  while waiting.pop() is some(spot) {
    is_open = terrain.ground_at(spot) is :safe | :slope | :crater | :boulders
    if not is_open or seen.has((spot.x, spot.y)) { continue }
    seen.add((spot.x, spot.y))
    waiting.extend([spot.plus(1, 0), spot.plus(-1, 0), spot.plus(0, 1), spot.plus(0, -1)])
  }

  seen.has((target.x, target.y))
}

test "there's a route just where a flood fill gets through" (
  grounds: List<Ground>,
  x: Small,
  y: Small,
) {
  terrain = patchwork(6, grounds)
  (start, target) = (Spot { x, y }, Spot { x: 2, y: 3 })
  path = route(terrain, target, distances_to(terrain, target), start)
  expect path.is_empty() != is_joined(terrain, start, target)
}
