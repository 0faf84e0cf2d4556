import ./sketches { patchwork, sketch }

fn on(ground: Ground, weight: Weight) -> Touchdown {
  Touchdown { spot: Spot { x: 0, y: 0 }, ground, weight }
}

fn due_east(x: Int, y: Int) -> Placement {
  Placement { lander: :precision, aim: Spot { x, y }, heading: 90 }
}

// A plain of 41 by 41 cells, with one mark on its middle row.
fn plain_with(mark: Str, x: Int) -> Terrain {
  sketch(List.filled_by(41, y => {
    if y == 20 { ".".repeat(x) + mark + ".".repeat(40 - x) } else { ".".repeat(41) }
  }))
}

test "the risk goes by weight and not by area, and is rounded up" {
  expect risk([on(:safe, 900), on(:crater, 60), on(:unsurveyed, 40)]) == 100
  expect risk([on(:safe, 2), on(:slope, 1)]) == 334
}

test "one unsurveyed cell at the very tip is a risk, and one just past it isn't" {
  expect risk(touchdowns(plain_with("?", 38), due_east(20, 20))) == 1
  expect risk(touchdowns(plain_with("?", 39), due_east(20, 20))) == 0
}

test "a crater in the middle is a larger risk than one at the tip" {
  // The weights add up to about 10,000 × 2π × 6 × 2.67 × 0.989 = 994,000.
  expect risk(touchdowns(plain_with("o", 20), due_east(20, 20))) == 11
  expect risk(touchdowns(plain_with("o", 2), due_east(20, 20))) == 1
}

test "the part of the oval that's off the map counts as unsurveyed" {
  shares = breakdown(touchdowns(patchwork(41, []), due_east(0, 20)))
  off_the_map = shares.first_where(it => it.ground == :unsurveyed) else panic("it has every class")

  // That's half of the oval, less half of its middle column, which has 6.7% of the weight.
  expect off_the_map.chance == 467
}

test "thirds are rounded so that they add up" {
  shares = breakdown([on(:steep, 1), on(:boulders, 1), on(:safe, 1)])
  expect shares.map(it => it.chance) == [334, 0, 333, 0, 0, 333]
  expect shares.map(it => it.cells) == [1, 0, 1, 0, 0, 1]
}

test "the classes share out the oval's cells" (grounds: List<Ground>, placement: Placement) {
  shares = breakdown(touchdowns(patchwork(60, grounds), placement))
  expect shares.sum(it => it.cells) == footprint(placement.lander, placement.heading).size
  expect shares.all(it => it.chance >= 0 and (it.cells > 0 or it.chance == 0))
}
