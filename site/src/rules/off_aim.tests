import ./grid { Grid }
import ./oval { Lander }
import ./sketches { example_of, patchwork }

// Lays the oval over each aim in turn, and measures its distance in floats.
fn plain_off_aim_risk(terrain: Terrain, placement: Placement, error: Int) -> Int {
  patches = footprint(placement.lander, placement.heading)
  whole = patches.sum(it => Int(it.weight))
  var highest = 0
  for south in -10..=10 {
    for east in -10..=10 {
      if F64(100 * east).hypot(F64(100 * south)) > F64(error) + 0.001 { continue }
      aim = placement.aim.plus(east, south)
      hazards = patches.filter(it => terrain.ground_at(aim.plus(it.east, it.south)) != :safe)
      highest = max(highest, (1000 * hazards.sum(it => Int(it.weight))).ceil_div(whole))
    }
  }

  highest
}

test "the largest error matches a plain model, in every corner of the map and for each oval" {
  set_time_limit(120s)
  (lander, heading) = (each(Lander.all), each(0, 90))
  terrain = patchwork(240, [:safe, :safe, :crater, :safe, :unsurveyed, :safe, :safe])
  hazards = Hazards(terrain)
  for (x, y) in [(0, 0), (239, 0), (0, 159), (239, 159)] {
    placement = Placement { lander, aim: Spot { x, y }, heading }
    expect off_aim_risk(hazards, placement, 1000) == plain_off_aim_risk(terrain, placement, 1000)
  }
}

test "each error matches a plain model, beside a field of boulders" {
  terrain = Terrain {
    cells: Grid.filled_by(100, 100, spot => {
      example_of(if 3 * spot.x + 4 * spot.y > 390 { :boulders } else { :safe })
    }),
  }

  (hazards, placement) =
    (Hazards(terrain), Placement { lander: :precision, aim: Spot { x: 50, y: 50 }, heading: 70 })
  for error in 0..=1000 by 100 {
    expect off_aim_risk(hazards, placement, error) == plain_off_aim_risk(terrain, placement, error)
  }
}

test "an aim right on the edge of the error counts" {
  // The oval's tip is 18 cells from its middle, and this crater is 23.
  terrain = Terrain {
    cells: Grid.filled_by(100, 100, spot => {
      example_of(if spot == (Spot { x: 73, y: 50 }) { :crater } else { :safe })
    }),
  }

  placement = Placement { lander: :precision, aim: Spot { x: 50, y: 50 }, heading: 90 }
  expect off_aim_risk(Hazards(terrain), placement, 400) == 0
  expect off_aim_risk(Hazards(terrain), placement, 500) == 1
}
