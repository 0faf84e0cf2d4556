import ./grid { Spot }

test "landings fall on each cell about as often as its weight says" {
  under = [
    Touchdown { spot: Spot { x: 3, y: 7 }, ground: :safe, weight: 900 },
    Touchdown { spot: Spot { x: -1, y: 7 }, ground: :unsurveyed, weight: 100 },
  ]

  lost = fly(under, 10_000, 1).filter(it => it.ground == :unsurveyed)
  expect 900 < lost.size < 1100
  expect lost.all(it => it.x.floor() == -1.0 and it.y.floor() == 7.0)
}
