import ./sketches { patchwork }

test "the margin holds each oval, in every corner of the map and however it's turned" {
  (lander, heading) = (each(Lander.all), each(0, 90))
  terrain = patchwork(map_columns, [:safe, :safe, :crater, :safe, :unsurveyed, :safe, :safe])
  risks = risk_map(terrain, lander, heading)
  for (x, y) in [(0, 0), (239, 0), (0, 159), (239, 159), (121, 77)] {
    aim = Spot { x, y }
    expect risks.at(aim) == risk(touchdowns(terrain, Placement { lander, aim, heading }))
  }
}
