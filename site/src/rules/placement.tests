const corridor = Corridor { first: 60, last: 110 }

fn example() -> Plan {
  Plan(corridor, Placement { lander: :guided, aim: Spot { x: 9, y: 9 }, heading: 90 })
}

test "turning stops at the corridor's sides" {
  expect example().turned_to(59).placement.heading == 60
  expect example().turned_to(-400).placement.heading == 60
  expect example().turned_to(111).placement.heading == 110
}

test "the aim stops at the map's edges" {
  expect example().aimed_at(Spot { x: -5, y: 900 }).placement.aim == Spot { x: 0, y: 159 }
  expect example().aimed_at(Spot { x: 240, y: -1 }).placement.aim == Spot { x: 239, y: 0 }
}

test "either end of the oval can be pointed along a bearing" {
  expect corridor.heading_along(70) == 70
  expect corridor.heading_along(250) == 70 and corridor.heading_along(-110) == 70
  expect corridor.heading_along(10) == 60 and corridor.heading_along(160) == 110
}
