import ./sketches { sketch }

fn class_of(slope: u8, rock_percent: u8 = 0, is_in_crater: Bool = false) -> Ground {
  classify(:surveyed(Reading { slope, rock_percent, is_in_crater }))
}

test "each limit is the last value that's allowed" {
  expect class_of(10) == :safe and class_of(11) == :slope
  expect class_of(20) == :slope and class_of(21) == :steep
  expect class_of(0, rock_percent: 12) == :safe and class_of(0, rock_percent: 13) == :boulders
}

test "a cell with several hazards is in the class of the first" {
  expect class_of(21, rock_percent: 50, is_in_crater: true) == :steep
  expect class_of(15, rock_percent: 50, is_in_crater: true) == :crater
  expect class_of(15, rock_percent: 50) == :boulders
}

test "ground beyond each edge is unsurveyed" {
  terrain = sketch(["..*", "..."])
  expect terrain.ground_at(Spot { x: 2, y: 0 }) == :boulders
  expect terrain.ground_at(Spot { x: 2, y: 1 }) == :safe
  (x, y) = each((-1, 0), (3, 0), (0, -1), (0, 2))
  expect terrain.ground_at(Spot { x, y }) == :unsurveyed
}
