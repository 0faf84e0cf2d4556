import ./grid { Spot }

fn at(
  x: Int,
  y: Int,
  heading: Int = 90,
  reached: Int = 4,
  drive: Int = 7000,
  exposure: Size = 40,
) -> Prospect {
  placement = Placement { lander: :guided, aim: Spot { x, y }, heading }
  Prospect { placement, reached, drive, exposure }
}

test "each figure only breaks a tie in those before it" {
  ranked = [
    at(90, 90, reached: 5, drive: 9000, exposure: 50),
    at(80, 80, drive: 6999, exposure: 50),
    at(70, 70, exposure: 39),
    at(60, 10),
    at(50, 11, heading: 95),
    at(51, 11, heading: 60),
    at(51, 11, heading: 65),
  ]
  for first in 0..ranked.size {
    :found(candidates, _) = shortlist(ranked[first..].reversed(), 50) else panic("they all fit")
    expect candidates[0] == ranked[first]
  }
}

test "a candidate may be exactly 2 km from an earlier one, and must be as far from them all" {
  (a, b) = (at(100, 100, drive: 1), at(112, 116, drive: 3))
  expect shortlist([a, at(119, 106, drive: 2), b, at(80, 100, exposure: 51), at(90, 90)], 50)
    == :found([a, b], a)
}

test "there are at most five, and the safest needn't be one of them or keep its distance" {
  row = List.filled_by(7, i => at(30 * i, 0))
  safest = at(1, 0, drive: 9000, exposure: 10)
  expect shortlist(row + [safest, at(0, 90, reached: 3, exposure: 0)], 50)
    == :found(row[..5], safest)
}

test "if nothing fits, the lowest ceiling that would do is given, up to 20.0%" {
  expect shortlist([at(0, 0, exposure: 70), at(9, 9, reached: 1, exposure: 51)], 50)
    == :nothing_fits(51)
  expect shortlist([at(0, 0, exposure: 200)], 50) == :nothing_fits(200)
  expect shortlist([at(0, 0, exposure: 201)], 200) == :nothing_fits(none)
  expect shortlist([], 0) == :nothing_fits(none)
}
