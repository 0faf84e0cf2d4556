import ./risk { PerMille }

fn site(risk: PerMille, drives: List<Int?>) -> Score {
  Score { risk, stranded: if drives.any(meters => meters is not none) { 0 } else { none }, drives }
}

test "a site wins by being better in one way and no worse in any" {
  expect beats(site(10, [500]), site(11, [500]))
  expect beats(site(10, [449]), site(10, [450]))
  expect beats(site(10, [500, 500]), site(10, [500, none]))
  expect beats(site(10, [500]), site(10, [none]))
  expect beats(site(10, []), site(11, []))
}

test "a tie or a trade-off has no winner" {
  (a, b) = each((site(10, [500]), site(10, [500])), (site(10, [900]), site(20, [500])))
  expect not beats(a, b) and not beats(b, a)
}

test "drives that are shown alike tie, though they're 99 m apart" {
  expect not beats(site(10, [450]), site(10, [549]))
  expect beats(site(10, [549]), site(11, [450]))
}

test "losing a far target doesn't make a site the better one" {
  expect not beats(site(10, [500, none]), site(20, [600, 9000]))
}

test "a site that reaches nothing beats no site that reaches something, however safe it is" {
  expect not beats(site(0, [none, none]), site(999, [none, 50_000]))
}

test "the rival that's named is the safest, then the nearest, then the first" {
  beaten = site(50, [900])
  expect beaten_by(beaten, [site(40, [100]), site(30, [800]), site(10, [950])]) == 1
  expect beaten_by(beaten, [site(30, [800]), beaten, site(30, [700]), site(30, [700])]) == 2
  expect beaten_by(beaten, [site(30, [749]), site(30, [650])]) == 0
  expect beaten_by(beaten, [beaten]) is none and beaten_by(beaten, []) is none
}

fn stranding(risk: PerMille, chance: PerMille, meters: Int) -> Score {
  Score { risk, stranded: chance, drives: [meters] }
}

test "the fourth way is the risk plus the stranded figure, and not that figure alone" {
  expect beats(stranding(10, 4, 500), stranding(10, 5, 500))
  expect beats(stranding(10, 5, 500), stranding(15, 0, 500))
  expect not beats(stranding(10, 6, 400), stranding(15, 0, 500))
  expect not beats(stranding(15, 0, 400), stranding(10, 6, 500))
}

test "the rival that's named is still the safest, though another has a lower sum" {
  expect beaten_by(stranding(50, 50, 900), [stranding(40, 0, 100), stranding(30, 60, 800)]) == 1
}
