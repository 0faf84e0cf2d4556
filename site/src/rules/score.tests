fn site(risk: Int, drives: List<Int?>) -> Score { Score { risk, drives } }

test "the typical drive is the mean for the targets in reach" {
  expect site(0, [1000, none, 4000]).drive() == 2500
  expect site(0, [none]).drive() is none and site(0, []).drive() is none
}

test "a site wins by being better in one way and no worse in any" {
  expect site(10, [500]).beats(site(11, [500]))
  expect site(10, [499]).beats(site(10, [500]))
  expect site(10, [500, 500]).beats(site(10, [500, none]))
  expect site(10, [500]).beats(site(10, [none]))
  expect site(10, []).beats(site(11, []))
}

test "a tie or a trade-off has no winner" {
  (a, b) = each((site(10, [500]), site(10, [500])), (site(10, [900]), site(20, [500])))
  expect not a.beats(b) and not b.beats(a)
}

test "losing a far target doesn't make a site the better one" {
  expect not site(10, [500, none]).beats(site(20, [600, 9000]))
}
