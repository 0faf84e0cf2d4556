test "the typical drive is the mean for the targets in reach" {
  expect Score { risk: 0, stranded: 0, drives: [1000, none, 4000] }.drive() == 2500
  expect Score { risk: 0, stranded: none, drives: [none] }.drive() is none
  expect Score { risk: 0, stranded: none, drives: [] }.drive() is none
}
