import ./grid { Spot }

fn at(x: Int) -> Placement {
  Placement { lander: :guided, aim: Spot { x, y: 0 }, heading: 90 }
}

test "each region numbers its own pins, and a placement is only pinned once" {
  var board = Pinboard()
  expect board.add(1, at(5)) == 1
  expect board.add(1, at(6)) == 2
  expect board.add(2, at(6)) == 1
  expect board.add(1, at(6)) == 2
  expect board.pins.size == 3
}

test "a pin that's put back has its old number, unless that has been taken" {
  var board = Pinboard()
  expect board.add(1, at(5), wanted: 3) == 3
  expect board.add(1, at(6), wanted: 3) == 1
}

test "a full region takes another pin once one is removed" {
  var board = Pinboard()
  for x in 0..20 { _ = board.add(1, at(x)) }
  expect board.add(1, at(20)) is none
  board.remove(Pin { region: 1, number: 7, placement: at(6) })
  expect board.add(1, at(20)) == 7
}

test "several are pinned in order if there's room for the new ones, and otherwise none is" {
  var board = Pinboard()
  for x in 0..18 { _ = board.add(1, at(x)) }
  board.remove(Pin { region: 1, number: 7, placement: at(6) })
  before = copy board
  expect board.add_all(1, [at(30), at(31), at(32), at(33)]) is none and board == before

  expect board.add_all(1, [at(32), at(0), at(31), at(30), at(32)]) == 3
  expect [32, 0, 31, 30].map(x => board.number_of(1, at(x)) else 0) == [7, 1, 19, 20]
  expect board.add_all(1, [at(30)]) == 0 and board.add_all(2, [at(30)]) == 1
}

test "a saved board with two pins of one number isn't read" {
  var board = Pinboard()
  _ = board.add(1, at(5))
  _ = board.add(1, at(6))
  text = json.encode(board)
  expect json.try_decode<Pinboard>(text) == board
  expect json.try_decode<Pinboard>(text.replace(`"number":2`, `"number":1`)) is none
}
