// Turns sets of cells into SVG paths, in which a cell is one unit wide.
import ../rules/grid { Spot }
import ../rules/placement { map_columns, map_rows }

// The cells have to be in reading order. Each run of them along a row becomes one rectangle.
pub fn outline(cells: [Spot]) -> Text {
  var path = "", start = 0
  for at, cell in cells {
    if cells.get(at + 1) == cell.plus(1, 0) { continue }
    length = at + 1 - start
    path.add("M{cells[start].x} {cell.y}h{length}v1h-{length}z")
    start = at + 1
  }

  path
}

pub fn outline_where(is_inside: fn(Spot) -> Bool) -> Text {
  var cells = List<Spot>()
  for y in 0..map_rows {
    for x in 0..map_columns {
      if is_inside(Spot { x, y }) { cells.push(Spot { x, y }) }
    }
  }

  outline(cells)
}

expect outline([]) == ""

expect outline([Spot { x: 1, y: 0 }, Spot { x: 2, y: 0 }, Spot { x: 3, y: 1 }])
  == "M1 0h2v1h-2zM3 1h1v1h-1z"
