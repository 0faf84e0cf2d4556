// A map is a grid of square cells.

pub const cell_meters = 100

// A cell's place, counted east and south from the north-west corner. It may be off the map.
pub data Spot { x: Int, y: Int }

pub fn Spot.plus(self, east: Int, south: Int) -> Spot { Spot { x: @x + east, y: @y + south } }

pub type Grid<T> { pub readonly columns: Size, pub readonly rows: Size, lines: List<List<T>> }
  claim @lines.size == @rows and every line in @lines { line.size == @columns }

pub fn Grid.filled<T: Copy + Owned>(columns: Size, rows: Size, value: T) -> Grid<T> {
  claim result.columns == columns and result.rows == rows
  claim every spot: Spot {
    if result.has(spot) { identical(result.get(spot), some(value)) }
  }

  Grid { columns, rows, lines: List.filled(rows, List.filled(columns, value)) }
}

pub fn Grid.filled_by<T: Owned>(columns: Size, rows: Size, value_at: fn(Spot) -> T) -> Grid<T> {
  lines = List.filled_by(rows, y => List.filled_by(columns, x => value_at(Spot { x, y })))
  Grid { columns, rows, lines }
}

pub fn Grid.has(self, spot: Spot) -> Bool { 0 <= spot.x < @columns and 0 <= spot.y < @rows }

pub fn Grid.get(self, spot: Spot) -> read T? {
  if @has(spot) { @lines[spot.y][spot.x] } else { none }
}

pub fn Grid.set(edit self, spot: Spot, take value: T) {
  require @has(spot)
  claim @columns == old @columns and @rows == old @rows
  claim identical(@get(spot), some(value))
  claim every other: Spot { other == spot or identical(@get(other), old @get(other)) }

  @lines[spot.y][spot.x] = value
}

pub fn Grid.at(self, spot: Spot) -> read T {
  require @has(spot)

  @lines[spot.y][spot.x]
}
