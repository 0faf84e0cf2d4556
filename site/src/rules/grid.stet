// A map is a grid of square cells.

pub const cell_meters = 100

// A distance as it's shown.
pub fn tenths_of_km(meters: Int) -> Int {
  claim 100 * result - 50 <= meters < 100 * result + 50

  (meters + 50).floor_div(100)
}

// A cell's place, counted east and south from the north-west corner. It may be off the map.
pub data Spot { x: Int, y: Int }

pub fn Spot.plus(self, east: Int, south: Int) -> Spot { Spot { x: @x + east, y: @y + south } }

pub data Grid<T> { rows: List<List<T>> }

pub fn Grid.filled_by<T: Owned>(columns: Size, rows: Size, value_at: fn(Spot) -> T) -> Grid<T> {
  Grid { rows: List.filled_by(rows, y => List.filled_by(columns, x => value_at(Spot { x, y }))) }
}

// A grid of the same shape, with nothing in its cells yet.
pub fn Grid.blank(self) -> Grid<Int?> {
  claim every spot: Spot { result.has(spot) == @has(spot) }
  claim every spot: Spot { result.get(spot) is not some(some(_)) }

  Grid { rows: @rows.map(row => List.filled<Int?>(row.size, none)) }
}

pub fn Grid.has(self, spot: Spot) -> Bool {
  0 <= spot.y < @rows.size and 0 <= spot.x < @rows[spot.y].size
}

pub fn Grid.get(self, spot: Spot) -> read T? {
  if @has(spot) { @rows[spot.y][spot.x] } else { none }
}

pub fn Grid.set(edit self, spot: Spot, take value: T) {
  require @has(spot)
  claim every other: Spot { @has(other) == old @has(other) }
  claim identical(@get(spot), some(value))
  claim every other: Spot { other == spot or identical(@get(other), old @get(other)) }

  @rows[spot.y][spot.x] = value
}

pub fn Grid.at(self, spot: Spot) -> read T {
  require @has(spot)

  @rows[spot.y][spot.x]
}
