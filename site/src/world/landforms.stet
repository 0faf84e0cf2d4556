// The shapes that the invented terrain is made of. Positions and sizes are in cells, and heights
// are in meters.
import ../rules/grid { Spot }

pub data Point { x: F64, y: F64 }

pub fn Point.middle_of(cell: Spot) -> Point { Point { x: F64(cell.x) + 0.5, y: F64(cell.y) + 0.5 } }

pub fn Point.distance_to(self, other: Point) -> F64 {
  (east, south) = (other.x - @x, other.y - @y)
  (east * east + south * south).sqrt()
}

// Goes smoothly from 0 at `from` to 1 at `to`.
pub fn ease(from: F64, to: F64, at: F64) -> F64 {
  part = ((at - from) / (to - from)).clamp(0.0, 1.0)
  part * part * (3.0 - 2.0 * part)
}

// A crater's freshness goes from 0 to 1. A fresh one is deep, and has boulders strewn around it.
pub data Crater { center: Point, radius: F64, freshness: F64 }

pub fn Crater.reach(self) -> F64 { 2.0 * @radius }

pub fn Crater.height_at(self, point: Point) -> F64 {
  out = point.distance_to(@center) / @radius
  depth = @radius * (7.0 + 19.0 * @freshness)
  rim = 0.3 * depth * (1.0 - ease(0.0, 1.0, (out - 1.0).abs())).powi(3)
  rim - depth * (1.0 - ease(0.0, 1.0, out * out))
}

pub fn Crater.rocks_at(self, point: Point) -> F64 {
  out = point.distance_to(@center) / @radius
  22.0 * ease(0.6, 0.9, @freshness) * (1.0 - ease(1.1, 2.0, out))
}

// An old lake basin. Its wall is a cliff, except where a fan of sediment slopes down from the
// inlet.
pub data Basin { center: Point, radius: F64, inlet: Point }

pub fn Basin.height_at(self, point: Point) -> F64 {
  out = point.distance_to(@center) / @radius
  if out > 1.7 { return 0.0 }

  rim = 90.0 * (1.0 - ease(0.0, 0.7, (out - 1.0).abs())).powi(2)
  from_inlet = point.distance_to(@inlet) / @radius
  bowl = rim * ease(0.1, 0.4, from_inlet) - 330.0 * (1.0 - ease(0.76, 1.0, out))
  fan = -330.0 * min(from_inlet / 0.85, 1.0)
  max(bowl, fan)
}

// A flat top with a cliff all the way round.
pub data Mesa { center: Point, radius: F64 }

pub fn Mesa.height_at(self, point: Point) -> F64 {
  beyond = point.distance_to(@center) - @radius
  190.0 * (1.0 - ease(0.0, 2.6, beyond)) + 50.0 * (1.0 - ease(0.0, 8.0, beyond))
}

pub fn Mesa.rocks_at(self, point: Point) -> F64 {
  beyond = point.distance_to(@center) - @radius
  16.0 * ease(0.0, 2.0, beyond) * (1.0 - ease(3.0, 7.0, beyond))
}

// A canyon that winds from the north edge to the south edge. It's shallow only at its ford.
pub data Canyon { x: F64, slant: F64, phase: F64, ford_y: F64 }

pub fn Canyon.middle_at(self, y: F64) -> F64 {
  @x + @slant * (y - 80.0) + 9.0 * (y / 17.0 + @phase).sin() + 2.5 * (y / 7.0 - @phase).sin()
}

pub fn Canyon.height_at(self, point: Point) -> F64 {
  if (point.x - @x).abs() > 50.0 { return 0.0 }

  depth = 15.0 + 150.0 * ease(2.0, 22.0, (point.y - @ford_y).abs())
  -depth * (1.0 - ease(2.8, 6.0, (point.x - @middle_at(point.y)).abs()))
}

// A strip that the orbiter's camera missed. It leans, as the orbiter's track does.
pub data Gap { center: Point, half_width: F64, half_length: F64 }

pub fn Gap.has(self, point: Point, margin: F64 = 0.0) -> Bool {
  (east, south) = (point.x - @center.x, point.y - @center.y)
  (east + 0.2 * south).abs() <= @half_width + margin
    and (south - 0.2 * east).abs() <= @half_length + margin
}
