// The cells that a lander may come down on, and how likely each one is.
//
// Everything that's worked out here is a whole number. So no rounding can depend on the browser, or
// on the order in which things are added up.

// An oval's half length and half width are in cells.
pub table Lander | label: Str  | half_length: Int | half_width: Int {
  ballistic      | "Ballistic" | 50               | 16
  guided         | "Guided"    | 32               | 12
  precision      | "Precision" | 18               | 8
}

// The direction of flight, in degrees clockwise from north. Landers always arrive from the west.
pub type Heading = Int where 0 <= it <= 180

// A cell under the oval, counted from the aim point. Its chance of being hit is its share of all
// the weights.
pub data Patch { east: Offset, south: Offset, weight: Weight }

// No oval reaches more cells than this from its middle.
pub const max_reach = 50
pub type Offset = Int where -max_reach <= it <= max_reach

// No cell under the oval has a weight of zero, so even a hazard at the very tip adds to the risk.
pub type Weight = Int where 1 <= it <= 10_000

// A step along the direction of flight, about a thousand units long.
data Axis { east: Thousandths, south: Thousandths } where east != 0 or south != 0
type Thousandths = Int where -1000 <= it <= 1000

const axes: List<Axis> = List.filled_by(181, degrees => {
  angle = F64(degrees).to_radians()
  Axis { east: rounded(1000.0 * angle.sin()), south: rounded(-1000.0 * angle.cos()) }
})

// Touchdowns scatter in a bell curve, and the oval's edge is three standard deviations out. This
// has the curve's height in each of the rings, of equal area, from the middle to the edge.
const rings = 200

const bell_curve: List<Weight> =
  List.filled_by(rings + 1, ring => { rounded(10_000.0 * (-4.5 * F64(ring) / F64(rings)).exp()) })

fn rounded(number: F64) -> Int { number.round().to_int_clamped() }

// A cell is under the oval if its center has (along / a)² + (across / b)² <= 1. That's multiplied
// out here, so that nothing is divided.
pub spec fn is_under(lander: Lander, heading: Heading, east: Int, south: Int) -> Bool {
  opaque

  (a, b, axis) = (lander.half_length, lander.half_width, axes[heading])
  along = east * axis.east + south * axis.south
  across = south * axis.east - east * axis.south
  (along * b) * (along * b) + (across * a) * (across * a)
    <= a * a * b * b * (axis.east * axis.east + axis.south * axis.south)
}

// A cell's weight is the curve's height at the ring that's nearest to its (along / a)² + (across /
// b)².
pub spec fn bell_weight(lander: Lander, heading: Heading, east: Int, south: Int) -> Int {
  opaque

  (a, b, axis) = (lander.half_length, lander.half_width, axes[heading])
  along = east * axis.east + south * axis.south
  across = south * axis.east - east * axis.south
  out = (along * b) * (along * b) + (across * a) * (across * a)
  edge = a * a * b * b * (axis.east * axis.east + axis.south * axis.south)
  bell_curve.get((out * rings + edge / 2) / edge) else 0
}

fn weight_at(lander: Lander, heading: Heading, east: Int, south: Int) -> Weight? {
  claim (result is not none) == is_under(lander, heading, east, south)
  claim if result is some(weight) { weight == bell_weight(lander, heading, east, south) }

  axis = axes[heading]
  along = (east * axis.east + south * axis.south) * lander.half_width
  across = (south * axis.east - east * axis.south) * lander.half_length
  area = lander.half_length * lander.half_width
  edge = area * area * (axis.east * axis.east + axis.south * axis.south)
  spread = along * along + across * across
  if spread <= edge { bell_curve[(spread * rings + edge / 2) / edge] } else { none }
}

// Whichever way the oval is turned, it stays inside the square that `footprint` searches.
pub proof fn stays_in_reach(lander: Lander, heading: Heading, east: Int, south: Int) {
  claim if is_under(lander, heading, east, south) {
    east.abs() <= lander.half_length and south.abs() <= lander.half_length
  }

  (a, axis) = (lander.half_length, axes[heading])
  along = east * axis.east + south * axis.south
  across = south * axis.east - east * axis.south
  unit = axis.east * axis.east + axis.south * axis.south

  // Turning a point doesn't change its distance from the middle.
  prove along * along + across * across == (east * east + south * south) * unit
  if is_under(lander, heading, east, south) {
    prove along * along + across * across <= a * a * unit
    prove east * east + south * south <= a * a
  }
}

pub spec fn times_listed(patches: [Patch], east: Int, south: Int) -> Int {
  patches.count(patch => patch.east == east and patch.south == south)
}

pub fn footprint(lander: Lander, heading: Heading) -> List<Patch> {
  // Each cell under the oval is listed once, and no other cell is listed at all.
  claim every x: Int {
    every y: Int {
      times_listed(result, x, y) == (if is_under(lander, heading, x, y) { 1 } else { 0 })
    }
  }

  claim every patch in result {
    patch.weight == bell_weight(lander, heading, patch.east, patch.south)
  }

  claim every patch in result {
    max(patch.east.abs(), patch.south.abs()) <= lander.half_length
  }

  claim not result.is_empty()

  reach = lander.half_length
  prove every x: Int {
    every y: Int {
      if is_under(lander, heading, x, y) { x.abs() <= reach and y.abs() <= reach }
    }
  } by {
    stays_in_reach(lander, heading, x, y)
  }

  var patches = List<Patch>()
  for south in -reach..=reach {
    invariant every x: Int {
      every y: Int {
        times_listed(patches, x, y)
          == (if y < south and is_under(lander, heading, x, y) { 1 } else { 0 })
      }
    }

    for east in -reach..=reach {
      invariant every x: Int {
        every y: Int {
          times_listed(patches, x, y)
            == (if (y < south or (y == south and x < east)) and is_under(lander, heading, x, y) {
              1
            } else {
              0
            })
        }
      }

      if weight_at(lander, heading, east, south) is some(weight) {
        patches.push(Patch { east, south, weight })
      }
    }
  }

  patches
}

// The size of the smaller oval that holds this share of the touchdowns, where 1 is the whole oval.
pub fn scale_holding(share: F64) -> F64 {
  (-(1.0 - share * (1.0 - (-4.5).exp())).ln() / 4.5).sqrt()
}
