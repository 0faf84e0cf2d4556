// Where the oval is aimed, and which way it's turned.
import ./grid { Spot }
import ./oval { Heading, Lander }

pub const map_columns = 240
pub const map_rows = 160

// The oval may hang over the map's edge, but its middle stays on the map.
pub type Aim = Spot where 0 <= it.x < map_columns and 0 <= it.y < map_rows

// The headings on which the orbit allows a lander to arrive.
pub data Corridor { first: Heading, last: Heading } where first <= last

pub fn Corridor.middle(self) -> Heading { (@first + @last) / 2 }

// The allowed heading for an oval whose long axis should lie along a bearing, in degrees. An oval
// looks the same from both ends, so a bearing and its opposite ask for the same thing.
pub fn Corridor.heading_along(self, bearing: Int) -> Heading {
  claim @first <= result <= @last
  claim if @last - @first < 179 and @first <= bearing <= @last { result == bearing }
  claim every allowed in @first..=@last {
    degrees_off(result, bearing) <= degrees_off(allowed, bearing)
  }

  middle = @middle()
  turn = (bearing - middle + 89).floor_mod(180) - 89
  (middle + turn).clamp(@first, @last)
}

// The angle between two lines, whichever way each of them points.
spec fn degrees_off(heading: Int, bearing: Int) -> Int {
  min((heading - bearing).floor_mod(180), (bearing - heading).floor_mod(180))
}

// All that the risk depends on, apart from the terrain.
pub data Placement { lander: Lander, aim: Aim, heading: Heading }

// A placement that can be flown.
pub type Plan { pub readonly corridor: Corridor, pub readonly placement: Placement }
  claim @corridor.first <= @placement.heading <= @corridor.last

// A heading outside the corridor is turned to the corridor's nearer side.
pub fn Plan.new(corridor: Corridor, wanted: Placement) -> Plan {
  claim result.corridor == corridor
  claim result.placement.aim == wanted.aim and result.placement.lander == wanted.lander
  claim if corridor.first <= wanted.heading <= corridor.last { result.placement == wanted }
  claim if wanted.heading < corridor.first { result.placement.heading == corridor.first }
  claim if wanted.heading > corridor.last { result.placement.heading == corridor.last }

  heading = wanted.heading.clamp(corridor.first, corridor.last)
  Plan { corridor, placement: Placement { ..wanted, heading } }
}

pub fn Plan.aimed_at(self, spot: Spot) -> Plan {
  claim result.corridor == @corridor and result.placement.heading == @placement.heading
  claim result.placement.lander == @placement.lander
  claim if 0 <= spot.x < map_columns and 0 <= spot.y < map_rows { result.placement.aim == spot }

  // A spot that's off the map gives the nearest cell that's on it.
  claim every other: Aim {
    (result.placement.aim.x - spot.x).abs() <= (other.x - spot.x).abs()
      and (result.placement.aim.y - spot.y).abs() <= (other.y - spot.y).abs()
  }

  aim = Spot { x: spot.x.clamp(0, map_columns - 1), y: spot.y.clamp(0, map_rows - 1) }
  Plan(@corridor, Placement { ..@placement, aim })
}

pub fn Plan.turned_to(self, degrees: Int) -> Plan {
  claim result.corridor == @corridor and result.placement.aim == @placement.aim
  claim result.placement.lander == @placement.lander
  claim if @corridor.first <= degrees <= @corridor.last { result.placement.heading == degrees }
  claim if degrees < @corridor.first { result.placement.heading == @corridor.first }
  claim if degrees > @corridor.last { result.placement.heading == @corridor.last }

  Plan(@corridor, Placement { ..@placement, heading: degrees.clamp(0, 180) })
}

pub fn Plan.flown_by(self, lander: Lander) -> Plan {
  claim result.corridor == @corridor and result.placement == Placement { ..@placement, lander }

  Plan(@corridor, Placement { ..@placement, lander })
}
