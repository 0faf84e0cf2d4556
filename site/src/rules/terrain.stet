// What the survey found in each cell, and the one class of ground that this puts the cell in.
import ./grid { Grid, Spot }

// The lander tips over on a slope of more degrees than this.
pub const lander_slope_limit = 10

// The rover can't cross a slope of more degrees than this.
pub const rover_slope_limit = 20

// The lander is likely to hit a rock where they cover more of the ground than this, in percent.
pub const rock_limit = 12

pub data Reading { slope: u8, rock_percent: u8 = 0, is_in_crater: Bool = false }

// A cell that nobody has surveyed has no reading that could be mistaken for a good one.
pub type Cell = unsurveyed | surveyed(Reading)

pub type Ground = steep | crater | boulders | slope | unsurveyed | safe

// A cell with several hazards goes in the class of the first that's listed here.
pub fn classify(cell: Cell) -> Ground {
  claim (result == :unsurveyed) == (cell is :unsurveyed)
  claim if cell is :surveyed(found) {
    (result == :safe) == (found.slope <= 10 and found.rock_percent <= 12 and not found.is_in_crater)
  }

  // No other hazard can hide a slope that would stop the rover.
  claim if cell is :surveyed(found) { (result == :steep) == (found.slope > 20) }
  claim if cell is :surveyed(found) and found.slope <= 20 {
    (result == :crater) == found.is_in_crater
      and (result == :boulders) == (found.rock_percent > 12 and not found.is_in_crater)
  }

  match cell {
    :unsurveyed => :unsurveyed
    :surveyed(reading) if reading.slope > rover_slope_limit => :steep
    :surveyed(reading) if reading.is_in_crater => :crater
    :surveyed(reading) if reading.rock_percent > rock_limit => :boulders
    :surveyed(reading) if reading.slope > lander_slope_limit => :slope
    else => :safe
  }
}

pub data Terrain { cells: Grid<Cell> }

// The survey stops at the map's edge, so everything beyond it is unsurveyed.
pub fn Terrain.ground_at(self, spot: Spot) -> Ground {
  claim (result == :unsurveyed) == (@cells.get(spot) is not some(:surveyed(_)))
  claim if @cells.get(spot) is some(cell) { result == classify(cell) }

  if @cells.get(spot) is some(cell) { classify(cell) } else { :unsurveyed }
}
