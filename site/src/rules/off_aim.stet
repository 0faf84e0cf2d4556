// How a placement bears a small error of aim.
import ./grid { Grid, Spot, cell_meters }
import ./hazards { Hazards }
import ./oval { Patch, footprint }
import ./placement { Placement }
import ./risk { PerMille, risk, risk_at, risk_at_is_the_risk, touchdowns }
import ./terrain { Terrain }

pub const max_aim_error = 1000

// In meters.
pub type AimError = Int where 0 <= it <= max_aim_error and it % cell_meters == 0

// A cell this many cells from the aim has its center within the error, or right on its edge.
pub spec fn is_within(east: Int, south: Int, meters: AimError) -> Bool {
  opaque

  claim if result { 100 * east.abs() <= meters and 100 * south.abs() <= meters }

  100 * 100 * (east * east + south * south) <= meters * meters
}

// No aim within the error has a higher risk than this, and one of them has just this.
pub spec fn is_off_aim_risk(
  terrain: Terrain,
  patches: [Patch],
  aim: Spot,
  error: AimError,
  chance: Int,
) -> Bool {
  is_a_risk_within(terrain, patches, aim, error, chance) and every east: Int {
    every south: Int {
      if is_within(east, south, error) {
        risk_at(terrain, patches, aim.x + east, aim.y + south) <= chance
      }
    }
  }
}

pub spec fn is_a_risk_within(
  terrain: Terrain,
  patches: [Patch],
  aim: Spot,
  error: AimError,
  chance: Int,
) -> Bool {
  any east: Int {
    any south: Int {
      is_within(east, south, error)
        and risk_at(terrain, patches, aim.x + east, aim.y + south) == chance
    }
  }
}

pub fn off_aim_risk(hazards: Hazards, placement: Placement, error: AimError) -> PerMille {
  claim is_off_aim_risk(
    hazards.terrain,
    footprint(placement.lander, placement.heading),
    placement.aim,
    error,
    result,
  )

  reach = error / cell_meters
  patches = footprint(placement.lander, placement.heading)
  var area = RiskArea(hazards, patches, placement.aim.plus(-reach, -reach), 2 * reach + 1)
  for _ in 0..2 * reach + 1 { area.add_row(hazards) }
  area.off_aim_risk(placement.aim, error)
}

// The off-aim risk is never below the risk, and with no error it's the risk.
pub proof fn starts_at_the_risk(hazards: Hazards, placement: Placement, error: AimError) {
  claim if risk(touchdowns(hazards.terrain, placement)) returns on_aim
      and off_aim_risk(hazards, placement, error) returns off_aim {
    off_aim >= on_aim and (error > 0 or off_aim == on_aim)
  }

  if footprint(placement.lander, placement.heading) returns patches {
    risk_at_is_the_risk(hazards.terrain, placement, patches)
  }
}

pub proof fn never_falls(hazards: Hazards, placement: Placement, less: AimError, more: AimError) {
  require less <= more
  claim if off_aim_risk(hazards, placement, less) returns low
      and off_aim_risk(hazards, placement, more) returns high {
    low <= high
  }
}

// The risks of one oval's aims in a rectangle, which grows southward from its north-west corner.
pub type RiskArea {
  pub readonly terrain: ProofOnly<Terrain>,
  pub readonly patches: List<Patch>,
  corner: Spot,
  columns: Size,
  risks: Grid<Int> = Grid { rows: [] },
}
  claim every y, row in @risks.rows {
    every x, chance in row {
      chance == risk_at(@terrain, @patches, @corner.x + x, @corner.y + y)
    }
  }

pub fn RiskArea.new(
  hazards: Hazards,
  take patches: List<Patch>,
  corner: Spot,
  columns: Size,
) -> RiskArea {
  claim identical(result.terrain, hazards.terrain) and result.patches == patches

  RiskArea { terrain: hazards.terrain, patches, corner, columns }
}

pub fn RiskArea.add_row(edit self, hazards: Hazards) {
  proved require identical(hazards.terrain, @terrain)
  claim identical(@terrain, old @terrain) and @patches == old @patches

  @risks.rows.push(hazards.risks_along(@patches, @corner.plus(0, @risks.rows.size), @columns))
}

// The area has to hold every aim within the error of this one.
pub fn RiskArea.off_aim_risk(self, aim: Spot, error: AimError) -> Int {
  claim is_off_aim_risk(@terrain, @patches, aim, error, result)

  reach = error / cell_meters
  var highest = @risk_of(aim)
  for south in -reach..reach + 1 {
    invariant is_a_risk_within(@terrain, @patches, aim, error, highest)

    for east in -reach..reach + 1 {
      invariant bounds_risks_before(@terrain, @patches, aim, error, highest, east, south)

      prove is_within(east, south, error) == (east * east + south * south <= reach * reach)
      if east * east + south * south <= reach * reach {
        highest = max(highest, @risk_of(aim.plus(east, south)))
      }
    }
  }

  highest
}

// No aim that's within the error, and that comes before this one in reading order, is riskier.
spec fn bounds_risks_before(
  terrain: Terrain,
  patches: [Patch],
  aim: Spot,
  error: AimError,
  chance: Int,
  east: Int,
  south: Int,
) -> Bool {
  every x: Int {
    every y: Int {
      if is_within(x, y, error) and (y < south or (y == south and x < east)) {
        risk_at(terrain, patches, aim.x + x, aim.y + y) <= chance
      }
    }
  }
}

pub fn RiskArea.risk_of(self, aim: Spot) -> Int {
  claim result == risk_at(@terrain, @patches, aim.x, aim.y)

  @risks.at(aim.plus(-@corner.x, -@corner.y))
}
