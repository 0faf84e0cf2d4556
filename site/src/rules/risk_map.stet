// The risk of aiming at each cell of the map, with one lander and heading.
import ./grid { Grid, Spot }
import ./hazards { Hazards }
import ./oval { Heading, Lander, footprint }
import ./placement { Aim, Placement, map_columns, map_rows }
import ./risk { risk, risk_at, risk_at_is_the_risk, touchdowns }
import ./terrain { Terrain }

export fn risk_map(terrain: Terrain, lander: Lander, heading: Heading) -> Grid<Int> {
  // Every cell has the very risk that the panel gives for aiming there.
  claim every aim: Aim {
    if risk(touchdowns(terrain, Placement { lander, aim, heading })) returns chance {
      result.get(aim) == chance
    }
  }

  patches = footprint(lander, heading)
  hazards = Hazards(terrain)
  var risks = Grid<Int> { rows: [] }
  for y in 0..map_rows {
    invariant risks.rows.size == y

    risks.rows.push(hazards.risks_along(patches, Spot { x: 0, y }, map_columns))
  }

  prove every aim: Aim {
    if risk(touchdowns(terrain, Placement { lander, aim, heading })) returns chance {
      risks.get(aim) == chance
    }
  } by {
    risk_at_is_the_risk(terrain, Placement { lander, aim, heading }, patches)
  }

  risks
}
