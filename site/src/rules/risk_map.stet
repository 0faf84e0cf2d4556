// The risk of aiming at each cell of the map, with one lander and heading.
import ./grid { Grid, Spot }
import ./oval { Heading, Lander, Patch, footprint }
import ./placement { Aim, Placement, map_columns, map_rows }
import ./risk { risk, rounded_up, touchdowns }
import ./terrain { Terrain }

part proofs/risk_map

// No oval reaches more cells than this beyond the map's edge.
const margin = 50

// This adds up a whole row of aims at once, which is far quicker than laying the oval over each.
export fn risk_map(terrain: Terrain, lander: Lander, heading: Heading) -> Grid<Int> {
  // Every cell has the very risk that the panel gives for aiming there.
  claim every aim: Aim {
    if risk(touchdowns(terrain, Placement { lander, aim, heading })) returns chance {
      result.get(aim) == chance
    }
  }

  patches = footprint(lander, heading)
  whole = patches.sum(patch => Int(patch.weight))
  hazards = hazards_of(terrain)
  var risks = Grid<Int> { rows: [] }
  for y in 0..map_rows {
    invariant risks.rows.size == y

    // Each finished row has its aims' shares of the weight on hazards, rounded up.
    invariant every done in 0..y { is_row_of_risks(risks.rows[done], hazards, patches, done) }

    risks.rows.push(hazard_weights(hazards, patches, y).map(weight => rounded_up(weight, whole)))
  }

  prove every aim: Aim {
    if risk(touchdowns(terrain, Placement { lander, aim, heading })) returns chance {
      risks.get(aim) == chance
    }
  } by {
    row_matches_panel(
      terrain,
      hazards,
      Placement { lander, aim, heading },
      patches,
      risks.rows[aim.y],
    )
  }

  risks
}

// Marks each cell that isn't safe, on the map and in the margin around it.
fn hazards_of(terrain: Terrain) -> Grid<Bool> {
  claim marks_hazards(result, terrain)

  Grid.filled_by<Bool>(map_columns + 2 * margin, map_rows + 2 * margin, spot => {
    terrain.ground_at(spot.plus(-margin, -margin)) != :safe
  })
}

// The weight that falls on hazards, for each aim in a row.
fn hazard_weights(hazards: Grid<Bool>, patches: [Patch], y: Int) -> List<Int> {
  claim result.size == map_columns
  claim every x in 0..map_columns { result[x] == marked_weight(hazards, patches, x, y) }

  var weights = List.filled(map_columns, 0)
  for patch in patches {
    row = hazards.rows[y + patch.south + margin][patch.east + margin..][..map_columns]
    for x in 0..map_columns {
      weights[x] += if row[x] { patch.weight } else { 0 }
    }
  }

  weights
}
