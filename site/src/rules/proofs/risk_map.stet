part of risk_map

// The place is on the map's own grid, and not counted from the margin's corner.
spec fn is_marked(hazards: Grid<Bool>, x: Int, y: Int) -> Bool {
  hazards.rows.get(y + margin) is some(row) and row.get(x + margin) == true
}

spec fn marks_hazards(hazards: Grid<Bool>, terrain: Terrain) -> Bool {
  every spot: Spot {
    if -margin <= spot.x < map_columns + margin and -margin <= spot.y < map_rows + margin {
      is_marked(hazards, spot.x, spot.y) == (terrain.ground_at(spot) != :safe)
    }
  }
}

spec fn marked_weight(hazards: Grid<Bool>, patches: [Patch], x: Int, y: Int) -> Int {
  patches.sum(it => if is_marked(hazards, x + it.east, y + it.south) { Int(it.weight) } else { 0 })
}

spec fn is_row_of_risks(risks: [Int], hazards: Grid<Bool>, patches: [Patch], y: Int) -> Bool {
  whole = patches.sum(patch => Int(patch.weight))
  risks.size == map_columns and every x in 0..map_columns {
    (risks[x] - 1) * whole < 1000 * marked_weight(hazards, patches, x, y) <= risks[x] * whole
  }
}

proof fn row_matches_panel(
  terrain: Terrain,
  hazards: Grid<Bool>,
  placement: Placement,
  patches: [Patch],
  risks: [Int],
) {
  require marks_hazards(hazards, terrain)
    and is_row_of_risks(risks, hazards, patches, placement.aim.y)
  require footprint(placement.lander, placement.heading) returns _
  require patches == footprint(placement.lander, placement.heading)
  claim if risk(touchdowns(terrain, placement)) returns chance { risks[placement.aim.x] == chance }

  if touchdowns(terrain, placement) returns under {
    prove under.sum(it => it.weight) == patches.sum(patch => Int(patch.weight))
    prove under.sum(it => if it.ground != :safe { it.weight } else { 0 })
      == marked_weight(hazards, patches, placement.aim.x, placement.aim.y)
  }
}
