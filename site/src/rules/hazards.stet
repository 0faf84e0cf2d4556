// The risks of a whole row of aims at once, which is far quicker than laying the oval over each.
import ./grid { Grid, Spot }
import ./oval { Patch }
import ./placement { map_columns, map_rows }
import ./risk { hazard_weight, is_hazard, per_mille_up, risk_at }
import ./terrain { Terrain }

// No oval reaches more cells than this beyond the map's edge, even with the largest error of aim.
const margin = 60

// Marks each cell that isn't safe, on the map and in the margin around it.
pub type Hazards { pub readonly terrain: ProofOnly<Terrain>, marks: Grid<Bool> }
  claim every y, row in @marks.rows {
    every x, is_marked in row { is_marked == is_hazard(@terrain, x - margin, y - margin) }
  }

pub fn Hazards.new(terrain: Terrain) -> Hazards {
  claim identical(result.terrain, terrain)

  marks = Grid.filled_by<Bool>(map_columns + 2 * margin, map_rows + 2 * margin, spot => {
    terrain.ground_at(spot.plus(-margin, -margin)) != :safe
  })

  Hazards { terrain: proof_only(terrain), marks }
}

// The risk of each aim in a row that runs east from `first`.
pub fn Hazards.risks_along(self, patches: [Patch], first: Spot, count: Size) -> List<Int> {
  require not patches.is_empty()
  claim result.size == count
  claim every x in 0..count {
    result[x] == risk_at(@terrain, patches, first.x + x, first.y)
  }

  var weights = List.filled(count, 0)
  for at, patch in patches {
    invariant weights.size == count
    invariant every x in 0..count {
      weights[x] == hazard_weight(@terrain, patches[..at], first.x + x, first.y)
    }

    row = @marks.rows[first.y + patch.south + margin][first.x + patch.east + margin..][..count]
    spec before = weights
    for x in 0..count {
      invariant weights.size == count and every i in 0..count {
        weights[i] == before[i] + (if i < x and row[i] { Int(patch.weight) } else { 0 })
      }

      weights[x] += if row[x] { patch.weight } else { 0 }
    }
  }

  whole = patches.sum(patch => Int(patch.weight))
  weights.map(weight => per_mille_up(weight, whole))
}
