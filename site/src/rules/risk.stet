// Weighs the ground under the oval by its chance of being hit.
import ./grid { Spot }
import ./oval { Patch, Weight, bell_weight, footprint, is_under, stays_in_reach, times_listed }
import ./placement { Aim, Placement }
import ./terrain { Ground, Terrain, classify }

part proofs/risk

// A chance, in tenths of a percent.
pub type PerMille = Int where 0 <= it <= 1000

// One of the cells where the lander may come down.
pub data Touchdown { spot: Spot, ground: Ground, weight: Weight }

pub fn touchdowns(terrain: Terrain, placement: Placement) -> List<Touchdown> {
  // Each cell under the oval is there once, on the map or off it, and no other cell is.
  claim every spot: Spot {
    result.count(it => it.spot == spot) == (if covers(placement, spot) { 1 } else { 0 })
  }

  claim every touchdown in result { touchdown.ground == terrain.ground_at(touchdown.spot) }
  claim every touchdown in result { touchdown.weight == weight_of(placement, touchdown.spot) }
  claim not result.is_empty()

  (lander, aim, heading) = (placement.lander, placement.aim, placement.heading)
  patches = footprint(lander, heading)
  prove every spot: Spot {
    times_listed(patches, spot.x - aim.x, spot.y - aim.y)
      == (if covers(placement, spot) { 1 } else { 0 })
  } by {
    stays_in_reach(lander, heading, spot.x - aim.x, spot.y - aim.y)
  }

  lay_over(terrain, patches, aim)
}

pub spec fn covers(placement: Placement, spot: Spot) -> Bool {
  is_under(placement.lander, placement.heading, spot.x - placement.aim.x, spot.y - placement.aim.y)
}

pub spec fn weight_of(placement: Placement, spot: Spot) -> Int {
  bell_weight(
    placement.lander,
    placement.heading,
    spot.x - placement.aim.x,
    spot.y - placement.aim.y,
  )
}

// Puts a footprint down at an aim, and reads the ground under each patch.
fn lay_over(terrain: Terrain, patches: [Patch], aim: Aim) -> List<Touchdown> {
  claim every spot: Spot {
    result.count(it => it.spot == spot) == times_listed(patches, spot.x - aim.x, spot.y - aim.y)
  }

  claim every touchdown in result { touchdown.ground == terrain.ground_at(touchdown.spot) }
  claim result.map(it => it.weight) == patches.map(it => it.weight)

  patches.map(patch => {
    spot = aim.plus(patch.east, patch.south)
    Touchdown { spot, ground: terrain.ground_at(spot), weight: patch.weight }
  })
}

pub fn total_weight(under: [Touchdown]) -> Int { under.sum(it => Int(it.weight)) }

pub fn weight_on(under: [Touchdown], ground: Ground) -> Int {
  under.sum(it => if it.ground == ground { Int(it.weight) } else { 0 })
}

// The chance of coming down on any ground that isn't known to be safe, rounded up.
pub fn risk(under: [Touchdown]) -> PerMille {
  require not under.is_empty()
  spec total = under.sum(it => it.weight)
  spec not_safe = under.sum(it => if it.ground != :safe { it.weight } else { 0 })
  claim (result - 1) * total < 1000 * not_safe <= result * total

  // Nobody is told that there's no risk while one cell is a hazard, or hasn't been surveyed.
  claim (result == 0) == every touchdown in under { touchdown.ground == :safe }
  claim 1000 * weight_on(under, :unsurveyed) <= result * total

  whole = total_weight(under)
  per_mille_up(whole - weight_on(under, :safe), whole)
}

pub fn per_mille_up(part: Int, whole: Int) -> Int {
  require whole > 0
  claim (result - 1) * whole < 1000 * part <= result * whole
  claim result == per_mille(part, whole)

  (1000 * part).ceil_div(whole)
}

// The risk of an oval that's aimed at any cell, on the map or off it.
pub spec fn risk_at(terrain: Terrain, patches: [Patch], x: Int, y: Int) -> Int {
  opaque

  per_mille(hazard_weight(terrain, patches, x, y), patches.sum(it => Int(it.weight)))
}

pub spec fn hazard_weight(terrain: Terrain, patches: [Patch], x: Int, y: Int) -> Int {
  patches.sum(it => if is_hazard(terrain, x + it.east, y + it.south) { Int(it.weight) } else { 0 })
}

pub spec fn is_hazard(terrain: Terrain, x: Int, y: Int) -> Bool {
  not (terrain.cells.rows.get(y) is some(row)
    and row.get(x) is some(cell)
    and classify(cell) == :safe)
}

// On the map, that's the very risk that the panel gives.
pub proof fn risk_at_is_the_risk(terrain: Terrain, placement: Placement, patches: [Patch]) {
  require footprint(placement.lander, placement.heading) returns _
  require patches == footprint(placement.lander, placement.heading)
  claim if risk(touchdowns(terrain, placement)) returns chance {
    risk_at(terrain, patches, placement.aim.x, placement.aim.y) == chance
  }

  if touchdowns(terrain, placement) returns under {
    prove under.sum(it => it.weight) == patches.sum(patch => Int(patch.weight))
    prove under.sum(it => if it.ground != :safe { it.weight } else { 0 })
      == hazard_weight(terrain, patches, placement.aim.x, placement.aim.y)
  }
}

pub data Share { key ground: Ground, cells: Int, chance: Int }

// Sorts the cells into their classes. It rounds the running total and not each chance, so that the
// hazards' chances add up to the risk, and all of them add up to 100%.
pub fn breakdown(under: [Touchdown]) -> List<Share> {
  require not under.is_empty()
  claim every ground: Ground { result.count(share => share.ground == ground) == 1 }
  claim every share in result { share.cells == under.count(it => it.ground == share.ground) }
  claim result.sum(share => share.cells) == under.size
  claim result.sum(share => share.chance) == 1000
  claim every share in result {
    if share.ground == :safe { share.chance == 1000 - risk(under) }
  }

  // Rounding moves no chance by as much as a tenth of a percent.
  claim every share in result {
    (share.chance * total_weight(under) - 1000 * weight_on(under, share.ground)).abs()
      < total_weight(under)
  }

  proof classes_add_up(under)
  steep = share_of(under, :steep)
  crater = share_of(under, :crater)
  boulders = share_of(under, :boulders)
  slope = share_of(under, :slope)
  unsurveyed = share_of(under, :unsurveyed)
  safe = share_of(under, :safe)
  prove steep.cells + crater.cells + boulders.cells + slope.cells + unsurveyed.cells + safe.cells
    == under.size
  prove steep.chance
      + crater.chance
      + boulders.chance
      + slope.chance
      + unsurveyed.chance
      + safe.chance
    == 1000
  [steep, crater, boulders, slope, unsurveyed, safe]
}

fn share_of(under: [Touchdown], ground: Ground) -> Share {
  require not under.is_empty()
  spec total = total_weight(under)
  spec start = weight_before(under, ground)
  claim result.ground == ground and result.cells == under.count(it => it.ground == ground)
  claim result.chance
    == per_mille(start + weight_on(under, ground), total) - per_mille(start, total)
  claim (result.chance * total - 1000 * weight_on(under, ground)).abs() < total

  before = weight_before(under, ground)
  whole = total_weight(under)
  chance = per_mille_up(before + weight_on(under, ground), whole) - per_mille_up(before, whole)
  Share { ground, cells: under.count(it => it.ground == ground), chance }
}

fn weight_before(under: [Touchdown], ground: Ground) -> Int {
  under.sum(it => if Int(it.ground) < Int(ground) { Int(it.weight) } else { 0 })
}

// From the survey to the figure: the risk is never zero while the oval covers a cell that has no
// reading, whether that's in a gap or off the map.
pub proof fn unsurveyed_is_a_risk(terrain: Terrain, placement: Placement, spot: Spot) {
  require covers(placement, spot) and terrain.cells.get(spot) is not some(:surveyed(_))
  claim if risk(touchdowns(terrain, placement)) returns chance { chance > 0 }
}

// Nothing but the terrain and the placement can affect the risk.
pub proof fn same_placement_same_risk(terrain: Terrain, first: Placement, second: Placement) {
  require first == second
  claim if risk(touchdowns(terrain, first)) returns chance {
    risk(touchdowns(terrain, second)) == chance
  }
}
