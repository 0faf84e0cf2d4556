// How likely the lander is to come down safely where the rover can't get to its targets.
import ./driving { Distances, meters_from }
import ./risk { PerMille, Touchdown, per_mille_up, total_weight }

// A ticked target. It's in reach if it has a typical drive.
pub data Goal { distances: read Distances, typical_drive: Int? }

// The chance, out of all landings, of coming down on safe ground with no route to at least one of
// the goals in reach, rounded up.
pub fn stranded(under: [Touchdown], goals: [Goal]) -> PerMille? {
  require not under.is_empty()
  claim (result is none) == every goal in goals { goal.typical_drive is none }

  spec total = under.sum(it => it.weight)
  spec lost = under.sum(it => {
    if it.ground == :safe and not reaches_all(it, goals) { it.weight } else { 0 }
  })

  claim if result is some(chance) { (chance - 1) * total < 1000 * lost <= chance * total }

  // Nobody is told that no landing is stranded while one safe cell is.
  claim if result is some(chance) {
    (chance == 0) == every it in under { it.ground != :safe or reaches_all(it, goals) }
  }

  if goals.all(goal => goal.typical_drive is none) { return none }
  weight = under.sum(it => if is_stranded(it, goals) { Int(it.weight) } else { 0 })
  per_mille_up(weight, total_weight(under))
}

// There's a route from this cell to each of the goals in reach.
pub spec fn reaches_all(touchdown: Touchdown, goals: [Goal]) -> Bool {
  every goal in goals {
    if goal.typical_drive is not none { meters_from(goal.distances, touchdown.spot) is not none }
  }
}

fn is_stranded(touchdown: Touchdown, goals: [Goal]) -> Bool {
  touchdown.ground == :safe and goals.any(goal => {
    goal.typical_drive is not none and meters_from(goal.distances, touchdown.spot) is none
  })
}
