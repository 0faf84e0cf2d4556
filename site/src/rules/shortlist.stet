// Ranks the placements that fit, and picks a few that are well apart.
import ./fit { Ceiling, exposure }
import ./grid { cell_meters }
import ./placement { Placement }
import ./risk { PerMille }
import ./score { Score }

const max_candidates = 5
const separation_meters = 2000

// A placement that has a ticked target in reach, with the figures that it's ranked by.
pub data Prospect { placement: Placement, reached: Int, drive: Int, exposure: Size }

pub fn Prospect.of(placement: Placement, score: Score, off_aim: PerMille) -> Prospect? {
  claim (result is none)
    == (score.stranded is none or every meters in score.drives { meters is none })
  claim if result is some(it) {
    it.placement == placement
      and it.reached == score.drives.count(meters => meters is not none)
      and score.drive() == it.drive
      and score.stranded == it.exposure - off_aim
  }

  Prospect {
    placement,
    reached: score.targets_reached(),
    drive: try score.drive(),
    exposure: try exposure(score, off_aim),
  }
}

// If nothing fits, `lowest` is the lowest ceiling that something would, unless none that's allowed
// would do.
pub type Outcome =
  | found(candidates: List<Prospect>, safest: Prospect)
  | nothing_fits(lowest: Ceiling?)

pub fn shortlist(prospects: [Prospect], ceiling: Ceiling) -> Outcome {
  claim match result {
    :found(candidates, safest) => 1 <= candidates.size <= 5
      and (every at in 0..candidates.size {
        is_next(prospects, ceiling, candidates[..at], candidates[at])
      })
      and (candidates.size == 5
        or every other in prospects { not is_eligible(other, ceiling, candidates) })
      and prospects.has(safest)
      and safest.exposure <= ceiling
      and every other in prospects { other.exposure > ceiling or not is_safer(other, safest) }
    :nothing_fits(some(lowest)) => lowest > ceiling
      and (any it in prospects { it.exposure == lowest })
      and every it in prospects { it.exposure >= lowest }
    :nothing_fits(none) => every it in prospects { it.exposure > 200 }
  }

  var left = prospects.filter(it => it.exposure <= ceiling)
  safest = copy left.min_by(it => (-it.reached, it.exposure, it.drive, place_of(it))) else {
    lowest = prospects.min_by(it => it.exposure) else return :nothing_fits(none)
    return :nothing_fits(Ceiling.of(lowest.exposure))
  }

  var candidates = List<Prospect>()
  while candidates.size < max_candidates {
    invariant every it in left { prospects.has(it) and is_eligible(it, ceiling, candidates) }
    invariant every it in prospects {
      if is_eligible(it, ceiling, candidates) { left.has(it) }
    }

    next = copy (left.min_by(it => (-it.reached, it.drive, it.exposure, place_of(it))) else break)
    candidates.push(next)
    left.retain(it => are_apart(it.placement, next.placement))
  }

  :found(candidates, safest)
}

fn place_of(prospect: Prospect) -> (Int, Int, Int) {
  (prospect.placement.aim.y, prospect.placement.aim.x, prospect.placement.heading)
}

fn are_apart(a: Placement, b: Placement) -> Bool {
  (east, south) = ((a.aim.x - b.aim.x) * cell_meters, (a.aim.y - b.aim.y) * cell_meters)
  east * east + south * south >= separation_meters * separation_meters
}

// This is the first in rank of those that may follow the earlier candidates.
pub spec fn is_next(
  prospects: [Prospect],
  ceiling: Ceiling,
  earlier: [Prospect],
  next: Prospect,
) -> Bool {
  prospects.has(next) and is_eligible(next, ceiling, earlier) and every other in prospects {
    if is_eligible(other, ceiling, earlier) { not ranks_before(other, next) }
  }
}

// It fits, and its aim is at least 2 km, or 20 cells, from every earlier candidate's.
pub spec fn is_eligible(prospect: Prospect, ceiling: Ceiling, earlier: [Prospect]) -> Bool {
  prospect.exposure <= ceiling and every other in earlier {
    (a, b) = (prospect.placement.aim, other.placement.aim)
    (a.x - b.x) * (a.x - b.x) + (a.y - b.y) * (a.y - b.y) >= 20 * 20
  }
}

pub spec fn ranks_before(a: Prospect, b: Prospect) -> Bool {
  if a.reached != b.reached { return a.reached > b.reached }
  if a.drive != b.drive { return a.drive < b.drive }
  if a.exposure != b.exposure { return a.exposure < b.exposure }
  if a.placement.aim.y != b.placement.aim.y { return a.placement.aim.y < b.placement.aim.y }
  if a.placement.aim.x != b.placement.aim.x { return a.placement.aim.x < b.placement.aim.x }
  a.placement.heading < b.placement.heading
}

// The same order, but with exposure before drive.
pub spec fn is_safer(a: Prospect, b: Prospect) -> Bool {
  if a.reached == b.reached and a.exposure != b.exposure { return a.exposure < b.exposure }
  ranks_before(a, b)
}
