// A placement's score: its risk, its stranded figure and its drives.
import ./driving { Distances, meters_from }
import ./grid { tenths_of_km }
import ./risk { PerMille, Touchdown, risk }
import ./stranding { Goal, reaches_all, stranded }
import ./typical { drive, has_one_median, is_typical }

// `drives` has the typical drive in meters to each target that counts, or none for one that most
// safe landings can't reach.
pub data Score { risk: PerMille, stranded: PerMille?, drives: List<Int?> }

pub fn Score.new(under: [Touchdown], goals: [Goal]) -> Score {
  require not under.is_empty()
  claim result.risk == risk(under) and result.stranded == stranded(under, goals)
  claim result.drives == goals.map(goal => goal.typical_drive)
  claim (result.stranded is none) == every meters in result.drives { meters is none }

  Score {
    risk: risk(under),
    stranded: stranded(under, goals),
    drives: goals.map(goal => goal.typical_drive),
  }
}

// The plain way to score these cells, which the search is proved against. `ticked` has the
// distances to each ticked target.
//
// The page doesn't call this. `score_with` in planner.stet makes its scores from the same `drive`
// and `Score.new`, and it's only tested that the two agree.
pub fn score_for(under: [Touchdown], ticked: [Distances]) -> Score {
  claim is_score(under, ticked, result)

  var goals = List<Goal>()
  for at, distances in ticked {
    invariant goals.size == at and every i in 0..at {
      identical(goals[i].distances, ticked[i])
        and is_typical(under, ticked[i], goals[i].typical_drive)
    }

    goals.push(Goal { distances, typical_drive: drive(under, distances).median() })
  }

  score = Score(under, goals)
  prove every it in under {
    reaches_all(it, goals) == is_served(it, ticked, score.drives)
  }

  score
}

// What a score means, however it's worked out.
pub spec fn is_score(under: [Touchdown], ticked: [Distances], score: Score) -> Bool {
  total = under.sum(it => Int(it.weight))
  not_safe = under.sum(it => if it.ground != :safe { Int(it.weight) } else { 0 })
  lost = under.sum(it => {
    if it.ground == :safe and not is_served(it, ticked, score.drives) { Int(it.weight) } else { 0 }
  })

  (score.risk - 1) * total < 1000 * not_safe <= score.risk * total
    and score.drives.size == ticked.size
    and (every i in 0..ticked.size { is_typical(under, ticked[i], score.drives[i]) })
    and (score.stranded is none) == (every meters in score.drives { meters is none })
    and if score.stranded is some(chance) { (chance - 1) * total < 1000 * lost <= chance * total }
}

// There's a route from this cell to each target that has a typical drive.
pub spec fn is_served(touchdown: Touchdown, ticked: [Distances], drives: [Int?]) -> Bool {
  every i in 0..min(ticked.size, drives.size) {
    drives[i] is none or meters_from(ticked[i], touchdown.spot) is not none
  }
}

pub proof fn has_one_score(under: [Touchdown], ticked: [Distances], a: Score, b: Score) {
  require is_score(under, ticked, a) and is_score(under, ticked, b)
  claim a == b

  prove every i in 0..ticked.size { a.drives[i] == b.drives[i] } by {
    has_one_median(under, ticked[i], a.drives[i], b.drives[i])
  }
}

pub fn Score.targets_reached(self) -> Int {
  claim result == @drives.size - @drives.count(meters => meters is none)

  @drives.count(meters => meters is not none)
}

// The mean of the typical drives to the targets that the site reaches.
pub fn Score.drive(self) -> Int? {
  spec total = @drives.sum(meters => meters else 0)
  claim (result is none) == every meters in @drives { meters is none }
  claim if result is some(mean) {
    (mean * @targets_reached() - total).abs() < @targets_reached()
  }

  reached = @targets_reached()
  if reached == 0 { none } else { @drives.sum(meters => meters else 0) / reached }
}

// That drive as it's shown, in tenths of a km.
pub fn Score.shown_drive(self) -> Int? { tenths_of_km(try @drive()) }
