// What sites are compared by.
import ./driving { Distances, meters_from }
import ./grid { tenths_of_km }
import ./risk { PerMille, Touchdown, risk }
import ./stranding { Goal, reaches_all, stranded }
import ./typical { drive, has_one_median, is_typical }

// `drives` has the typical drive in meters to each target that counts, or none for one that most
// safe landings can't reach.
pub data Score { risk: PerMille, stranded: PerMille?, drives: List<Int?> }

pub fn Score.new(under: [Touchdown], goals: [Goal]) -> Score {
  require not under.is_empty()
  claim result.risk == risk(under) and result.stranded == stranded(under, goals)
  claim result.drives == goals.map(goal => goal.typical_drive)
  claim (result.stranded is none) == every meters in result.drives { meters is none }

  Score {
    risk: risk(under),
    stranded: stranded(under, goals),
    drives: goals.map(goal => goal.typical_drive),
  }
}

// The plain way to score these cells, which the search is proved against. `ticked` has the
// distances to each ticked target.
//
// The page doesn't call this. `score_with` in planner.stet makes its scores from the same `drive`
// and `Score.new`, and it's only tested that the two agree.
pub fn score_for(under: [Touchdown], ticked: [Distances]) -> Score {
  claim is_score(under, ticked, result)

  var goals = List<Goal>()
  for at, distances in ticked {
    invariant goals.size == at and every i in 0..at {
      identical(goals[i].distances, ticked[i])
        and is_typical(under, ticked[i], goals[i].typical_drive)
    }

    goals.push(Goal { distances, typical_drive: drive(under, distances).median() })
  }

  score = Score(under, goals)
  prove every it in under {
    reaches_all(it, goals) == is_served(it, ticked, score.drives)
  }

  score
}

// What a score means, however it's worked out.
pub spec fn is_score(under: [Touchdown], ticked: [Distances], score: Score) -> Bool {
  total = under.sum(it => Int(it.weight))
  not_safe = under.sum(it => if it.ground != :safe { Int(it.weight) } else { 0 })
  lost = under.sum(it => {
    if it.ground == :safe and not is_served(it, ticked, score.drives) { Int(it.weight) } else { 0 }
  })

  (score.risk - 1) * total < 1000 * not_safe <= score.risk * total
    and score.drives.size == ticked.size
    and (every i in 0..ticked.size { is_typical(under, ticked[i], score.drives[i]) })
    and (score.stranded is none) == (every meters in score.drives { meters is none })
    and if score.stranded is some(chance) { (chance - 1) * total < 1000 * lost <= chance * total }
}

// There's a route from this cell to each target that has a typical drive.
pub spec fn is_served(touchdown: Touchdown, ticked: [Distances], drives: [Int?]) -> Bool {
  every i in 0..min(ticked.size, drives.size) {
    drives[i] is none or meters_from(ticked[i], touchdown.spot) is not none
  }
}

pub proof fn has_one_score(under: [Touchdown], ticked: [Distances], a: Score, b: Score) {
  require is_score(under, ticked, a) and is_score(under, ticked, b)
  claim a == b

  prove every i in 0..ticked.size { a.drives[i] == b.drives[i] } by {
    has_one_median(under, ticked[i], a.drives[i], b.drives[i])
  }
}

pub fn Score.targets_reached(self) -> Int {
  claim result == @drives.size - @drives.count(meters => meters is none)

  @drives.count(meters => meters is not none)
}

// The mean of the typical drives to the targets that the site reaches.
pub fn Score.drive(self) -> Int? {
  spec total = @drives.sum(meters => meters else 0)
  claim (result is none) == every meters in @drives { meters is none }
  claim if result is some(mean) {
    (mean * @targets_reached() - total).abs() < @targets_reached()
  }

  reached = @targets_reached()
  if reached == 0 { none } else { @drives.sum(meters => meters else 0) / reached }
}

// That drive as it's shown, in tenths of a km.
pub fn Score.shown_drive(self) -> Int? { tenths_of_km(try @drive()) }

// The risk plus the stranded figure, each as it's shown.
fn Score.loss(self) -> Int? { @risk + try @stranded }

// A site's mean drive gets shorter when a far target drops out of its reach. So one site only beats
// another if it reaches every target that the other does.
pub fn Score.beats(self, other: Score) -> Bool {
  // It wins just when it's worse in none of the four ways, and better in one.
  claim result == (is_better_somehow(self, other) and not is_better_somehow(other, self))

  claim if result { @risk <= other.risk }
  claim if result and other.stranded is some(theirs) {
    @stranded is some(ours) and @risk + ours <= other.risk + theirs
  }

  claim if result and other.shown_drive() is some(theirs) {
    @shown_drive() is some(ours) and ours <= theirs
  }

  claim if result {
    every i in 0..other.drives.size { other.drives[i] is none or @drives.get(i) is some(some(_)) }
  }

  claim if result { not identical(self, other) }
  claim if identical(@drives, other.drives) and @stranded == other.stranded {
    result == (@risk < other.risk)
  }

  @is_as_good_as(other) and not other.is_as_good_as(self)
}

pub spec fn is_better_somehow(site: Score, other: Score) -> Bool {
  site.risk < other.risk
    or loses_less(site, other)
    or is_nearer(site, other)
    or reaches_more(site, other)
}

// Having no stranded figure is worse than any sum, and ties with itself.
pub spec fn loses_less(site: Score, other: Score) -> Bool {
  site.stranded is some(ours)
    and (if other.stranded is some(theirs) { site.risk + ours < other.risk + theirs })
}

// A site that reaches nothing has the longest drive.
pub spec fn is_nearer(site: Score, other: Score) -> Bool {
  site.shown_drive() is some(ours) and (if other.shown_drive() is some(theirs) { ours < theirs })
}

// The site reaches some target that the other doesn't.
pub spec fn reaches_more(site: Score, other: Score) -> Bool {
  any i in 0..site.drives.size {
    site.drives[i] is not none and other.drives.get(i) is not some(some(_))
  }
}

// Wins never go round in a circle, which would leave every site beaten.
pub proof fn wins_go_one_way(a: Score, b: Score, c: Score) {
  claim if a.beats(b) { not b.beats(a) }
  claim if a.beats(b) and b.beats(c) { a.beats(c) }
}

// They show the same figures, and reach the same targets.
pub spec fn look_alike(a: Score, b: Score) -> Bool {
  a.risk == b.risk
    and a.stranded == b.stranded
    and a.shown_drive() == b.shown_drive()
    and not reaches_more(a, b)
    and not reaches_more(b, a)
}

// No verdict turns on anything that isn't shown, whether of the site itself or of a rival.
pub proof fn verdicts_go_by_what_is_shown(sites: [Score], alike: [Score], a: Score, b: Score) {
  require look_alike(a, b)
  require sites.size == alike.size and every i in 0..sites.size { look_alike(sites[i], alike[i]) }
  claim a.beaten_by(sites) == b.beaten_by(alike)

  prove every i in 0..sites.size { sites[i].beats(a) == alike[i].beats(b) }
}

// The position of the safest site that beats this one. Of two as safe, it's the one that's shown as
// nearer, or else the first.
pub fn Score.beaten_by(self, sites: [Score]) -> Int? {
  claim (result is none) == every site in sites { not site.beats(self) }
  claim if result is some(at) {
    0 <= at < sites.size and sites[at].beats(self) and every i in 0..sites.size {
      if sites[i].beats(self) {
        sites[at].risk <= sites[i].risk
          and if sites[at].risk == sites[i].risk {
            is_nearer(sites[at], sites[i]) or (not is_nearer(sites[i], sites[at]) and at <= i)
          }
      }
    }
  }

  rivals = List.filled_by(sites.size, at => at).filter(at => sites[at].beats(self))
  rivals.min_by(at => (sites[at].risk, sites[at].shown_drive() else Int.max_value()))
}

fn Score.is_as_good_as(self, other: Score) -> Bool {
  claim result == not is_better_somehow(other, self)

  for i, theirs in other.drives {
    if theirs is not none and @drives.get(i) is not some(some(_)) { return false }
  }

  @risk <= other.risk
    and is_at_most(@loss(), other.loss())
    and is_at_most(@shown_drive(), other.shown_drive())
}

// None is more than any number.
fn is_at_most(figure: Int?, other: Int?) -> Bool {
  match (figure, other) {
    (_, none) => true
    (none, _) => false
    (some(ours), some(theirs)) => ours <= theirs
  }
}
