// What sites are compared by.

// `drives` has the typical drive in meters to each target that counts, or none for one that most
// safe landings can't reach.
pub data Score { risk: Int, drives: List<Int?> }

pub fn Score.targets_reached(self) -> Int { @drives.count(meters => meters is not none) }

// The mean of the typical drives to the targets that the site reaches.
pub fn Score.drive(self) -> Int? {
  spec total = @drives.sum(meters => meters else 0)
  claim (result is none) == every meters in @drives { meters is none }
  claim if result is some(mean) {
    (mean * @targets_reached() - total).abs() < @targets_reached()
  }

  reached = @targets_reached()
  if reached == 0 { none } else { @drives.sum(meters => meters else 0) / reached }
}

// A site's mean drive gets shorter when a far target drops out of its reach. So one site only beats
// another if it reaches every target that the other does.
pub fn Score.beats(self, other: Score) -> Bool {
  claim if result { @risk <= other.risk }
  claim if result and other.drive() is some(theirs) { @drive() is some(ours) and ours <= theirs }
  claim if result {
    every i in 0..other.drives.size { other.drives[i] is none or @drives.get(i) is some(some(_)) }
  }

  claim if result { not identical(self, other) }
  claim if identical(@drives, other.drives) { result == (@risk < other.risk) }

  @is_as_good_as(other) and not other.is_as_good_as(self)
}

fn Score.is_as_good_as(self, other: Score) -> Bool {
  for i, theirs in other.drives {
    if theirs is not none and @drives.get(i) is not some(some(_)) { return false }
  }

  is_as_near = match (@drive(), other.drive()) {
    (_, none) => true
    (none, _) => false
    (some(ours), some(theirs)) => ours <= theirs
  }

  is_as_near and @risk <= other.risk
}
