// What sites are compared by.

// `drives` has the typical drive in meters to each target that counts, or none for one that most
// safe landings can't reach.
pub data Score { risk: Int, drives: List<Int?> }

pub fn Score.targets_reached(self) -> Int { @drives.count(meters => meters is not none) }

// The mean of the typical drives to the targets that the site reaches.
pub fn Score.drive(self) -> Int? {
  spec total = @drives.sum(meters => meters else 0)
  claim (result is none) == every meters in @drives { meters is none }
  claim if result is some(mean) {
    (mean * @targets_reached() - total).abs() < @targets_reached()
  }

  reached = @targets_reached()
  if reached == 0 { none } else { @drives.sum(meters => meters else 0) / reached }
}

expect Score { risk: 0, drives: [1000, none, 4000] }.drive() == 2500
expect Score { risk: 0, drives: [none] }.drive() is none
