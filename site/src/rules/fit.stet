// Whether a placement stays under the risk ceiling.
import ./risk { PerMille }
import ./score { Score }

pub const max_ceiling = 200

// In tenths of a percent.
pub type Ceiling = Int where 0 <= it <= max_ceiling

// The off-aim risk plus the stranded figure, each as it's shown.
pub fn exposure(score: Score, off_aim: PerMille) -> Int? { off_aim + try score.stranded }

pub type Fit = fits(exposure: Int) | too_exposed(exposure: Int) | nothing_in_reach

pub fn fit(score: Score, off_aim: PerMille, ceiling: Ceiling) -> Fit {
  claim match result {
    :fits(sum) => score.stranded == sum - off_aim and sum <= ceiling
    :too_exposed(sum) => score.stranded == sum - off_aim and sum > ceiling
    :nothing_in_reach => score.stranded is none
  }

  sum = exposure(score, off_aim) else return :nothing_in_reach
  if sum <= ceiling { :fits(sum) } else { :too_exposed(sum) }
}

expect fit(Score { risk: 10, stranded: 5, drives: [900] }, 45, 50) == :fits(50)
expect fit(Score { risk: 10, stranded: 6, drives: [900] }, 45, 50) == :too_exposed(51)
expect fit(Score { risk: 0, stranded: none, drives: [none] }, 0, 200) == :nothing_in_reach
