// Which layer the map shows, and the bands that two of them are colored in.
import worker
import ../planner
import ../rules/grid { Grid }
import ../rules/oval { Heading, Lander }
import ../rules/risk_map { risk_map }
import ../world/region { Science }

pub table Layer | label: Str {
  hazards       | "Hazards"
  terrain       | "Terrain"
  risk          | "Risk map"
  driving       | "Driving"
}

pub var layer = Layer.hazards
pub var destination = Science.lakebed

pub fn show(chosen: Layer) { @layer = chosen }

pub fn drive_to(science: Science) { @destination = science }

// Each is where a band ends, and one more band has all the rest.
pub const risk_limits: List<Int> = [20, 50, 100, 200]
pub const drive_limits: List<Int> = [2500, 5000, 10_000, 15_000]
pub const band_count = 5

pub fn band_of(value: Int, limits: [Int]) -> Int { limits.count(limit => value >= limit) }

expect band_of(19, risk_limits) == 0 and band_of(20, risk_limits) == 1
expect band_of(1000, risk_limits) == band_count - 1

data Question { region: Int, lander: Lander, heading: Heading }
data Answer { question: Question, risks: Grid<Int> }

live question = Question {
  region: planner.region.number,
  lander: planner.placement.lander,
  heading: planner.placement.heading,
}

var answer: Answer? = none

// While the oval turns, the last map stays up, and is marked as out of date.
pub live risks = if @answer is some(last) and last.question.region == @question.region {
  some(last.risks)
} else {
  none
}

pub live is_risk_map_current = @answer?.question == @question

task map_the_risk {
  run while @layer == :risk and not @is_risk_map_current
  restart on @question

  await sleep(100ms)
  (asked, terrain) = (@question, planner.region.terrain)

  // A worker has to be fetched, so there may be none once the connection has dropped.
  found = await worker.run(() => risk_map(terrain, asked.lander, asked.heading))
    else risk_map(terrain, asked.lander, asked.heading)
  @answer = Answer { question: asked, risks: found }
}
