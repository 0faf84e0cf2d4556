// How far the rover is likely to drive to one target. Only safe touchdowns count, since after any
// other there may be no rover.
import ./driving { Distances, meters_from }
import ./grid { Spot }
import ./oval { Weight }
import ./risk { Touchdown }

pub type Drive = unreachable | mostly_unreachable(percent_with_route: Int) | typical(Spread)

// The median drive, and the drives that a tenth of the landings come under and over. `long` is none
// if more than a tenth have no route.
pub data Spread { short: Int, median: Int, long: Int?, cut_off: CutOff }

// The share of the safe landings that have no route.
pub type CutOff = nothing | under_one_percent | percent(Int)

pub fn Drive.median(self) -> Int? {
  claim (result is none) == (self is :unreachable | :mostly_unreachable(_))
  claim if self is :typical(spread) { result == spread.median }

  if self is :typical(spread) { spread.median } else { none }
}

data Start { meters: Int?, weight: Weight }

fn weight_within(starts: [Start], limit: Int) -> Int {
  starts.sum(start => if start.meters is some(meters) and meters <= limit {
    Int(start.weight)
  } else {
    0
  })
}

// The weight of the safe touchdowns that have a route of no more than this length.
pub spec fn safe_weight_within(under: [Touchdown], distances: Distances, limit: Int) -> Int {
  under.sum(it => {
    if it.ground == :safe and meters_from(distances, it.spot) is some(meters) and meters <= limit {
      Int(it.weight)
    } else {
      0
    }
  })
}

// This is the shortest drive that the given percent of the safe landings are within.
pub spec fn is_percentile(
  under: [Touchdown],
  distances: Distances,
  percent: Int,
  meters: Int,
) -> Bool {
  wanted = percent * under.sum(it => if it.ground == :safe { Int(it.weight) } else { 0 })
  100 * safe_weight_within(under, distances, meters) >= wanted
    and (meters == 0 or 100 * safe_weight_within(under, distances, meters - 1) < wanted)
}

// This is the median drive, or none if under half of the safe landings have a route.
pub spec fn is_typical(under: [Touchdown], distances: Distances, median: Int?) -> Bool {
  safe = under.sum(it => if it.ground == :safe { Int(it.weight) } else { 0 })
  routed = safe_weight_within(under, distances, Int.max_value())
  if routed == 0 or 2 * routed < safe { return median is none }
  median is some(meters) and meters >= 0 and is_percentile(under, distances, 50, meters)
}

pub proof fn has_one_median(under: [Touchdown], distances: Distances, a: Int?, b: Int?) {
  require is_typical(under, distances, a) and is_typical(under, distances, b)
  claim a == b

  if a is some(x) and b is some(y) and x != y {
    prove safe_weight_within(under, distances, min(x, y))
      <= safe_weight_within(under, distances, max(x, y) - 1)
  }
}

// A landing that has no route counts as the longest drive of all. Leaving those out would make a
// site look better for each landing that it strands.
pub fn drive(under: [Touchdown], distances: Distances) -> Drive {
  spec safe = under.sum(it => if it.ground == :safe { Int(it.weight) } else { 0 })
  claim (result is :unreachable) == every it in under {
    it.ground != :safe or meters_from(distances, it.spot) is none
  }

  spec routed = safe_weight_within(under, distances, Int.max_value())
  claim (result is :mostly_unreachable(_)) == (0 < 2 * routed < safe)
  claim is_typical(under, distances, result.median())

  // The range runs from a tenth of the landings to nine tenths, if that many have a route.
  claim if result is :typical(spread) { is_percentile(under, distances, 10, spread.short) }
  claim if result is :typical(spread) {
    if spread.long is some(long) {
      is_percentile(under, distances, 90, long)
    } else {
      10 * routed < 9 * safe
    }
  }

  // The percent with a route is rounded down, and the percent that's cut off is rounded up.
  claim if result is :mostly_unreachable(percent) {
    percent * safe <= 100 * routed < (percent + 1) * safe
  }

  claim if result is :typical(spread) {
    match spread.cut_off {
      :nothing => routed == safe
      :under_one_percent => 0 < 100 * (safe - routed) < safe
      :percent(percent) => 100 * (safe - routed) >= safe
        and (percent - 1) * safe < 100 * (safe - routed) <= percent * safe
    }
  }

  claim if result is :typical(spread) {
    (spread.cut_off == :nothing) == every it in under {
      it.ground != :safe or meters_from(distances, it.spot) is not none
    }
  }

  starts = under
    .filter(it => it.ground == :safe)
    .map(it => Start { meters: meters_from(distances, it.spot), weight: it.weight })
  prove every limit: Int {
    weight_within(starts, limit) == safe_weight_within(under, distances, limit)
  }

  prove starts.sum(start => Int(start.weight)) == safe

  with_route = weight_within(starts, Int.max_value())
  if with_route == 0 { return :unreachable }

  whole = starts.sum(start => Int(start.weight))
  percent_with_route = 100 * with_route / whole
  prove percent_with_route * safe <= 100 * routed < (percent_with_route + 1) * safe
  median = percentile(starts, 50) else return :mostly_unreachable(percent_with_route)
  short = percentile(starts, 10) else panic("a tenth is less than a half")
  long = percentile(starts, 90)
  prove is_percentile(under, distances, 10, short)
  prove if long is some(meters) { is_percentile(under, distances, 90, meters) }
  :typical(Spread { short, median, long, cut_off: cut_off(whole - with_route, whole) })
}

fn cut_off(part: Int, whole: Int) -> CutOff {
  if part == 0 { return :nothing }
  if 100 * part < whole { :under_one_percent } else { :percent((100 * part).ceil_div(whole)) }
}

// The shortest distance that this percent of the weight is within, found by halving.
fn percentile(starts: [Start], percent: Int) -> Int? {
  spec wanted = percent * starts.sum(start => Int(start.weight))
  claim (result is none) == (100 * weight_within(starts, Int.max_value()) < wanted)
  claim if result is some(meters) {
    100 * weight_within(starts, meters) >= wanted
      and (meters == 0 or 100 * weight_within(starts, meters - 1) < wanted)
  }

  needed = percent * starts.sum(start => Int(start.weight))
  var low = 0, high = 0
  for at, start in starts {
    invariant high >= 0 and every earlier in starts[..at] { (earlier.meters else 0) <= high }

    high = max(high, start.meters else 0)
  }

  if 100 * weight_within(starts, high) < needed { return none }

  while low < high {
    invariant 0 <= low <= high and 100 * weight_within(starts, high) >= needed

    middle = low + (high - low) / 2
    if 100 * weight_within(starts, middle) >= needed { high = middle } else { low = middle + 1 }
  }

  low
}

// Where the map draws a route from: the safe touchdown with one that's nearest to the aim point.
pub fn start_near(aim: Spot, under: [Touchdown], distances: Distances) -> Spot? {
  claim (result is none) == every it in under {
    it.ground != :safe or meters_from(distances, it.spot) is none
  }

  claim if result is some(start) {
    meters_from(distances, start) is not none
      and any it in under { it.spot == start and it.ground == :safe }
  }

  starts = under.filter(it => it.ground == :safe and meters_from(distances, it.spot) is not none)
  starts.min_by(it => (it.spot.x - aim.x).pow(2) + (it.spot.y - aim.y).pow(2))?.spot
}
