// A batch of test landings. The last one is shown whenever the oval is where it was flown, so it
// goes when the oval moves, and comes back if the oval does.
import ./planner
import ./rules/placement { Placement }
import ./rules/trials { Landing, fly }

pub const batch_size = 100

data Batch { number: Int, region: Int, placement: Placement, landings: List<Landing> }

var batch: Batch? = none

pub live batch_number = @batch?.number else 0

pub live landings: List<Landing> = match @batch {
  some(last) if last.region == planner.region.number and last.placement == planner.placement =>
    last.landings
  else => []
}

pub fn fly_batch() {
  @batch = Batch {
    number: @batch_number + 1,
    region: planner.region.number,
    placement: planner.placement,
    landings: fly(planner.under, batch_size, Random.below(1_000_000)),
  }
}

// Each batch is a new element, so that its landings drop in afresh.
pub view Landings() {
  <g class="landings" key={@batch_number}>
    for i, landing in @landings key i {
      <g transform="translate({landing.x.to_fixed(2)} {landing.y.to_fixed(2)})" style.--order={i}>
        if landing.ground == :safe {
          <circle class="marker" r="0.55"/>
        } else {
          <path class="marker" d="M-0.7 -0.7L0.7 0.7M-0.7 0.7L0.7 -0.7"/>
        }
      </g>
    }
  </g>
}

pub view Outcome() {
  live safe = @landings.count(it => it.ground == :safe)

  <p class="outcome" role="status">
    if not @landings.is_empty() {
      <strong>"{@safe} of {batch_size}"</strong>
      " landed on safe ground, and any others are crosses. Each batch differs, but the risk doesn't."
    }
  </p>
}
