// Whether a placement fits the ceiling, and why, for the panel and for each pinned site.
import ../planner
import ../rules/fit { fit }
import ../rules/risk { PerMille }
import ../rules/score { Score }
import ../words { percent }

pub view FitNote(score: Score, off_aim: PerMille) {
  live ceiling = percent(planner.ceiling)

  match fit(score, off_aim, planner.ceiling) {
    :fits(exposure) => {
      <span class="badge success">"Fits"</span>
      <small>"Exposure {percent(exposure)} is within the {@ceiling} ceiling"</small>
    }
    :too_exposed(exposure) => {
      <span class="badge warning">"Doesn't fit"</span>
      <small>"Exposure {percent(exposure)} is over the {@ceiling} ceiling"</small>
    }
    :nothing_in_reach => {
      <span class="badge warning">"Doesn't fit"</span>
      <small>"No ticked target is in reach"</small>
    }
  }
}
