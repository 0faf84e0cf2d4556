// Whether a placement fits the ceiling, and why, for the panel and for each pinned site.
import ../planner
import ../rules/fit { fit }
import ../rules/risk { PerMille }
import ../rules/score { Score }
import ../words { percent }

pub view FitNote(score: Score, off_aim: PerMille, is_brief: Bool = false) {
  live ceiling = if is_brief {
    percent(planner.ceiling)
  } else {
    "the {percent(planner.ceiling)} ceiling"
  }

  match fit(score, off_aim, planner.ceiling) {
    :fits(exposure) => {
      <span class="badge success">"Fits"</span>
      <small>"Exposure {percent(exposure)} is within {@ceiling}"</small>
    }
    :too_exposed(exposure) => {
      <span class="badge danger">"Doesn't fit"</span>
      <small>"Exposure {percent(exposure)} is over {@ceiling}"</small>
    }
    :nothing_in_reach => {
      <span class="badge danger">"Doesn't fit"</span>
      <small>"No ticked target is in reach"</small>
    }
  }
}
