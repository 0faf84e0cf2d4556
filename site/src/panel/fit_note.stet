// Whether a placement fits the ceiling, and why, for the panel and for each pinned site.
import ../planner
import ../rules/fit { fit }
import ../sites/figures { Site }
import ../words { percent }

pub view FitNote(site: Site, is_brief: Bool = false) {
  live ceiling = if is_brief {
    percent(planner.ceiling)
  } else {
    "the {percent(planner.ceiling)} ceiling"
  }

  match fit(site.score, site.off_aim, planner.ceiling) {
    :fits(exposure) => {
      <span class="badge success">"Fits"</span>
      <small>"Exposure {percent(exposure)} is within {@ceiling}"</small>
    }
    :too_exposed(exposure) => {
      <span class="badge danger">"Doesn't fit"</span>
      <small>"Exposure {percent(exposure)} is over {@ceiling}"</small>
    }
    :nothing_in_reach => {
      <span class="badge danger">"Doesn't fit"</span>
      <small>"No ticked target is in reach"</small>
    }
  }
}
