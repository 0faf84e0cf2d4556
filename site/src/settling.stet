// Slides the oval to safer ground, a step at a time, so that it can be watched.
import widgets/toasts
import ./map/dragging
import ./map/viewport
import ./planner
import ./rules/placement { Placement }
import ./rules/safer_ground { safer_step }
import ./words { percent }

pub action settle() {
  skip if running

  (region, start, risk_at_start) = (planner.region.number, planner.placement, planner.risk)
  while safer_step(planner.region.terrain, planner.plan) is some(next) {
    viewport.place_and_follow(next.placement)
    await sleep(45ms)

    // Anything that the person does to the oval takes over.
    if dragging.is_dragging
        or planner.region.number != region
        or planner.placement != next.placement {
      return
    }
  }

  if planner.placement == start {
    toasts.show("No small move makes this placement safer.")
  } else {
    offer_undo(
      "The risk fell from {percent(risk_at_start)} to {percent(planner.risk)}.",
      region,
      start,
    )
  }
}

action offer_undo(message: Text, region: Int, start: Placement) {
  restart if running

  if await toasts.show_with_button(message, "Undo", kind: :success, duration: 6s) {
    if planner.region.number != region { viewport.open_region_and_follow(region) }
    viewport.place_and_follow(start)
  }
}
