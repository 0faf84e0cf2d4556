// What the pointer does to the oval.
import browser
import ../planner
import ../rules/grid { Spot }
import ../rules/placement { Placement, map_columns, map_rows }
import ../world/landforms { Point }
import ./viewport

pub type Part = body | handle

// `start` is where the pointer went down, and `before` is where the oval was then.
data Drag { part: Part, pointer: Int, start: Point, before: Placement }

// A press on the ground moves the oval there, unless it goes on to pan or pinch the map.
data Tap { pointer: Int, spot: Spot, client_x: F64, client_y: F64 }
const tap_slack = 6.0

var pressed_part: Part? = none
var drag: Drag? = none
var tap: Tap? = none

pub live is_dragging = @drag is not none

fn point_of(event: PointerEvent) -> Point {
  Point { x: event.x * F64(map_columns) / event.width, y: event.y * F64(map_rows) / event.height }
}

fn spot_of(event: PointerEvent) -> Spot {
  point = point_of(event)
  Spot { x: point.x.floor().to_int_clamped(), y: point.y.floor().to_int_clamped() }
}

// A part of the oval hears a press first, and then the map, which knows where that is in cells.
pub fn press_part(part: Part) { @pressed_part = part }

pub fn press_map(event: PointerEvent) {
  part = @pressed_part
  @pressed_part = none
  @tap = none
  if event.button != 0 { return }
  if @drag is some(held) and held.pointer != event.id {
    event.stop_propagation()
  } else if part is some(pressed) {
    // The frame would pan the map if it heard this.
    event.stop_propagation()
    @drag = Drag {
      part: pressed,
      pointer: event.id,
      start: point_of(event),
      before: planner.placement,
    }
  } else if is_alone(event) {
    @tap = Tap {
      pointer: event.id,
      spot: spot_of(event),
      client_x: event.client_x,
      client_y: event.client_y,
    }
  }
}

fn in_full(event: PointerEvent) -> browser.PointerEvent {
  browser.event_of(event.handle)?.as<browser.PointerEvent>() else panic("it's still being handled")
}

// The browser calls a finger primary if no other was down when it touched.
fn is_alone(event: PointerEvent) -> Bool { in_full(event).is_primary }

// A press that has strayed is a pan, even if it comes back.
pub fn watch_tap(event: PointerEvent) {
  pressed = @tap else return
  slip = (event.client_x - pressed.client_x).hypot(event.client_y - pressed.client_y)
  if pressed.pointer == event.id and slip > tap_slack { @tap = none }
}

pub fn move(event: PointerEvent) {
  held = @drag else return
  if held.pointer != event.id { return }

  // A release can go unheard, as when a context menu opens.
  if in_full(event).buttons == 0 {
    @drag = none
    return
  }

  point = point_of(event)
  match held.part {
    :body => planner.aim_at(
      held.before.aim.plus(whole(point.x - held.start.x), whole(point.y - held.start.y))
    )
    :handle => {
      aim = Point.middle_of(held.before.aim)
      bearing = (point.x - aim.x).atan2(aim.y - point.y).to_degrees()
      planner.turn_to(planner.plan.corridor.heading_along(whole(bearing)))
    }
  }
}

fn whole(number: F64) -> Int { number.round().to_int_clamped() }

pub fn release(event: PointerEvent) {
  if @drag?.pointer == event.id { @drag = none }
  watch_tap(event)
  if @tap.take() is some(pressed) and pressed.pointer == event.id {
    viewport.aim_and_follow(pressed.spot)
    Window.focus("oval")
  }
}

// Puts the oval back where the drag began.
pub fn cancel() {
  @tap = none
  if @drag.take() is some(held) { viewport.place_and_follow(held.before) }
}
