// The frame in which the map zooms and pans, and the rule for showing the aim.
//
// Two things can hide the aim. It may be outside the view, which is the part of a zoomed map that's
// in the frame, and the page may be scrolled away from it. What's done about each depends on what
// moved the oval:
//
//   What moved it                  The view follows    The page scrolls to
//   a site's row in a list         always              the whole map
//   a site's mark on the map       always              the aim
//   an arrow key                   if the aim moved    the aim
//   anything else but a drag       if the aim moved    nothing
//   a drag                         never               nothing
//
// The planner's own functions do neither, so only a drag, or a change that leaves the aim where it
// is, calls them directly.
import extra/zoomable { Zoom, Zoomable }
import ../planner
import ../rules/grid { Spot }
import ../rules/placement { Aim, Placement, map_columns, map_rows }
import ../world/landforms { Point }
import ../world/region { RegionNumber }

// The view answers these once the event is over, so of two moves in one event, it follows only the
// last.
var requests_to_follow = 0

// The lists are below the map, which may be wholly out of the window.
pub fn go_to_from_list(site: Placement) {
  go_to(site)
  Window.scroll_into_view("map-frame")
}

// The map is under the pointer, so the page moves as little as it can.
pub fn go_to_from_map(site: Placement) {
  go_to(site)
  scroll_to_aim()
}

// The view follows even if the oval is there already, since it may have been panned away.
fn go_to(site: Placement) {
  planner.place(site)
  @requests_to_follow += 1
}

pub fn step_by_key(east: Int, south: Int) {
  aim_and_follow(planner.placement.aim.plus(east, south))
  scroll_to_aim()
}

pub fn aim_and_follow(spot: Spot) { follow_if_moved(() => planner.aim_at(spot)) }

pub fn place_and_follow(wanted: Placement) { follow_if_moved(() => planner.place(wanted)) }

pub fn open_region_and_follow(number: RegionNumber) {
  follow_if_moved(() => planner.open_region(number))
}

fn follow_if_moved(change: fn()) {
  before = planner.placement.aim
  change()
  if planner.placement.aim != before { @requests_to_follow += 1 }
}

fn scroll_to_aim() { Window.scroll_into_view("aim-band") }

// `picture` draws the whole map, and is given the scale that it's zoomed to.
pub view Viewport(picture: view(F64), ...div) {
  var zoom = Zoom.new()

  task follow_aim {
    restart on @requests_to_follow

    @zoom = showing(@zoom, planner.placement.aim)
  }

  <div id="map-frame" class="map-frame" ...>
    <Zoomable label="Map of {planner.region.name}" zoom={edit @zoom} most={4.0}>
      picture(@zoom.scale)
    </Zoomable>
    <AimBand zoom={showing(@zoom, planner.placement.aim)}/>
  </div>
}

// An unseen band across the frame, level with the aim, for the page to scroll to. Nothing inside
// the picture would do, since that may be far outside the frame until the view has followed the
// aim.
view AimBand(zoom: Zoom) {
  live down = Point.middle_of(planner.placement.aim).y / F64(map_rows)

  <div id="aim-band" style.--aim="{50.0 + 100.0 * (@down - zoom.y) * zoom.scale}%"></div>
}

// An aim that's right on the frame's edge is out of view, whichever way the floats round.
const edge_slack = 0.000001

// If the aim is out of view, this puts it as near the middle as the map's edges allow.
fn showing(zoom: Zoom, aim: Aim) -> Zoom {
  point = Point.middle_of(aim)
  (x, y) = (point.x / F64(map_columns), point.y / F64(map_rows))
  half = 0.5 / zoom.scale
  if max((x - zoom.x).abs(), (y - zoom.y).abs()) < half - edge_slack { return zoom }
  Zoom.new(scale: zoom.scale, x: x.clamp(half, 1.0 - half), y: y.clamp(half, 1.0 - half))
}
