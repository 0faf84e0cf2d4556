// The map, as a stack of layers in a frame that zooms.
import extra/zoomable { Zoom, Zoomable }
import ../planner
import ../rehearsal { Landings }
import ../rules/placement { Aim, map_columns, map_rows }
import ../world/landforms { Point }
import ./backdrop { Backdrop }
import ./candidate_layer { CandidateMarks }
import ./dragging
import ./layers
import ./oval_layer { ClearanceCircle, CountedCells, Oval }
import ./overlays { Overlay }
import ./pin_layer { PinNumbers, PinnedOvals }
import ./target_layer { Routes, Targets }

pub view MapFrame() {
  var zoom = Zoom.new()

  task follow_aim {
    restart on planner.jumps

    @zoom = showing(@zoom, planner.placement.aim)
  }

  // The frame takes the pointer over while it pans, so only an element round it hears every
  // move and release.
  <div
    id="map-frame"
    class="map-frame"
    on.pointermove={dragging.watch_tap(event)}
    on.pointerup={dragging.release(event)}
    on.pointercancel={dragging.cancel()}
  >
    <Zoomable label="Map of {planner.region.name}" zoom={edit @zoom} most={4.0}>
      <div
        class="map shows-{layers.layer.name}"
        class.dragging={dragging.is_dragging}
        style.--zoom={@zoom.scale}
      >
        <Backdrop landscape={planner.region.landscape}/>
        <svg viewBox="0 0 {map_columns} {map_rows}" aria-hidden="true"><Overlay/></svg>
        <svg
          id="board"
          viewBox="0 0 {map_columns} {map_rows}"
          on.pointerdown={dragging.press_map(event)}
          on.pointermove={dragging.move(event)}
        >
          <CountedCells/>
          <Routes/>
          <PinnedOvals/>
          <ClearanceCircle/>
          <Oval/>
          <Landings/>
          <Targets/>
          <CandidateMarks/>
          <PinNumbers/>
          <ScaleBar/>
        </svg>
      </div>
    </Zoomable>
    <AimBand zoom={showing(@zoom, planner.placement.aim)}/>
  </div>
}

// An unseen band across the frame, level with the aim, for the page to scroll to. Nothing inside
// the picture would do, since that may be far outside the frame until the view has followed the
// aim.
view AimBand(zoom: Zoom) {
  live down = Point.middle_of(planner.placement.aim).y / F64(map_rows)

  <div id="aim-band" style.--aim="{50.0 + 100.0 * (@down - zoom.y) * zoom.scale}%"></div>
}

// An aim that's right on the frame's edge is out of view, whichever way the floats round.
const edge_slack = 0.000001

// If the aim is out of view, this puts it as near the middle as the map's edges allow.
fn showing(zoom: Zoom, aim: Aim) -> Zoom {
  point = Point.middle_of(aim)
  (x, y) = (point.x / F64(map_columns), point.y / F64(map_rows))
  half = 0.5 / zoom.scale
  if max((x - zoom.x).abs(), (y - zoom.y).abs()) < half - edge_slack { return zoom }
  Zoom.new(scale: zoom.scale, x: x.clamp(half, 1.0 - half), y: y.clamp(half, 1.0 - half))
}

view ScaleBar() {
  <g class="scale-bar" transform="translate(5 {map_rows - 5})" aria-hidden="true">
    <path d="M0 -1.2V0H20V-1.2"/>
    <g transform="translate(10 -1.6)"><text class="marker">"2 km"</text></g>
  </g>
}
