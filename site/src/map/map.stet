// The map, as a stack of layers in a frame that zooms.
import ../planner
import ../rehearsal { Landings }
import ../rules/placement { map_columns, map_rows }
import ./backdrop { Backdrop }
import ./candidate_layer { CandidateMarks }
import ./dragging
import ./layers
import ./oval_layer { ClearanceCircle, CountedCells, Oval }
import ./overlays { Overlay }
import ./pin_layer { PinNumbers, PinnedOvals }
import ./target_layer { Routes, Targets }
import ./viewport { Viewport }

pub view MapFrame() {
  // The frame takes the pointer over while it pans, so only an element round it hears every
  // move and release.
  <Viewport
    on.pointermove={dragging.watch_tap(event)}
    on.pointerup={dragging.release(event)}
    on.pointercancel={dragging.cancel()}
  >
    view picture(scale) {
      <div
        class="map shows-{layers.layer.name}"
        class.dragging={dragging.is_dragging}
        style.--zoom={scale}
      >
        <Backdrop landscape={planner.region.landscape}/>
        <svg viewBox="0 0 {map_columns} {map_rows}" aria-hidden="true"><Overlay/></svg>
        <svg
          id="board"
          viewBox="0 0 {map_columns} {map_rows}"
          on.pointerdown={dragging.press_map(event)}
          on.pointermove={dragging.move(event)}
        >
          <CountedCells/>
          <Routes/>
          <PinnedOvals/>
          <ClearanceCircle/>
          <Oval/>
          <Landings/>
          <Targets/>
          <CandidateMarks/>
          <PinNumbers/>
          <ScaleBar/>
        </svg>
      </div>
    }
  </Viewport>
}

view ScaleBar() {
  <g class="scale-bar" transform="translate(5 {map_rows - 5})" aria-hidden="true">
    <path d="M0 -1.2V0H20V-1.2"/>
    <g transform="translate(10 -1.6)"><text class="marker">"2 km"</text></g>
  </g>
}
