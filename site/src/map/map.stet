// The map, as a stack of layers in a frame that zooms.
import extra/zoomable { Zoom, Zoomable }
import ../planner
import ../rehearsal { Landings }
import ../rules/placement { map_columns, map_rows }
import ./backdrop { Backdrop }
import ./dragging
import ./layers
import ./oval_layer { CountedCells, Oval }
import ./overlays { Overlay }
import ./pin_layer { PinnedOvals }
import ./target_layer { Routes, Targets }

pub view MapFrame() {
  var zoom = Zoom.new()

  // The frame takes the pointer over while it pans, so only an element round it hears every
  // move and release.
  <div
    class="map-frame"
    on.pointermove={dragging.watch_tap(event)}
    on.pointerup={dragging.release(event)}
    on.pointercancel={dragging.cancel()}
  >
    <Zoomable label="Map of {planner.region.name}" zoom={edit @zoom} most={4.0}>
      <div
        class="map shows-{layers.layer.name}"
        class.dragging={dragging.is_dragging}
        style.--zoom={@zoom.scale}
      >
        <Backdrop landscape={planner.region.landscape}/>
        <svg viewBox="0 0 {map_columns} {map_rows}" aria-hidden="true"><Overlay/></svg>
        <svg
          id="board"
          viewBox="0 0 {map_columns} {map_rows}"
          on.pointerdown={dragging.press_map(event)}
          on.pointermove={dragging.move(event)}
        >
          <CountedCells/>
          <Routes/>
          <PinnedOvals/>
          <Oval/>
          <Landings/>
          <Targets/>
          <ScaleBar/>
        </svg>
      </div>
    </Zoomable>
  </div>
}

view ScaleBar() {
  <g class="scale-bar" transform="translate(5 {map_rows - 5})" aria-hidden="true">
    <path d="M0 -1.2V0H20V-1.2"/>
    <g transform="translate(10 -1.6)"><text class="marker">"2 km"</text></g>
  </g>
}
