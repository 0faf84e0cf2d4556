// The map, as a stack of layers in a frame that zooms.
import extra/zoomable { Zoomable }
import ../planner
import ../rules/placement { map_columns, map_rows }
import ../rules/terrain { Ground }
import ./backdrop { Backdrop }
import ./outlines { outline_where }

pub view Map() {
  <Zoomable label="Map of {planner.region.name}" most={5.0}>
    <div class="map">
      <Backdrop landscape={planner.region.landscape}/>
      <svg viewBox="0 0 {map_columns} {map_rows}" aria-hidden="true">
        for ground in Ground.all if ground != :safe {
          <path
            class="ground-{ground.name}"
            d={outline_where(spot => planner.region.terrain.ground_at(spot) == ground)}
          />
        }
      </svg>
    </div>
  </Zoomable>
}
