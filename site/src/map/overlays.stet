// What's painted over the whole terrain.
import ../planner
import ../rules/terrain { Ground }
import ./outlines { outline_where }

pub view Overlay() {
  <defs>
    <pattern
      id="hatch"
      width="1.6"
      height="1.6"
      patternUnits="userSpaceOnUse"
      patternTransform="rotate(45)"
    >
      <rect width="1.6" height="1.6" fill="#23252c"/>
      <rect width="0.4" height="1.6" fill="#565b68"/>
    </pattern>
  </defs>
  <g class="hazards">
    for ground in Ground.all if ground is not (:safe | :unsurveyed) {
      <GroundCells ground={ground}/>
    }
  </g>
  <g class="gaps"><GroundCells ground={:unsurveyed}/></g>
}

view GroundCells(ground: Ground) {
  <path
    class="ground-{ground.name}"
    d={outline_where(spot => planner.region.terrain.ground_at(spot) == ground)}
  />
}
