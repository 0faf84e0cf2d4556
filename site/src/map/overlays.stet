// What's painted over the whole terrain.
import ../planner
import ../rules/driving { meters_from }
import ../rules/terrain { Ground }
import ./layers { band_of }
import ./outlines { outline_where }

pub view Overlay() {
  <defs>
    <pattern
      id="hatch"
      width="1.6"
      height="1.6"
      patternUnits="userSpaceOnUse"
      patternTransform="rotate(45)"
    >
      <rect width="1.6" height="1.6" fill="#23252c"/>
      <rect width="0.4" height="1.6" fill="#565b68"/>
    </pattern>
  </defs>
  match layers.layer {
    :hazards => <Hazards/>
    :terrain => {}
    :risk => <RiskBands/>
    :driving => <DriveBands/>
  }

  // No layer shows unsurveyed ground as anything else.
  <g class="gaps"><GroundCells ground={:unsurveyed}/></g>
}

view GroundCells(ground: Ground) {
  <path
    class="ground-{ground.name}"
    d={outline_where(spot => planner.region.terrain.ground_at(spot) == ground)}
  />
}

view Hazards() {
  <g class="hazards">
    for ground in Ground.all if ground is not (:safe | :unsurveyed) {
      <GroundCells ground={ground}/>
    }
  </g>
}

view RiskBands() {
  risks = layers.risks else return

  <g class="bands" class.stale={not layers.is_risk_map_current}>
    for band in 0..layers.band_count {
      <path
        class="band-{band}"
        d={outline_where(aim => band_of(risks.at(aim), layers.risk_limits) == band)}
      />
    }
  </g>
}

view DriveBands() {
  target = planner.region.targets.first_where(it => it.science == layers.destination) else return

  <g class="bands">
    for band in 0..layers.band_count {
      <path
        class="band-{band}"
        d={outline_where(spot => {
          meters_from(target.distances, spot) is some(meters)
            and band_of(meters, layers.drive_limits) == band
        })}
      />
    }
    <path class="no-route" d={outline_where(spot => meters_from(target.distances, spot) is none)}/>
  </g>
}
