// The science targets, and the rover's routes to them.
import ../planner
import ../rules/driving { route }
import ../rules/typical { start_near }
import ../world/region { Science, Target }

pub view Routes() {
  live routes = routes_in_reach()

  // Routes often share a stretch, so all the dark edges go under all the lines.
  <g class="routes">
    for i, (_, points) in @routes key i { <polyline class="casing" points={points}/> }
    for i, (science, points) in @routes key i {
      <polyline class="target-{science.name}" points={points}/>
    }
  </g>
}

fn routes_in_reach() -> List<(Science, Text)> {
  var routes = List<(Science, Text)>()
  for i, target in planner.region.targets {
    if planner.is_wanted(target.science) and planner.drives[i] is :typical(_) {
      routes.push((target.science, route_to(target)))
    }
  }

  routes
}

fn route_to(target: Target) -> Text {
  start = start_near(planner.placement.aim, planner.under, target.distances) else return ""
  cells = route(planner.region.terrain, target.spot, target.distances, start)
  cells.map(cell => "{cell.x}.5,{cell.y}.5").join(" ")
}

pub view Targets() {
  for i, target in planner.region.targets key i {
    is_cut_off = planner.drives[i] is :unreachable
    is_mostly_cut_off = planner.drives[i] is :mostly_unreachable(_)
    <g
      class="target target-{target.science.name}"
      class.left-out={not planner.is_wanted(target.science)}
      class.cut-off={is_cut_off}
      class.mostly-cut-off={is_mostly_cut_off}
      transform="translate({target.spot.x}.5 {target.spot.y}.5)"
      aria-hidden="true"
    >
      <g class="marker">
        <path d="M0 -2.3L2.3 0L0 2.3L-2.3 0Z"/>
        <text y="-3.6">{target.science.label}</text>
        if is_cut_off { <text class="warning" y="5.6">"unreachable"</text> }

        // On one line, this would run off a phone's map for a target near the edge.
        if is_mostly_cut_off {
          <text class="warning" y="5.6">"mostly "<tspan x="0" dy="3">"unreachable"</tspan></text>
        }
      </g>
    </g>
  }
}
