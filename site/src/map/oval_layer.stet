// The oval, the cells that are counted under it, its clearance, and the handles that turn it.
import ../keys
import ../planner
import ../rules/grid { cell_meters }
import ../rules/oval { scale_holding }
import ../rules/placement { Corridor }
import ../rules/terrain { Ground }
import ../words
import ./dragging
import ./outlines { outline }

// How many cells beyond the oval's ends its handles are.
const handle_gap = 6

pub view CountedCells() {
  <g class="counted">
    for ground in Ground.all {
      <path
        class="ground-{ground.name}"
        d={outline(planner.under.filter(it => it.ground == ground).map(it => it.spot))}
      />
    }
  </g>
}

pub view ClearanceCircle() {
  live aim = planner.placement.aim
  live radius = F64(planner.clearance.meters) / F64(cell_meters)

  if planner.clearance.meters > 0 {
    <g
      class="clearance-circle ground-safe"
      transform="translate({@aim.x}.5 {@aim.y}.5)"
      aria-hidden="true"
    >
      <circle class="casing" r={@radius}/>
      <circle class="line" r={@radius}/>
    </g>
  }
}

pub view Oval() {
  live placement = planner.placement
  live length = @placement.lander.half_length
  live width = @placement.lander.half_width
  live reach = @length + handle_gap

  <g class="oval" transform="translate({@placement.aim.x}.5 {@placement.aim.y}.5)">
    <path class="corridor" d={corridor_arc(planner.plan.corridor, F64(@reach))}/>
    <path
      class="corridor"
      d={corridor_arc(planner.plan.corridor, F64(@reach))}
      transform="rotate(180)"
    />
    <g class="turned" transform="rotate({@placement.heading - 90})">
      <path class="axis" d="M{-@reach} 0H{-@length}M{@length} 0H{@reach}M-1.5 0h3M0 -1.5v3"/>
      for scale in [scale_holding(0.5), scale_holding(0.9)] key scale.to_fixed(2) {
        <ellipse class="ring" rx={scale * F64(@length)} ry={scale * F64(@width)}/>
      }
      <ellipse class="casing" rx={@length} ry={@width}/>
      <ellipse
        id="oval"
        rx={@length}
        ry={@width}
        tabindex="0"
        role="application"
        aria-label="Landing oval at {words.position(@placement.aim)}. The arrow keys move it."
        on.pointerdown={dragging.press_part(:body)}
        on.pointermove={}
        on.keydown={keys.press_arrow(event)}
      />
      <Handle x={-@reach} class="back"/>
      <Handle x={@reach} class="front"/>
    </g>
  </g>
}

// Each handle's arrow points the way that the lander flies.
view Handle(x: Int, ...g) {
  <g transform="translate({x} 0)" ...>
    <g class="handle marker" on.pointerdown={dragging.press_part(:handle)} on.pointermove={}>
      <circle class="reach" r="4.5"/>
      <circle r="2.4"/>
      <path d="M-0.5 -1.1L0.7 0L-0.5 1.1"/>
    </g>
  </g>
}

// The track that a handle runs along.
fn corridor_arc(corridor: Corridor, radius: F64) -> Text {
  "M{toward(corridor.first, radius)}A{radius} {radius} 0 0 1 {toward(corridor.last, radius)}"
}

fn toward(heading: Int, radius: F64) -> Text {
  angle = F64(heading).to_radians()
  "{(radius * angle.sin()).to_fixed(2)} {(-radius * angle.cos()).to_fixed(2)}"
}
