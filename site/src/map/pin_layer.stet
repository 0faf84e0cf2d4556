// The pinned sites on the map. A click on one's number takes the oval there.
import ../planner
import ../sites/pins

pub view PinnedOvals() {
  for site in pins.sites if site.number != pins.current {
    <g
      class="pinned"
      transform="translate({site.placement.aim.x}.5 {site.placement.aim.y}.5)"
      aria-hidden="true"
    >
      <ellipse
        rx={site.placement.lander.half_length}
        ry={site.placement.lander.half_width}
        transform="rotate({site.placement.heading - 90})"
      />
      <g
        class="marker"
        role="presentation"
        on.pointerdown={event.stop_propagation()}
        on.click={planner.place(site.placement)}
      >
        <circle r="2.7"/>
        <text y="1.1">"{site.number}"</text>
      </g>
    </g>
  }
}
