// The pinned sites on the map. A click on one's number takes the oval there.
import ../sites/pins
import ./viewport

pub view PinnedOvals() {
  for site in pins.sites if site.number != pins.current {
    <g
      class="pinned"
      transform="translate({site.placement.aim.x}.5 {site.placement.aim.y}.5)"
      aria-hidden="true"
    >
      <ellipse
        rx={site.placement.lander.half_length}
        ry={site.placement.lander.half_width}
        transform="rotate({site.placement.heading - 90})"
      />
      <circle
        class="marker"
        r="2.95"
        role="presentation"
        on.pointerdown={event.stop_propagation()}
        on.click={viewport.go_to_from_map(site.placement)}
      />
    </g>
  }
}

// These are drawn over the targets, so that they can be read. The circles above take their clicks,
// from under the oval, so that a number never gets in the way of a drag.
pub view PinNumbers() {
  for site in pins.sites if site.number != pins.current {
    <g
      class="pin-mark"
      transform="translate({site.placement.aim.x}.5 {site.placement.aim.y}.5)"
      aria-hidden="true"
    >
      <g class="marker">
        <circle r="2.7"/>
        <text y="1.1">"{site.number}"</text>
      </g>
    </g>
  }
}
