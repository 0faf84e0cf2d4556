// The pinned sites on the map. A click on one's number takes the oval there.
import ../sites/pins
import ./viewport

pub view PinnedOvals() {
  for pin in pins.sites if pin.number != pins.current {
    <g
      class="pinned"
      transform="translate({pin.site.placement.aim.x}.5 {pin.site.placement.aim.y}.5)"
      aria-hidden="true"
    >
      <ellipse
        rx={pin.site.placement.lander.half_length}
        ry={pin.site.placement.lander.half_width}
        transform="rotate({pin.site.placement.heading - 90})"
      />
      <circle
        class="marker"
        r="2.95"
        role="presentation"
        on.pointerdown={event.stop_propagation()}
        on.click={viewport.go_to_from_map(pin.site.placement)}
      />
    </g>
  }
}

// These are drawn over the targets, so that they can be read. The circles above take their clicks,
// from under the oval, so that a number never gets in the way of a drag.
pub view PinNumbers() {
  for pin in pins.sites if pin.number != pins.current {
    <g
      class="pin-mark"
      transform="translate({pin.site.placement.aim.x}.5 {pin.site.placement.aim.y}.5)"
      aria-hidden="true"
    >
      <g class="marker">
        <circle r="2.7"/>
        <text y="1.1">"{pin.number}"</text>
      </g>
    </g>
  }
}
