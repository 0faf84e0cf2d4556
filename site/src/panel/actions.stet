// The buttons that act on the current placement.
import icons { Icon }
import ../settling
import ../sites/pins

pub view Actions() {
  <div class="actions">
    <button class="primary" disabled={pins.current is not none} on.click={pins.pin_current()}>
      <Icon name={icons.map_pin}/>
      if pins.current is some(number) { "Pinned as site {number}" } else { "Pin this site" }
    </button>
    <button aria-busy={settling.settle.running} on.click={settling.settle()}>
      <Icon name={icons.magnet}/>"Find safer ground"
    </button>
  </div>
}
