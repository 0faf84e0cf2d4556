// The buttons that act on the current placement.
import icons { Icon }
import ../rehearsal
import ../settling
import ../sites/pins

pub view Actions() {
  <div class="actions">
    <button class="primary" disabled={pins.current is not none} on.click={pins.pin_current()}>
      <Icon name={icons.map_pin}/>
      if pins.current is some(number) { "Pinned as site {number}" } else { "Pin this site" }
    </button>
    <button aria-busy={settling.settle.running} on.click={settling.settle()}>
      <Icon name={icons.magnet}/>"Find safer ground"
    </button>
    <button on.click={rehearsal.fly_batch()}>
      <Icon name={icons.dices}/>"Fly {rehearsal.batch_size} landings"
    </button>
    <rehearsal.Outcome/>
  </div>
}
