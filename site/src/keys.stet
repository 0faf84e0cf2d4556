// The keyboard's shortcuts, and the arrow keys that move the oval.
import widgets/shortcuts { Command, Listener }
import ./guide
import ./map/dragging
import ./map/layers { Layer }
import ./map/viewport
import ./planner
import ./rehearsal
import ./settling
import ./sites/pins

pub type Shortcut = turn(degrees: Int) | pin | settle | fly | show(Layer) | cancel_drag | guide

pub const commands: List<Command<Shortcut>> = [
  Command { id: :turn(-1), label: "Turn left", keys: "q" },
  Command { id: :turn(1), label: "Turn right", keys: "e" },
  Command { id: :pin, label: "Pin this site", keys: "p" },
  Command { id: :settle, label: "Find safer ground", keys: "s" },
  Command { id: :fly, label: "Fly test landings", keys: "f" },
  Command { id: :cancel_drag, label: "Cancel a drag", keys: "escape" },
  Command { id: :show(:hazards), label: "Show hazards", keys: "1" },
  Command { id: :show(:terrain), label: "Show terrain", keys: "2" },
  Command { id: :show(:risk), label: "Show the risk map", keys: "3" },
  Command { id: :show(:driving), label: "Show driving", keys: "4" },
  Command { id: :guide, label: "Open this guide", keys: "?" },
]

var listener = Listener()

pub fn press(event: KeyEvent) {
  shortcut = @listener.press(event, commands) else return
  match shortcut {
    :turn(degrees) => planner.turn_to(planner.placement.heading + degrees)
    :pin => pins.pin_current()
    :settle => settling.settle()
    :fly => rehearsal.fly_batch()
    :show(layer) => layers.show(layer)
    :cancel_drag => dragging.cancel()
    :guide => guide.open()
  }
}

// The arrow keys aren't shortcuts, since they belong to the oval only while it has the focus.
pub fn press_arrow(event: KeyEvent) {
  if event.ctrl or event.alt or event.meta { return }

  (east, south) = match event.key {
    "ArrowLeft" => (-1, 0)
    "ArrowRight" => (1, 0)
    "ArrowUp" => (0, -1)
    "ArrowDown" => (0, 1)
    else => return
  }

  event.prevent_default()
  cells = if event.shift { 10 } else { 1 }
  viewport.step_by_key(east * cells, south * cells)
}
