// Every short gesture that two fingers can make, starting from the ground.
import test_tabs { BrowserTab, css }
import ./steps { frame, is_aimed_at, open_device }

with test_tabs

// A slide takes a finger away from where it came down, and the next one brings it back.
type Move = press(finger: Int) | slide(finger: Int) | lift(finger: Int)

fn is_down(gesture: [Move], finger: Int) -> Bool {
  gesture.count(it => it == :press(finger)) > gesture.count(it => it == :lift(finger))
}

// Every way to go on until both fingers are up. After four moves, they can only be lifted.
fn gestures_from(start: List<Move>) -> List<List<Move>> {
  if not is_down(start, 1) and not is_down(start, 2) { return [start] }

  var moves = List<Move>()
  for finger in [1, 2] {
    if is_down(start, finger) { moves.push(:lift(finger)) }
    if start.size < 4 {
      moves.push(if is_down(start, finger) { :slide(finger) } else { :press(finger) })
    }
  }

  moves.flat_map(move => gestures_from(start + [move]))
}

// Each home is the cell where that finger comes down, on the map before it's zoomed.
fn make_move(tab: BrowserTab, homes: [(Int, Int)], before: [Move], move: Move, cell_pixels: F64) {
  (:press(finger) | :slide(finger) | :lift(finger)) = move
  (x, y) = homes[finger - 1]
  (left, top) = ((F64(x) + 0.5) * cell_pixels, (F64(y) + 0.5) * cell_pixels)
  match move {
    :press(_) => tab.finger_down(frame, left, top, finger: finger)
    :lift(_) => tab.finger_up(finger: finger)
    :slide(_) => {
      is_away = before.count(it => it == move) % 2 == 1
      tab.finger_move(frame, if is_away { left } else { left + 40.0 }, top, finger: finger)
    }
  }
}

test "the oval moves only for a finger that drags it, or one that taps the ground by itself" {
  set_time_limit(240s)
  is_second_on_oval = each(false, true)
  homes = [(40, 120), if is_second_on_oval { (146, 64) } else { (80, 130) }]
  tab = open_device("/", has_touch: true)
  tab.set_reduced_motion(true)
  tab.press("p")
  cell_pixels = tab.bounding_box(frame).width / 240.0
  for gesture in gestures_from([:press(1)]) {
    for at, move in gesture {
      before = tab.attribute(css(".oval"), "transform")
      make_move(tab, homes, gesture[..at], move, cell_pixels)
      if gesture[..at + 1] == [Move.press(1), Move.lift(1)] {
        expect is_aimed_at(tab, 40, 120)
      } else if not (is_second_on_oval and move == :slide(2)) {
        expect tab.attribute(css(".oval"), "transform") == before
      }
    }

    if not is_aimed_at(tab, 146, 64) { tab.click("Go to site 1") }
    tab.press_in(css(".zoomable-frame"), "0")
  }
}
