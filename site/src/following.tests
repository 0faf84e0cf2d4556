// How the view of a zoomed map follows the aim. These go by where things are on the screen.
import test_tabs { BoundingBox, BrowserTab, css, open_tab, wait }
import ./steps { aim_of, is_aimed_at }

with test_tabs

const board = css("#board")
const frame = css(".map-frame")

// The view starts on the middle of the map. At full zoom it's 60 cells by 40.
fn open_zoomed(times: Int = 2) -> BrowserTab {
  tab = open_tab("/")
  tab.set_reduced_motion(true)
  for _ in 0..times { tab.click("Zoom in") }
  tab
}

// The part of the map that's in the frame, in cells.
fn view_of(tab: BrowserTab) -> BoundingBox {
  (whole, part) = (tab.bounding_box(board), tab.bounding_box(frame))
  [x, y, width, height] = [part.x - whole.x, part.y - whole.y, part.width, part.height].map(
    pixels => (2400.0 * pixels / whole.width).round() / 10.0
  ) else panic("there are four")
  BoundingBox { x, y, width, height }
}

fn has_aim(tab: BrowserTab, shown: BoundingBox) -> Bool {
  (x, y) = aim_of(tab)
  shown.x < x < shown.x + shown.width and shown.y < y < shown.y + shown.height
}

fn pan(tab: BrowserTab, key: Str, times: Int) {
  for _ in 0..times { tab.press_in(css(".zoomable-frame"), key) }
}

test "the view follows an oval that's moved by the keys, and then stays where it's panned to" {
  set_time_limit(120s)
  tab = open_zoomed()
  for _ in 0..8 { tab.press_in(css("#oval"), "shift+right") }
  expect tab.is_visible("Aimed at 22.6 km E, 6.4 km S")
  expect has_aim(tab, view_of(tab)) and view_of(tab).width == 60.0

  pan(tab, "left", 20)
  panned = view_of(tab)
  wait(300ms)
  expect view_of(tab) == panned and not has_aim(tab, panned) and is_aimed_at(tab, 226, 64)
}
