// The helpers for page tests that go by what's in sight: how the page is scrolled, and how the map
// is zoomed and panned.
import random
import test_tabs { BoundingBox, BrowserTab, css, open_tab }
import ./steps { aim_of, arrows, board, frame }

pub const html = css("html")

// Phones held both ways, split screens, tablets and short desktop windows. The layout changes at
// 704 and 960 px.
pub const windows: List<(Int, Int)> = [
  (320, 568), (390, 844), (360, 320), (480, 320), (568, 320), (640, 480), (667, 375), (703, 540),
  (844, 390), (932, 430), (959, 700), (960, 360), (1280, 400), (1280, 900),
]

pub fn window_of(width: Int, height: Int) -> BoundingBox {
  BoundingBox { x: 0.0, y: 0.0, width: F64(width), height: F64(height) }
}

pub fn holds(outer: BoundingBox, inner: BoundingBox) -> Bool {
  outer.x <= inner.x <= outer.x + outer.width - inner.width
    and outer.y <= inner.y <= outer.y + outer.height - inner.height
}

pub fn is_aim_in_sight(tab: BrowserTab, window: BoundingBox) -> Bool {
  ((x, y), whole) = (aim_of(tab), tab.bounding_box(board))
  aim = BoundingBox {
    x: whole.x + x * whole.width / 240.0,
    y: whole.y + y * whole.height / 160.0,
    width: 0.0,
    height: 0.0,
  }

  holds(window, aim) and holds(tab.bounding_box(frame), aim)
}

pub fn scrolled(tab: BrowserTab) -> F64 { -tab.bounding_box(html).y }

// Turns the wheel until the map's top is this far down the window, or the page ends.
pub fn scroll_map_to(tab: BrowserTab, top: F64) {
  tab.scroll_by(html, 0.0, tab.bounding_box(frame).y - top)
}

// Slides a finger down from a point of the window.
pub fn swipe(tab: BrowserTab, x: F64, y: F64, down: F64) {
  on_page = scrolled(tab) + y
  tab.finger_down(html, x, on_page)
  tab.finger_move(html, x, on_page + down)
  tab.finger_up()
}

// The view starts on the middle of the map. At full zoom it's 60 cells by 40.
pub fn open_zoomed(address: Str = "/", times: Int = 2) -> BrowserTab {
  tab = open_tab(address)
  tab.set_reduced_motion(true)
  for _ in 0..times { tab.click("Zoom in") }
  tab
}

// The part of the map that's in the frame, in cells.
pub fn view_of(tab: BrowserTab) -> BoundingBox {
  (whole, part) = (tab.bounding_box(board), tab.bounding_box(frame))
  [x, y, width, height] = [part.x - whole.x, part.y - whole.y, part.width, part.height].map(
    pixels => (2400.0 * pixels / whole.width).round() / 10.0
  ) else panic("there are four")
  BoundingBox { x, y, width, height }
}

pub fn has_aim(tab: BrowserTab, shown: BoundingBox) -> Bool {
  (x, y) = aim_of(tab)
  shown.x < x < shown.x + shown.width and shown.y < y < shown.y + shown.height
}

pub fn pan(tab: BrowserTab, key: Str, times: Int) {
  for _ in 0..times { tab.press_in(css(".zoomable-frame"), key) }
}

// Zooms and pans the map at random.
pub fn wander(tab: BrowserTab, edit rng: random.Rng) {
  tab.press_in(css(".zoomable-frame"), "0")
  for _ in 0..rng.below(4) { tab.press("+") }
  arrow = arrows[rng.below(4)]
  for _ in 0..rng.below(8) { tab.press(arrow) }
}
