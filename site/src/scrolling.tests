// What's in the window, and how the page scrolls.
import test_tabs { BoundingBox, BrowserTab, css }
import ./steps { aim_of, is_aimed_at, open_touch_tab, search, text_of }

with test_tabs

const html = css("html")
const frame = css(".map-frame")

fn window_of(width: Int, height: Int) -> BoundingBox {
  BoundingBox { x: 0.0, y: 0.0, width: F64(width), height: F64(height) }
}

fn holds(outer: BoundingBox, inner: BoundingBox) -> Bool {
  outer.x <= inner.x <= outer.x + outer.width - inner.width
    and outer.y <= inner.y <= outer.y + outer.height - inner.height
}

fn is_aim_in_sight(tab: BrowserTab, window: BoundingBox) -> Bool {
  ((x, y), board) = (aim_of(tab), tab.bounding_box(css("#board")))
  aim = BoundingBox {
    x: board.x + x * board.width / 240.0,
    y: board.y + y * board.height / 160.0,
    width: 0.0,
    height: 0.0,
  }

  holds(window, aim) and holds(tab.bounding_box(frame), aim)
}

fn scrolled(tab: BrowserTab) -> F64 { -tab.bounding_box(html).y }

// Slides a finger down from a point of the window.
fn swipe(tab: BrowserTab, x: F64, y: F64, down: F64) {
  on_page = scrolled(tab) + y
  tab.finger_down(html, x, on_page)
  tab.finger_move(html, x, on_page + down)
  tab.finger_up()
}

// The swipes start 44 px from the window's right side.
fn swipe_to(tab: BrowserTab, window: BoundingBox, target: Str) {
  for _ in 0..20 {
    box = tab.bounding_box(target)
    if holds(window, box) { break }
    swipe(tab, window.width - 44.0, window.height / 2.0, if box.y < 0.0 { 150.0 } else { -150.0 })
  }

  expect holds(window, tab.bounding_box(target))
}

test "on a phone held sideways, a chosen site is in sight, and swipes lead to its risk and back" {
  set_time_limit(240s)
  (width, height) = each((844, 390), (932, 430), (667, 375))
  window = window_of(width, height)
  tab = open_touch_tab()
  tab.set_reduced_motion(true)
  tab.resize(width, height)
  search(tab)
  tab.tap("Pin all")
  for zooms in [0, 2] {
    for site in ["Go to candidate E", "Go to site 5"] {
      tab.press_in(css(".zoomable-frame"), "0")
      for _ in 0..zooms { tab.tap("Zoom in") }
      tab.tap(site)
      expect is_aim_in_sight(tab, window)
      for target in [css(".risk output"), Text(site)] { swipe_to(tab, window, target) }
      expect is_aimed_at(tab, 166, 25) and text_of(tab, ".risk output") == "3.4%"
    }
  }
}
