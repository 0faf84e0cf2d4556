// What's in the window, and how the page scrolls.
import random
import test_tabs { BoundingBox, BrowserTab, css, open_tab }
import ./steps { aim_of, arrows, board, frame, is_aimed_at, open_device, search, text_of }

with test_tabs

const html = css("html")

fn window_of(width: Int, height: Int) -> BoundingBox {
  BoundingBox { x: 0.0, y: 0.0, width: F64(width), height: F64(height) }
}

fn holds(outer: BoundingBox, inner: BoundingBox) -> Bool {
  outer.x <= inner.x <= outer.x + outer.width - inner.width
    and outer.y <= inner.y <= outer.y + outer.height - inner.height
}

fn is_aim_in_sight(tab: BrowserTab, window: BoundingBox) -> Bool {
  ((x, y), whole) = (aim_of(tab), tab.bounding_box(board))
  aim = BoundingBox {
    x: whole.x + x * whole.width / 240.0,
    y: whole.y + y * whole.height / 160.0,
    width: 0.0,
    height: 0.0,
  }

  holds(window, aim) and holds(tab.bounding_box(frame), aim)
}

fn scrolled(tab: BrowserTab) -> F64 { -tab.bounding_box(html).y }

// Turns the wheel until the map's top is this far down the window, or the page ends.
fn scroll_map_to(tab: BrowserTab, top: F64) {
  tab.scroll_by(html, 0.0, tab.bounding_box(frame).y - top)
}

// Slides a finger down from a point of the window.
fn swipe(tab: BrowserTab, x: F64, y: F64, down: F64) {
  on_page = scrolled(tab) + y
  tab.finger_down(html, x, on_page)
  tab.finger_move(html, x, on_page + down)
  tab.finger_up()
}

// The swipes start 44 px from the window's right side.
fn swipe_to(tab: BrowserTab, window: BoundingBox, target: Str) {
  for _ in 0..20 {
    box = tab.bounding_box(target)
    if holds(window, box) { break }
    (y, down) = if box.y < 0.0 { (40.0, 300.0) } else { (340.0, -300.0) }
    swipe(tab, window.width - 44.0, y, down)
  }

  expect holds(window, tab.bounding_box(target))
}

test "on a phone held sideways, a chosen site is in sight, and swipes lead to its risk and back" {
  set_time_limit(240s)
  (width, height) = each((844, 390), (932, 430), (667, 375))
  window = window_of(width, height)
  tab = open_device("/", has_touch: true)
  tab.set_reduced_motion(true)
  tab.resize(width, height)
  search(tab)
  tab.tap("Pin all")
  for zooms in [0, 2] {
    for site in ["Go to candidate E", "Go to site 5"] {
      tab.press_in(css(".zoomable-frame"), "0")
      for _ in 0..zooms { tab.tap("Zoom in") }
      tab.tap(site)
      expect is_aim_in_sight(tab, window)
      for target in [css(".risk output"), Text(site)] { swipe_to(tab, window, target) }
      expect is_aimed_at(tab, 166, 25) and text_of(tab, ".risk output") == "3.4%"
    }
  }
}

// Phones held both ways, split screens, tablets and short desktop windows. The layout changes at
// 704 and 960 px.
const windows: List<(Int, Int)> = [
  (320, 568), (390, 844), (360, 320), (480, 320), (568, 320), (640, 480), (667, 375), (703, 540),
  (844, 390), (932, 430), (959, 700), (960, 360), (1280, 400), (1280, 900),
]

// The strip 44 px across, along one of the window's sides, that's farthest from the map. It's given
// as a point at its inner edge, where a finger is likeliest to be taken for one on the map.
fn clearest_strip(window: BoundingBox, map: BoundingBox) -> (F64, F64) {
  strips = [
    (window.width - map.x - map.width, (window.width - 44.0, window.height / 2.0)),
    (map.y, (44.0, 44.0)),
    (window.height - map.y - map.height, (44.0, window.height - 44.0)),
  ]

  (strips.max_by(it => it.0.to_int_clamped()) else panic("there are three")).1
}

test "some strip 44 px across scrolls the page, in any window, wherever the map is and however zoomed" {
  set_time_limit(240s)
  zooms = each(0, 2)
  tab = open_device("/", has_touch: true)
  tab.set_reduced_motion(true)
  for _ in 0..zooms { tab.tap("Zoom in") }
  for (width, height) in windows {
    window = window_of(width, height)
    tab.resize(width, height)

    // The map is at the window's top, in its middle, and at its foot.
    for share in [0.0, 0.5, 1.0] {
      scroll_map_to(tab, share * (window.height - tab.bounding_box(frame).height))
      (before, (x, y)) = (scrolled(tab), clearest_strip(window, tab.bounding_box(frame)))
      swipe(tab, x, y, if before > 0.0 { 40.0 } else { -40.0 })
      expect scrolled(tab) != before and is_aimed_at(tab, 146, 64)
    }
  }
}

// Zooms and pans the map at random.
fn wander(tab: BrowserTab, edit rng: random.Rng) {
  tab.press_in(css(".zoomable-frame"), "0")
  for _ in 0..rng.below(4) { tab.press("+") }
  arrow = arrows[rng.below(4)]
  for _ in 0..rng.below(8) { tab.press(arrow) }
}

test "going to a site shows its aim, in any window and from any view, even if the oval is there" {
  set_time_limit(240s)
  var rng = random.new(1)
  tab = open_device("/", has_touch: true)
  tab.set_reduced_motion(true)
  for (x, y) in [(239, 0), (0, 159)] {
    tab.visit("/?lander=precision&x={x}&y={y}")
    tab.press("p")
  }

  search(tab)
  sites = ["site 1", "site 2", "candidate A", "candidate E"]
  for (width, height) in windows {
    tab.resize(width, height)
    site = sites[rng.below(sites.size)]
    for _ in 0..2 {
      wander(tab, edit rng)
      tab.press_in("Go to {site}", "enter")
      expect is_aim_in_sight(tab, window_of(width, height))
    }
  }
}

test "going to a site by its mark on the map shows its aim, though that was outside the window" {
  set_time_limit(120s)
  tab = open_device("/", has_touch: true)
  tab.resize(844, 390)
  tab.visit("/?region=2&x=30&y=140")
  tab.press("p")
  search(tab)
  (mark, x, y) = each(
    (".pinned .marker", 30, 140),
    (".candidate-mark[transform='translate(190.5 132.5)'] rect", 190, 132),
  )
  tab.tap("Go to candidate A")
  (box, window) = (tab.bounding_box(css(mark)), window_of(844, 390))

  // Only the mark's top is in the window.
  scroll_map_to(tab, 386.0 - (box.y - tab.bounding_box(frame).y))
  expect tab.bounding_box(css(mark)).y > 385.0
  tab.finger_down(html, box.x + box.width / 2.0, scrolled(tab) + 389.0)
  tab.finger_up()
  expect is_aimed_at(tab, x, y) and is_aim_in_sight(tab, window)
}

test "tabbing to an oval that's out of view doesn't scroll, and an arrow key then shows its aim" {
  set_time_limit(120s)
  (x, y, is_searched) = each((230, 150, true), (200, 140, false))
  window = window_of(1280, 900)
  tab = open_tab("/?x={x}&y={y}")
  tab.set_reduced_motion(true)
  tab.resize(1280, 900)
  if is_searched { search(tab) }
  scroll_map_to(tab, 900.0)
  for _ in 0..2 { tab.click("Zoom in") }
  tab.press("shift+tab")
  expect tab.is_focused(css("#oval")) and scrolled(tab) == 0.0
  tab.press("left")
  expect is_aimed_at(tab, x - 1, y) and is_aim_in_sight(tab, window)
  expect holds(window, tab.bounding_box(css(".risk output")))
}

// These are on the map's corners and sides, and the oval is larger than a view at full zoom.
const far_aims: List<(Int, Int)> = [(1, 1), (238, 158), (1, 158), (120, 1), (120, 80)]

test "tabbing to the oval, from either side and any view, never scrolls a map that's all in sight" {
  set_time_limit(240s)
  var rng = random.new(2)
  tab = open_tab("/")
  tab.set_reduced_motion(true)
  for (x, y) in far_aims {
    tab.visit("/?lander=ballistic&x={x}&y={y}")
    for (width, height) in [(320, 568), (844, 390), (1280, 600)] {
      tab.resize(width, height)
      wander(tab, edit rng)
      for (neighbor, key) in [(css(".zoomable-frame"), "tab"), (Text("Zoom in"), "shift+tab")] {
        tab.focus(neighbor)
        scroll_map_to(tab, 1.0 + rng.float() * (F64(height - 2) - tab.bounding_box(frame).height))
        before = tab.bounding_box(board)
        expect holds(window_of(width, height), tab.bounding_box(frame))
        tab.press(key)
        expect tab.is_focused(css("#oval")) and tab.bounding_box(board) == before
      }
    }
  }
}

test "an arrow key leaves the aim in sight, wherever the page and the view were" {
  set_time_limit(240s)
  var rng = random.new(3)
  tab = open_tab("/")
  tab.set_reduced_motion(true)
  for (x, y) in far_aims {
    tab.visit("/?x={x}&y={y}")
    for (width, height) in [(320, 568), (844, 390), (1280, 600)] {
      window = window_of(width, height)
      tab.resize(width, height)
      wander(tab, edit rng)
      tab.focus(css("#oval"))
      for top in [-600.0, -150.0, 600.0] {
        scroll_map_to(tab, top)
        (before, key) = (aim_of(tab), ["", "shift+"][rng.below(2)] + arrows[rng.below(4)])
        tab.press(key)
        expect aim_of(tab) == before or is_aim_in_sight(tab, window)
      }
    }
  }
}

test "an arrow key doesn't scroll the page while the aim is well inside the window" {
  set_time_limit(120s)
  tab = open_tab("/?y=120")
  tab.focus(css("#oval"))
  scroll_map_to(tab, -150.0)
  before = scrolled(tab)
  tab.press("up")
  expect is_aimed_at(tab, 146, 119) and scrolled(tab) == before and tab.bounding_box(frame).y < 0.0
}
