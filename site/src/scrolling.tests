// How a swipe, Tab and the arrow keys scroll the page.
import random
import test_tabs { BoundingBox, css, open_tab }
import ./sight {
  holds, is_aim_in_sight, scroll_map_to, scrolled, swipe, wander, window_of, windows,
}
import ./steps { aim_of, arrows, board, frame, is_aimed_at, open_device, search }

with test_tabs

// The strip 44 px across, along one of the window's sides, that's farthest from the map. It's given
// as a point at its inner edge, where a finger is likeliest to be taken for one on the map.
fn clearest_strip(window: BoundingBox, map: BoundingBox) -> (F64, F64) {
  strips = [
    (window.width - map.x - map.width, (window.width - 44.0, window.height / 2.0)),
    (map.y, (44.0, 44.0)),
    (window.height - map.y - map.height, (44.0, window.height - 44.0)),
  ]

  (strips.max_by(it => it.0.to_int_clamped()) else panic("there are three")).1
}

test "some strip 44 px across scrolls the page, in any window, wherever the map is and however zoomed" {
  set_time_limit(240s)
  zooms = each(0, 2)
  tab = open_device("/", has_touch: true)
  tab.set_reduced_motion(true)
  for _ in 0..zooms { tab.tap("Zoom in") }
  for (width, height) in windows {
    window = window_of(width, height)
    tab.resize(width, height)

    // The map is at the window's top, in its middle, and at its foot.
    for share in [0.0, 0.5, 1.0] {
      scroll_map_to(tab, share * (window.height - tab.bounding_box(frame).height))
      (before, (x, y)) = (scrolled(tab), clearest_strip(window, tab.bounding_box(frame)))
      swipe(tab, x, y, if before > 0.0 { 40.0 } else { -40.0 })
      expect scrolled(tab) != before and is_aimed_at(tab, 146, 64)
    }
  }
}

test "tabbing to an oval that's out of view doesn't scroll, and an arrow key then shows its aim" {
  set_time_limit(120s)
  (x, y, is_searched) = each((230, 150, true), (200, 140, false))
  window = window_of(1280, 900)
  tab = open_tab("/?x={x}&y={y}")
  tab.set_reduced_motion(true)
  tab.resize(1280, 900)
  if is_searched { search(tab) }
  scroll_map_to(tab, 900.0)
  for _ in 0..2 { tab.click("Zoom in") }
  tab.press("shift+tab")
  expect tab.is_focused(css("#oval")) and scrolled(tab) == 0.0
  tab.press("left")
  expect is_aimed_at(tab, x - 1, y) and is_aim_in_sight(tab, window)
  expect holds(window, tab.bounding_box(css(".risk output")))
}

// These are on the map's corners and sides, and the oval is larger than a view at full zoom.
const far_aims: List<(Int, Int)> = [(1, 1), (238, 158), (1, 158), (120, 1), (120, 80)]

test "tabbing to the oval, from either side and any view, never scrolls a map that's all in sight" {
  set_time_limit(240s)
  var rng = random.new(2)
  tab = open_tab("/")
  tab.set_reduced_motion(true)
  for (x, y) in far_aims {
    tab.visit("/?lander=ballistic&x={x}&y={y}")
    for (width, height) in [(320, 568), (844, 390), (1280, 600)] {
      tab.resize(width, height)
      wander(tab, edit rng)
      for (neighbor, key) in [(css(".zoomable-frame"), "tab"), (Text("Zoom in"), "shift+tab")] {
        tab.focus(neighbor)
        scroll_map_to(tab, 1.0 + rng.float() * (F64(height - 2) - tab.bounding_box(frame).height))
        before = tab.bounding_box(board)
        expect holds(window_of(width, height), tab.bounding_box(frame))
        tab.press(key)
        expect tab.is_focused(css("#oval")) and tab.bounding_box(board) == before
      }
    }
  }
}

test "an arrow key leaves the aim in sight, wherever the page and the view were" {
  set_time_limit(240s)
  var rng = random.new(3)
  tab = open_tab("/")
  tab.set_reduced_motion(true)
  for (x, y) in far_aims {
    tab.visit("/?x={x}&y={y}")
    for (width, height) in [(320, 568), (844, 390), (1280, 600)] {
      window = window_of(width, height)
      tab.resize(width, height)
      wander(tab, edit rng)
      tab.focus(css("#oval"))
      for top in [-600.0, -150.0, 600.0] {
        scroll_map_to(tab, top)
        (before, key) = (aim_of(tab), ["", "shift+"][rng.below(2)] + arrows[rng.below(4)])
        tab.press(key)
        expect aim_of(tab) == before or is_aim_in_sight(tab, window)
      }
    }
  }
}

test "an arrow key doesn't scroll the page while the aim is well inside the window" {
  set_time_limit(120s)
  tab = open_tab("/?y=120")
  tab.focus(css("#oval"))
  scroll_map_to(tab, -150.0)
  before = scrolled(tab)
  tab.press("up")
  expect is_aimed_at(tab, 146, 119) and scrolled(tab) == before and tab.bounding_box(frame).y < 0.0
}
