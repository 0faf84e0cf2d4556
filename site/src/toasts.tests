// Where the toasts are on the screen.
import test_tabs { css, open_tab }
import ./steps { open_with_pins, text_of }

with test_tabs

test "a toast leaves the region's name, its arrow and the risk clear" {
  set_time_limit(120s)
  tab = open_tab("/")
  tab.resize(1000, 800)
  tab.press("p")
  toast = tab.bounding_box(css(".toast"))
  expect tab.bounding_boxes(css(".region h2, .risk output")).all(box => not box.overlaps(toast))
  tab.click("Next region")
  expect text_of(tab, ".region small") == "Region 2" and tab.count(css(".toast")) == 1
}

test "no toast covers the masthead or the risk, in any window, however many there are" {
  set_time_limit(240s)
  count = each(1, 14)
  tab = open_with_pins(20)
  tab.set_reduced_motion(true)

  // The region is full, so each press adds a warning, and those never replace each other.
  for _ in 0..count { tab.press("p") }

  // The layout changes at 704 and 960 px.
  for width in [320, 360, 400, 480, 600, 703, 704, 800, 959, 960, 1000, 1120, 1280, 1440] {
    for height in [360, 640, 800, 1100] {
      tab.resize(width, height)
      expect tab.count(css(".toast")) == count
      stack = tab.bounding_box(css(".toasts"))
      (masthead, risk) =
        (tab.bounding_box(css(".page > header")), tab.bounding_box(css(".risk output")))
      expect masthead.y == 0.0 and not stack.overlaps(masthead) and not stack.overlaps(risk)
      expect 0.0 <= stack.x <= F64(width) - stack.width and stack.y + stack.height <= F64(height)

      // This step fails if a toast has spilled out of the stack and over the risk.
      if risk.y + risk.height < F64(height) { tab.point_at(css(".risk output"), 5.0, 5.0) }
    }
  }
}
