// Where the toasts are on the screen.
import test_tabs { css, open_tab }
import ./steps { text_of }

with test_tabs

test "a toast leaves the region's name, its arrow and the risk clear" {
  set_time_limit(120s)
  tab = open_tab("/")
  tab.resize(1000, 800)
  tab.press("p")
  toast = tab.bounding_box(css(".toast"))
  expect tab.bounding_boxes(css(".region h2, .risk output")).all(box => not box.overlaps(toast))
  tab.click("Next region")
  expect text_of(tab, ".region small") == "Region 2" and tab.count(css(".toast")) == 1
}
