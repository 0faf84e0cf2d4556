// The page fits its window, and every figure is whole.
import test_tabs { BrowserTab, css, open_blank_tab }
import ./steps { search, text_of }

with test_tabs

fn open_window(address: Str, width: Int, has_touch: Bool) -> BrowserTab {
  tab = open_blank_tab()
  if has_touch { tab.add_touch_screen() }
  tab.visit(address)
  tab.resize(width, 740)
  tab
}

test "a narrow phone shows the whole of each chance, before a search and after Pin all" {
  set_time_limit(120s)
  width = each(320, 360)
  tab = open_window("/?region=23&x=164&y=60", width, each(true, false))
  expect text_of(tab, ".risk output, .off-aim strong") == "0.6%|1.3%"
  expect not tab.overflows_horizontally(css("html"))
  for box in tab.bounding_boxes(css(".risk output, .off-aim strong, .chance")) {
    expect box.x + box.width <= F64(width)
  }

  search(tab)
  tab.click("Pin all")
  expect not tab.overflows_horizontally(css("html"))
}
