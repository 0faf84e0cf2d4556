// The page fits its window, and every figure is whole.
import test_tabs { BrowserTab, css, open_tab }
import ./steps { open_device, open_with_pins, search, text_of }

with test_tabs

test "a narrow phone shows the whole of each chance, before a search and after Pin all" {
  set_time_limit(120s)
  width = each(320, 360)
  tab = open_device("/?region=23&x=164&y=60", has_touch: each(true, false))
  tab.resize(width, 740)
  expect text_of(tab, ".risk output, .off-aim strong") == "0.6%|1.3%"
  expect not tab.overflows_horizontally(css("html"))
  for box in tab.bounding_boxes(css(".risk output, .off-aim strong, .chance")) {
    expect box.x + box.width <= F64(width)
  }

  search(tab)
  tab.click("Pin all")
  expect not tab.overflows_horizontally(css("html"))
}

test "the page fits a phone, with sites pinned" {
  set_time_limit(120s)
  tab = open_tab("/")
  tab.resize(360, 740)
  tab.click("Pin this site")
  tab.click("Driving")
  expect not tab.overflows_horizontally(css("html"))
}

test "the page fits a phone, with candidates listed" {
  set_time_limit(120s)
  tab = open_tab(each("/", "/?region=2", "/?region=2&lander=ballistic&ceiling=5.6"))
  tab.resize(360, 740)
  search(tab)
  tab.click("Pin all")
  expect not tab.overflows_horizontally(css("html"))
}

test "a phone shows the clearance's whole line, in one row" {
  set_time_limit(120s)
  tab = open_tab(each("/?region=23&x=164&y=60", "/?x=110&y=33"))
  tab.resize(360, 740)
  (line, above) =
    (tab.bounding_box(css(".clearance small")), tab.bounding_box(css(".whole .cells")))
  expect line.x >= 0.0 and line.x + line.width <= 360.0 and line.height.is_near(above.height, 1.0)
  expect not tab.overflows_horizontally(css(".clearance"))
  expect not tab.overflows_horizontally(css("html"))
}

test "the table's last column isn't cut off, at any width" {
  set_time_limit(120s)
  tab = open_with_pins(20)
  for width in 360..=1440 by 40 {
    tab.resize(width, 800)
    (room, last) =
      (tab.bounding_box(css(".compared > :first-child")), tab.bounding_box("Remove site 1"))
    expect last.x + last.width <= room.x + room.width
  }
}

// None of these may hold anything wider than itself, which would spill out or be cut off. The table
// sets its Remove buttons out into its margin, where they're whole.
const boxes = css(
  "html, .page > header, aside, .guide, :is(.layer-bar, .approach, aside) :not(option), "
    + ".data-table, td:not(.table-actions)"
)

// The layout changes at 704, 768 and 960 px, and a short window narrows the map's column.
const windows_to_fit: List<(Int, Int)> = [
  (320, 568), (340, 740), (360, 320), (375, 667), (414, 896), (480, 320), (568, 320), (703, 900),
  (704, 900), (767, 900), (768, 1024), (844, 390), (959, 700), (960, 700), (1280, 900),
]

fn expect_to_fit(tab: BrowserTab) {
  for (width, height) in windows_to_fit {
    tab.resize(width, height)
    expect not tab.overflows_horizontally(boxes)
  }
}

test "nothing is wider than its place, from 320 px up, with the longest figures and on each screen" {
  set_time_limit(240s)
  tab = open_device("/", has_touch: each(true, false))
  tab.resize(320, 740)
  for (address, longest) in [
    ("/?region=24&lander=precision&x=0&y=35&heading=62", "100.0%"),
    ("/?region=23&x=90&y=40&heading=80", "Mostly unreachable"),
    ("/?region=23&lander=ballistic&x=164&y=100&error=1000&ceiling=20", "1,000 m"),
  ] {
    tab.visit(address)
    tab.press("p")
    expect tab.has_text(css("aside"), longest)
    expect_to_fit(tab)
  }

  search(tab)
  tab.click("Pin all")
  for label in ["Risk map", "Driving", "How it works"] {
    tab.click(label)
    expect_to_fit(tab)
  }
}
