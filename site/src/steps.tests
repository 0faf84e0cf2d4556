// What the page tests do to the map, and read back from it.
import json
import test_tabs { BrowserTab, becomes_true, css, open_blank_tab }
import ./model { figure }
import ./rules/grid { Spot }
import ./rules/pinboard { Pinboard }
import ./rules/placement { Placement }

pub fn open_touch_tab() -> BrowserTab {
  tab = open_blank_tab()
  tab.add_touch_screen()
  tab.visit("/")
  tab
}

// The pins are in a row, and the oval is south of them.
pub fn open_with_pins(count: Size) -> BrowserTab {
  var board = Pinboard()
  for x in 0..count {
    _ = board.add(1, Placement { lander: :precision, aim: Spot { x: 100 + x, y: 20 }, heading: 68 })
  }

  tab = open_blank_tab()
  tab.store(:local, "landing-ellipse-pins", json.encode(board))
  tab.visit("/?lander=precision")
  tab
}

// Moves the pointer to the middle of a cell.
pub fn point_at_cell(tab: BrowserTab, x: Int, y: Int) {
  tab.point_at(css("#board"), F64(x) + 0.5, F64(y) + 0.5)
}

pub fn drag_cells(tab: BrowserTab, from: (Int, Int), to: (Int, Int)) {
  point_at_cell(tab, from.0, from.1)
  tab.pointer_down()
  point_at_cell(tab, to.0, to.1)
  tab.pointer_up()
}

pub fn click_cell(tab: BrowserTab, x: Int, y: Int) { drag_cells(tab, (x, y), (x, y)) }

pub fn is_aimed_at(tab: BrowserTab, x: Int, y: Int) -> Bool {
  tab.attribute(css(".oval"), "transform") == "translate({x}.5 {y}.5)"
}

// Where the oval's middle is drawn, in cells.
pub fn aim_of(tab: BrowserTab) -> (F64, F64) {
  transform = tab.attribute(css(".oval"), "transform") else ""
  (x, y) = transform.replace("translate(", "").replace(")", "").cut(' ')
  (figure(x), figure(y else ""))
}

pub fn text_of(tab: BrowserTab, selector: Str) -> Text { tab.texts(css(selector)).join("|") }

// The cells in a path, whose rectangles are each written like "M3 1h5v1h-5z".
pub fn cells_drawn(tab: BrowserTab, selector: Str) -> List<Spot> {
  path = tab.attribute(css(selector), "d") else panic("it has no outline")
  var cells = List<Spot>()
  for rectangle in path.split('M') {
    numbers =
      rectangle.replace("h", " ").replace("v", " ").words().list().filter_map(it => it.to_int())
    [x, y, length, ..] = numbers else continue
    for east in 0..length { cells.push(Spot { x: x + east, y }) }
  }

  cells
}

pub fn set_ceiling(tab: BrowserTab, percent: Str) {
  tab.type("Ceiling (%)", percent)
  tab.press("tab")
}

pub fn finish_search(tab: BrowserTab) {
  expect tab.count(css("progress")) == 1
  expect becomes_true(10s, () => tab.count(css("progress")) == 0)
}

pub fn search(tab: BrowserTab) {
  tab.click("Search the map")
  finish_search(tab)
}
