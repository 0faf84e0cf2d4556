// The helpers that page tests share: how they open the page, act on it and read it back.
import test_tabs { BrowserTab, becomes_true, css, open_blank_tab }
import ./model { figure }
import ./rules/grid { Spot }

// The board is the whole map, and the frame shows as much of it as the zoom allows.
pub const board = css("#board")
pub const frame = css(".map-frame")

pub const arrows: List<Text> = ["left", "right", "up", "down"]
pub const pins_key = "landing-ellipse-pins"

// A touch screen and a language have to be set before the page loads.
pub fn open_device(address: Str, has_touch: Bool = false, language: Str? = none) -> BrowserTab {
  tab = open_blank_tab()
  if has_touch { tab.add_touch_screen() }
  if language is some(tag) { tab.set_language(tag) }
  tab.visit(address)
  tab
}

// A pin in region 1, as it's saved. It's written by hand, so it may be one that the page wouldn't
// save.
pub fn saved_pin(
  number: Int,
  x: Int,
  y: Int = 20,
  lander: Str = "precision",
  heading: Int = 68,
) -> Text {
  """
    \{"region":1,"number":{number},"placement":
    \{"lander":"{lander}","aim":\{"x":{x},"y":{y}},"heading":{heading}}}
    """
}

pub fn store_pins(tab: BrowserTab, pins: [Text]) {
  tab.store(:local, pins_key, `{"pins":[` + pins.join(",") + "]}")
}

pub fn open_with_saved(pins: [Text], address: Str = "/") -> BrowserTab {
  tab = open_blank_tab()
  store_pins(tab, pins)
  tab.visit(address)
  tab
}

// The pins are in a row, and the oval is south of them.
pub fn open_with_pins(count: Size) -> BrowserTab {
  pins = List.filled_by(count, at => saved_pin(at + 1, 100 + at))
  open_with_saved(pins, address: "/?lander=precision")
}

pub fn pin_at(tab: BrowserTab, query: Str) {
  tab.visit("/?{query}")
  tab.click("Pin this site")
}

// Moves the pointer to the middle of a cell.
pub fn point_at_cell(tab: BrowserTab, x: Int, y: Int) {
  tab.point_at(board, F64(x) + 0.5, F64(y) + 0.5)
}

pub fn drag_cells(tab: BrowserTab, from: (Int, Int), to: (Int, Int)) {
  point_at_cell(tab, from.0, from.1)
  tab.pointer_down()
  point_at_cell(tab, to.0, to.1)
  tab.pointer_up()
}

pub fn click_cell(tab: BrowserTab, x: Int, y: Int) { drag_cells(tab, (x, y), (x, y)) }

pub fn is_aimed_at(tab: BrowserTab, x: Int, y: Int) -> Bool {
  tab.attribute(css(".oval"), "transform") == "translate({x}.5 {y}.5)"
}

// Where the oval's middle is drawn, in cells.
pub fn aim_of(tab: BrowserTab) -> (F64, F64) { translation_of(tab, ".oval") }

pub fn translation_of(tab: BrowserTab, selector: Str) -> (F64, F64) {
  transform = tab.attribute(css(selector), "transform") else ""
  (x, y) = transform.replace("translate(", "").replace(")", "").cut(' ')
  (figure(x), figure(y else ""))
}

pub fn text_of(tab: BrowserTab, selector: Str) -> Text { tab.texts(css(selector)).join("|") }

// These parts of each row of the pinned sites' table, in the table's order.
pub fn rows_of(tab: BrowserTab, parts: List<Text>) -> List<Text> {
  tab.texts(css(".compared :is({parts.join(", ")})")).chunks(parts.size).map(row => row.join("|"))
}

// The cells in a path, whose rectangles are each written like "M3 1h5v1h-5z".
pub fn cells_drawn(tab: BrowserTab, selector: Str) -> List<Spot> {
  path = tab.attribute(css(selector), "d") else panic("it has no outline")
  var cells = List<Spot>()
  for rectangle in path.split('M') {
    numbers =
      rectangle.replace("h", " ").replace("v", " ").words().list().filter_map(it => it.to_int())
    [x, y, length, ..] = numbers else continue
    for east in 0..length { cells.push(Spot { x: x + east, y }) }
  }

  cells
}

// The aim error and the ceiling, as their controls show them.
pub fn settings(tab: BrowserTab) -> Text { "{tab.value("Aim error")}|{tab.value("Ceiling (%)")}" }

pub fn set_ceiling(tab: BrowserTab, percent: Str) {
  tab.type("Ceiling (%)", percent)
  tab.press("tab")
}

pub fn finish_search(tab: BrowserTab) {
  expect tab.count(css("progress")) == 1
  expect becomes_true(10s, () => tab.count(css("progress")) == 0)
}

pub fn search(tab: BrowserTab) {
  tab.click("Search the map")
  finish_search(tab)
}
