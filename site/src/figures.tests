import test_tabs { BrowserTab, css, open_tab }
import ./app
import ./model { figure, hits, percent_on }
import ./rules/terrain { Ground }
import ./steps { click_cell, drag_cells, text_of }
import ./world/region { invent_region }

with test_tabs

// Adds up the rectangles of a path, each of which is written like "M3 1h5v1h-5z".
fn cells_drawn(tab: BrowserTab, selector: Str) -> Int {
  path = tab.attribute(css(selector), "d") else panic("it has no outline")
  path.split_text("h-").list()[1..].sum(rest => rest.cut('z').0.to_int() else panic("no length"))
}

test "the risk, each class and the cells that are drawn match the plain model" {
  tab = open_tab("/")
  tab.type("Heading", "90")

  // This oval has some of every class under it.
  click_cell(tab, 40, 60)
  expected = hits(invent_region(1).terrain, 40, 60)
  expect figure(text_of(tab, ".risk output")).is_near(100.0 - percent_on(expected, :safe), 0.15)
  expect text_of(tab, ".whole small")
    == "Aimed at 4.0 km E, 6.0 km S|{expected.size.with_commas()} cells in all"

  for ground in Ground.all {
    cells = expected.count(it => it.ground == ground)
    row = ".shares .ground-{ground.name}"
    expect cells > 1 and text_of(tab, "{row} .cells") == "{cells} cells"
    expect figure(text_of(tab, "{row} .chance")).is_near(percent_on(expected, ground), 0.15)
    expect cells_drawn(tab, ".counted .ground-{ground.name}") == cells
  }
}

test "an oval in the map's corner is nearly three quarters unsurveyed" {
  tab = open_tab("/")
  tab.type("Heading", "90")
  click_cell(tab, 0, 0)

  // The middle row and column are on the map, which leaves 1 - 0.519 × 0.550 = 71.45% off it.
  expect text_of(tab, ".shares .ground-unsurveyed .chance") == "71.5%"
  expect figure(text_of(tab, ".risk output")) >= 71.5
}

test "a placement gives the same figures however it was reached" {
  tab = open_tab("/")
  before = text_of(tab, "aside")
  tab.click("Precision")
  drag_cells(tab, (146, 64), (60, 120))
  tab.type("Heading", "40")
  expect text_of(tab, "aside") != before
  click_cell(tab, 145, 64)
  tab.press("right")
  tab.click("Guided")
  tab.type("Heading", "68")
  expect text_of(tab, "aside") == before
}
