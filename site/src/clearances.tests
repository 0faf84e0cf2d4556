// How far the page says that the safe ground runs around the aim.
import test_tabs { BrowserTab, css, open_tab, wait }
import ./model { figure }
import ./steps { click_cell, drag_cells, is_aimed_at, point_at_cell, search, set_ceiling, text_of }

with test_tabs

const circle = css(".clearance-circle .line")

// The panel says so, and the map has a circle of that radius around the aim.
fn expect_safe_for(tab: BrowserTab, meters: Int, class_name: Str) {
  expect text_of(tab, ".clearance")
    == "Safe for {meters.with_commas()} m around the aim, then {class_name}"
  expect tab.is_visible(circle)
  expect figure(tab.attribute(circle, "r") else "").is_near(F64(meters) / 100.0, 1e-9)
  expect tab.attribute(css(".clearance-circle"), "transform")
    == tab.attribute(css(".oval"), "transform")
}

fn expect_no_clearance(tab: BrowserTab, class_name: Str) {
  expect text_of(tab, ".clearance") == "No clearance: aimed at {class_name}"
  expect tab.count(css(".clearance-circle")) == 0
}

test "the first site has a steep slope and a crater as near, and its other figures are as before" {
  tab = open_tab("/")
  expect tab.is_visible("Safe for 500 m around the aim, then Steep slope")
  expect text_of(tab, "aside output") == "35.3%|7.8 km"
}

test "the circle is five cells in radius on each layer" {
  set_time_limit(120s)
  tab = open_tab("/")
  for layer in ["Terrain", "Risk map", "Driving", "Hazards"] {
    tab.click(layer)
    expect_safe_for(tab, 500, "Steep slope")
  }
}

test "the clearance follows the arrow keys" {
  tab = open_tab("/")
  tab.press_in(css("#oval"), "right")
  expect_safe_for(tab, 400, "Crater")
  tab.press("left")
  tab.press("up")
  expect_safe_for(tab, 440, "Boulder field")
}

test "a candidate that's chosen shows its clearance" {
  set_time_limit(120s)
  tab = open_tab("/")
  search(tab)
  tab.click("Go to candidate A")
  expect is_aimed_at(tab, 127, 45)
  expect_safe_for(tab, 140, "Crater")
  tab.click("Go to candidate Safest")
  expect is_aimed_at(tab, 136, 39)
  expect_safe_for(tab, 980, "Crater")
}

test "an aim in a crater has no clearance, until it moves out" {
  tab = open_tab("/?x=128&y=45")
  expect_safe_for(tab, 100, "Crater")
  tab.press_in(css("#oval"), "down")
  expect_no_clearance(tab, "Crater")
  tab.press("up")
  expect_safe_for(tab, 100, "Crater")
}

test "the heading, the lander, the ticks and the settings leave the clearance as it is" {
  set_time_limit(120s)
  tab = open_tab("/?lander=precision&x=171&y=42&heading=98")
  expect tab.is_visible("Safe for 1,500 m around the aim, then Crater")
  tab.type("Heading", "40")
  expect_safe_for(tab, 1500, "Crater")
  for label in ["Ballistic", "Guided", "Hot spring"] {
    tab.click(label)
    expect_safe_for(tab, 1500, "Crater")
  }

  tab.type("Aim error", "1,000 m")
  expect_safe_for(tab, 1500, "Crater")
  set_ceiling(tab, "20.0")
  expect_safe_for(tab, 1500, "Crater")
}

test "a slope ends a clearance, but the panel lists a boulder field before it" {
  expect_safe_for(open_tab("/?x=26&y=36"), 630, "Slope")
  tab = open_tab("/?x=110&y=33")
  expect_safe_for(tab, 500, "Boulder field")
  expect tab.texts(css(".shares .name")).map(name => Text(name.cut(' ').0))
    == ["Steep", "Crater", "Boulder", "Slope", "Unsurveyed", "Safe"]
}

test "unsurveyed ground isn't called safe, on the map or off it" {
  // The nearest hazard is 1,140 m from the first of these aims.
  expect_safe_for(open_tab("/?x=72&y=152"), 800, "Unsurveyed")
  expect_safe_for(open_tab("/?x=0&y=15"), 100, "Unsurveyed")
  expect_no_clearance(open_tab("/?x=16&y=128"), "Unsurveyed")
}

test "a drag from the circle moves the clearance before its release, and Escape puts it back" {
  set_time_limit(120s)
  tab = open_tab("/")
  point_at_cell(tab, 151, 64)
  tab.pointer_down()
  point_at_cell(tab, 141, 39)
  expect is_aimed_at(tab, 136, 39)
  expect_safe_for(tab, 980, "Crater")
  tab.press("escape")
  expect_safe_for(tab, 500, "Steep slope")
}

test "the circle takes no click or drag from the ground or a pin that's under it" {
  set_time_limit(120s)
  start = "/?lander=precision&x=171&y=42&heading=98"

  // The circle is outside the oval here, 15 cells north of the aim.
  tab = open_tab(start)
  drag_cells(tab, (171, 27), (150, 27))
  expect is_aimed_at(tab, 171, 42)
  click_cell(tab, 171, 27)
  expect is_aimed_at(tab, 171, 27)
  tab.click("Guided")
  tab.click("Pin this site")
  tab.visit(start)
  click_cell(tab, 171, 27)
  expect tab.is_visible("Pinned as site 1")
}

test "another region has its own clearance, after a reload too" {
  set_time_limit(120s)
  tab = open_tab("/?region=23&x=164&y=60")
  expect_safe_for(tab, 1340, "Crater")
  wait(210ms)
  tab.reload()
  expect_safe_for(tab, 1340, "Crater")
  tab.visit("/?region=2")
  tab.click("Previous region")
  expect_safe_for(tab, 500, "Steep slope")
}

test "the guide explains the clearance" {
  tab = open_tab("/")
  tab.click("How it works")
  expect tab.is_visible("The clearance") and tab.has_text(css(".guide"), "rounded down to 10 m")
}
