// The risk and the drives, in the panel and on the map.
import test_tabs { css, open_tab }
import ./model { figure, hits, km_at, percent_on }
import ./rules/driving { meters_from }
import ./rules/grid { Spot }
import ./rules/terrain { Ground }
import ./steps { cells_drawn, click_cell, drag_cells, text_of }
import ./world/region { invent_region }

with test_tabs

const cut_off = "Cut off by steep slopes or unsurveyed ground"
const no_start = "The oval has no safe ground to start from"

test "the risk, each class and the cells that are drawn match the plain model" {
  // This oval has some of every class under it.
  tab = open_tab("/?x=40&y=60&heading=90")
  expected = hits(invent_region(1).terrain, 40, 60)
  expect figure(text_of(tab, ".risk output")).is_near(100.0 - percent_on(expected, :safe), 0.15)
  expect text_of(tab, ".whole small")
    == "Aimed at 4.0 km E, 6.0 km S|{expected.size.with_commas()} cells in all"

  for ground in Ground.all {
    cells = expected.count(it => it.ground == ground)
    row = ".shares .ground-{ground.name}"
    expect cells > 1 and text_of(tab, "{row} .cells") == "{cells} cells"
    expect figure(text_of(tab, "{row} .chance")).is_near(percent_on(expected, ground), 0.15)
    expect cells_drawn(tab, ".counted .ground-{ground.name}")
      == expected.filter(it => it.ground == ground).map(it => it.spot)
  }
}

test "an oval in the map's corner is nearly three quarters unsurveyed" {
  tab = open_tab("/?x=0&y=0&heading=90")

  // The middle row and column are on the map, which leaves 1 - 0.519 × 0.550 = 71.45% off it.
  expect text_of(tab, ".shares .ground-unsurveyed .chance") == "71.5%"
  expect figure(text_of(tab, ".risk output")) >= 71.5
}

test "a placement gives the same figures however it was reached" {
  set_time_limit(120s)
  tab = open_tab("/")
  before = text_of(tab, "aside")
  tab.click("Precision")
  drag_cells(tab, (146, 64), (60, 120))
  tab.type("Heading", "40")
  expect text_of(tab, "aside") != before
  click_cell(tab, 145, 64)
  tab.press("right")
  tab.click("Guided")
  tab.type("Heading", "68")
  expect text_of(tab, "aside") == before
}

test "each drive, its range and their mean match the plain model" {
  set_time_limit(120s)
  tab = open_tab("/")
  tab.type("Heading", "90")
  region = invent_region(1)
  expected = hits(region.terrain, 146, 64)
  var total = 0.0
  for target in region.targets[..4] {
    row = ".drives .target-{target.science.name}"
    [short, median, long] = [0.1, 0.5, 0.9].map(
      share => km_at(expected, target.distances, share) else panic("no route")
    ) else panic("there are three")
    (from, to) = text_of(tab, "{row} .note").cut_text(" to ")
    expect figure(text_of(tab, "{row} strong")).is_near(median, 0.07)
    expect figure(from).is_near(short, 0.07) and figure(to else "").is_near(long, 0.07)
    bar = tab.attribute(css("{row} .median"), "style") else ""
    expect (figure(bar.replace("left:", "").replace(";", "").trim()) / 100.0 * 25.0).is_near(
      median,
      0.02,
    )
    total += median
  }

  expect figure(text_of(tab, ".drives output")).is_near(total / 4.0, 0.07)
  expect text_of(tab, ".drives h2 small") == "Mean for the 4 in reach, of 5 ticked"
}

test "the mesa is unreachable from the plain, and the plain from the mesa" {
  tab = open_tab("/")
  expect text_of(tab, ".drives .target-mesa strong") == "Unreachable"
  expect text_of(tab, ".drives .target-mesa .note") == cut_off
  expect text_of(tab, ".map .cut-off text") == "Mesa caprock|unreachable"
  expect tab.count(css(".routes .target-mesa")) == 0

  mesa = invent_region(1).targets[4].spot
  tab.visit("/?lander=precision&x={mesa.x}&y={mesa.y}")
  expect figure(text_of(tab, ".drives .target-mesa strong")) < 1.0
  expect text_of(tab, ".drives .target-lava strong") == "Mostly unreachable"
  expect tab.count(css(".routes .target-mesa")) == 1 and tab.count(css(".routes .target-lava")) == 0
}

test "an oval that's all safe blames the ground between for a target that it can't reach" {
  tab = open_tab("/?lander=precision&x=192&y=90&heading=90")
  expect text_of(tab, ".risk output") == "0.0%"
  expect text_of(tab, ".drives .cut-off :is(label, strong, .note)")
    == "Mesa caprock|Unreachable|{cut_off}"
}

test "the oval itself is blamed only once its last safe cell has gone" {
  tab = open_tab("/?region=24&lander=precision&x=0&y=34&heading=62")
  expect text_of(tab, ".shares .ground-safe .cells") == "1 cell"
  expect text_of(tab, ".drives .target-mesa .note") == cut_off and not tab.is_visible(no_start)

  tab.press_in(css("#oval"), "down")
  expect text_of(tab, ".shares .ground-safe .cells") == "0 cells"
  expect text_of(tab, "aside output") == "100.0%|None"
  expect tab.texts(css(".drives strong")) == List.filled(5, Text("Unreachable"))
  expect tab.texts(css(".drives .note")) == List.filled(5, Text(no_start))
  expect tab.count(css(".map .cut-off")) == 5 and tab.count(css(".routes .casing")) == 0
}

test "a basin with no way in is unreachable, and is left out of the mean" {
  tab = open_tab("/?region=23&x=150&y=130&heading=90")
  expect text_of(tab, ".drives .target-lakebed :is(strong, .note)") == "Unreachable|{cut_off}"
  expect text_of(tab, ".map .cut-off text") == "Lakebed clays|unreachable|Mesa caprock|unreachable"
  expect text_of(tab, ".drives h2 small") == "Mean for the 3 in reach, of 5 ticked"
  expect tab.count(css(".routes .casing")) == 3 and tab.count(css(".routes .target-lakebed")) == 0
}

test "a target that a few landings can reach isn't marked unreachable on the map" {
  tab = open_tab("/?region=23&x=90&y=40&heading=80")
  expect text_of(tab, ".drives .target-lakebed strong") == "Mostly unreachable"
  expect text_of(tab, ".map .cut-off text") == "Mesa caprock|unreachable"
}

test "the map labels just the targets that the panel calls mostly unreachable" {
  tab = open_tab("/?region=23")
  expect text_of(tab, ".drives .target-lakebed strong") == "Mostly unreachable"
  expect text_of(tab, ".map .mostly-cut-off text") == "Lakebed clays|mostly unreachable"
  tab.visit("/")
  expect tab.count(css(".map .mostly-cut-off")) == 0
}

test "a route runs from the aim point to its target" {
  tab = open_tab("/")
  for target in invent_region(1).targets[..4] {
    points = tab.attribute(css(".routes .target-{target.science.name}"), "points") else ""
    expect points.starts_with("146.5,64.5 ")
      and points.ends_with(" {target.spot.x}.5,{target.spot.y}.5")
  }
}

test "a route is drawn a cell at a time, over ground that the rover can cross" {
  tab = open_tab("/")
  region = invent_region(1)
  for target in region.targets[..4] {
    points = tab.attribute(css(".routes .target-{target.science.name}"), "points") else ""
    cells = points.split(' ').list().map(point => {
      (x, y) = point.replace(".5", "").cut(',')
      Spot { x: figure(x).to_int_clamped(), y: figure(y else "").to_int_clamped() }
    })

    expect cells.size > 20
    expect cells.all(cell => region.terrain.ground_at(cell) is not (:steep | :unsurveyed))
    for at in 1..cells.size {
      expect max((cells[at].x - cells[at - 1].x).abs(), (cells[at].y - cells[at - 1].y).abs()) == 1
    }
  }
}

test "only ticked targets count toward the typical drive" {
  tab = open_tab("/")
  for label in ["Lakebed clays", "Hot spring", "Lava outcrop"] { tab.click(label) }
  expect text_of(tab, ".drives output") == text_of(tab, ".drives .target-canyon strong")
  expect tab.count(css(".routes .casing")) == 1
  tab.click("Canyon strata")
  expect text_of(tab, ".drives .headline :is(small, output)") == "No ticked target is in reach|None"
  tab.click("Mesa caprock")
  expect tab.is_visible("Tick the targets that matter")
  tab.click("Hot spring")
  expect text_of(tab, ".drives output") == text_of(tab, ".drives .target-spring strong")
}

test "an oval across the mesa's cliff says how many landings are on the wrong side" {
  tab = open_tab("/?x=26&y=18&heading=90")
  region = invent_region(1)
  safe = hits(region.terrain, 26, 18).filter(it => it.ground == :safe)
  on_top = safe.filter(it => meters_from(region.targets[4].distances, it.spot) is not none)
  percent = 100.0 * on_top.sum(it => it.density) / safe.sum(it => it.density)
  expect 0.0 < percent < 1.0
  expect text_of(tab, ".drives .target-mesa .note") == "Only <1% of safe landings have a route"
  expect text_of(tab, ".drives .target-lava .note.wide") == "<1% of safe landings are cut off"
}

test "a target's row has its range, what's cut off, or both" {
  (query, row) = each(
    ("region=1", "4.1 km|3.5 to 4.9 km"),
    ("x=39&y=30", "10.5 km|47% of safe landings are cut off"),
    ("region=2&x=128&y=148", "4.4 km|3.2 to 5.5 km|<1% of safe landings are cut off"),
  )
  tab = open_tab("/?{query}")
  expect text_of(tab, ".drives .target-spring :is(strong, .note)") == row
}

test "an oval that's partly on the mesa says what share of its landings are on top" {
  region = invent_region(1)
  mesa = region.targets[4]
  (x, y) = (mesa.spot.x, mesa.spot.y - 12)
  tab = open_tab("/?x={x}&y={y}&heading=90")
  safe = hits(region.terrain, x, y).filter(it => it.ground == :safe)
  on_top = safe.filter(it => meters_from(mesa.distances, it.spot) is not none)
  percent =
    (100.0 * on_top.sum(it => it.density) / safe.sum(it => it.density)).floor().to_int_clamped()
  expect 5 < percent < 45
  expect text_of(tab, ".drives .target-mesa .note")
    == "Only {percent}% of safe landings have a route"
}

test "a sliver of unsurveyed ground isn't shown as having no chance" {
  // Only the oval's southernmost cell is off the map.
  tab = open_tab("/?x=60&y=148&heading=90")
  expect text_of(tab, ".shares .ground-unsurveyed :is(.cells, .chance)") == "1 cell|<0.1%"
}

test "the meter's parts are as wide as their chances" {
  set_time_limit(120s)
  tab = open_tab("/")
  width = tab.bounding_box(css(".meter")).width
  for ground in ["steep", "crater", "boulders", "safe"] {
    part = tab.bounding_box(css(".meter .ground-{ground}")).width
    expect (100.0 * part / width).is_near(
      figure(text_of(tab, ".shares .ground-{ground} .chance")),
      1.5,
    )
  }
}
