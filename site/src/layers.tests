// What each of the map's layers draws.
import test_tabs { BrowserTab, css, open_tab, wait }
import ./model { hits, percent_on }
import ./rules/grid { Spot }
import ./rules/oval { Heading, Lander }
import ./rules/placement { Placement }
import ./rules/risk { risk, touchdowns }
import ./rules/terrain { Ground, classify }
import ./steps { cells_drawn, text_of }
import ./world/region { invent_region }

with test_tabs

test "the hazard layer draws each cell that isn't safe once, in its own class" {
  tab = open_tab("/")
  terrain = invent_region(1).terrain
  var drawn = 0
  for ground in Ground.all[..5] {
    cells = cells_drawn(tab, ":is(.hazards, .gaps) .ground-{ground.name}")
    expect cells.all(cell => terrain.ground_at(cell) == ground)
    drawn += cells.size
  }

  expect drawn == terrain.cells.rows.sum(row => row.count(cell => classify(cell) != :safe))
}

test "unsurveyed ground is hatched on every layer" {
  tab = open_tab("/")
  for layer in ["Terrain", "Risk map", "Driving"] {
    tab.click(layer)
    expect tab.count(css(".gaps path")) == 1 and tab.count(css(".hazards")) == 0
  }
}

test "the risk map's bands match the plain model, and it says when it's out of date" {
  tab = open_tab("/?heading=90")
  tab.click("Risk map")
  expect tab.is_visible("Working it out…")
  wait(150ms)
  expect tab.is_visible("Risk if aimed there") and tab.count(css(".stale")) == 0

  terrain = invent_region(1).terrain
  for band, (low, high) in [(0.0, 2.0), (2.0, 5.0), (5.0, 10.0), (10.0, 20.0), (20.0, 100.0)] {
    aims = cells_drawn(tab, ".bands .band-{band}")
    for aim in [aims[0], aims[aims.size / 2], aims[aims.size - 1]] {
      expect low - 0.15 <= 100.0 - percent_on(hits(terrain, aim.x, aim.y), :safe) < high
    }
  }

  tab.click("Precision")
  expect tab.is_visible("Working it out…") and tab.count(css(".bands.stale")) == 1
  tab.click("Next region")
  expect tab.count(css(".bands")) == 0
}

// Checks 20 aims from each band against the risk of that placement.
fn expect_risk_map(tab: BrowserTab, region: Int, lander: Lander, heading: Heading) {
  wait(150ms)
  expect tab.is_visible("Risk if aimed there")
  terrain = invent_region(region).terrain
  var drawn = 0
  for band, (low, high) in [(0, 20), (20, 50), (50, 100), (100, 200), (200, 1001)] {
    aims = cells_drawn(tab, ".bands .band-{band}")
    drawn += aims.size
    for some_aims in aims.chunks(aims.size / 20 + 1) {
      aim = some_aims[0]
      expect low <= risk(touchdowns(terrain, Placement { lander, aim, heading })) < high
    }
  }

  expect drawn == 240 * 160
}

test "the risk map follows the lander, the heading and the region" {
  set_time_limit(120s)
  tab = open_tab("/")
  tab.click("Risk map")
  for lander in Lander.all {
    tab.click(lander.label)
    expect_risk_map(tab, 1, lander, 68)
  }

  tab.type("Heading", "38")
  expect_risk_map(tab, 1, :precision, 38)
  tab.click("Next region")
  expect_risk_map(tab, 2, :precision, 115)
}

test "an aim on the risk map has its own color, and not a safer neighbor's" {
  (x, y, figure, band) = each((199, 97, "5.6%", 2), (198, 96, "1.9%", 0))
  tab = open_tab("/?lander=precision&x={x}&y={y}&heading=68")
  tab.click("Risk map")
  wait(150ms)
  expect text_of(tab, ".risk output") == figure
  expect cells_drawn(tab, ".bands .band-{band}").has(Spot { x, y })
}

test "the driving layer shows a target's surroundings as near, and the mesa as cut off" {
  tab = open_tab("/")
  tab.click("Driving")
  targets = invent_region(1).targets
  (lakebed, mesa) = (targets[0].spot, targets[4].spot)
  expect cells_drawn(tab, ".bands .band-0").has(lakebed.plus(0, -24))
  expect cells_drawn(tab, ".bands .band-1").has(lakebed.plus(0, -25))
  expect cells_drawn(tab, ".bands .no-route").has(mesa)
  tab.type("Drive to", "Mesa caprock")
  expect cells_drawn(tab, ".bands .band-0").has(mesa)
  expect cells_drawn(tab, ".bands .no-route").has(lakebed)
}

test "the driving layer puts every cell in the band of its distance, or shows that it has no route" {
  tab = open_tab("/")
  tab.click("Driving")
  tab.type("Drive to", "Lava outcrop")
  distances = invent_region(1).targets[3].distances
  stranded = cells_drawn(tab, ".bands .no-route")
  expect stranded.all(cell => distances.at(cell) is none)

  var drawn = stranded.size
  limits = [0, 2500, 5000, 10_000, 15_000, Int.max_value()]
  for band in 0..5 {
    cells = cells_drawn(tab, ".bands .band-{band}")
    expect not cells.is_empty()
    expect cells.all(
      cell => distances.at(cell) is some(meters) and limits[band] <= meters < limits[band + 1]
    )
    drawn += cells.size
  }

  expect drawn == 240 * 160
}

test "the picture shows the mesa as high and pale, and the basin as low and dark" {
  set_time_limit(120s)
  tab = open_tab("/")
  tab.click("Next region")
  wait(50ms)
  targets = invent_region(2).targets
  (basin, mesa) = (targets[0].spot, targets[4].spot)
  scale = tab.bounding_box(css("canvas")).width / 240.0
  expect tab.color_at(css("canvas"), F64(mesa.x) * scale, F64(mesa.y) * scale).r > 165
  expect 0 < tab.color_at(css("canvas"), F64(basin.x) * scale, F64(basin.y) * scale).r < 140
}
