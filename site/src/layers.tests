import test_tabs { css, open_tab, wait }
import ./model { hits, percent_on }
import ./rules/terrain { Ground, classify }
import ./steps { cells_drawn }
import ./world/region { invent_region }

with test_tabs

test "the hazard layer draws each cell that isn't safe once, in its own class" {
  tab = open_tab("/")
  terrain = invent_region(1).terrain
  var drawn = 0
  for ground in Ground.all[..5] {
    cells = cells_drawn(tab, ":is(.hazards, .gaps) .ground-{ground.name}")
    expect cells.all(cell => terrain.ground_at(cell) == ground)
    drawn += cells.size
  }

  expect drawn == terrain.cells.rows.sum(row => row.count(cell => classify(cell) != :safe))
}

test "unsurveyed ground is hatched on every layer" {
  tab = open_tab("/")
  for layer in ["Terrain", "Risk map", "Driving"] {
    tab.click(layer)
    expect tab.count(css(".gaps path")) == 1 and tab.count(css(".hazards")) == 0
  }
}

test "the risk map's bands match the plain model, and it says when it's out of date" {
  tab = open_tab("/?heading=90")
  tab.click("Risk map")
  expect tab.is_visible("Working it out…")
  wait(150ms)
  expect tab.is_visible("Risk if aimed there") and tab.count(css(".stale")) == 0

  terrain = invent_region(1).terrain
  for band, (low, high) in [(0.0, 2.0), (2.0, 5.0), (5.0, 10.0), (10.0, 20.0), (20.0, 100.0)] {
    aims = cells_drawn(tab, ".bands .band-{band}").filter(aim => aim.x % 2 == 0 and aim.y % 2 == 0)
    for aim in [aims[0], aims[aims.size / 2], aims[aims.size - 1]] {
      expect low - 0.15 <= 100.0 - percent_on(hits(terrain, aim.x, aim.y), :safe) < high
    }
  }

  tab.click("Precision")
  expect tab.is_visible("Working it out…") and tab.count(css(".bands.stale")) == 1
  tab.click("Next region")
  expect tab.count(css(".bands")) == 0
}

test "the driving layer shows a target's surroundings as near, and the mesa as cut off" {
  tab = open_tab("/")
  tab.click("Driving")
  targets = invent_region(1).targets
  (lakebed, mesa) = (targets[0].spot, targets[4].spot)
  expect cells_drawn(tab, ".bands .band-0").has(lakebed.plus(0, -24))
  expect cells_drawn(tab, ".bands .band-1").has(lakebed.plus(0, -25))
  expect cells_drawn(tab, ".bands .no-route").has(mesa)
  tab.type("Drive to", "Mesa caprock")
  expect cells_drawn(tab, ".bands .band-0").has(mesa)
  expect cells_drawn(tab, ".bands .no-route").has(lakebed)
}

test "the picture shows the mesa as high and pale, and the basin as low and dark" {
  set_time_limit(120s)
  tab = open_tab("/")
  tab.click("Next region")
  wait(50ms)
  targets = invent_region(2).targets
  (basin, mesa) = (targets[0].spot, targets[4].spot)
  scale = tab.bounding_box(css("canvas")).width / 240.0
  expect tab.color_at(css("canvas"), F64(mesa.x) * scale, F64(mesa.y) * scale).r > 165
  expect 0 < tab.color_at(css("canvas"), F64(basin.x) * scale, F64(basin.y) * scale).r < 140
}
