// The stranded figure.
import test_tabs { open_tab }
import ./model { figure, hits, percent_stranded }
import ./steps { text_of }
import ./world/region { invent_region }

with test_tabs

test "the panel shows the oval's stranded figure, between its risk and its drive" {
  (query, figures) = each(
    ("x=39&y=30", "40.4%|27.6%|12.0 km"),
    ("x=3&y=15", "40.4%|0.0%|15.0 km"),
    ("region=2&x=128&y=148", "5.9%|0.1%|12.1 km"),
    ("lander=precision&x=26&y=36", "16.3%|1.7%|0.5 km"),
  )
  tab = open_tab("/?{query}")
  expect text_of(tab, ".headline :is(output, strong)") == figures
}

test "the stranded figure matches the plain model, as each target is unticked" {
  set_time_limit(120s)

  // These ovals lie across the mesa's cliff, a canyon and a basin's rim.
  (number, x, y) = each((1, 44, 34), (1, 26, 36), (1, 100, 60), (23, 90, 40))
  tab = open_tab("/?region={number}&x={x}&y={y}&heading=90")
  region = invent_region(number)
  expected = hits(region.terrain, x, y)
  for first, target in region.targets {
    shown = text_of(tab, ".stranded strong")
    match percent_stranded(expected, region.targets[first..].map(it => it.distances)) {
      some(percent) => expect figure(shown).is_near(percent + 0.05, 0.06)
      none => expect shown == "None"
    }

    tab.click(target.science.label)
  }

  expect text_of(tab, ".stranded strong") == "None"
}
