// Links and pins that people may already have, with the figures that the page gave for them. These
// were recorded, and not worked out. If one fails, the same placement no longer gives the same
// risk.
import test_tabs { open_blank_tab, open_tab }
import ./steps { text_of }

with test_tabs

// Each has the risk and the typical drive, and then the drive to each target.
const links: List<(Text, Text)> = [
  (
    "region=1&lander=precision&x=199&y=97&heading=68&skip=",
    "5.6%|11.4 km|1.0 km|9.6 km|14.3 km|20.9 km|Unreachable",
  ),
  (
    "region=2&lander=ballistic&x=120&y=80&heading=100&skip=spring",
    "44.2%|9.7 km|13.8 km|4.4 km|5.0 km|10.2 km|Unreachable",
  ),
  (
    "region=23&lander=guided&x=90&y=40&heading=80&skip=",
    "5.8%|9.8 km|Mostly unreachable|8.4 km|7.8 km|13.4 km|Unreachable",
  ),
  (
    "region=9999&lander=guided&x=200&y=150&heading=90&skip=lakebed-mesa",
    "4.0%|13.8 km|13.9 km|6.4 km|14.4 km|20.5 km|Unreachable",
  ),
]

test "an old link gives the figures that it always has" {
  (query, figures) = each(links)
  tab = open_tab("/?{query}")
  expect text_of(tab, "aside output, .drives strong") == figures
}

test "old pins give the figures that they always have" {
  tab = open_blank_tab()
  tab.store(
    :local,
    "landing-ellipse-pins",
    """
      \{"pins":[
      \{"region":1,"number":4,"placement":\{"lander":"precision","aim":\{"x":199,"y":97},"heading":68}},
      \{"region":2,"number":1,"placement":\{"lander":"ballistic","aim":\{"x":120,"y":80},"heading":100}}
      ]}
      """,
  )
  tab.visit("/")
  expect text_of(tab, ".pin-number, .site-risk, .site-drive") == "4|5.6%|11.4 km"
  tab.visit("/?region=2&skip=spring")
  expect text_of(tab, ".pin-number, .site-risk, .site-drive") == "1|44.2%|9.7 km"
}
