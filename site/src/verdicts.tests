// Which pinned sites beat which. A verdict has to be borne out by the figures beside it.
import test_tabs { css, open_blank_tab, open_tab }
import ./steps { pin_at, rows_of, search, text_of }

with test_tabs

const shown: List<Text> = [".pin-number", ".site-risk", ".site-stranded", ".site-drive", ".verdict"]

test "a site is beaten by one that's safer and nearer" {
  set_time_limit(120s)
  tab = open_blank_tab()
  for query in ["x=146&y=64", "x=125&y=44", "x=190&y=15"] { pin_at(tab, query) }
  expect text_of(tab, ".pin-number, .verdict") == "2|Unbeaten|3|Beaten by site 2|1|Beaten by site 2"
}

test "only the ticked targets count toward a verdict" {
  tab = open_blank_tab()
  for query in ["x=125&y=44", "x=146&y=64"] { pin_at(tab, query) }
  for label in ["Hot spring", "Canyon strata", "Lava outcrop"] { tab.click(label) }
  expect text_of(tab, ".verdict") == "Unbeaten|Unbeaten"
}

test "a site that reaches no target is beaten by a safer one that does" {
  tab = open_blank_tab()
  pin_at(tab, "region=24&lander=precision&x=0&y=35&heading=62")
  pin_at(tab, "region=24")
  expect text_of(tab, ".pin-number, .verdict") == "2|Unbeaten|1|Beaten by site 2"
}

test "a nearer site that strands more doesn't win" {
  tab = open_blank_tab()
  for query in ["x=39&y=30", "x=3&y=15"] { pin_at(tab, query) }
  expect rows_of(tab, shown) == ["1|40.4%|27.6%|12.0 km|Unbeaten", "2|40.4%|0.0%|15.0 km|Unbeaten"]
}

test "sites with no ticked target in reach have no stranded figure, and tie" {
  tab = open_blank_tab()
  for query in ["x=39&y=30", "x=3&y=15"] { pin_at(tab, query) }
  for label in ["Lakebed clays", "Hot spring", "Canyon strata"] { tab.click(label) }
  for label in ["Lava outcrop", "Mesa caprock"] {
    tab.click(label)
    expect rows_of(tab, shown) == ["1|40.4%|None|None|Unbeaten", "2|40.4%|None|None|Unbeaten"]
  }
}

test "the figures are added as they're shown, and it's their sum that counts" {
  tab = open_blank_tab()
  for query in ["region=2&x=133&y=147", "region=2&x=128&y=148", "region=2&x=10&y=10"] {
    pin_at(tab, query)
  }

  expect rows_of(tab, shown) == [
    "1|5.6%|0.5%|12.0 km|Unbeaten",
    "2|5.9%|0.1%|12.1 km|Unbeaten",
    "3|25.7%|0.0%|16.2 km|Beaten by site 1",
  ]
}

test "a riskier site is beaten if its drive is shown as the same, in the table and on the chart" {
  set_time_limit(120s)
  tab = open_tab("/?region=3")
  search(tab)
  tab.click("Pin all")
  by_number = rows_of(tab, shown).sorted()
  expect by_number[1..3] == ["2|3.2%|0.0%|8.7 km|Beaten by site 3", "3|2.3%|0.0%|8.7 km|Unbeaten"]
  expect by_number.map(row => Text(row.cut_last('|').1 else "")) == [
    "Unbeaten", "Beaten by site 3", "Unbeaten", "Beaten by site 3", "Beaten by site 3", "Unbeaten",
  ]
  expect text_of(tab, ".dot.beaten text") == "2|4|5"
}

test "a difference in drive that isn't shown neither beats a site nor saves one" {
  set_time_limit(120s)
  tab = open_tab("/")
  pin_at(tab, "x=134&y=39&heading=85")
  pin_at(tab, "x=135&y=39&heading=85")
  expect rows_of(tab, shown) == ["1|0.8%|0.0%|7.0 km|Unbeaten", "2|0.8%|0.0%|7.0 km|Unbeaten"]
  tab.click("Remove site 2")
  pin_at(tab, "x=134&y=41&heading=85")
  expect rows_of(tab, shown)
    == ["1|0.8%|0.0%|7.0 km|Unbeaten", "2|1.3%|0.0%|7.0 km|Beaten by site 1"]
}

test "drives that are under 10 m apart differ if they're shown differently" {
  set_time_limit(120s)
  tab = open_tab("/")
  pin_at(tab, "x=136&y=40&heading=85")
  pin_at(tab, "x=136&y=41&heading=85")
  expect rows_of(tab, shown) == ["1|1.0%|0.0%|7.1 km|Unbeaten", "2|1.3%|0.0%|7.0 km|Unbeaten"]
}

test "the guide says how drives are compared" {
  tab = open_tab("/")
  tab.click("How it works")
  expect tab.has_text(
    css(".guide"),
    "as they're shown too, to 0.1 km, though the search ranks them",
  )
}

test "the comparison's heading and the guide give the fourth way" {
  tab = open_tab("/")
  expect tab.has_text(css("#sites-title"), "risk plus stranded")
  tab.click("How it works")
  expect tab.has_text(css(".guide"), "risk plus stranded")
}
