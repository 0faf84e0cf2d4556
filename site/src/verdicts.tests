// A verdict has to be borne out by the figures beside it.
import test_tabs { BrowserTab, css, open_tab }
import ./steps { pin_at, search, text_of }

with test_tabs

// Each row's number, risk, drive and verdict, in the order of their numbers.
fn rows(tab: BrowserTab) -> List<Text> {
  cells = tab.texts(css(".pin-number, .site-risk, .site-drive, .verdict"))
  cells.chunks(4).map(row => row.join("|")).sorted()
}

test "a riskier site is beaten if its drive is shown as the same, in the table and on the chart" {
  set_time_limit(120s)
  tab = open_tab("/?region=3")
  search(tab)
  tab.click("Pin all")
  expect rows(tab)[1..3] == ["2|3.2%|8.7 km|Beaten by site 3", "3|2.3%|8.7 km|Unbeaten"]
  expect rows(tab).map(row => Text(row.cut_last('|').1 else "")) == [
    "Unbeaten", "Beaten by site 3", "Unbeaten", "Beaten by site 3", "Beaten by site 3", "Unbeaten",
  ]
  expect text_of(tab, ".dot.beaten text") == "2|4|5"
}

test "a difference in drive that isn't shown neither beats a site nor saves one" {
  set_time_limit(120s)
  tab = open_tab("/")
  pin_at(tab, "x=134&y=39&heading=85")
  pin_at(tab, "x=135&y=39&heading=85")
  expect rows(tab) == ["1|0.8%|7.0 km|Unbeaten", "2|0.8%|7.0 km|Unbeaten"]
  tab.click("Remove site 2")
  pin_at(tab, "x=134&y=41&heading=85")
  expect rows(tab) == ["1|0.8%|7.0 km|Unbeaten", "2|1.3%|7.0 km|Beaten by site 1"]
}

test "drives that are under 10 m apart differ if they're shown differently" {
  set_time_limit(120s)
  tab = open_tab("/")
  pin_at(tab, "x=136&y=40&heading=85")
  pin_at(tab, "x=136&y=41&heading=85")
  expect rows(tab) == ["1|1.0%|7.1 km|Unbeaten", "2|1.3%|7.0 km|Unbeaten"]
}

test "the guide says how drives are compared" {
  tab = open_tab("/")
  tab.click("How it works")
  expect tab.has_text(
    css(".guide"),
    "as they're shown too, to 0.1 km, though the search ranks them",
  )
}
