// The worked example in README.md, step by step. If one changes, so should the other.
import test_tabs { open_tab }
import ./steps { rows_of, search, text_of }

with test_tabs

test "a newcomer sees the figures that README.md shows" {
  set_time_limit(120s)
  tab = open_tab("/")
  expect text_of(tab, ".region h2, aside output") == "Tamarisk Terra Region 1|35.3%|7.8 km"
  expect text_of(tab, ".drives .cut-off label") == "Mesa caprock"

  expect text_of(tab, ".off-aim strong, .stranded strong") == "40.0%|0.0%"
  expect text_of(tab, ".fit > *") == "Doesn't fit|Exposure 40.0% is over the 5.0% ceiling"

  search(tab)
  expect tab.is_visible("Found 5 separate sites that fit 5.0%, and the safest.")

  tab.click("Pin all")
  expect rows_of(tab, [".pin-number", ".site-risk", ".site-off-aim", ".site-drive", ".verdict"])
    == [
      "6|0.9%|1.6%|7.1 km|Unbeaten",
      "2|2.5%|4.7%|7.3 km|Beaten by site 6",
      "4|3.3%|4.7%|8.2 km|Beaten by site 6",
      "5|3.4%|4.7%|8.8 km|Beaten by site 6",
      "3|3.5%|5.0%|7.7 km|Beaten by site 6",
      "1|4.1%|5.0%|6.9 km|Unbeaten",
    ]
  expect rows_of(tab, [".site-stranded", ".site-reach", ".site-fit .badge"])
    == List.filled(6, Text("0.0%|4 of 5|Fits"))

  tab.click("Go to site 6")
  expect text_of(tab, ".risk output, .fit .badge") == "0.9%|Fits"
  tab.click("Copy link")
  expect (tab.copied() else "").contains("&x=136&y=39&heading=85&")
}
