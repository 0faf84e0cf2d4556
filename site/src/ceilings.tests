// What may be typed as the ceiling.
import test_tabs { BrowserTab, css, open_tab }
import ./steps { finish_search, text_of }

with test_tabs

const field = "Ceiling (%)"
const refusal = "Enter 0.0 to 20.0, in tenths."

fn enter(tab: BrowserTab, typed: Str) {
  tab.type(field, typed)
  tab.press("enter")
}

fn has_ceiling(tab: BrowserTab, percent: Str) -> Bool {
  tab.has_text(css(".fit"), "the {percent}% ceiling")
}

test "a ceiling with trailing zeros starts a search" {
  set_time_limit(120s)
  tab = open_tab("/")
  enter(tab, "2.50")
  finish_search(tab)
  expect text_of(tab, ".search-state p") == "Found 4 separate sites that fit 2.5%, and the safest."
  for (typed, percent) in [("5.00", "5.0"), ("20.00", "20.0"), (".5", "0.5")] {
    enter(tab, typed)
    expect has_ceiling(tab, percent) and tab.count(css("progress")) == 1
  }
}

test "a refusal says what's allowed, keeps the old ceiling and starts no search" {
  set_time_limit(120s)
  tab = open_tab("/?ceiling=7")
  enter(tab, each("25", "20.1", "2.55", "-1", "abc", ""))
  expect tab.is_visible(refusal) and has_ceiling(tab, "7.0") and tab.count(css("progress")) == 0
}
