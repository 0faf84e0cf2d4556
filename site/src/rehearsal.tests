import test_tabs { css, open_tab }
import ./steps { text_of }

with test_tabs

test "test landings are counted as they're drawn, leave the risk alone, and go when the oval moves" {
  tab = open_tab("/")
  figures = text_of(tab, "aside section")
  for _ in 0..2 {
    tab.click("Fly 100 landings")
    safe = tab.count(css(".landings circle"))
    expect 45 < safe < 85 and tab.count(css(".landings path")) == 100 - safe
    expect text_of(tab, ".outcome strong") == "{safe} of 100"
    expect text_of(tab, "aside section") == figures
  }

  tab.press_in(css("#oval"), "left")
  expect tab.count(css(".landings g")) == 0 and text_of(tab, ".outcome strong") == ""
}

test "test landings come back when the oval does" {
  tab = open_tab("/")
  tab.click("Fly 100 landings")
  safe = tab.count(css(".landings circle"))
  tab.press_in(css("#oval"), "right")
  expect tab.count(css(".landings g")) == 0
  tab.press("left")
  expect tab.count(css(".landings g")) == 100 and tab.count(css(".landings circle")) == safe
  expect text_of(tab, ".outcome strong") == "{safe} of 100"
}

test "no test landing on unsurveyed ground is drawn or counted as safe" {
  // This oval has no safe cell, and most of it is unsurveyed.
  tab = open_tab("/?region=24&lander=precision&x=0&y=35&heading=62")
  tab.click("Fly 100 landings")
  expect text_of(tab, ".outcome strong") == "0 of 100"
  expect tab.count(css(".landings circle")) == 0 and tab.count(css(".landings path")) == 100
}

test "test landings aren't carried over to the same placement in another region" {
  tab = open_tab("/?region=2&x=100&heading=90")
  tab.click("Pin this site")
  tab.visit("/?region=1&x=100&heading=90")
  tab.click("Fly 100 landings")
  expect tab.count(css(".landings g")) == 100
  tab.click("Next region")
  tab.click("Go to site 1")
  expect tab.count(css(".landings g")) == 0
}
