import test_tabs { css, open_tab }
import ./steps { text_of }

with test_tabs

test "test landings are counted as they're drawn, leave the risk alone, and go when the oval moves" {
  tab = open_tab("/")
  figures = text_of(tab, "aside section")
  for _ in 0..2 {
    tab.click("Fly 100 landings")
    safe = tab.count(css(".landings circle"))
    expect 45 < safe < 85 and tab.count(css(".landings path")) == 100 - safe
    expect text_of(tab, ".outcome strong") == "{safe} of 100"
    expect text_of(tab, "aside section") == figures
  }

  tab.press_in(css("#oval"), "left")
  expect tab.count(css(".landings g")) == 0 and text_of(tab, ".outcome strong") == ""
}
