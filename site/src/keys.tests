import test_tabs { css, open_tab, role }
import ./steps { text_of }

with test_tabs

test "keys turn the oval as far as the corridor allows, pin it once, and change the layer" {
  tab = open_tab("/?heading=97")
  for key in ["e", "e", "e", "q", "p", "p", "4"] { tab.press(key) }
  expect text_of(tab, ".heading output") == "97°"
  expect tab.count(css(".site-name")) == 1 and tab.is_visible("Drive to")
}

test "the guide opens, keeps the keys to itself, and closes" {
  tab = open_tab("/")
  tab.click("How it works")
  expect tab.is_visible(role(:dialog, "How it works"))
  tab.press("p")
  tab.press("escape")
  expect tab.count(role(:dialog)) == 0 and tab.is_enabled("Pin this site")
}
