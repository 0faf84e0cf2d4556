// What the page's address holds, and what a link opens.
import test_tabs { css, open_tab, wait }
import ./steps { is_aimed_at, open_device, set_ceiling, settings, text_of }

with test_tabs

test "a reload gives the same placement and figures" {
  set_time_limit(120s)
  tab = open_tab("/?region=2")
  tab.click("Ballistic")
  tab.type("Heading", "90")
  tab.press_in(css("#oval"), "shift+down")
  figures = text_of(tab, ".region, aside")
  wait(210ms)
  tab.reload()
  expect text_of(tab, ".region, aside") == figures
}

test "the address follows a tick, even if the oval hasn't moved" {
  tab = open_tab("/")
  wait(210ms)
  tab.click("Hot spring")
  wait(210ms)
  expect tab.address().ends_with("&skip=spring")
}

test "a link that's copied straight after a move has that move" {
  tab = open_tab("/")
  tab.press_in(css("#oval"), "down")
  tab.click("Hot spring")
  tab.click("Lava outcrop")
  tab.click("Copy link")
  link = tab.copied() else panic("nothing was copied")
  expect link.ends_with(
    "/?region=1&lander=guided&x=146&y=65&heading=68&error=300&ceiling=5.0&skip=spring-lava"
  )
  other = open_tab("/?{link.cut('?').1 else ""}", browser: "friend")
  expect text_of(other, "aside") == text_of(tab, "aside")
}

test "an address can't put the oval off the map or outside the corridor" {
  tab = open_tab("/?region=0&lander=saucer&x=9000&y=nine&heading=170")
  expect text_of(tab, ".region small") == "Region 1"
  expect is_aimed_at(tab, 239, 64) and text_of(tab, ".heading output") == "98°"
}

test "the settings are kept in the address, and across regions" {
  tab = open_tab("/")
  wait(210ms)
  tab.type("Aim error", "700 m")
  wait(210ms)
  expect tab.address().contains("&error=700&ceiling=5.0&")
  set_ceiling(tab, "12.5")
  wait(210ms)
  expect tab.address().contains("&error=700&ceiling=12.5&")
  tab.click("Next region")
  expect settings(tab) == "700|12.5"
}

test "a link's setting that's unreadable or not allowed gives the starting value" {
  set_time_limit(120s)
  (query, values) = each(
    ("error=0&ceiling=0", "0|0.0"),
    ("error=1000&ceiling=20.0", "1000|20.0"),
    ("error=1100&ceiling=20.1", "300|5.0"),
    ("error=-100&ceiling=-0.1", "300|5.0"),
    ("error=250&ceiling=7.25", "300|5.0"),
    ("error=far&ceiling=7.5", "300|7.5"),
    ("error=500&ceiling=99999999999999999999", "500|5.0"),
    ("error=&ceiling=NaN", "300|5.0"),
  )
  expect settings(open_tab("/?{query}")) == values
}

test "a link's ceiling is read more strictly than a typed one, even where a comma is a decimal mark" {
  set_time_limit(120s)
  (linked, shown) = each(("2.50", "2.5"), ("1e1", "10.0"), ("2,5", "5.0"), ("３．５", "5.0"))
  tab = open_device("/?ceiling={linked}", language: each("en-US", "de-DE"))
  expect tab.value("Ceiling (%)") == shown
}

test "a link unticks the targets that it names, as their boxes do, and drops any other name" {
  is_linked = each(true, false)
  tab = open_tab(if is_linked { "/?skip=lava-bogus-spring" } else { "/" })
  if not is_linked {
    for label in ["Lava outcrop", "Hot spring"] { tab.click(label) }
  }

  expect text_of(tab, ".drives .headline :is(small, output)")
    == "Mean for the 2 in reach, of 3 ticked|6.9 km"
  wait(210ms)
  expect tab.address().ends_with("&skip=lava-spring")
}

test "a link opens the last region, but none beyond it" {
  expect text_of(open_tab("/?region=10000"), ".region small") == "Region 1"
  last = open_tab("/?region=9999")
  expect text_of(last, ".region small") == "Region 9999" and last.is_disabled("Next region")
}
