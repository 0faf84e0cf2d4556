import test_tabs { css, open_tab, wait }
import ./steps { is_aimed_at, text_of }

with test_tabs

test "the page opens on the first region" {
  tab = open_tab("/")
  expect text_of(tab, ".region h2") == "Tamarisk Terra Region 1"
  expect tab.is_disabled("Previous region")
}

test "another region has its own corridor and figures, and keeps the lander" {
  tab = open_tab("/")
  tab.click("Precision")
  before = text_of(tab, "aside, .heading")
  tab.click("Next region")
  expect text_of(tab, ".region h2") == "Oriel Vallis Region 2"
  expect text_of(tab, "aside, .heading") != before
  expect text_of(tab, ".heading output") == "{tab.value("Heading")}°"
  tab.click("Previous region")
  expect text_of(tab, "aside, .heading") == before
}

test "a reload gives the same placement and figures" {
  set_time_limit(120s)
  tab = open_tab("/?region=2")
  tab.click("Ballistic")
  tab.type("Heading", "90")
  tab.press_in(css("#oval"), "shift+down")
  figures = text_of(tab, ".region, aside")
  wait(210ms)
  tab.reload()
  expect text_of(tab, ".region, aside") == figures
}

test "the address follows a tick, even if the oval hasn't moved" {
  tab = open_tab("/")
  wait(210ms)
  tab.click("Hot spring")
  wait(210ms)
  expect tab.address().ends_with("&skip=spring")
}

test "the slider spans each region's corridor" {
  tab = open_tab("/")
  for (first, last) in [(38, 98), (85, 145)] {
    expect text_of(tab, ".heading small") == "The orbit allows {first}° to {last}°"
    expect tab.attribute("Heading", "min") == "{first}"
      and tab.attribute("Heading", "max") == "{last}"
    tab.click("Next region")
  }
}

test "a link that's copied straight after a move has that move" {
  tab = open_tab("/")
  tab.press_in(css("#oval"), "down")
  tab.click("Hot spring")
  tab.click("Lava outcrop")
  tab.click("Copy link")
  link = tab.copied() else panic("nothing was copied")
  expect link.ends_with(
    "/?region=1&lander=guided&x=146&y=65&heading=68&error=300&ceiling=5.0&skip=spring-lava"
  )
  other = open_tab("/?{link.cut('?').1 else ""}", browser: "friend")
  expect text_of(other, "aside") == text_of(tab, "aside")
}

test "an address can't put the oval off the map or outside the corridor" {
  tab = open_tab("/?region=0&lander=saucer&x=9000&y=nine&heading=170")
  expect text_of(tab, ".region small") == "Region 1"
  expect is_aimed_at(tab, 239, 64) and text_of(tab, ".heading output") == "98°"
}

test "nothing that's done at random breaks the page" {
  set_time_limit(180s)
  tab = open_tab("/")
  tab.run_random_steps(40)
}
