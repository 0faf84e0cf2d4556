// Opening the page, and changing its region.
import test_tabs { open_tab }
import ./steps { text_of }

with test_tabs

test "the page opens on the first region" {
  tab = open_tab("/")
  expect text_of(tab, ".region h2") == "Tamarisk Terra Region 1"
  expect tab.is_disabled("Previous region")
}

test "another region has its own corridor and figures, and keeps the lander" {
  tab = open_tab("/")
  tab.click("Precision")
  before = text_of(tab, "aside, .heading")
  tab.click("Next region")
  expect text_of(tab, ".region h2") == "Oriel Vallis Region 2"
  expect text_of(tab, "aside, .heading") != before
  expect text_of(tab, ".heading output") == "{tab.value("Heading")}°"
  tab.click("Previous region")
  expect text_of(tab, "aside, .heading") == before
}

test "the slider spans each region's corridor" {
  tab = open_tab("/")
  for (first, last) in [(38, 98), (85, 145)] {
    expect text_of(tab, ".heading small") == "The orbit allows {first}° to {last}°"
    expect tab.attribute("Heading", "min") == "{first}"
      and tab.attribute("Heading", "max") == "{last}"
    tab.click("Next region")
  }
}

test "nothing that's done at random breaks the page" {
  set_time_limit(180s)
  tab = open_tab("/")
  tab.run_random_steps(40)
}
