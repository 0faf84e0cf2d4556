// Searches of the map, and the candidates that they list.
import test_tabs { BrowserTab, becomes_true, css, open_tab, wait }
import ./model { figure }
import ./steps { finish_search, is_aimed_at, open_with_pins, search, set_ceiling, text_of }

with test_tabs

// Each candidate's name and placement, such as "A 127,45,38".
fn listed(tab: BrowserTab) -> List<Text> {
  tab.texts(css(".candidate-name > span")).chunks(2).map(row => {
    numbers =
      row[1].replace("Heading", " ").replace("°", "").words().list().filter_map(it => it.to_float())
    "{row[0]} {(10.0 * numbers[0]).to_fixed(0)},{(10.0 * numbers[1]).to_fixed(0)},{numbers[2].to_fixed(0)}"
  })
}

// Each candidate's risk, off-aim risk, stranded figure, drive and targets in reach.
fn figures(tab: BrowserTab) -> List<Text> {
  tab.texts(css(".candidates .figure")).chunks(5).map(row => row.join("|"))
}

fn status(tab: BrowserTab) -> Text { text_of(tab, ".search-state p") }

const first_six: List<Text> = [
  "A 127,45,38", "B 147,42,98", "C 89,50,38", "D 167,45,98", "E 166,25,38", "Safest 136,39,85",
]

test "a search lists five sites and the safest, with the panel's figures, and moves and pins nothing" {
  set_time_limit(120s)
  tab = open_tab("/")
  search(tab)
  expect is_aimed_at(tab, 146, 64)
    and tab.value("Heading") == "68"
    and tab.count(css(".site-name")) == 0
  expect status(tab) == "Found 5 separate sites that fit 5.0%, and the safest."
  expect listed(tab) == first_six
  expect figures(tab) == [
    "4.1%|5.0%|0.0%|6.9 km|4 of 5",
    "2.5%|4.7%|0.0%|7.3 km|4 of 5",
    "3.5%|5.0%|0.0%|7.7 km|4 of 5",
    "3.3%|4.7%|0.0%|8.2 km|4 of 5",
    "3.4%|4.7%|0.0%|8.8 km|4 of 5",
    "0.9%|1.6%|0.0%|7.1 km|4 of 5",
  ]

  for at, name in ["A", "B", "C", "D", "E", "Safest"] {
    tab.click("Go to candidate {name}")
    panel = text_of(tab, ".risk output, .off-aim strong, .stranded strong, .drives output")
    expect figures(tab)[at] == "{panel}|4 of 5" and text_of(tab, ".fit .badge") == "Fits"
    expect text_of(tab, "[aria-current='true'] .tag") == name
  }
}

test "with no aim error, two candidates are exactly 2 km apart" {
  set_time_limit(120s)
  tab = open_tab("/")
  search(tab)
  expect tab.count(css(".candidate-mark")) == 6
  tab.type("Aim error", "0 m")
  expect listed(tab).is_empty() and tab.count(css(".candidate-mark")) == 0
  search(tab)
  expect listed(tab) == [
    "A 124,46,38", "B 140,34,80", "C 105,39,98", "D 117,65,45", "E 157,45,98", "Safest 134,39,85",
  ]
}

test "a search that's left for another region gives nothing, and one there gives three" {
  set_time_limit(120s)
  tab = open_tab("/")
  tab.click("Search the map")
  wait(100ms)
  tab.click("Next region")
  wait(10s)
  expect tab.count(css("progress")) == 0 and listed(tab).is_empty()
  search(tab)
  expect listed(tab) == ["A 106,23,140", "B 190,132,145", "C 29,18,90", "Safest 105,14,100"]
}

test "if nothing fits, the lowest ceiling that would do is offered" {
  set_time_limit(120s)
  tab = open_tab("/?region=2&lander=ballistic")
  search(tab)
  expect status(tab) == "Nothing fits 5.0%. The lowest ceiling that something would fit is 5.6%."
  expect listed(tab).is_empty()
  tab.click("Search again at 5.6%")
  finish_search(tab)
  expect tab.value("Ceiling (%)") == "5.6" and listed(tab) == ["A 105,15,100", "Safest 105,15,100"]
  expect figures(tab).all(row => row.starts_with("4.6%|5.6%|0.0%|12.4 km|"))
  tab.click("Pin all")
  expect tab.count(css(".site-name")) == 1
}

test "the mesa alone needs perfect aim and a high ceiling, and no target at all gives no search" {
  set_time_limit(120s)
  tab = open_tab("/?lander=precision&skip=lakebed-spring-canyon-lava")
  search(tab)
  expect text_of(tab, ".search-state > *") == "Nothing fits, and nothing would fit even 20.0%."
  tab.type("Aim error", "0 m")
  search(tab)
  tab.click("Search again at 15.4%")
  finish_search(tab)
  expect listed(tab) == ["A 28,37,55", "Safest 28,37,55"]
  expect figures(tab) == List.filled(2, Text("14.6%|14.6%|0.8%|0.5 km|1 of 1"))

  tab.click("Mesa caprock")
  tab.press_in("Ceiling (%)", "enter")
  expect tab.is_disabled("Search the map") and tab.count(css("progress")) == 0
  expect status(tab) == "Tick at least one target to search." and listed(tab).is_empty()
}

test "more targets in reach rank before a shorter drive" {
  set_time_limit(120s)
  tab = open_tab("/?lander=precision&error=0&ceiling=20.0&x=28&y=37&heading=55")
  expect text_of(tab, ".fit .badge, .drives output") == "Fits|0.5 km"
  search(tab)
  expect listed(tab)[0] == "A 116,50,75" and figures(tab)[0] == "19.7%|19.7%|0.0%|6.8 km|4 of 5"
  expect listed(tab)[5] == "Safest 129,37,65" and figures(tab)[5] == "0.0%|0.0%|0.0%|7.0 km|4 of 5"
  expect figures(tab).all(row => row.ends_with("4 of 5"))
}

test "a search shows its progress, and can be canceled and begun again by the keys" {
  set_time_limit(120s)
  tab = open_tab("/")
  tab.press_in("Search the map", "enter")
  wait(100ms)
  early = figure(tab.attribute(css("progress"), "value") else "")
  tab.press("enter")
  wait(50ms)
  expect 0.0 < early < figure(tab.attribute(css("progress"), "value") else "") < 100.0

  tab.press("tab")
  expect tab.is_focused("Cancel")
  tab.press("enter")
  wait(10s)
  expect listed(tab).is_empty()
    and tab.count(css("progress")) == 0
    and tab.is_focused("Search the map")
  tab.press("enter")
  finish_search(tab)
  expect listed(tab) == first_six
}

test "each candidate is marked at its aim, over the targets" {
  set_time_limit(120s)
  tab = open_tab("/")
  search(tab)
  expect text_of(tab, "#board :is(.target-mesa, .candidate-mark) text")
    == "Mesa caprock|unreachable|A|B|C|D|E|Safest"
  for (x, y) in [(127, 45), (147, 42), (89, 50), (167, 45), (166, 25), (136, 39)] {
    expect tab.count(css(".candidate-mark[transform='translate({x}.5 {y}.5)']")) == 1
  }
}

test "Pin all pins the rest in order, and leaves the list and the oval as they are" {
  set_time_limit(120s)
  tab = open_tab("/")
  search(tab)
  tab.click("Go to candidate B")
  tab.click("Pin this site")
  tab.click("Pin all")
  expect listed(tab) == first_six and is_aimed_at(tab, 147, 42)
  for at, name in ["B", "A", "C", "D", "E", "Safest"] {
    tab.click("Go to candidate {name}")
    expect tab.is_disabled("Pinned as site {at + 1}")
  }

  tab.click("Pin all")
  expect tab.is_visible("They're all pinned already.") and tab.count(css(".site-name")) == 6
}

test "Pin all pins none unless there's room for all" {
  set_time_limit(120s)
  tab = open_with_pins(15)
  tab.click("Guided")
  search(tab)
  tab.click("Pin all")
  expect tab.count(css(".site-name")) == 15
  expect tab.is_visible(
    "There isn't room for them all, so none was pinned. A region holds 20 pins."
  )

  tab.click("Remove site 3")
  tab.click("Pin all")
  expect tab.count(css(".site-name")) == 20
    and tab.is_visible("Pinned 6 sites in the comparison below.")
}

test "on a phone, no tag covers another or a pin's number" {
  set_time_limit(120s)
  tab = open_tab(each("/", "/?region=2", "/?region=2&lander=ballistic&ceiling=5.6"))
  tab.resize(360, 740)
  search(tab)
  tab.click("Pin all")
  numbers = tab.bounding_boxes(css(".pin-mark circle"))
  tags = tab.bounding_boxes(css(".candidate-mark rect"))
  for tag in tags {
    expect tags.count(it => it.overlaps(tag)) == 1 and not numbers.any(it => it.overlaps(tag))
  }
}

test "a press on Cancel that comes just too late pins nothing" {
  set_time_limit(120s)
  tab = open_tab("/?lander=precision")
  tab.resize(each(360, 1280), 800)
  tab.click("Search the map")
  cancel = tab.bounding_box("Cancel")
  finish_search(tab)
  expect not tab.bounding_box("Pin all").overlaps(cancel)
}

test "two tabs that search at once, and then each pin all, pin each site once" {
  set_time_limit(120s)
  (one, other) = (open_tab("/"), open_tab("/"))
  one.click("Search the map")
  search(other)
  one.click("Pin all")
  other.click("Pin all")
  expect listed(one) == first_six and listed(other) == first_six
  expect one.count(css(".site-name")) == 6 and other.count(css(".site-name")) == 6
}

test "the guide says which headings are tried" {
  tab = open_tab("/")
  tab.click("How it works")
  expect tab.has_text(css(".guide"), "the corridor's two ends and each multiple of 5° between them")
}

type Change = region | lander | tick | aim_error | ceiling

fn make(tab: BrowserTab, change: Change, is_back: Bool) {
  match change {
    :region => tab.click(if is_back { "Previous region" } else { "Next region" })
    :lander => tab.click(if is_back { "Precision" } else { "Guided" })
    :tick => tab.click("Mesa caprock")
    :aim_error => tab.type("Aim error", if is_back { "300 m" } else { "400 m" })
    :ceiling => set_ceiling(tab, if is_back { "5.0" } else { "5.1" })
  }
}

test "each change clears the candidates or ends the search, even if it's then taken back" {
  set_time_limit(240s)
  is_over = each(false, true)
  tab = open_tab("/?lander=precision")
  for change in Change.all {
    tab.click("Search the map")
    if is_over { finish_search(tab) } else { wait(50ms) }
    expect listed(tab).is_empty() != is_over
    for is_back in [false, true] {
      make(tab, change, is_back)
      expect tab.count(css("progress, .candidates")) == 0
    }

    wait(2s)
    expect tab.count(css("progress, .candidates")) == 0
  }
}

test "moving, turning and pinning the oval neither end a search nor clear its candidates" {
  set_time_limit(120s)
  tab = open_tab("/")
  tab.click("Search the map")
  for is_over in [false, true] {
    tab.press_in(css("#oval"), "shift+down")
    tab.press("e")
    tab.press("p")
    if not is_over { finish_search(tab) }
    expect listed(tab) == first_six
  }
}

test "a tick clears the candidates but not the risk map, and a turn does the opposite" {
  set_time_limit(120s)
  tab = open_tab("/")
  tab.click("Risk map")
  expect becomes_true(5s, () => tab.is_visible("Risk if aimed there"))
  search(tab)
  always(
    () => not tab.is_visible("Working it out…"),
    () => {
      tab.click("Mesa caprock")
      wait(300ms)
    },
  )

  expect listed(tab).is_empty() and tab.count(css(".bands:not(.stale)")) == 1

  search(tab)
  tab.press("e")
  expect tab.is_visible("Working it out…")
  expect becomes_true(5s, () => tab.is_visible("Risk if aimed there"))
  expect listed(tab) == first_six
}
