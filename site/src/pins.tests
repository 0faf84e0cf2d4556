// Pinning sites, removing them, and putting them back.
import random
import test_tabs { css, open_tab, wait }
import ./steps { drag_cells, is_aimed_at, open_with_pins, text_of }

with test_tabs

test "a site can't be pinned twice, and its row brings back its lander and heading" {
  tab = open_tab("/?lander=ballistic&heading=50")
  tab.click("Pin this site")
  expect tab.is_disabled("Pinned as site 1")
  tab.click("Precision")
  tab.type("Heading", "90")
  tab.press_in(css("#oval"), "left")
  expect tab.is_enabled("Pin this site")
  expect tab.attribute(css(".pinned ellipse[rx='50'][ry='16']"), "transform") == "rotate(-40)"
  tab.click("Go to site 1")
  expect tab.is_disabled("Pinned as site 1") and is_aimed_at(tab, 146, 64)
  expect tab.value("Heading") == "50" and tab.attribute(css("#oval"), "rx") == "50"
}

test "a pin's number is drawn over a target, and a drag that starts on it still moves the oval" {
  tab = open_tab("/?lander=precision&x=26&y=36")
  tab.click("Pin this site")
  tab.press_in(css("#oval"), "down")

  // What comes later in an SVG is drawn on top.
  expect text_of(tab, "#board :is(.target-mesa, .pin-mark) text") == "Mesa caprock|1"
  drag_cells(tab, (26, 36), (46, 36))
  expect is_aimed_at(tab, 46, 37)
}

test "Undo puts a pin back in its own region" {
  tab = open_tab("/")
  tab.click("Pin this site")
  tab.click("Remove site 1")
  expect tab.count(css(".site-name")) == 0
  tab.click("Next region")
  tab.click("Undo")
  expect tab.count(css(".site-name")) == 0
  tab.click("Previous region")
  expect tab.is_disabled("Pinned as site 1")
}

test "two tabs share their pins, and don't take each other's numbers" {
  (one, other) = (open_tab("/?x=50"), open_tab("/?x=60"))
  one.click("Pin this site")
  other.click("Pin this site")
  expect other.is_disabled("Pinned as site 2") and one.count(css(".site-name")) == 2
  one.click("Remove site 2")
  expect other.is_enabled("Pin this site")
}

test "the twenty-first pin is refused, with a reason" {
  set_time_limit(120s)
  tab = open_tab("/?lander=precision")
  for _ in 0..21 {
    tab.press_in(css("#oval"), "left")
    tab.click("Pin this site")
  }

  expect tab.count(css(".site-name")) == 20
  expect tab.is_visible("A region holds 20 pins. Remove one to make room.")
}

test "an Undo that finds the region full is still there once room has been made" {
  set_time_limit(120s)
  tab = open_with_pins(20)
  tab.click("Remove site 3")
  tab.click("Pin this site")
  tab.click("Undo")
  wait(1m)
  tab.click("Remove site 7")
  wait(1m)
  tab.click("Undo")
  tab.click("Go to site 7")
  expect is_aimed_at(tab, 102, 20) and tab.count(css(".site-name")) == 20
}

type PinStep = pin | remove | undo

test "every pin is either listed or still on offer, however pins are made, removed and put back" {
  set_time_limit(120s)
  var rng = random.new(each(1..=4))
  tab = open_with_pins(19)
  var made = 19
  for _ in 0..25 {
    sites = tab.texts(css(".pin-number"))
    match PinStep.all[rng.below(3)] {
      :pin => {
        tab.press_in(css("#oval"), "left")
        tab.press("p")
        if sites.size < 20 { made += 1 }
      }
      :remove => tab.click("Remove site {sites[rng.below(sites.size)]}")
      :undo => if tab.count("Undo") > 0 {
        // F8 goes to the newest toast's button.
        tab.press("f8")
        tab.press("enter")
      }
    }

    expect tab.count(css(".site-name")) + tab.count("Undo") == made
  }
}
