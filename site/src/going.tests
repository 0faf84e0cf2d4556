// Going to a candidate or a pinned site, from its list or from its mark on the map.
import random
import test_tabs { BoundingBox, BrowserTab, css, open_tab }
import ./sight {
  has_aim, holds, html, is_aim_in_sight, open_zoomed, pan, scroll_map_to, scrolled, swipe, view_of,
  wander, window_of, windows,
}
import ./steps {
  click_cell, drag_cells, frame, is_aimed_at, open_device, point_at_cell, search, text_of,
}

with test_tabs

test "a click on a pin's number on the map goes to that site" {
  tab = open_tab("/")
  tab.click("Pin this site")
  for _ in 0..4 { tab.press_in(css("#oval"), "shift+down") }
  point_at_cell(tab, 147, 65)
  tab.pointer_down()
  tab.pointer_up()
  expect is_aimed_at(tab, 146, 64)
}

test "a click on a candidate's tag goes there, and the oval can then be dragged by it" {
  set_time_limit(120s)
  tab = open_tab("/")
  search(tab)
  click_cell(tab, 89, 44)
  expect is_aimed_at(tab, 89, 50) and tab.value("Heading") == "38"
  drag_cells(tab, (89, 44), (89, 64))
  expect is_aimed_at(tab, 89, 70)
}

// Pointing at the map, or at anything on it, would first scroll that into the window.
fn click_in_place(tab: BrowserTab, selector: Str) {
  box = tab.bounding_box(css(selector))
  tab.point_at(html, box.x + box.width / 2.0, scrolled(tab) + box.y + box.height / 2.0)
  tab.pointer_down()
  tab.pointer_up()
}

test "a mark on the map scrolls only to the aim, but a list brings the whole map into the window" {
  set_time_limit(120s)
  tab = open_tab("/")
  tab.resize(1280, 900)
  search(tab)
  tab.click("Pin all")
  tab.click("Go to candidate A")
  tab.scroll_by(html, 0.0, 150.0 - scrolled(tab))
  expect scrolled(tab) == 150.0 and tab.bounding_box(frame).y < 0.0

  click_in_place(tab, ".candidate-mark[transform='translate(89.5 50.5)'] rect")
  expect is_aimed_at(tab, 89, 50) and scrolled(tab) == 150.0
  click_in_place(tab, ".pinned[transform='translate(167.5 45.5)'] .marker")
  expect is_aimed_at(tab, 167, 45) and tab.is_visible("Pinned as site 4") and scrolled(tab) == 150.0

  for label in ["Go to candidate C", "Go to site 4"] {
    tab.focus(label)
    tab.scroll_by(html, 0.0, 150.0 - scrolled(tab))
    expect scrolled(tab) == 150.0
    tab.press("enter")
    box = tab.bounding_box(frame)
    expect 0.0 <= box.y.round() <= 900.0 - box.height
  }
}

test "going to a site scrolls the page back to the map's frame, whatever part of the map it shows" {
  set_time_limit(120s)
  tab = open_zoomed()
  tab.resize(360, 740)
  tab.press("p")
  pan(tab, each("up", "down"), 20)
  tab.press_in(css("#oval"), "left")
  tab.click("Go to site 1")
  box = tab.bounding_box(frame)
  expect 0.0 <= box.y.round() <= 740.0 - box.height and has_aim(tab, view_of(tab))
}

test "going to a site shows its aim, in any window and from any view, even if the oval is there" {
  set_time_limit(240s)
  var rng = random.new(1)
  tab = open_device("/", has_touch: true)
  tab.set_reduced_motion(true)
  for (x, y) in [(239, 0), (0, 159)] {
    tab.visit("/?lander=precision&x={x}&y={y}")
    tab.press("p")
  }

  search(tab)
  sites = ["site 1", "site 2", "candidate A", "candidate E"]
  for (width, height) in windows {
    tab.resize(width, height)
    site = sites[rng.below(sites.size)]
    for _ in 0..2 {
      wander(tab, edit rng)
      tab.press_in("Go to {site}", "enter")
      expect is_aim_in_sight(tab, window_of(width, height))
    }
  }
}

test "going to a site by its mark on the map shows its aim, though that was outside the window" {
  set_time_limit(120s)
  tab = open_device("/", has_touch: true)
  tab.resize(844, 390)
  tab.visit("/?region=2&x=30&y=140")
  tab.press("p")
  search(tab)
  (mark, x, y) = each(
    (".pinned .marker", 30, 140),
    (".candidate-mark[transform='translate(190.5 132.5)'] rect", 190, 132),
  )
  tab.tap("Go to candidate A")
  (box, window) = (tab.bounding_box(css(mark)), window_of(844, 390))

  // Only the mark's top is in the window.
  scroll_map_to(tab, 386.0 - (box.y - tab.bounding_box(frame).y))
  expect tab.bounding_box(css(mark)).y > 385.0
  tab.finger_down(html, box.x + box.width / 2.0, scrolled(tab) + 389.0)
  tab.finger_up()
  expect is_aimed_at(tab, x, y) and is_aim_in_sight(tab, window)
}

// The swipes start 44 px from the window's right side.
fn swipe_to(tab: BrowserTab, window: BoundingBox, target: Str) {
  for _ in 0..20 {
    box = tab.bounding_box(target)
    if holds(window, box) { break }
    (y, down) = if box.y < 0.0 { (40.0, 300.0) } else { (340.0, -300.0) }
    swipe(tab, window.width - 44.0, y, down)
  }

  expect holds(window, tab.bounding_box(target))
}

test "on a phone held sideways, a chosen site is in sight, and swipes lead to its risk and back" {
  set_time_limit(240s)
  (width, height) = each((844, 390), (932, 430), (667, 375))
  window = window_of(width, height)
  tab = open_device("/", has_touch: true)
  tab.set_reduced_motion(true)
  tab.resize(width, height)
  search(tab)
  tab.tap("Pin all")
  for zooms in [0, 2] {
    for site in ["Go to candidate E", "Go to site 5"] {
      tab.press_in(css(".zoomable-frame"), "0")
      for _ in 0..zooms { tab.tap("Zoom in") }
      tab.tap(site)
      expect is_aim_in_sight(tab, window)
      for target in [css(".risk output"), Text(site)] { swipe_to(tab, window, target) }
      expect is_aimed_at(tab, 166, 25) and text_of(tab, ".risk output") == "3.4%"
    }
  }
}
