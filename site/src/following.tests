// How the view of a zoomed map follows the aim. These go by where things are on the screen.
import random
import test_tabs { BrowserTab, becomes_true, css, wait }
import ./sight { has_aim, open_zoomed, pan, view_of }
import ./steps { aim_of, arrows, is_aimed_at, point_at_cell }

with test_tabs

test "the view follows an oval that's moved by the keys, and then stays where it's panned to" {
  set_time_limit(120s)
  tab = open_zoomed()
  for _ in 0..8 { tab.press_in(css("#oval"), "shift+right") }
  expect tab.is_visible("Aimed at 22.6 km E, 6.4 km S")
  expect has_aim(tab, view_of(tab)) and view_of(tab).width == 60.0

  pan(tab, "left", 20)
  panned = view_of(tab)
  wait(300ms)
  expect view_of(tab) == panned and not has_aim(tab, panned) and is_aimed_at(tab, 226, 64)
}

// Whatever `act` does, the view moves just when that takes the aim out of it, or goes to a site
// that's out of it. It then shows the aim at the same zoom, with nothing beyond the map's edge.
fn expect_followed(tab: BrowserTab, act: fn(), goes_to_site: Bool = false) {
  (aim, before) = (aim_of(tab), view_of(tab))
  act()
  after = view_of(tab)
  if (aim_of(tab) == aim and not goes_to_site) or has_aim(tab, before) {
    expect after == before
  } else {
    expect has_aim(tab, after) and after.width == before.width
    expect 0.0 <= after.x <= 240.0 - after.width and 0.0 <= after.y <= 160.0 - after.height
  }
}

type Step = pan | nudge | stride | turn | change_lander | go_to_pin | visit_region

test "the view moves just when the aim leaves it, through drawn runs of moves and pans" {
  set_time_limit(240s)
  seed = each(1..=4)
  var rng = random.new(seed)
  tab = open_zoomed(times: 1 + seed % 2)
  tab.press("p")
  for _ in 0..20 {
    arrow = arrows[rng.below(4)]
    match Step.all[rng.below(Step.all.size)] {
      :pan => pan(tab, arrow, 8)
      :nudge => expect_followed(tab, () => tab.press_in(css("#oval"), arrow))
      :stride => for _ in 0..7 {
        expect_followed(tab, () => tab.press_in(css("#oval"), "shift+{arrow}"))
      }
      :turn => expect_followed(tab, () => tab.press("e"))
      :change_lander => expect_followed(tab, () => tab.click("Precision"))
      :go_to_pin => expect_followed(tab, () => tab.click("Go to site 1"), goes_to_site: true)
      :visit_region => for label in ["Next region", "Previous region"] {
        expect_followed(tab, () => tab.press_in(label, "enter"))
      }
    }
  }
}

test "the view follows the slide to safer ground, and its Undo" {
  set_time_limit(120s)
  tab = open_zoomed()
  pan(tab, "left", 20)
  expect_followed(tab, () => {
    tab.click("Find safer ground")
    expect becomes_true(5s, () => tab.is_visible("Undo"))
  })

  pan(tab, "left", 20)
  expect_followed(tab, () => tab.click("Undo"))
  expect is_aimed_at(tab, 146, 64)
}

test "a slide that only turns the oval leaves the view alone, as does its Undo" {
  set_time_limit(120s)
  tab = open_zoomed(address: "/?lander=precision&x=170&y=124&heading=62")
  tab.click("Pin this site")
  before = view_of(tab)
  expect not has_aim(tab, before)
  tab.click("Find safer ground")
  expect becomes_true(5s, () => tab.is_visible("Undo"))
  expect tab.value("Heading") == "61" and view_of(tab) == before
  tab.click("Undo")
  expect tab.value("Heading") == "62" and view_of(tab) == before
  expect_followed(tab, () => tab.click("Go to site 1"), goes_to_site: true)
}

test "a drag out of view leaves the view alone, but a key that moves the held oval doesn't" {
  set_time_limit(120s)
  tab = open_zoomed()
  before = view_of(tab)
  point_at_cell(tab, 125, 72)
  tab.pointer_down()
  point_at_cell(tab, 135, 72)
  tab.pointer_up()
  wait(300ms)
  expect view_of(tab) == before and not has_aim(tab, before)

  tab.pointer_down()
  point_at_cell(tab, 140, 72)
  expect view_of(tab) == before
  key = each("escape", "right")
  expect_followed(tab, () => tab.press(key))
  expect view_of(tab) != before
}
