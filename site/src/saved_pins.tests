// Saved pins that are damaged, or were edited by hand.
import test_tabs { css, open_blank_tab, open_tab }
import ./steps { open_with_pins, open_with_saved, pins_key, saved_pin, store_pins, text_of }

with test_tabs

test "a saved heading outside the corridor is scored and drawn at the corridor's side" {
  (saved, allowed) = each((170, 98), (0, 38))
  tab = open_with_saved([saved_pin(1, 146, y: 64, lander: "guided", heading: saved)])
  expect tab.has_text(css(".site-name"), "Guided, heading {allowed}°")
  expect tab.attribute(css(".pinned ellipse"), "transform") == "rotate({allowed - 90})"

  tab.click("Go to site 1")
  expect text_of(tab, ".heading output") == "{allowed}°" and tab.is_disabled("Pinned as site 1")
  expect text_of(tab, ".site-risk, .site-drive") == text_of(tab, "aside output")
  tab.click("Remove site 1")
  expect tab.count(css(".site-name")) == 0
}

test "two pins that the corridor turns alike are both listed, and the oval is on only the first" {
  tab = open_with_saved([saved_pin(2, 100, heading: 170), saved_pin(1, 100, heading: 160)])
  tab.click("Go to site 2")
  expect text_of(tab, ".pin-number") == "1|2"
  expect text_of(tab, "[aria-current='true'] .pin-number") == "1"
  panel = text_of(tab, "aside output")
  expect text_of(tab, ".site-risk, .site-drive") == "{panel}|{panel}"
}

test "a saved pin that's off the map, or has no real heading, is never scored" {
  (x, heading, sites) = each((239, 68, 1), (240, 68, 0), (146, 181, 0))
  tab = open_with_saved([saved_pin(1, x, y: 64, lander: "guided", heading: heading)])
  expect tab.count(css(".site-name")) == sites and tab.is_enabled("Pin this site")
}

test "a saved pin that can't be read doesn't take the others with it" {
  saved = """
    \{"pins":[
    \{"region":1,"number":4,"placement":\{"lander":"guided","aim":\{"x":50,"y":64},"heading":68}},
    \{"region":2,"number":1,"placement":\{"lander":"glider","aim":\{"x":50,"y":64},"heading":90}}
    ]}
    """
  tab = open_blank_tab()
  tab.store(:local, pins_key, saved)
  tab.visit("/")
  expect text_of(tab, ".pin-number") == "4"

  tab.click("Pin this site")
  tab.reload()
  expect text_of(tab, ".pin-number") == "1|4"
  expect tab.stored_keys(:local).any(key => tab.stored(:local, key) == saved)
}

const some_left_out = "Some saved pins couldn't be read, and were left out."

test "the comparison says that a pin was left out, above the rest, until the next save" {
  set_time_limit(120s)
  tab = open_with_saved([saved_pin(4, 50), saved_pin(2, 60, lander: "glider")])
  expect text_of(tab, ".pin-number") == "4" and tab.is_visible(some_left_out)
  expect tab.bounding_box(css(".comparison p", text: some_left_out)).y
    < tab.bounding_box(css(".compared")).y

  tab.click("Pin this site")
  expect not tab.is_visible(some_left_out)
  tab.reload()
  expect tab.texts(css(".pin-number")).sorted() == ["1", "4"] and not tab.is_visible(some_left_out)
}

// Each of these turns the text of the pin at x = 50, numbered 9, into one that the board can't
// hold.
const damages: List<(Text, Text)> = [
  (`"x":50`, `"x":-1`),
  (`"x":50`, `"x":"west"`),
  (`"x":50`, `"x":100`),
  (`"number":9`, `"number":21`),
  (`"number":9`, `"number":1`),
  (`"number":9,`, ""),
  (`"heading":68`, `"heading":68.5`),
  (`"precision"`, "null"),
]

test "the sound pins keep their numbers and places, whatever is wrong with another" {
  set_time_limit(120s)
  tab = open_tab("/")
  for (good, bad) in damages {
    for at in 1..=3 {
      var pins: List<Text> = [saved_pin(1, 100), saved_pin(2, 101), saved_pin(5, 103)]
      pins.insert(at, saved_pin(9, 50).replace(good, bad))
      store_pins(tab, pins)
      expect tab.texts(css(".site-name"))
          .sorted()
          .map(it => it.replace("Precision, heading 68° ", ""))
        == ["1 10.0 km E, 2.0 km S", "2 10.1 km E, 2.0 km S", "5 10.3 km E, 2.0 km S"]
    }
  }
}

test "there's a notice just when fewer pins are listed than were saved, whatever is wrong" {
  set_time_limit(120s)
  tab = open_tab("/")
  for (good, bad) in damages {
    damaged = saved_pin(9, 50).replace(good, bad)
    sound = saved_pin(1, 100)
    lists: List<List<Text>> = [[sound, damaged], [sound], [damaged], [], [damaged, sound]]
    for pins in lists {
      store_pins(tab, pins)
      expect tab.is_visible(some_left_out) == (tab.count(css(".site-name")) < pins.size)
    }
  }
}

test "the notice lasts, in every tab and region, until any tab saves" {
  set_time_limit(120s)
  tab = open_with_pins(20)
  saved = tab.stored(:local, pins_key) else panic("nothing was saved")
  tab.store(:local, pins_key, saved.replace("]", ",null]"))
  other = open_tab("/?region=2")

  // Neither a pin that's refused nor one that there's no room to store is a save.
  tab.click("Pin this site")
  other.set_storage_full(true)
  other.click("Pin this site")
  other.set_storage_full(false)
  expect tab.is_visible(some_left_out) and other.is_visible(some_left_out)

  tab.click("Remove site 3")
  expect not tab.is_visible(some_left_out) and not other.is_visible(some_left_out)
}

test "the page says so if none of the saved pins can be read" {
  tab = open_tab("/")
  expect tab.has_text(css(".comparison .empty"), "Nothing is pinned")
  tab.store(:local, pins_key, `{"pins":[{"region":1,`)
  expect tab.has_text(css(".comparison .empty"), "couldn't be read")
  tab.click("Pin this site")
  expect text_of(tab, ".pin-number") == "1"
  expect tab.stored(:local, "{pins_key}.unread") == `{"pins":[{"region":1,`
}
