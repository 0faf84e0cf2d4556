import random
import test_tabs { BrowserTab, css, open_blank_tab, open_tab, wait }
import ./model { figure }
import ./steps {
  drag_cells, is_aimed_at, open_with_pins, open_with_saved, pin_at, pins_key, saved_pin, store_pins,
  text_of, translation_of,
}

with test_tabs

test "pinned sites keep their figures, and are listed from the safest" {
  set_time_limit(120s)
  tab = open_tab("/")
  expect tab.count(css(".comparison .empty")) == 1
  pin_at(tab, "x=146&y=64")
  first = text_of(tab, "aside output")
  pin_at(tab, "x=125&y=44")
  second = text_of(tab, "aside output")
  pin_at(tab, "x=190&y=15")
  third = text_of(tab, "aside output")
  expect text_of(tab, ".pin-number") == "2|3|1"
  expect text_of(tab, ".site-risk, .site-drive") == "{second}|{third}|{first}"
  expect text_of(tab, ".site-reach") == "4 of 5|4 of 5|4 of 5"
  tab.click("Typical drive")
  expect text_of(tab, ".pin-number") == "2|1|3"
}

test "ticking targets changes the comparison" {
  tab = open_tab("/")
  pin_at(tab, "x=125&y=44")
  pin_at(tab, "x=146&y=64")
  for label in ["Hot spring", "Canyon strata", "Lava outcrop"] { tab.click(label) }
  expect text_of(tab, ".site-reach") == "1 of 2|1 of 2"
  expect tab.texts(css(".site-drive"))[1] == text_of(tab, ".drives .target-lakebed strong")
}

test "a site that reaches no target has no drive, and sorts after one that does" {
  tab = open_tab("/?region=24&lander=precision&x=0&y=35&heading=62")
  tab.click("Pin this site")
  pin_at(tab, "region=24")
  tab.click("Typical drive")
  expect text_of(tab, ".pin-number") == "2|1"
  expect tab.texts(css(".site-drive"))[1] == "None" and tab.texts(css(".site-reach"))[1] == "0 of 5"
  expect tab.count(css(".trade .dot")) == 1
}

test "a site can't be pinned twice, and its row brings back its lander and heading" {
  tab = open_tab("/?lander=ballistic&heading=50")
  tab.click("Pin this site")
  expect tab.is_disabled("Pinned as site 1")
  tab.click("Precision")
  tab.type("Heading", "90")
  tab.press_in(css("#oval"), "left")
  expect tab.is_enabled("Pin this site")
  expect tab.attribute(css(".pinned ellipse[rx='50'][ry='16']"), "transform") == "rotate(-40)"
  tab.click("Go to site 1")
  expect tab.is_disabled("Pinned as site 1") and is_aimed_at(tab, 146, 64)
  expect tab.value("Heading") == "50" and tab.attribute(css("#oval"), "rx") == "50"
}

test "a pin's number is drawn over a target, and a drag that starts on it still moves the oval" {
  tab = open_tab("/?lander=precision&x=26&y=36")
  tab.click("Pin this site")
  tab.press_in(css("#oval"), "down")

  // What comes later in an SVG is drawn on top.
  expect text_of(tab, "#board :is(.target-mesa, .pin-mark) text") == "Mesa caprock|1"
  drag_cells(tab, (26, 36), (46, 36))
  expect is_aimed_at(tab, 46, 37)
}

test "Undo puts a pin back in its own region" {
  tab = open_tab("/")
  tab.click("Pin this site")
  tab.click("Remove site 1")
  expect tab.count(css(".site-name")) == 0
  tab.click("Next region")
  tab.click("Undo")
  expect tab.count(css(".site-name")) == 0
  tab.click("Previous region")
  expect tab.is_disabled("Pinned as site 1")
}

test "two tabs share their pins, and don't take each other's numbers" {
  (one, other) = (open_tab("/?x=50"), open_tab("/?x=60"))
  one.click("Pin this site")
  other.click("Pin this site")
  expect other.is_disabled("Pinned as site 2") and one.count(css(".site-name")) == 2
  one.click("Remove site 2")
  expect other.is_enabled("Pin this site")
}

test "a saved heading outside the corridor is scored and drawn at the corridor's side" {
  (saved, allowed) = each((170, 98), (0, 38))
  tab = open_with_saved([saved_pin(1, 146, y: 64, lander: "guided", heading: saved)])
  expect tab.has_text(css(".site-name"), "Guided, heading {allowed}°")
  expect tab.attribute(css(".pinned ellipse"), "transform") == "rotate({allowed - 90})"

  tab.click("Go to site 1")
  expect text_of(tab, ".heading output") == "{allowed}°" and tab.is_disabled("Pinned as site 1")
  expect text_of(tab, ".site-risk, .site-drive") == text_of(tab, "aside output")
  tab.click("Remove site 1")
  expect tab.count(css(".site-name")) == 0
}

test "a saved pin that's off the map, or has no real heading, is never scored" {
  (x, heading, sites) = each((239, 68, 1), (240, 68, 0), (146, 181, 0))
  tab = open_with_saved([saved_pin(1, x, y: 64, lander: "guided", heading: heading)])
  expect tab.count(css(".site-name")) == sites and tab.is_enabled("Pin this site")
}

test "a saved pin that can't be read doesn't take the others with it" {
  saved = """
    \{"pins":[
    \{"region":1,"number":4,"placement":\{"lander":"guided","aim":\{"x":50,"y":64},"heading":68}},
    \{"region":2,"number":1,"placement":\{"lander":"glider","aim":\{"x":50,"y":64},"heading":90}}
    ]}
    """
  tab = open_blank_tab()
  tab.store(:local, pins_key, saved)
  tab.visit("/")
  expect text_of(tab, ".pin-number") == "4"

  tab.click("Pin this site")
  tab.reload()
  expect text_of(tab, ".pin-number") == "1|4"
  expect tab.stored_keys(:local).any(key => tab.stored(:local, key) == saved)
}

const some_left_out = "Some saved pins couldn't be read, and were left out."

test "the comparison says that a pin was left out, above the rest, until the next save" {
  set_time_limit(120s)
  tab = open_with_saved([saved_pin(4, 50), saved_pin(2, 60, lander: "glider")])
  expect text_of(tab, ".pin-number") == "4" and tab.is_visible(some_left_out)
  expect tab.bounding_box(css(".comparison p", text: some_left_out)).y
    < tab.bounding_box(css(".compared")).y

  tab.click("Pin this site")
  expect not tab.is_visible(some_left_out)
  tab.reload()
  expect tab.texts(css(".pin-number")).sorted() == ["1", "4"] and not tab.is_visible(some_left_out)
}

// Each of these turns the text of the pin at x = 50, numbered 9, into one that the board can't
// hold.
const damages: List<(Text, Text)> = [
  (`"x":50`, `"x":-1`),
  (`"x":50`, `"x":"west"`),
  (`"x":50`, `"x":100`),
  (`"number":9`, `"number":21`),
  (`"number":9`, `"number":1`),
  (`"number":9,`, ""),
  (`"heading":68`, `"heading":68.5`),
  (`"precision"`, "null"),
]

test "the sound pins keep their numbers and places, whatever is wrong with another" {
  set_time_limit(120s)
  tab = open_tab("/")
  for (good, bad) in damages {
    for at in 1..=3 {
      var pins: List<Text> = [saved_pin(1, 100), saved_pin(2, 101), saved_pin(5, 103)]
      pins.insert(at, saved_pin(9, 50).replace(good, bad))
      store_pins(tab, pins)
      expect tab.texts(css(".site-name"))
          .sorted()
          .map(it => it.replace("Precision, heading 68° ", ""))
        == ["1 10.0 km E, 2.0 km S", "2 10.1 km E, 2.0 km S", "5 10.3 km E, 2.0 km S"]
    }
  }
}

test "there's a notice just when fewer pins are listed than were saved, whatever is wrong" {
  set_time_limit(120s)
  tab = open_tab("/")
  for (good, bad) in damages {
    damaged = saved_pin(9, 50).replace(good, bad)
    sound = saved_pin(1, 100)
    lists: List<List<Text>> = [[sound, damaged], [sound], [damaged], [], [damaged, sound]]
    for pins in lists {
      store_pins(tab, pins)
      expect tab.is_visible(some_left_out) == (tab.count(css(".site-name")) < pins.size)
    }
  }
}

test "the notice lasts, in every tab and region, until any tab saves" {
  set_time_limit(120s)
  tab = open_with_pins(20)
  saved = tab.stored(:local, pins_key) else panic("nothing was saved")
  tab.store(:local, pins_key, saved.replace("]", ",null]"))
  other = open_tab("/?region=2")

  // Neither a pin that's refused nor one that there's no room to store is a save.
  tab.click("Pin this site")
  other.set_storage_full(true)
  other.click("Pin this site")
  other.set_storage_full(false)
  expect tab.is_visible(some_left_out) and other.is_visible(some_left_out)

  tab.click("Remove site 3")
  expect not tab.is_visible(some_left_out) and not other.is_visible(some_left_out)
}

test "the page says so if none of the saved pins can be read" {
  tab = open_tab("/")
  expect tab.has_text(css(".comparison .empty"), "Nothing is pinned")
  tab.store(:local, pins_key, `{"pins":[{"region":1,`)
  expect tab.has_text(css(".comparison .empty"), "couldn't be read")
  tab.click("Pin this site")
  expect text_of(tab, ".pin-number") == "1"
  expect tab.stored(:local, "{pins_key}.unread") == `{"pins":[{"region":1,`
}

test "the twenty-first pin is refused, with a reason" {
  set_time_limit(120s)
  tab = open_tab("/?lander=precision")
  for _ in 0..21 {
    tab.press_in(css("#oval"), "left")
    tab.click("Pin this site")
  }

  expect tab.count(css(".site-name")) == 20
  expect tab.is_visible("A region holds 20 pins. Remove one to make room.")
}

test "an Undo that finds the region full is still there once room has been made" {
  set_time_limit(120s)
  tab = open_with_pins(20)
  tab.click("Remove site 3")
  tab.click("Pin this site")
  tab.click("Undo")
  wait(1m)
  tab.click("Remove site 7")
  wait(1m)
  tab.click("Undo")
  tab.click("Go to site 7")
  expect is_aimed_at(tab, 102, 20) and tab.count(css(".site-name")) == 20
}

type PinStep = pin | remove | undo

test "every pin is either listed or still on offer, however pins are made, removed and put back" {
  set_time_limit(120s)
  var rng = random.new(each(1..=4))
  tab = open_with_pins(19)
  var made = 19
  for _ in 0..25 {
    sites = tab.texts(css(".pin-number"))
    match PinStep.all[rng.below(3)] {
      :pin => {
        tab.press_in(css("#oval"), "left")
        tab.press("p")
        if sites.size < 20 { made += 1 }
      }
      :remove => tab.click("Remove site {sites[rng.below(sites.size)]}")
      :undo => if tab.count("Undo") > 0 {
        // F8 goes to the newest toast's button.
        tab.press("f8")
        tab.press("enter")
      }
    }

    expect tab.count(css(".site-name")) + tab.count("Undo") == made
  }
}

test "the chart puts a site where its axes say that its figures are" {
  tab = open_tab("/")
  pin_at(tab, "x=125&y=44")
  pin_at(tab, "x=146&y=64")
  (risk, drive) = text_of(tab, "aside output").cut('|')
  expect text_of(tab, ".risk-tick") == "0%|10%|20%|30%|40%"
  expect text_of(tab, ".drive-tick") == "0 km|2 km|4 km|6 km|8 km"

  (x, y) = translation_of(tab, ".dot.beaten[data-site='2']")
  expect ((x - 42.0) / 300.0 * 8.0).is_near(figure(drive else ""), 0.06)
  expect ((216.0 - y) / 200.0 * 40.0).is_near(figure(risk), 0.02)
  expect translation_of(tab, ".trade .now") == (x, y)
}

// The chart's dashed ring and dots. The caption has to explain them just when there are some.
fn marks(tab: BrowserTab) -> Text {
  var marked = tab.texts(css(".dot circle[stroke-dasharray] + text"))
  if tab.count(css(".now[stroke-dasharray]")) > 0 { marked.push("ring") }
  expect tab.has_text(css(".trade figcaption"), "dashed dot or ring") == not marked.is_empty()
  marked.join("|")
}

test "a dot or the ring is marked while it reaches fewer ticked targets than another" {
  tab = open_tab("/?lander=precision&x=26&y=36")
  tab.click("Pin this site")
  expect text_of(tab, ".site-risk, .site-stranded, .site-drive, .site-reach")
    == "16.3%|1.7%|0.5 km|1 of 5"
  expect marks(tab) == ""
  tab.visit("/?x=125&y=44")
  expect marks(tab) == "1"
  tab.click("Pin this site")
  tab.click("Go to site 1")
  expect marks(tab) == "1|ring"
  tab.click("Remove site 1")
  expect marks(tab) == "ring"

  // Each now reaches one ticked target, though not the same one.
  for label in ["Lakebed clays", "Hot spring", "Canyon strata"] { tab.click(label) }
  expect marks(tab) == ""
}

test "a site or an oval that's left off the chart gets no mark to explain" {
  tab = open_tab("/?region=24")
  tab.click("Pin this site")
  pin_at(tab, "region=24&lander=precision&x=0&y=35&heading=62")
  expect tab.count(css(".trade circle")) == 1 and marks(tab) == ""
}
