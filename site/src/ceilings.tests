// What may be typed as the ceiling.
import random
import test_tabs { BrowserTab, css, open_tab }
import ./steps { finish_search, open_device, search, set_ceiling, text_of }

with test_tabs

const field = "Ceiling (%)"
const refusal = "Enter 0.0 to 20.0, in tenths."

fn enter(tab: BrowserTab, typed: Str) {
  tab.type(field, typed)
  tab.press("enter")
}

fn has_ceiling(tab: BrowserTab, percent: Str) -> Bool {
  tab.has_text(css(".fit"), "the {percent}% ceiling")
}

test "a ceiling with trailing zeros starts a search" {
  set_time_limit(120s)
  tab = open_tab("/")
  enter(tab, "2.50")
  finish_search(tab)
  expect text_of(tab, ".search-state p") == "Found 4 separate sites that fit 2.5%, and the safest."
  for (typed, percent) in [("5.00", "5.0"), ("20.00", "20.0"), (".5", "0.5")] {
    enter(tab, typed)
    expect has_ceiling(tab, percent) and tab.count(css("progress")) == 1
  }
}

test "a refusal says what's allowed, keeps the old ceiling and starts no search" {
  set_time_limit(120s)
  tab = open_tab("/?ceiling=7")
  enter(tab, each("25", "20.1", "2.55", "-1", "abc", ""))
  expect tab.is_visible(refusal) and has_ceiling(tab, "7.0") and tab.count(css("progress")) == 0
}

test "a typed ceiling that isn't allowed changes nothing, and its keys aren't shortcuts" {
  tab = open_tab("/")
  for typed in ["20.1", "-1", "7.25", "low", "", "1,000e-2"] {
    set_ceiling(tab, typed)
    expect has_ceiling(tab, "5.0")
  }

  tab.press_in(field, "2")
  expect tab.count(css(".shows-hazards")) == 1
}

test "a number is taken just when it's 0.0 to 20.0 in tenths, however it's written and entered" {
  set_time_limit(240s)
  (language, mark) = each(("en-US", "."), ("de-DE", ","), ("de-DE", "."))
  var rng = random.new(1), ceiling = Text("7.0")
  tab = open_device("/?ceiling=7", language: language)
  drawn = List.filled_by(24, _ => 10 * rng.below(240) + [0, 0, rng.below(10)][rng.below(3)])
  for hundredths in [0, 1, 1000, 2000, 2001, 2010] + drawn {
    is_allowed = hundredths <= 2000 and hundredths % 10 == 0
    if is_allowed { ceiling = "{hundredths / 100}.{hundredths / 10 % 10}" }
    zeros = "0".repeat([0, 1, 2, 30][rng.below(4)])
    tab.type(field, "{hundredths / 100}{mark}{(hundredths % 100).zero_pad(2)}{zeros}")
    tab.press("tab")
    expect has_ceiling(tab, ceiling) and tab.is_visible(refusal) != is_allowed

    // The field's text is the same each time, so only the first of these changes anything.
    for _ in 0..2 {
      if rng.below(2) == 0 { tab.press_in(field, "enter") } else { tab.click("Search the map") }
      expect has_ceiling(tab, ceiling) and tab.is_visible(refusal) != is_allowed
      expect (tab.count(css("progress")) == 1) == is_allowed
    }

    if is_allowed { tab.click("Cancel") }
  }
}

test "a ceiling may have a sign, an exponent, spaces round it, and any script's digits" {
  set_time_limit(120s)
  tab = open_tab("/")
  for (typed, percent) in [
    ("3.", "3.0"),
    ("+4", "4.0"),
    ("-0", "0.0"),
    ("005.1", "5.1"),
    ("1e1", "10.0"),
    ("25E-1", "2.5"),
    (" 6\u{a0}", "6.0"),
    ("３．５", "3.5"),
    ("\u{200f}٤٫٥", "4.5"),
    ("५.५", "5.5"),
    ("−0", "0.0"),
  ] {
    set_ceiling(tab, typed)
    expect has_ceiling(tab, percent)
  }
}

test "a comma is a decimal mark just for a reader who writes it so" {
  set_time_limit(120s)
  (language, percent) = each(("de-DE", "2.5"), ("fr-FR", "2.5"), ("en-US", "7.0"), ("de-CH", "7.0"))
  tab = open_device("/?ceiling=7", language: language)
  set_ceiling(tab, "2,5")
  expect has_ceiling(tab, percent)
}

test "a refusal goes once the ceiling is set in another way" {
  set_time_limit(120s)
  tab = open_tab("/?region=2&lander=ballistic")
  search(tab)
  enter(tab, "25")
  expect tab.is_visible(refusal) and tab.value(field) == "25"
  tab.click("Search again at 5.6%")
  expect not tab.is_visible(refusal) and tab.value(field) == "5.6"
}

test "on a phone, a refusal is scrolled into sight from a field at the window's foot" {
  set_time_limit(120s)
  tab = open_tab("/")
  tab.resize(320, 568)
  tab.type(field, "25")
  tab.scroll_by(css("html"), 0.0, tab.bounding_box(field).y - 520.0)
  expect tab.bounding_box(field).y > 500.0
  tab.press("enter")
  box = tab.bounding_box(css("#refusal"))
  expect (box.y + box.height).round() <= 568.0 and tab.is_focused(field)
}
