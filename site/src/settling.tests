import test_tabs { becomes_true, css, open_tab, wait }
import ./model { figure }
import ./steps { is_aimed_at, text_of }

with test_tabs

test "the oval slides to safer ground, says how much safer, and can be put back" {
  set_time_limit(120s)
  tab = open_tab("/")
  before = text_of(tab, ".risk output")
  tab.click("Find safer ground")
  expect becomes_true(5s, () => tab.is_visible("Undo"))
  after = text_of(tab, ".risk output")
  expect figure(after) < figure(before)
  expect tab.is_visible("The risk fell from {before} to {after}.")

  tab.click("Find safer ground")
  expect tab.is_visible("No small move makes this placement safer.")
  tab.click("Next region")
  tab.click("Undo")
  expect is_aimed_at(tab, 146, 64) and text_of(tab, ".risk output") == before
}

test "moving the oval, or leaving the region, stops the slide" {
  tab = open_tab("/")
  tab.click("Find safer ground")
  wait(50ms)
  if each(true, false) {
    tab.press_in(css("#oval"), "shift+down")
  } else {
    tab.click("Next region")
  }

  figures = text_of(tab, "aside section")
  wait(150ms)
  expect text_of(tab, "aside section") == figures and not tab.is_visible("Undo")
}

test "the slide doesn't say that no small move is safer when one press of Q is" {
  tab = open_tab("/?lander=precision&x=170&y=124&heading=62")
  expect text_of(tab, ".risk output") == "2.1%"
  tab.click("Find safer ground")
  wait(1s)
  expect tab.is_visible("The risk fell from 2.1% to 2.0%.")
  expect text_of(tab, ".heading output") == "61°"
}
