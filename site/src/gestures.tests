// Aiming and turning the oval, by pointer and by touch.
import test_tabs { css, open_tab }
import ./model { figure }
import ./steps { board, click_cell, drag_cells, is_aimed_at, open_device, point_at_cell, text_of }

with test_tabs

// The first region's oval starts at (146, 64) on a heading of 68°, and may turn from 38° to 98°.

test "the oval is dragged by wherever it's held, and stays where it's dropped" {
  set_time_limit(120s)
  tab = open_tab("/")
  drag_cells(tab, (150, 66), (100, 96))
  expect is_aimed_at(tab, 96, 94)
  point_at_cell(tab, 20, 20)
  expect is_aimed_at(tab, 96, 94)
  drag_cells(tab, (100, 94), (0, 94))
  expect is_aimed_at(tab, 0, 94)
}

test "a click on the ground aims there, and a drag over it doesn't" {
  set_time_limit(120s)
  tab = open_tab("/")
  drag_cells(tab, (30, 130), (60, 130))
  expect is_aimed_at(tab, 146, 64)
  click_cell(tab, 30, 130)
  tab.press("right")
  tab.press("shift+up")
  expect is_aimed_at(tab, 31, 120)
}

test "either handle turns the oval, as far as the corridor allows" {
  set_time_limit(120s)
  tab = open_tab("/")
  drag_cells(tab, (181, 50), (186, 24))
  expect text_of(tab, ".heading output") == "45°" and tab.value("Heading") == "45"
  expect tab.attribute(css(".turned"), "transform") == "rotate(-45)"
  drag_cells(tab, (119, 91), (100, 64))
  expect text_of(tab, ".heading output") == "90°"
  drag_cells(tab, (184, 64), (184, 100))
  expect text_of(tab, ".heading output") == "98°" and is_aimed_at(tab, 146, 64)
}

test "Escape puts a dragged oval back, and ends the drag" {
  set_time_limit(120s)
  tab = open_tab("/")
  point_at_cell(tab, 146, 64)
  tab.pointer_down()
  point_at_cell(tab, 100, 100)
  expect is_aimed_at(tab, 100, 100)
  tab.press("escape")
  point_at_cell(tab, 90, 90)
  tab.pointer_up()
  expect is_aimed_at(tab, 146, 64)
}

test "a drag that's canceled in another region keeps to that region's corridor" {
  set_time_limit(120s)
  tab = open_tab("/")
  point_at_cell(tab, 146, 64)
  tab.pointer_down()
  tab.press_in("Next region", "enter")
  tab.press("escape")
  expect text_of(tab, ".region small, .heading output") == "Region 2|85°"
}

test "a second finger doesn't take the oval, and a canceled touch puts it back" {
  set_time_limit(120s)
  tab = open_device("/", has_touch: true)
  tab.finger_down(board, 146.0, 64.0)
  tab.finger_move(board, 126.0, 74.0)
  tab.finger_down(board, 120.0, 76.0, finger: 2)
  tab.finger_move(board, 30.0, 30.0, finger: 2)
  tab.finger_up(finger: 2)
  expect is_aimed_at(tab, 126, 74)
  tab.cancel_touch()
  expect is_aimed_at(tab, 146, 64)
}

test "a pan that comes back to where it began isn't a click" {
  set_time_limit(120s)
  tab = open_tab("/")
  point_at_cell(tab, 30, 130)
  tab.pointer_down()
  point_at_cell(tab, 90, 130)
  point_at_cell(tab, 30, 130)
  tab.pointer_up()
  expect is_aimed_at(tab, 146, 64)
}

test "a finger that rested on the ground doesn't take the oval from the one that dragged it" {
  set_time_limit(120s)
  tab = open_device("/", has_touch: true)
  tab.finger_down(board, 60.0, 120.0)
  tab.finger_down(board, 146.0, 64.0, finger: 2)
  tab.finger_move(board, 190.0, 40.0, finger: 2)
  tab.finger_up()
  tab.finger_up(finger: 2)
  expect is_aimed_at(tab, 190, 40)
}

test "a finger that's put back to pinch again doesn't aim" {
  set_time_limit(120s)
  tab = open_device("/", has_touch: true)
  tab.finger_down(board, 60.0, 120.0)
  tab.finger_down(board, 80.0, 120.0, finger: 2)
  tab.finger_move(board, 100.0, 120.0, finger: 2)
  tab.finger_up(finger: 2)
  tab.finger_down(board, 80.0, 120.0, finger: 2)
  tab.finger_move(board, 40.0, 120.0)
  tab.finger_up(finger: 2)
  tab.finger_up()
  expect is_aimed_at(tab, 146, 64)
}

test "the oval follows the pointer on a map that's zoomed in" {
  set_time_limit(120s)
  tab = open_tab("/")
  tab.set_reduced_motion(true)
  tab.click("Zoom in")
  drag_cells(tab, (146, 64), (120, 80))
  expect is_aimed_at(tab, 120, 80)
}

test "the slider turns the oval, and the lander sets its size" {
  set_time_limit(120s)
  tab = open_tab("/")
  tab.type("Heading", "90")
  tab.click("Ballistic")
  expect tab.attribute(css(".turned"), "transform") == "rotate(0)"
  expect tab.attribute(css("#oval"), "rx") == "50" and tab.attribute(css("#oval"), "ry") == "16"
}

test "the handles' track spans the corridor, and the rings are the size that the guide says" {
  tab = open_tab("/")

  // The track is 38 cells out, from a bearing of 38° to one of 98°.
  track = tab.attribute(css(".corridor:not([transform])"), "d") else ""
  expect track.starts_with("M23.40 -29.94A38") and track.ends_with(" 0 0 1 37.63 5.29")

  // Half of the landings are within 1.168 standard deviations, and nine tenths within 2.1.
  expect figure(tab.attribute(css(".axis + .ring"), "rx") else "").is_near(32.0 * 1.168 / 3.0, 0.02)
  expect figure(tab.attribute(css(".ring + .ring"), "ry") else "").is_near(12.0 * 2.1 / 3.0, 0.02)
}
