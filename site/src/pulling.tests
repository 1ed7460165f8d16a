// Pulling the frame, and the rope that shows it. Space's own ways are in ring.tests.
import test_tabs { css, wait }
import ./helpers {
  chosen, ground, handles, is_in_sight, number, open_park, pull_chosen, ring, rope, shove,
}

with test_tabs

test "the frame leans while it's pulled, and swings back when it's let go" {
  set_time_limit(120s)
  tab = open_park()
  upright = number(tab, ring, "cx")
  pull_chosen(tab, 180.0)
  wait(2s)

  // A reach of 9 m gives 28 kN × 9 / √(9² + 12²).
  expect rope(tab) == ["16.8 kN"]
  expect number(tab, ring, "cx") > upright + 7.0
  tab.pointer_up()
  wait(3s)
  expect rope(tab).is_empty() and number(tab, ring, "cx").is_near(upright, 0.5)
}

test "a drag across the sky moves nothing" {
  set_time_limit(120s)
  tab = open_park()
  tab.point_at(css("#coaster"), 560.0, 180.0)
  tab.pointer_down()
  tab.point_at(handles, 400.0, 300.0)
  expect rope(tab).is_empty() and tab.is_visible("Pull on any timber")
}

test "a pull on a footing, by pointer or Space, pulls the top of its post and leaves it chosen" {
  set_time_limit(120s)
  tab = open_park()
  tab.point_at(handles, number(tab, ring, "cx"), ground)
  tab.pointer_down()
  x = number(tab, ring, "cx")
  if each(true, false) {
    tab.point_at(handles, x + 180.0, ground)
    expect rope(tab) == ["16.8 kN"]
  } else {
    tab.pointer_up()
    shove(tab)
    expect rope(tab) == ["14.1 kN"]
  }

  wait(2s)
  expect chosen(tab) == "Joint 9–0"
  expect (number(tab, ring, "cx"), number(tab, ring, "cy")) == (x, ground)

  // Joint 9–1 is 2.12 m up, and has been drawn to the right.
  expect number(tab, css(".rope line"), "y1").is_near(ground - 42.4, 0.5)
  expect x + 1.0 < number(tab, css(".rope line"), "x1") < x + 10.0
}

test "the rope's reading stays in the picture, though its end doesn't" {
  set_time_limit(120s)
  tab = open_park()
  (key, presses) = each(("up", 0), ("down", 7), ("left", 8), ("right", 23))
  tab.focus(ring)
  for _ in 0..presses { tab.press(key) }
  shove(tab)
  tab.press(key)
  box = tab.bounding_box(css(".rope text"))
  expect is_in_sight(tab, css(".rope text"), 1400) and 0.0 <= box.y <= 470.0 - box.height
}
