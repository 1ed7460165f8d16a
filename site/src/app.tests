import test_tabs { BoundingBox, BrowserTab, becomes_true, css, open_blank_tab, wait }
import ./helpers { open_park, pull_chosen, slip_count, tally, train_handle, train_x }

with test_tabs

fn is_train_at(tab: BrowserTab, x: F64) -> Bool {
  color = tab.color_at(css("#coaster"), x, 371.0)
  (color.r, color.g, color.b) == (0xd2, 0x38, 0x2f)
}

fn is_inside(part: BoundingBox, whole: BoundingBox) -> Bool {
  whole.x <= part.x and part.x + part.width <= whole.x + whole.width
}

test "README.md's steps give a first tick and a first groan" {
  set_time_limit(120s)
  tab = open_park("/?seed=1927")
  expect tab.is_visible("Silent")
  tab.click("Hear it")
  expect becomes_true(1s, () => tab.is_visible("Ticking"))
  expect tally(tab) == "1 slip at 1 of 150 joints"

  // The next valley is this many pixels from the ring.
  pull_chosen(tab, 215.0)
  expect becomes_true(1s, () => tab.is_visible("Groaning"))
}

test "the train rides from one station to the other" {
  set_time_limit(120s)
  tab = open_park()
  expect is_train_at(tab, 120.0) and not is_train_at(tab, 1320.0)
  tab.click("Send the train")
  expect tab.is_visible("Pull the brake")
  expect becomes_true(30s, () => tab.is_visible("Send the train"))

  // A lit joint would tint the car above it.
  expect becomes_true(10s, () => tab.is_visible("Silent"))
  expect not is_train_at(tab, 120.0) and is_train_at(tab, 1320.0)
}

test "on a phone the page fits, the sky scrolls the picture, and a ride stays in view" {
  set_time_limit(120s)
  tab = open_park()
  tab.resize(360, 740)
  expect not tab.overflows_horizontally(css("html"))
  expect not tab.overflows_horizontally(css("section"))
  tab.finger_down(css("#coaster"), 330.0, 30.0)
  tab.finger_move(css("#coaster"), 30.0, 30.0)
  tab.finger_up()
  expect tab.bounding_box(train_handle).x < 0.0

  tab.click("Send the train")
  for _ in 0..5 {
    wait(2s)
    expect 0.0 < tab.bounding_box(train_handle).x < 250.0
  }
}

test "a muted coaster still counts its slips" {
  set_time_limit(120s)
  tab = open_park()
  tab.click("Mute")
  tab.click("Send the train")
  wait(1500ms)
  expect tab.is_visible("Unmute") and slip_count(tab) > 0.0
}

test "the post under the train is tinted as squeezed, and one that's far away isn't" {
  tab = open_park()
  near = tab.color_at(css("#coaster"), 130.0, 425.0)
  far = tab.color_at(css("#coaster"), 1360.0, 425.0)
  expect near.r > near.g + 90 and far.a == 255 and far.r < far.g + 50
}

test "random fiddling breaks nothing" {
  set_time_limit(120s)
  tab = open_park()
  tab.set_frame_rate(2)
  tab.run_random_steps(40)
}

test "a slow screen keeps time, and a hidden tab comes back with no backlog" {
  set_time_limit(120s)
  tab = open_park()
  tab.set_frame_rate(each(10, 15, 20))
  wait(1s)
  tab.click("Send the train")
  wait(1s)

  // The chain draws it 2.4 m up the first slope in that second, which is 2.2 m along.
  x = train_x(tab)
  expect x.is_near(6.2, 0.11)
  tab.hide()
  wait(10s)
  tab.show()
  wait(100ms)
  expect 0.0 < train_x(tab) - x < 0.55
}

test "a six-digit seed, the workshop's buttons and the pitches fit their panels" {
  set_time_limit(5m)
  tab = open_blank_tab()
  if each(false, true) { tab.add_touch_screen() }
  tab.visit("/?seed=123456")
  for width in [320, 360, 1101, 1133, 1194] {
    tab.resize(width, 900)
    workshop = tab.bounding_box(css("[aria-label=Workshop]"))
    for label in ["Oak", "Pine", "Spruce", "Build another"] {
      expect is_inside(tab.bounding_box(label), workshop)
    }

    for selector in ["#seed", ".beams", ".beams td", "html"] {
      expect not tab.overflows_horizontally(css(selector))
    }

    table = tab.bounding_box(css(".beams"))
    expect tab.bounding_boxes(css(".beams td")).all(cell => is_inside(cell, table))
  }
}
