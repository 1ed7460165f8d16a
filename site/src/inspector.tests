import test_tabs { BrowserTab, becomes_true, css, wait }
import ./helpers {
  chosen, figure, ground, handles, number, open_park, ring, rope, slip_count, tally, train_x,
}

with test_tabs

fn is_lit(tab: BrowserTab) -> Bool {
  color = tab.color_at(css("#coaster"), number(tab, ring, "cx"), number(tab, ring, "cy"))
  min(color.r, color.b) > 240
}

test "a click shows a joint's beams, with the longer of each kind lower, and makes no slip" {
  set_time_limit(120s)
  tab = open_park()
  tab.point_at(handles, 390.0, 192.0)
  tab.pointer_down()
  tab.pointer_up()
  wait(500ms)
  expect tab.texts(css(".chosen")) == ["Joint 9–6"] and slip_count(tab) == 0.0

  // Each pitch is 1.028 × 4600 m/s × thickness / length².
  expect tab.texts(css(".beams tbody tr")) == [
    "Brace 14 cm 3.33 m 59.7 Hz",
    "Brace 14 cm 3.01 m 73.1 Hz",
    "Brace 14 cm 2.73 m 88.8 Hz",
    "Brace 14 cm 2.70 m 90.8 Hz",
    "Ledger 16 cm 2.55 m 116.4 Hz",
    "Post 20 cm 2.14 m 206.5 Hz",
    "Ledger 16 cm 1.68 m 268.1 Hz",
    "Post 20 cm 1.67 m 339.1 Hz",
  ]
}

test "a joint stays dark until its load reaches its grip, and then it slips and lights up" {
  set_time_limit(120s)
  tab = open_park()
  (x, y) = (number(tab, ring, "cx"), number(tab, ring, "cy"))
  tab.point_at(handles, x, y)
  tab.pointer_down()
  var reach = 0.0, last_load = 0.0, last_bar = 0.0
  while figure(tab, "#joint-slips") == 0.0 {
    last_load = figure(tab, "#load")
    expect last_load <= figure(tab, "#grip") and not is_lit(tab)
    if last_load > 0.5 { last_bar = tab.bounding_box(css(".bar div")).width }
    reach += 0.5
    tab.point_at(handles, x + reach, y)
    wait(50ms)
  }

  expect last_load > 0.9 * figure(tab, "#grip")
  expect last_bar > 0.85 * tab.bounding_box(css(".bar")).width
  expect tab.texts(css("#joint-slips")) == ["1 slip"]
  expect becomes_true(300ms, () => is_lit(tab))
}

test "tightening one bolt raises its grip, and leaves its neighbor's alone" {
  set_time_limit(120s)
  tab = open_park()
  grip = figure(tab, "#grip")
  tab.type("This bolt", "100")
  wait(3s)
  expect figure(tab, "#grip").is_near(2.25 * grip, 0.02) and tab.is_visible("100% tight")
  tab.press_in(ring, "right")
  expect tab.value("This bolt") == "50"
}

test "a click chooses a footing, which has its own beams and bolt" {
  set_time_limit(120s)
  tab = open_park()
  tab.point_at(handles, number(tab, ring, "cx"), ground)
  tab.pointer_down()
  tab.pointer_up()
  expect chosen(tab) == "Joint 9–0" and tab.texts(css("#joint-slips")) == ["0 slips"]
  expect tab.texts(css(".beams tbody tr"))
    == ["Brace 14 cm 3.32 m 60.1 Hz", "Brace 14 cm 2.71 m 90.1 Hz", "Post 20 cm 2.12 m 210.4 Hz"]

  grip = figure(tab, "#grip")
  tab.type("This bolt", "100")
  wait(4s)
  expect figure(tab, "#grip").is_near(2.25 * grip, 0.02)
  tab.press_in(ring, "up")
  expect chosen(tab) == "Joint 9–1" and tab.value("This bolt") == "50"
}

test "Hear it gives one counted slip, which lights its joint, and moves and turns nothing" {
  set_time_limit(120s)
  tab = open_park()

  // A new coaster's loads are still settling, so it's compared with one that was left alone.
  wait(2150ms)
  left_alone = (number(tab, ring, "cx"), figure(tab, "#load"), figure(tab, "#grip"))
  tab.reload()
  wait(100ms)
  tab.click("Hear it")
  wait(150ms)
  expect is_lit(tab) and tab.is_visible("Ticking")
  wait(2s)
  expect chosen(tab) == "Joint 9–8" and tab.texts(css("#joint-slips")) == ["1 slip"]
  expect tally(tab) == "1 slip at 1 of 150 joints" and tab.is_visible("Silent")
  expect train_x(tab) == 4.0 and tab.value("This bolt") == "50" and rope(tab).is_empty()
  expect (number(tab, ring, "cx"), figure(tab, "#load"), figure(tab, "#grip")) == left_alone
}

test "five presses give a footing five slips, and the top of its post none" {
  set_time_limit(120s)
  tab = open_park()
  for _ in 0..8 { tab.press_in(ring, "down") }
  for _ in 0..5 {
    tab.click("Hear it")
    wait(200ms)
  }

  wait(2s)
  expect chosen(tab) == "Joint 9–0" and tab.texts(css("#joint-slips")) == ["5 slips"]
  expect tally(tab) == "5 slips at 1 of 150 joints"
}

test "the train rides on through Hear it, and the ride has just one more slip" {
  set_time_limit(10m)
  tab = open_park()
  tab.set_frame_rate(10)
  wait(1s)
  tab.click("Send the train")
  wait(1s)
  tab.click("Hear it")

  // If the focus had stayed behind, Enter would now pull the brake.
  expect tab.is_focused("Hear it")
  wait(14s)
  expect tab.is_visible("Pull the brake")
  wait(2s)
  expect tab.is_visible("Send the train") and train_x(tab) > 61.0
  wait(8s)
  expect tally(tab) == "1,723 slips at 48 of 150 joints"
}

test "at 320 pixels, Hear it is large enough to tap, and stays put beside a longer name and count" {
  set_time_limit(120s)
  tab = open_park()
  tab.resize(320, 740)
  before = tab.bounding_box("Hear it")
  tab.press_in(ring, "right")
  for _ in 0..10 { tab.tap("Hear it") }
  wait(1s)
  expect chosen(tab).starts_with("Joint 10–") and figure(tab, "#joint-slips") == 10.0
  after = tab.bounding_box("Hear it")
  expect before.height >= 44.0 and (after.x, after.width) == (before.x, before.width)
  expect not tab.overflows_horizontally(css("header:has(.hear)"))
}
