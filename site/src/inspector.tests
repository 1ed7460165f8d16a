import test_tabs { BrowserTab, becomes_true, css, wait }
import ./helpers { chosen, figure, ground, handles, number, open_park, ring, slip_count }

with test_tabs

fn is_lit(tab: BrowserTab) -> Bool {
  color = tab.color_at(css("#coaster"), number(tab, ring, "cx"), number(tab, ring, "cy"))
  min(color.r, color.b) > 240
}

test "a click shows a joint's beams, with the longer of each kind lower, and makes no slip" {
  set_time_limit(120s)
  tab = open_park()
  tab.point_at(handles, 390.0, 192.0)
  tab.pointer_down()
  tab.pointer_up()
  wait(500ms)
  expect tab.texts(css(".chosen")) == ["Joint 9–6"] and slip_count(tab) == 0.0

  // Each pitch is 1.028 × 4600 m/s × thickness / length².
  expect tab.texts(css(".beams tbody tr")) == [
    "Brace 14 cm 3.33 m 59.7 Hz",
    "Brace 14 cm 3.01 m 73.1 Hz",
    "Brace 14 cm 2.73 m 88.8 Hz",
    "Brace 14 cm 2.70 m 90.8 Hz",
    "Ledger 16 cm 2.55 m 116.4 Hz",
    "Post 20 cm 2.14 m 206.5 Hz",
    "Ledger 16 cm 1.68 m 268.1 Hz",
    "Post 20 cm 1.67 m 339.1 Hz",
  ]
}

test "a joint stays dark until its load reaches its grip, and then it slips and lights up" {
  set_time_limit(120s)
  tab = open_park()
  (x, y) = (number(tab, ring, "cx"), number(tab, ring, "cy"))
  tab.point_at(handles, x, y)
  tab.pointer_down()
  var reach = 0.0, last_load = 0.0, last_bar = 0.0
  while figure(tab, "#joint-slips") == 0.0 {
    last_load = figure(tab, "#load")
    expect last_load <= figure(tab, "#grip") and not is_lit(tab)
    if last_load > 0.5 { last_bar = tab.bounding_box(css(".bar div")).width }
    reach += 0.5
    tab.point_at(handles, x + reach, y)
    wait(50ms)
  }

  expect last_load > 0.9 * figure(tab, "#grip")
  expect last_bar > 0.85 * tab.bounding_box(css(".bar")).width
  expect tab.texts(css("#joint-slips")) == ["1 slip"]
  expect becomes_true(300ms, () => is_lit(tab))
}

test "tightening one bolt raises its grip, and leaves its neighbor's alone" {
  set_time_limit(120s)
  tab = open_park()
  grip = figure(tab, "#grip")
  tab.type("This bolt", "100")
  wait(3s)
  expect figure(tab, "#grip").is_near(2.25 * grip, 0.02) and tab.is_visible("100% tight")
  tab.press_in(ring, "right")
  expect tab.value("This bolt") == "50"
}

test "a click chooses a footing, which has its own beams and bolt" {
  set_time_limit(120s)
  tab = open_park()
  tab.point_at(handles, number(tab, ring, "cx"), ground)
  tab.pointer_down()
  tab.pointer_up()
  expect chosen(tab) == "Joint 9–0" and tab.texts(css("#joint-slips")) == ["0 slips"]
  expect tab.texts(css(".beams tbody tr"))
    == ["Brace 14 cm 3.32 m 60.1 Hz", "Brace 14 cm 2.71 m 90.1 Hz", "Post 20 cm 2.12 m 210.4 Hz"]

  grip = figure(tab, "#grip")
  tab.type("This bolt", "100")
  wait(4s)
  expect figure(tab, "#grip").is_near(2.25 * grip, 0.02)
  tab.press_in(ring, "up")
  expect chosen(tab) == "Joint 9–1" and tab.value("This bolt") == "50"
}
