import test_tabs { BrowserTab, becomes_true, css, wait }
import ./helpers {
  Spot, chosen, figure, finger_down_at, finger_to, ground, handles, high_timber, low_timber,
  middle_car, mouse_down_at, mouse_to, number, open_park, other_timber, pull_chosen, ring,
  ring_spot, rope, shove, slip_count, tally, train_handle, train_x,
}
import ./rules/trestle { Trestle }

with test_tabs

test "the train follows a drag from where it was picked up, and ignores the pointer afterward" {
  set_time_limit(120s)
  tab = open_park()
  expect tab.texts(css(".hint")) == ["Drag the train", "Pull on any timber"]
  tab.point_at(handles, 80.0, 365.0)
  tab.pointer_down()
  tab.point_at(handles, 200.0, 100.0)
  tab.pointer_up()
  tab.point_at(handles, 900.0, 400.0)
  wait(4s)
  expect train_x(tab) == 10.0 and tab.texts(css(".hint")) == ["Pull on any timber"]
}

test "catching the train ends its ride" {
  set_time_limit(120s)
  tab = open_park()
  tab.click("Send the train")
  mouse_down_at(tab, middle_car.right(10.0))
  wait(1s)
  expect train_x(tab) < 4.5 and tab.is_visible("Send the train")
}

test "the frame leans while it's pulled, and swings back when it's let go" {
  set_time_limit(120s)
  tab = open_park()
  upright = number(tab, ring, "cx")
  pull_chosen(tab, 180.0)
  wait(2s)

  // A reach of 9 m gives 28 kN × 9 / √(9² + 12²).
  expect rope(tab) == ["16.8 kN"]
  expect number(tab, ring, "cx") > upright + 7.0
  tab.pointer_up()
  wait(3s)
  expect rope(tab).is_empty() and number(tab, ring, "cx").is_near(upright, 0.5)
}

test "a drag across the sky moves nothing" {
  set_time_limit(120s)
  tab = open_park()
  tab.point_at(css("#coaster"), 560.0, 180.0)
  tab.pointer_down()
  tab.point_at(handles, 400.0, 300.0)
  expect rope(tab).is_empty() and tab.is_visible("Pull on any timber")
}

test "one finger tows while another pulls, and an interruption lets go of the frame" {
  set_time_limit(120s)
  tab = open_park()
  finger_down_at(tab, middle_car)
  finger_down_at(tab, high_timber, finger: 2)
  finger_to(tab, middle_car.right(40.0))
  finger_to(tab, high_timber.left(100.0), finger: 2)
  tab.finger_up()
  wait(2s)
  expect train_x(tab) == 6.0 and rope(tab) == ["10.8 kN"]
  tab.cancel_touch()
  expect rope(tab).is_empty()
}

test "the arrow keys inch the train along, and Shift hurries it" {
  set_time_limit(120s)
  tab = open_park()
  tab.press_in(train_handle, "shift+right")
  wait(3s)
  expect train_x(tab) == 8.0
  tab.press("left")
  wait(2s)
  expect train_x(tab) == 7.5
}

test "the train's keys tow it while the mouse holds it, until the mouse moves again" {
  set_time_limit(120s)
  tab = open_park()
  mouse_down_at(tab, middle_car)
  tab.press_in(train_handle, "shift+right")
  wait(4s)
  expect train_x(tab) == 8.0
  mouse_to(tab, middle_car.right(40.0))
  wait(4s)
  expect train_x(tab) == 6.0
}

test "a train that was braked is sent on to whichever stop is further away" {
  set_time_limit(10m)
  (ridden, braked_at, stop) = each((3s, 9.5, 62.0), (10s, 38.7, 4.0))
  tab = open_park()
  tab.set_frame_rate(10)
  tab.click("Send the train")
  wait(ridden)
  tab.click("Pull the brake")
  wait(3s)
  expect train_x(tab).is_near(braked_at, 0.25)
  tab.click("Send the train")
  expect becomes_true(30s, () => tab.is_visible("Send the train"))
  expect train_x(tab) == stop
}

test "the arrows choose a joint, and Space pulls on it until it's let go or the focus leaves" {
  set_time_limit(120s)
  tab = open_park()
  top = number(tab, ring, "cy")
  tab.press_in(ring, "down")
  expect number(tab, ring, "cy") > top + 15.0
  tab.key_down("space")
  expect rope(tab).size == 1
  each(tab.key_up("space"), tab.focus("Send the train"))
  expect rope(tab).is_empty()
}

test "leaving for another tab in the middle of a pull lets go of the frame" {
  tab = open_park()
  pull_chosen(tab, 100.0)
  expect rope(tab).size == 1
  tab.hide()
  tab.show()
  tab.point_at(handles, 600.0, 400.0)
  expect rope(tab).is_empty()
}

test "Down reaches a footing and stops there, Right goes to the next, and Up leaves it" {
  set_time_limit(120s)
  tab = open_park()
  tab.focus(ring)
  expect chosen(tab) == "Joint 9–8"
  for tier in [7, 6, 5, 4, 3, 2, 1, 0, 0] {
    tab.press("down")
    expect chosen(tab) == "Joint 9–{tier}"
  }

  tab.press("right")
  expect chosen(tab) == "Joint 10–0"
  tab.press("up")
  expect chosen(tab) == "Joint 10–1"
}

test "a pull on a footing, by pointer or Space, pulls the top of its post and leaves it chosen" {
  set_time_limit(120s)
  tab = open_park()
  tab.point_at(handles, number(tab, ring, "cx"), ground)
  tab.pointer_down()
  x = number(tab, ring, "cx")
  if each(true, false) {
    tab.point_at(handles, x + 180.0, ground)
    expect rope(tab) == ["16.8 kN"]
  } else {
    tab.pointer_up()
    shove(tab)
    expect rope(tab) == ["14.1 kN"]
  }

  wait(2s)
  expect chosen(tab) == "Joint 9–0"
  expect (number(tab, ring, "cx"), number(tab, ring, "cy")) == (x, ground)

  // Joint 9–1 is 2.12 m up, and has been drawn to the right.
  expect number(tab, css(".rope line"), "y1").is_near(ground - 42.4, 0.5)
  expect x + 1.0 < number(tab, css(".rope line"), "x1") < x + 10.0
}

// Presses each joint that's clear of the train, and expects it to be chosen.
fn press_each_joint(width: Int, is_finger: Bool = false) {
  tab = open_park()
  tab.resize(width, 1200)
  for node in Trestle(1927).nodes {
    if node.at.x < 8.0 and node.at.y > 3.0 { continue }

    // A finger is far wider than a footing, and may well land under it.
    below = if node.tier == 0 { 20.0 } else { 0.0 }
    (x, y) = (40.0 + 20.0 * node.at.x, ground - 20.0 * node.at.y + below)
    if is_finger {
      tab.finger_down(handles, x, y)
      tab.finger_up()
    } else {
      tab.point_at(handles, x, y)
      tab.pointer_down()
      tab.pointer_up()
    }

    expect chosen(tab) == "Joint {node.bent + 1}–{node.tier}"
  }
}

test "a mouse chooses any joint" {
  set_time_limit(5m)
  press_each_joint(1400)
}

test "a finger chooses any joint, where the picture is as small as on a phone" {
  set_time_limit(5m)
  press_each_joint(880, is_finger: true)
}

test "a pull that ends the typing of a seed doesn't pull on some other joint of the new coaster" {
  set_time_limit(120s)
  tab = open_park()
  tab.type("Seed", "42")
  tab.point_at(handles, 1100.0, 400.0)
  tab.pointer_down()
  wait(100ms)
  tab.point_at(handles, 1150.0, 400.0)
  expect tab.address() == "/?seed=42" and rope(tab).is_empty()
}

test "whatever held the old coaster has no hold on a new one, until it takes hold again" {
  set_time_limit(120s)
  tab = open_park()
  tab.click("Build another")
  spot = each(middle_car, low_timber)
  is_finger = each(false, true)
  if is_finger { finger_down_at(tab, spot) } else { mouse_down_at(tab, spot) }
  tab.back()
  midway = Spot { ..spot, x: 700.0 }
  if is_finger { finger_to(tab, midway) } else { mouse_to(tab, midway) }
  wait(500ms)
  expect slip_count(tab) == 0.0 and train_x(tab) == 4.0 and rope(tab).is_empty()
  if is_finger { tab.finger_up() } else { tab.pointer_up() }
  pull_chosen(tab, 180.0)
  expect rope(tab) == ["16.8 kN"]
}

test "a press on a joint that has swayed far from its place still chooses that joint" {
  set_time_limit(120s)
  tab = open_park()
  tab.type("Wind", "100")
  tab.press_in(ring, "down")
  pull_chosen(tab, 900.0)
  wait(2s)
  tab.pointer_up()
  mouse_down_at(tab, ring_spot(tab).right(4.0))
  expect chosen(tab) == "Joint 9–7"
}

test "in a narrow window, the arrows don't take the ring out of sight" {
  set_time_limit(120s)
  tab = open_park()
  tab.resize(640, 800)
  tab.focus(ring)
  for _ in 0..22 { tab.press("right") }
  expect chosen(tab) == "Joint 31–2" and tab.bounding_box(ring).x < 640.0
}

fn is_in_sight(tab: BrowserTab, target: Str, width: Int) -> Bool {
  box = tab.bounding_box(target)
  0.0 <= box.x and box.x + box.width <= F64(width)
}

test "whatever the keys move stays in sight, to the far end and back, however narrow the window" {
  set_time_limit(5m)
  tab = open_park()
  width = each(320, 640)
  (target, presses, pause) = each((train_handle, 20, 700ms), (ring, 30, 0ms))
  tab.resize(width, 800)
  tab.focus(target)
  for key in ["shift+right", "shift+left"] {
    for _ in 0..presses {
      tab.press(key)
      wait(pause)
      expect is_in_sight(tab, target, width)
    }
  }
}

test "Alt+Left is the browser's Back, and doesn't choose another joint" {
  tab = open_park()
  tab.press_in(ring, "alt+left")
  expect chosen(tab) == "Joint 9–8"
}

test "a key that's pressed with Alt, Ctrl or Meta is left to the browser" {
  set_time_limit(120s)
  tab = open_park()

  // These keys don't let a browser start its sound, and the test would wait for that.
  tab.click("Mute")
  tab.focus(each(train_handle, ring))
  for modifier in ["alt", "ctrl", "meta"] {
    tab.key_down(modifier)
    for key in ["left", "right", "up", "down", "space", "enter"] {
      tab.key_down(key)
      wait(200ms)
      expect chosen(tab) == "Joint 9–8" and train_x(tab) == 4.0 and rope(tab).is_empty()
      tab.key_up(key)
    }

    tab.key_up(modifier)
  }

  expect slip_count(tab) == 0.0
}

// A reach of 7.5 m gives 28 kN × 7.5 / √(7.5² + 12²), which is 14.8 kN.
fn pull_by_finger(tab: BrowserTab) {
  spot = ring_spot(tab)
  finger_down_at(tab, spot)
  finger_to(tab, spot.right(150.0))
}

test "the first finger keeps the frame, whatever another finger or the keys do" {
  set_time_limit(120s)
  tab = open_park()
  upright = number(tab, ring, "cx")
  tab.focus(ring)
  pull_by_finger(tab)
  for step in 0..6 {
    match step {
      0 => finger_down_at(tab, low_timber, finger: 2)
      1 => finger_to(tab, other_timber, finger: 2)
      2 => tab.finger_up(finger: 2)
      3 => tab.key_down("space")
      4 => tab.key_up("space")
      else => tab.press("down")
    }

    wait(100ms)
    expect rope(tab) == ["14.8 kN"] and chosen(tab) == "Joint 9–8"
  }

  tab.finger_up()
  wait(3s)
  expect rope(tab).is_empty() and number(tab, ring, "cx").is_near(upright, 0.5)
  finger_down_at(tab, low_timber)
  finger_to(tab, low_timber.left(180.0))
  expect rope(tab) == ["16.8 kN"] and chosen(tab) != "Joint 9–8"
}

test "a finger or a Space that came second doesn't take over when the first lets go" {
  set_time_limit(120s)
  tab = open_park()
  tab.focus(ring)
  pull_by_finger(tab)
  finger_down_at(tab, low_timber, finger: 2)
  tab.key_down("space")
  tab.finger_up()
  finger_to(tab, other_timber, finger: 2)
  tab.key_repeat("space")
  expect rope(tab).is_empty() and chosen(tab) == "Joint 9–8"
}

test "Space doesn't scroll the picture out from under a pull, though the ring lacks the focus" {
  set_time_limit(120s)
  tab = open_park()
  tab.resize(1400, 500)
  mouse_down_at(tab, low_timber)
  mouse_to(tab, low_timber.right(150.0))
  if each(false, true) { tab.focus(train_handle) }
  tab.press("space")
  wait(1s)
  expect rope(tab) == ["14.8 kN"] and tab.bounding_box(handles).y == 0.0
}

test "Space keeps the frame through a click, a tap or a drag, and the train can be towed" {
  set_time_limit(120s)
  tab = open_park()
  shove(tab)
  (spot, towed_to) = each((low_timber, 4.0), (middle_car, 6.0))
  finger_down_at(tab, spot)
  tab.finger_up()
  mouse_down_at(tab, spot)
  mouse_to(tab, spot.right(40.0))
  tab.pointer_up()
  wait(2s)
  expect rope(tab) == ["14.1 kN"] and chosen(tab) == "Joint 9–8" and train_x(tab) == towed_to
  tab.key_up("space")
  expect rope(tab).is_empty()
}

test "the first finger keeps the train, and a third can pull the frame" {
  set_time_limit(120s)
  tab = open_park()
  finger_down_at(tab, middle_car)
  finger_to(tab, middle_car.right(20.0))
  tab.finger_down(handles, 165.0, 355.0, finger: 2)
  tab.finger_move(handles, 65.0, 355.0, finger: 2)
  wait(2s)
  expect train_x(tab) == 5.0 and rope(tab).is_empty() and chosen(tab) == "Joint 9–8"
  finger_down_at(tab, high_timber, finger: 3)
  finger_to(tab, high_timber.left(100.0), finger: 3)
  tab.finger_up(finger: 2)
  finger_to(tab, middle_car.right(40.0))
  wait(2s)
  expect train_x(tab) == 6.0 and rope(tab) == ["10.8 kN"]
}

// How far the rope reaches from the place where Joint 9–8 was built, in meters, with y up.
fn rope_reach(tab: BrowserTab) -> (F64, F64) {
  (trestle, line) = (Trestle(1927), css(".rope line"))
  end = layout.to_meters(Vector { x: number(tab, line, "x2"), y: number(tab, line, "y2") })
  reach = end - trestle.nodes[trestle.showpiece()].at
  (reach.x.round_to(1), reach.y.round_to(1))
}

test "holding Space pulls slowly, and gives only ticks" {
  set_time_limit(5m)
  tab = open_park()
  tab.focus(ring)
  tab.key_down("space")
  expect rope(tab) == ["0.0 kN"]
  always(
    () => tab.texts(css(".voice"))[0] is "Silent" | "Ticking",
    () => {
      wait(5s)
      expect rope(tab) == ["7.8 kN"] and rope_reach(tab) == (3.5, 0.0)
      tab.key_repeat("space")
      for pause in [5s, 2s] {
        wait(pause)
        expect rope(tab) == ["14.1 kN"] and rope_reach(tab) == (7.0, 0.0)
      }
    },
  )

  expect slip_count(tab) == 86.0
}

test "Space with Shift down is a shove, which groans" {
  set_time_limit(5m)
  tab = open_park()
  shove(tab)
  expect rope(tab) == ["14.1 kN"]
  expect becomes_true(1s, () => tab.is_visible("Groaning"))
  wait(10s)

  // This is what Space gave when it was always a shove.
  expect rope(tab) == ["14.1 kN"] and tally(tab) == "425 slips at 29 of 150 joints"
}

test "an arrow points Space's pull as it grows, and the next pull begins afresh" {
  set_time_limit(5m)
  tab = open_park()
  tab.focus(ring)
  tab.key_down("space")
  wait(5s)
  for (key, x, y) in [
    ("up", 0.0, 3.5), ("right", 3.5, 0.0), ("down", 0.0, -3.5), ("left", -3.5, 0.0),
  ] {
    tab.press(key)
    expect rope(tab) == ["7.8 kN"] and rope_reach(tab) == (x, y)
  }

  wait(5s)
  expect rope(tab) == ["14.1 kN"] and rope_reach(tab) == (-7.0, 0.0) and chosen(tab) == "Joint 9–8"
  tab.key_up("space")
  tab.press("down")
  expect chosen(tab) == "Joint 9–7"
  tab.key_down("space")
  expect rope(tab) == ["0.0 kN"]
  wait(1s)
  expect rope(tab) == ["1.6 kN"] and rope_reach(tab).0 > 0.5
}

test "a held arrow goes on choosing joints, but its repeats neither point a pull nor outlast one" {
  set_time_limit(120s)
  tab = open_park()
  tab.focus(ring)
  tab.key_down("down")
  tab.key_repeat("down")
  expect chosen(tab) == "Joint 9–6"
  shove(tab)
  tab.key_repeat("down")
  expect chosen(tab) == "Joint 9–6" and rope_reach(tab).0 == 7.0
  tab.key_up("down")
  tab.key_down("left")
  tab.key_up("space")
  tab.key_repeat("left")
  expect chosen(tab) == "Joint 9–6"
}

test "after losing the focus or rebuilding, Space has to be pressed afresh" {
  set_time_limit(120s)
  tab = open_park()
  tab.click("Build another")
  tab.focus(ring)
  tab.key_down("space")
  wait(500ms)
  match each("focus", "tab", "rebuild") {
    "focus" => tab.focus(train_handle)
    "tab" => {
      tab.hide()
      tab.show()
    }
    else => tab.back()
  }

  tab.focus(ring)
  tab.key_repeat("space")
  expect rope(tab).is_empty()
  tab.key_up("space")
  tab.key_down("space")
  expect rope(tab) == ["0.0 kN"]
}

test "Enter on the ring gives one slip however long it's held, and the arrows go on to the next" {
  set_time_limit(120s)
  tab = open_park()
  tab.press_in(ring, "down")
  tab.key_down("enter")
  for _ in 0..20 {
    wait(100ms)
    tab.key_repeat("enter")
  }

  expect chosen(tab) == "Joint 9–7" and tab.is_focused(ring) and rope(tab).is_empty()
  expect tab.texts(css("#joint-slips")) == ["1 slip"] and slip_count(tab) == 1.0
  tab.key_up("enter")
  for key in ["down", "enter", "down", "enter"] { tab.press(key) }
  wait(200ms)
  expect tally(tab) == "3 slips at 3 of 150 joints"
}

test "Enter leaves Space its pull, and adds just one slip to the pull's 86" {
  set_time_limit(5m)
  tab = open_park()
  tab.focus(ring)
  tab.key_down("space")
  wait(1s)
  tab.press("enter")
  wait(4s)
  expect rope(tab) == ["7.8 kN"]
  wait(7s)
  expect slip_count(tab) == 87.0
}

test "the ring's spoken label gives its keys" {
  label = open_park().attribute(ring, "aria-label") else panic("the ring has a label")
  for words in ["arrows choose", "Enter to hear", "Hold Space", "Shift and Space", "arrows point"] {
    expect label.contains(words)
  }
}

test "the rope's reading stays in the picture, though its end doesn't" {
  set_time_limit(120s)
  tab = open_park()
  (key, presses) = each(("up", 0), ("down", 7), ("left", 8), ("right", 23))
  tab.focus(ring)
  for _ in 0..presses { tab.press(key) }
  shove(tab)
  tab.press(key)
  box = tab.bounding_box(css(".rope text"))
  expect is_in_sight(tab, css(".rope text"), 1400) and 0.0 <= box.y <= 470.0 - box.height
}

const viewport = css("#viewport")

// Where the ring is in the viewport. Unlike a point of the picture, that stays put as it scrolls.
fn ring_in_viewport(tab: BrowserTab) -> (F64, F64) {
  (box, view) = (tab.bounding_box(ring), tab.bounding_box(viewport))
  (box.x + box.width / 2.0 - view.x, box.y + box.height / 2.0 - view.y)
}

test "on a phone, a light pull stays light through a ride, and then the picture follows again" {
  set_time_limit(10m)
  tab = open_park()
  tab.resize(390, 844)
  tab.set_frame_rate(10)
  tab.tap("Send the train")
  (x, y) = ring_in_viewport(tab)
  tab.finger_down(viewport, x, y)
  for tremble in 0..22 {
    tab.finger_move(viewport, x + 20.0, y + F64(tremble % 2))
    wait(500ms)
    expect 3.7 <= figure(tab, ".rope") <= 3.9
  }

  expect chosen(tab) == "Joint 9–8" and tab.is_visible("Pull the brake")
  expect not is_in_sight(tab, train_handle, 390)
  tab.finger_up()
  wait(200ms)
  expect is_in_sight(tab, train_handle, 390)
}

test "while a pointer holds the frame, the picture and the pull stay put, whatever else is done" {
  set_time_limit(10m)
  is_finger = each(false, true)
  tab = open_park()
  tab.set_frame_rate(10)
  tab.resize(390, 500)
  (x, y) = ring_in_viewport(tab)
  if is_finger {
    tab.finger_down(viewport, x, y)
    tab.finger_move(viewport, x + 20.0, y)
  } else {
    tab.point_at(viewport, x, y)
    tab.pointer_down()
    tab.point_at(viewport, x + 20.0, y)
  }

  // Tab goes to each control in turn, and most of them are out of sight.
  place = tab.bounding_box(handles)
  always(
    () => rope(tab) == ["3.7 kN"] and tab.bounding_box(handles) == place,
    () => {
      for label in ["Record", "Hear it", "Oak", "Pitch", "Mute", "Send the train"] {
        tab.press_in(label, "enter")
      }

      for key in ["7", "backspace"] { tab.press_in("Seed", key) }
      wait(8s)
      for _ in 0..3 {
        tab.press_in(train_handle, "shift+right")
        wait(500ms)
      }

      for _ in 0..16 {
        tab.press("tab")
        wait(100ms)
      }
    },
  )
}

test "scrolling the picture under the mouse changes its pull" {
  set_time_limit(120s)
  tab = open_park()
  tab.resize(640, 800)
  pull_chosen(tab, 20.0)
  light = figure(tab, ".rope")
  if each(false, true) { tab.press("tab") }
  tab.scroll_by(ring, 100.0, 0.0)
  wait(500ms)
  expect figure(tab, ".rope") > light + 5.0
}

test "Space's pull doesn't keep the picture from following a ride" {
  set_time_limit(120s)
  tab = open_park()
  tab.set_frame_rate(10)
  tab.resize(390, 844)
  tab.click("Send the train")
  shove(tab)
  wait(11s)
  expect rope(tab) == ["14.1 kN"] and is_in_sight(tab, train_handle, 390)
}
