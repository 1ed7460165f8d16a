import test_tabs { BrowserTab, css, wait }
import ./helpers {
  chosen, figure, handles, is_in_sight, low_timber, mouse_down_at, mouse_to, open_park, pull_chosen,
  ring, rope, shove, train_handle,
}

with test_tabs

const viewport = css("#viewport")

// Where the ring is in the viewport. Unlike a point of the picture, that stays put as it scrolls.
fn ring_in_viewport(tab: BrowserTab) -> (F64, F64) {
  (box, view) = (tab.bounding_box(ring), tab.bounding_box(viewport))
  (box.x + box.width / 2.0 - view.x, box.y + box.height / 2.0 - view.y)
}

test "in a narrow window, the arrows don't take the ring out of sight" {
  set_time_limit(120s)
  tab = open_park()
  tab.resize(640, 800)
  tab.focus(ring)
  for _ in 0..22 { tab.press("right") }
  expect chosen(tab) == "Joint 31–2" and tab.bounding_box(ring).x < 640.0
}

test "whatever the keys move stays in sight, to the far end and back, however narrow the window" {
  set_time_limit(5m)
  tab = open_park()
  width = each(320, 640)
  (target, presses, pause) = each((train_handle, 20, 700ms), (ring, 30, 0ms))
  tab.resize(width, 800)
  tab.focus(target)
  for key in ["shift+right", "shift+left"] {
    for _ in 0..presses {
      tab.press(key)
      wait(pause)
      expect is_in_sight(tab, target, width)
    }
  }
}

test "Space's pull doesn't keep the picture from following a ride" {
  set_time_limit(120s)
  tab = open_park()
  tab.set_frame_rate(10)
  tab.resize(390, 844)
  tab.click("Send the train")
  shove(tab)
  wait(11s)
  expect rope(tab) == ["14.1 kN"] and is_in_sight(tab, train_handle, 390)
}

test "Space doesn't scroll the picture out from under a pull, though the ring lacks the focus" {
  set_time_limit(120s)
  tab = open_park()
  tab.resize(1400, 500)
  mouse_down_at(tab, low_timber)
  mouse_to(tab, low_timber.right(150.0))
  if each(false, true) { tab.focus(train_handle) }
  tab.press("space")
  wait(1s)
  expect rope(tab) == ["14.8 kN"] and tab.bounding_box(handles).y == 0.0
}

test "on a phone, a light pull stays light through a ride, and then the picture follows again" {
  set_time_limit(10m)
  tab = open_park()
  tab.resize(390, 844)
  tab.set_frame_rate(10)
  tab.tap("Send the train")
  (x, y) = ring_in_viewport(tab)
  tab.finger_down(viewport, x, y)
  for tremble in 0..22 {
    tab.finger_move(viewport, x + 20.0, y + F64(tremble % 2))
    wait(500ms)
    expect 3.7 <= figure(tab, ".rope") <= 3.9
  }

  expect chosen(tab) == "Joint 9–8" and tab.is_visible("Pull the brake")
  expect not is_in_sight(tab, train_handle, 390)
  tab.finger_up()
  wait(200ms)
  expect is_in_sight(tab, train_handle, 390)
}

test "while a pointer holds the frame, the picture and the pull stay put, whatever else is done" {
  set_time_limit(10m)
  is_finger = each(false, true)
  tab = open_park()
  tab.set_frame_rate(10)
  tab.resize(390, 500)
  (x, y) = ring_in_viewport(tab)
  if is_finger {
    tab.finger_down(viewport, x, y)
    tab.finger_move(viewport, x + 20.0, y)
  } else {
    tab.point_at(viewport, x, y)
    tab.pointer_down()
    tab.point_at(viewport, x + 20.0, y)
  }

  // Tab goes to each control in turn, and most of them are out of sight.
  place = tab.bounding_box(handles)
  always(
    () => rope(tab) == ["3.7 kN"] and tab.bounding_box(handles) == place,
    () => {
      for label in ["Record", "Hear it", "Oak", "Pitch", "Mute", "Send the train"] {
        tab.press_in(label, "enter")
      }

      for key in ["7", "backspace"] { tab.press_in("Seed", key) }
      wait(8s)
      for _ in 0..3 {
        tab.press_in(train_handle, "shift+right")
        wait(500ms)
      }

      for _ in 0..16 {
        tab.press("tab")
        wait(100ms)
      }
    },
  )
}

test "scrolling the picture under the mouse changes its pull" {
  set_time_limit(120s)
  tab = open_park()
  tab.resize(640, 800)
  pull_chosen(tab, 20.0)
  light = figure(tab, ".rope")
  if each(false, true) { tab.press("tab") }
  tab.scroll_by(ring, 100.0, 0.0)
  wait(500ms)
  expect figure(tab, ".rope") > light + 5.0
}
