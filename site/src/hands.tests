// Who has hold of the train and the frame, and what makes them let go.
import test_tabs { BrowserTab, wait }
import ./helpers {
  Spot, chosen, finger_down_at, finger_to, handles, high_timber, low_timber, middle_car,
  mouse_down_at, mouse_to, number, open_park, other_timber, pull_chosen, ring, ring_spot, rope,
  shove, slip_count, train_handle, train_x,
}

with test_tabs

// A reach of 7.5 m gives 28 kN × 7.5 / √(7.5² + 12²), which is 14.8 kN.
fn pull_by_finger(tab: BrowserTab) {
  spot = ring_spot(tab)
  finger_down_at(tab, spot)
  finger_to(tab, spot.right(150.0))
}

test "one finger tows while another pulls, and an interruption lets go of the frame" {
  set_time_limit(120s)
  tab = open_park()
  finger_down_at(tab, middle_car)
  finger_down_at(tab, high_timber, finger: 2)
  finger_to(tab, middle_car.right(40.0))
  finger_to(tab, high_timber.left(100.0), finger: 2)
  tab.finger_up()
  wait(2s)
  expect train_x(tab) == 6.0 and rope(tab) == ["10.8 kN"]
  tab.cancel_touch()
  expect rope(tab).is_empty()
}

test "the first finger keeps the frame, whatever another finger or the keys do" {
  set_time_limit(120s)
  tab = open_park()
  upright = number(tab, ring, "cx")
  tab.focus(ring)
  pull_by_finger(tab)
  for step in 0..6 {
    match step {
      0 => finger_down_at(tab, low_timber, finger: 2)
      1 => finger_to(tab, other_timber, finger: 2)
      2 => tab.finger_up(finger: 2)
      3 => tab.key_down("space")
      4 => tab.key_up("space")
      else => tab.press("down")
    }

    wait(100ms)
    expect rope(tab) == ["14.8 kN"] and chosen(tab) == "Joint 9–8"
  }

  tab.finger_up()
  wait(3s)
  expect rope(tab).is_empty() and number(tab, ring, "cx").is_near(upright, 0.5)
  finger_down_at(tab, low_timber)
  finger_to(tab, low_timber.left(180.0))
  expect rope(tab) == ["16.8 kN"] and chosen(tab) != "Joint 9–8"
}

test "a finger or a Space that came second doesn't take over when the first lets go" {
  set_time_limit(120s)
  tab = open_park()
  tab.focus(ring)
  pull_by_finger(tab)
  finger_down_at(tab, low_timber, finger: 2)
  tab.key_down("space")
  tab.finger_up()
  finger_to(tab, other_timber, finger: 2)
  tab.key_repeat("space")
  expect rope(tab).is_empty() and chosen(tab) == "Joint 9–8"
}

test "Space keeps the frame through a click, a tap or a drag, and the train can be towed" {
  set_time_limit(120s)
  tab = open_park()
  shove(tab)
  (spot, towed_to) = each((low_timber, 4.0), (middle_car, 6.0))
  finger_down_at(tab, spot)
  tab.finger_up()
  mouse_down_at(tab, spot)
  mouse_to(tab, spot.right(40.0))
  tab.pointer_up()
  wait(2s)
  expect rope(tab) == ["14.1 kN"] and chosen(tab) == "Joint 9–8" and train_x(tab) == towed_to
  tab.key_up("space")
  expect rope(tab).is_empty()
}

test "the first finger keeps the train, and a third can pull the frame" {
  set_time_limit(120s)
  tab = open_park()
  finger_down_at(tab, middle_car)
  finger_to(tab, middle_car.right(20.0))
  tab.finger_down(handles, 165.0, 355.0, finger: 2)
  tab.finger_move(handles, 65.0, 355.0, finger: 2)
  wait(2s)
  expect train_x(tab) == 5.0 and rope(tab).is_empty() and chosen(tab) == "Joint 9–8"
  finger_down_at(tab, high_timber, finger: 3)
  finger_to(tab, high_timber.left(100.0), finger: 3)
  tab.finger_up(finger: 2)
  finger_to(tab, middle_car.right(40.0))
  wait(2s)
  expect train_x(tab) == 6.0 and rope(tab) == ["10.8 kN"]
}

test "leaving for another tab in the middle of a pull lets go of the frame" {
  tab = open_park()
  pull_chosen(tab, 100.0)
  expect rope(tab).size == 1
  tab.hide()
  tab.show()
  tab.point_at(handles, 600.0, 400.0)
  expect rope(tab).is_empty()
}

test "after losing the focus or rebuilding, Space has to be pressed afresh" {
  set_time_limit(120s)
  tab = open_park()
  tab.click("Build another")
  tab.focus(ring)
  tab.key_down("space")
  wait(500ms)
  match each("focus", "tab", "rebuild") {
    "focus" => tab.focus(train_handle)
    "tab" => {
      tab.hide()
      tab.show()
    }
    else => tab.back()
  }

  tab.focus(ring)
  tab.key_repeat("space")
  expect rope(tab).is_empty()
  tab.key_up("space")
  tab.key_down("space")
  expect rope(tab) == ["0.0 kN"]
}

test "a pull that ends the typing of a seed doesn't pull on some other joint of the new coaster" {
  set_time_limit(120s)
  tab = open_park()
  tab.type("Seed", "42")
  tab.point_at(handles, 1100.0, 400.0)
  tab.pointer_down()
  wait(100ms)
  tab.point_at(handles, 1150.0, 400.0)
  expect tab.address() == "/?seed=42" and rope(tab).is_empty()
}

test "whatever held the old coaster has no hold on a new one, until it takes hold again" {
  set_time_limit(120s)
  tab = open_park()
  tab.click("Build another")
  spot = each(middle_car, low_timber)
  is_finger = each(false, true)
  if is_finger { finger_down_at(tab, spot) } else { mouse_down_at(tab, spot) }
  tab.back()
  midway = Spot { ..spot, x: 700.0 }
  if is_finger { finger_to(tab, midway) } else { mouse_to(tab, midway) }
  wait(500ms)
  expect slip_count(tab) == 0.0 and train_x(tab) == 4.0 and rope(tab).is_empty()
  if is_finger { tab.finger_up() } else { tab.pointer_up() }
  pull_chosen(tab, 180.0)
  expect rope(tab) == ["16.8 kN"]
}
