// Choosing a joint, by pointer and by the arrows.
import test_tabs { wait }
import ./helpers { chosen, ground, handles, mouse_down_at, open_park, pull_chosen, ring, ring_spot }
import ./rules/trestle { Trestle }

with test_tabs

// Presses each joint that's clear of the train, and expects it to be chosen.
fn press_each_joint(width: Int, is_finger: Bool = false) {
  tab = open_park()
  tab.resize(width, 1200)
  for node in Trestle(1927).nodes {
    if node.at.x < 8.0 and node.at.y > 3.0 { continue }

    // A finger is far wider than a footing, and may well land under it.
    below = if node.tier == 0 { 20.0 } else { 0.0 }
    (x, y) = (40.0 + 20.0 * node.at.x, ground - 20.0 * node.at.y + below)
    if is_finger {
      tab.finger_down(handles, x, y)
      tab.finger_up()
    } else {
      tab.point_at(handles, x, y)
      tab.pointer_down()
      tab.pointer_up()
    }

    expect chosen(tab) == "Joint {node.bent + 1}–{node.tier}"
  }
}

test "a mouse chooses any joint" {
  set_time_limit(5m)
  press_each_joint(1400)
}

test "a finger chooses any joint, where the picture is as small as on a phone" {
  set_time_limit(5m)
  press_each_joint(880, is_finger: true)
}

test "a press on a joint that has swayed far from its place still chooses that joint" {
  set_time_limit(120s)
  tab = open_park()
  tab.type("Wind", "100")
  tab.press_in(ring, "down")
  pull_chosen(tab, 900.0)
  wait(2s)
  tab.pointer_up()
  mouse_down_at(tab, ring_spot(tab).right(4.0))
  expect chosen(tab) == "Joint 9–7"
}

test "Down reaches a footing and stops there, Right goes to the next, and Up leaves it" {
  set_time_limit(120s)
  tab = open_park()
  tab.focus(ring)
  expect chosen(tab) == "Joint 9–8"
  for tier in [7, 6, 5, 4, 3, 2, 1, 0, 0] {
    tab.press("down")
    expect chosen(tab) == "Joint 9–{tier}"
  }

  tab.press("right")
  expect chosen(tab) == "Joint 10–0"
  tab.press("up")
  expect chosen(tab) == "Joint 10–1"
}
