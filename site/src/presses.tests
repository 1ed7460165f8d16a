// How each kind of button takes keys, the focus and a second finger. Stop is in switches.tests.
import test_tabs { BrowserTab, css, open_blank_tab, wait }
import ./helpers {
  finger_down_at, finger_to, high_timber, kept, open_park, open_with_take, pull_chosen,
  rest_finger_on_dial, ring, ring_spot, rope, running, shove, slip_count, tally,
  tap_with_second_finger, train_handle,
}

with test_tabs

fn open_touch_screen() -> BrowserTab {
  tab = open_blank_tab()
  tab.add_touch_screen()
  tab.resize(1400, 1100)
  tab.visit("/")
  tab.set_frame_rate(20)
  wait(100ms)
  tab
}

test "a key that's held down presses Hear it once, with Shift or without" {
  set_time_limit(120s)
  (key, has_shift) = each(("enter", false), ("enter", true), ("space", false))
  tab = open_park()
  tab.focus("Hear it")
  if has_shift { tab.key_down("shift") }
  tab.key_down(key)
  for _ in 0..5 {
    wait(100ms)
    tab.key_repeat(key)
  }

  tab.key_up(key)
  wait(200ms)
  expect slip_count(tab) == 1.0 and tab.is_focused("Hear it")
}

test "Enter that's held down presses Record once" {
  set_time_limit(120s)
  tab = open_park()
  tab.focus("Record")
  tab.key_down("enter")
  wait(500ms)
  tab.key_repeat("enter")
  expect running(tab) == ["Recording 0.5 of 60.0 s"] and tab.is_focused("Stop")
}

test "a key that went down elsewhere presses no button, by its repeats or its release" {
  set_time_limit(15m)
  key = each("space", "enter")
  tab = open_with_take()

  // The joint's load has to settle, so that only a press can change what's shown.
  wait(10s)
  for label in tab.texts(css("button")) {
    tab.focus("Soak")
    tab.key_down(key)
    tab.focus(css("button", text: label))
    before = tab.screen()
    tab.key_repeat(key)
    tab.key_up(key)
    wait(200ms)
    expect tab.screen() == before and tab.downloads().is_empty()
  }
}

test "a button that's clicked during Space's pull isn't pressed again as Space is let go" {
  set_time_limit(5m)
  tab = open_park()
  tab.type("Wind", "100")
  tab.focus(ring)
  tab.key_down("space")
  tab.key_repeat("space")
  label = each("Mute", "Send the train", "Build another")
  tab.click(label)
  expect rope(tab).is_empty()
  wait(1s)
  tab.key_repeat("space")
  tab.key_up("space")
  match label {
    "Mute" => {
      expect tab.is_visible("Unmute")
      tab.focus("Send the train")
      tab.press("tab")
      tab.press("space")
      expect tab.is_focused("Mute")
    }
    "Send the train" => expect tab.is_visible("Pull the brake")
    else => {
      expect tab.value("Seed") != "1927"
      tab.back()
      expect tab.value("Seed") == "1927"
    }
  }
}

test "a key that went down on the ring leaves a click whole, though it's let go halfway through" {
  set_time_limit(120s)
  key = each("space", "enter")
  tab = open_park()
  tab.focus(ring)
  tab.key_down(key)
  tab.hover("Mute")
  tab.pointer_down()
  tab.key_repeat(key)
  tab.key_up(key)
  expect tab.is_visible("Mute")
  tab.pointer_up()
  expect tab.is_visible("Unmute")
}

test "while the mouse pulls, Space presses Hear it but not Record, and Enter presses Record" {
  set_time_limit(120s)
  tab = open_park()
  pull_chosen(tab, 2.0)
  always(
    () => rope(tab) == ["0.2 kN"],
    () => {
      tab.press_in("Record", "space")
      wait(200ms)
      expect running(tab).is_empty()
      tab.press_in("Hear it", "space")
      wait(200ms)
      expect slip_count(tab) == 1.0
      tab.press_in("Record", "enter")
      wait(200ms)
      expect running(tab) == ["Recording 0.2 of 60.0 s"]
    },
  )
}

test "a click on Record or Stop leaves Space its pull" {
  set_time_limit(120s)
  tab = open_park()
  shove(tab)
  for label in ["Record", "Stop"] {
    tab.click(label)
    wait(200ms)
    expect rope(tab) == ["14.1 kN"] and tab.is_focused(ring)
  }
}

test "a click or a tap on Hear it leaves Space its pull" {
  set_time_limit(120s)
  tab = open_park()
  tab.focus(ring)
  tab.key_down("space")
  tab.click("Hear it")
  tab.tap("Hear it")
  wait(200ms)
  expect slip_count(tab) == 2.0
  wait(4800ms)
  expect rope(tab) == ["7.8 kN"]
}

test "a click or a tap on Hear it leaves the focus on the ring, the train or a half-typed seed" {
  set_time_limit(120s)
  tab = open_park()
  for target in [ring, train_handle, css("#seed")] {
    if target == css("#seed") { tab.type(target, "19") } else { tab.focus(target) }
    tab.click("Hear it")
    tab.tap("Hear it")
    wait(200ms)
    expect tab.is_focused(target)
  }

  expect tally(tab) == "6 slips at 1 of 150 joints" and tab.address() == "/"
}

test "a second finger presses each button once, while the first keeps its pull" {
  set_time_limit(5m)
  tab = open_park()
  finger_down_at(tab, high_timber)
  finger_to(tab, high_timber.left(100.0))
  for label in ["Record", "Stop", "Save sound", "Replay"] {
    tap_with_second_finger(tab, label)
    wait(500ms)
    expect rope(tab) == (if label == "Replay" { [] } else { ["10.8 kN"] })
  }

  expect kept(tab).starts_with("Take: seed 1927, 0.5 s") and tab.downloads().size == 1
}

test "while Space holds, a tap presses a button once, and a disabled one not at all" {
  set_time_limit(120s)
  tab = open_park()
  shove(tab)
  x = tab.bounding_box("Replay").x - tab.bounding_box(css(".keys")).x + 20.0
  tab.finger_down(css(".keys"), x, 10.0)
  tab.finger_up()
  tab.tap("Record")
  wait(500ms)
  expect running(tab) == ["Recording 0.5 of 60.0 s"] and rope(tab) == ["14.1 kN"]
}

test "while a finger pulls, a second finger or a key presses Hear it once" {
  set_time_limit(120s)
  tab = open_park()
  finger_down_at(tab, high_timber)
  finger_to(tab, high_timber.left(2.0))
  tap_with_second_finger(tab, "Hear it")
  for key in ["enter", "space"] { tab.press_in("Hear it", key) }
  wait(500ms)
  expect rope(tab) == ["0.2 kN"] and tab.texts(css("#joint-slips")) == ["3 slips"]
}

test "a second finger presses Hear it while the first is on a dial" {
  set_time_limit(120s)
  tab = open_park()
  rest_finger_on_dial(tab, "Soak")
  tap_with_second_finger(tab, "Hear it")
  wait(200ms)
  expect slip_count(tab) == 1.0
}

test "a second finger doesn't press Record while the first is on a dial" {
  set_time_limit(120s)
  tab = open_touch_screen()
  rest_finger_on_dial(tab, "All bolts")
  tap_with_second_finger(tab, "Record")
  wait(200ms)
  expect running(tab).is_empty()
  tab.finger_up()
  tab.tap("Record")
  expect running(tab) == ["Recording 0.0 of 60.0 s"]
}

test "a second finger doesn't press Mute or Send the train while the first pulls" {
  set_time_limit(120s)
  tab = open_touch_screen()
  spot = ring_spot(tab)
  finger_down_at(tab, spot)
  finger_to(tab, spot.right(2.0))
  for label in ["Mute", "Send the train"] {
    tap_with_second_finger(tab, label)
    wait(200ms)
    expect tab.is_visible(label) and rope(tab) == ["0.2 kN"]
  }
}
