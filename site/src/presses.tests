// A press takes time. These tests change the page between its beginning and its end.
import test_tabs { BrowserTab, css, open_blank_tab, wait }
import ./helpers {
  finger_down_at, finger_to, open_park, open_with_take, pull_chosen, rest_finger_on_dial, ring,
  ring_spot, rope, running, slip_count, tap_with_second_finger,
}

with test_tabs

type Way = mouse | finger | space | enter | shift_enter

fn Way.key(self) -> Str? {
  match self {
    :mouse | :finger => none
    :space => "space"
    :enter | :shift_enter => "enter"
  }
}

fn begin_press(tab: BrowserTab, way: Way, label: Str) {
  if way.key() is some(key) {
    tab.focus(label)
    if way == :shift_enter { tab.key_down("shift") }
    tab.key_down(key)
  } else if way == :finger {
    tab.finger_down(label, 20.0, 10.0)
  } else {
    tab.hover(label)
    tab.pointer_down()
  }
}

// A key has been held for long enough to repeat.
fn end_press(tab: BrowserTab, way: Way) {
  if way.key() is some(key) {
    tab.key_repeat(key)
    tab.key_up(key)
    if way == :shift_enter { tab.key_up("shift") }
  } else if way == :finger {
    tab.finger_up()
  } else {
    tab.pointer_up()
  }
}

fn is_at_rest(tab: BrowserTab) -> Bool {
  running(tab).is_empty() and tab.is_visible("Send the train")
}

test "a press that begins on Stop or Pull the brake starts nothing, whatever happens meanwhile" {
  set_time_limit(15m)
  (start, stop) = each(("Record", "Stop"), ("Replay", "Stop"), ("Send the train", "Pull the brake"))
  way = each(Way.all)
  tab = open_with_take()
  for meanwhile in ["nothing", "a typed seed", "Back", "another press"] {
    if meanwhile == "Back" { tab.click("Build another") }
    tab.click(start)

    // A key can't reach the button until the field has been left, and its seed built.
    if meanwhile == "a typed seed" and way.key() is none { tab.type("Seed", "7") }
    begin_press(tab, way, stop)
    if meanwhile == "Back" { tab.back() }
    if meanwhile == "another press" and not is_at_rest(tab) {
      if way.key() is none { tab.press_in(stop, "enter") } else { tab.click(stop) }
    }

    wait(600ms)
    end_press(tab, way)
    expect is_at_rest(tab)
    wait(600ms)
  }
}

test "Record ignores just the presses that begin within 0.5 s of a recording's end" {
  set_time_limit(15m)
  way = each(Way.all)
  tab = open_park()
  tab.set_frame_rate(10)
  tab.click("Record")
  for ending in ["Stop", "Build another", "Back"] {
    for (pause, is_ignored) in [(0ms, true), (490ms, true), (510ms, false)] {
      if ending == "Back" { tab.back() } else { tab.click(ending) }
      wait(pause)
      begin_press(tab, way, "Record")
      wait(600ms)
      end_press(tab, way)
      expect running(tab).is_empty() == is_ignored
      if is_ignored { tab.click("Record") }
    }
  }
}

test "a button that's clicked during Space's pull isn't pressed again as Space is let go" {
  set_time_limit(5m)
  tab = open_park()
  tab.type("Wind", "100")
  tab.focus(ring)
  tab.key_down("space")
  tab.key_repeat("space")
  label = each("Mute", "Send the train", "Build another")
  tab.click(label)
  expect rope(tab).is_empty()
  wait(1s)
  tab.key_repeat("space")
  tab.key_up("space")
  match label {
    "Mute" => {
      expect tab.is_visible("Unmute")
      tab.focus("Send the train")
      tab.press("tab")
      tab.press("space")
      expect tab.is_focused("Mute")
    }
    "Send the train" => expect tab.is_visible("Pull the brake")
    else => {
      expect tab.value("Seed") != "1927"
      tab.back()
      expect tab.value("Seed") == "1927"
    }
  }
}

test "a key that went down elsewhere presses no button, by its repeats or its release" {
  set_time_limit(15m)
  key = each("space", "enter")
  tab = open_with_take()

  // The joint's load has to settle, so that only a press can change what's shown.
  wait(10s)
  for label in tab.texts(css("button")) {
    tab.focus("Soak")
    tab.key_down(key)
    tab.focus(css("button", text: label))
    before = tab.screen()
    tab.key_repeat(key)
    tab.key_up(key)
    wait(200ms)
    expect tab.screen() == before and tab.downloads().is_empty()
  }
}

test "a key that went down on the ring leaves a click whole, though it's let go halfway through" {
  set_time_limit(120s)
  key = each("space", "enter")
  tab = open_park()
  tab.focus(ring)
  tab.key_down(key)
  begin_press(tab, :mouse, "Mute")
  tab.key_repeat(key)
  tab.key_up(key)
  expect tab.is_visible("Mute")
  end_press(tab, :mouse)
  expect tab.is_visible("Unmute")
}

test "a press that begins on Mute never unmutes, and a new one does" {
  set_time_limit(5m)
  way = each(Way.all)
  tab = open_park()
  for meanwhile in ["nothing", "Enter", "a click"] {
    begin_press(tab, way, "Mute")
    if tab.is_visible("Mute") {
      if meanwhile == "Enter" { tab.press_in("Mute", "enter") }
      if meanwhile == "a click" and way == :space { tab.click("Mute") }
    }

    end_press(tab, way)
    expect tab.is_visible("Unmute")
    begin_press(tab, way, "Unmute")
    end_press(tab, way)
    expect tab.is_visible("Mute")
  }
}

test "while the mouse pulls, Space presses Hear it but not Record, and Enter presses Record" {
  set_time_limit(120s)
  tab = open_park()
  pull_chosen(tab, 2.0)
  always(
    () => rope(tab) == ["0.2 kN"],
    () => {
      tab.press_in("Record", "space")
      wait(200ms)
      expect running(tab).is_empty()
      tab.press_in("Hear it", "space")
      wait(200ms)
      expect slip_count(tab) == 1.0
      tab.press_in("Record", "enter")
      wait(200ms)
      expect running(tab) == ["Recording 0.2 of 60.0 s"]
    },
  )
}

fn open_touch_screen() -> BrowserTab {
  tab = open_blank_tab()
  tab.add_touch_screen()
  tab.resize(1400, 1100)
  tab.visit("/")
  tab.set_frame_rate(20)
  wait(100ms)
  tab
}

test "a second finger doesn't press Record while the first is on a dial" {
  set_time_limit(120s)
  tab = open_touch_screen()
  rest_finger_on_dial(tab, "All bolts")
  tap_with_second_finger(tab, "Record")
  wait(200ms)
  expect running(tab).is_empty()
  tab.finger_up()
  tab.tap("Record")
  expect running(tab) == ["Recording 0.0 of 60.0 s"]
}

test "a second finger doesn't press Mute or Send the train while the first pulls" {
  set_time_limit(120s)
  tab = open_touch_screen()
  spot = ring_spot(tab)
  finger_down_at(tab, spot)
  finger_to(tab, spot.right(2.0))
  for label in ["Mute", "Send the train"] {
    tap_with_second_finger(tab, label)
    wait(200ms)
    expect tab.is_visible(label) and rope(tab) == ["0.2 kN"]
  }
}

test "only Record has a pause, so a replay or a ride can begin again 0.2 s after it was stopped" {
  set_time_limit(120s)
  tab = open_with_take()
  for (start, stop) in [("Replay", "Stop"), ("Send the train", "Pull the brake")] {
    tab.click(start)
    wait(1s)
    tab.click(stop)
    wait(200ms)
    expect is_at_rest(tab)
    tab.click(start)
    expect tab.is_visible(stop)
    if start == "Replay" { expect running(tab) == ["Replaying 0.0 of 2.0 s"] }
  }
}
