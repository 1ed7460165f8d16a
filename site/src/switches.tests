// Stop, Pull the brake and Mute. A press takes time, and most of these tests change the page
// between its beginning and its end.
import test_tabs { BrowserTab, wait }
import ./helpers { kept, open_park, open_with_take, running, train_x }

with test_tabs

type Way = mouse | finger | space | enter | shift_enter

fn Way.key(self) -> Str? {
  match self {
    :mouse | :finger => none
    :space => "space"
    :enter | :shift_enter => "enter"
  }
}

fn begin_press(tab: BrowserTab, way: Way, label: Str) {
  if way.key() is some(key) {
    tab.focus(label)
    if way == :shift_enter { tab.key_down("shift") }
    tab.key_down(key)
  } else if way == :finger {
    tab.finger_down(label, 20.0, 10.0)
  } else {
    tab.hover(label)
    tab.pointer_down()
  }
}

// A key has been held for long enough to repeat.
fn end_press(tab: BrowserTab, way: Way) {
  if way.key() is some(key) {
    tab.key_repeat(key)
    tab.key_up(key)
    if way == :shift_enter { tab.key_up("shift") }
  } else if way == :finger {
    tab.finger_up()
  } else {
    tab.pointer_up()
  }
}

fn is_at_rest(tab: BrowserTab) -> Bool {
  running(tab).is_empty() and tab.is_visible("Send the train")
}

fn record_gale(tab: BrowserTab, time: Duration) {
  tab.set_frame_rate(10)
  tab.type("Wind", "100")
  tab.click("Record")
  wait(time)
}

test "a press that begins on Stop or Pull the brake starts nothing, whatever happens meanwhile" {
  set_time_limit(15m)
  (start, stop) = each(("Record", "Stop"), ("Replay", "Stop"), ("Send the train", "Pull the brake"))
  way = each(Way.all)
  tab = open_with_take()
  for meanwhile in ["nothing", "a typed seed", "Back", "another press"] {
    if meanwhile == "Back" { tab.click("Build another") }
    tab.click(start)

    // A key can't reach the button until the field has been left, and its seed built.
    if meanwhile == "a typed seed" and way.key() is none { tab.type("Seed", "7") }
    begin_press(tab, way, stop)
    if meanwhile == "Back" { tab.back() }
    if meanwhile == "another press" and not is_at_rest(tab) {
      if way.key() is none { tab.press_in(stop, "enter") } else { tab.click(stop) }
    }

    wait(600ms)
    end_press(tab, way)
    expect is_at_rest(tab)
    wait(600ms)
  }
}

test "Stop and Pull the brake build a seed that was being typed, and start nothing" {
  set_time_limit(5m)
  tab = open_park()
  record_gale(tab, 5s)
  tab.type("Seed", "7")
  tab.click("Stop")
  expect tab.address() == "/?seed=7" and running(tab).is_empty()
  expect kept(tab).starts_with("Take: seed 1927, 5.0 s")

  tab.click("Replay")
  wait(1s)
  tab.type("Seed", "7")
  tab.click("Stop")
  expect tab.address() == "/?seed=7" and running(tab).is_empty()

  tab.click("Send the train")
  tab.type("Seed", "8")
  tab.click("Pull the brake")
  wait(1s)
  expect tab.address() == "/?seed=8" and train_x(tab) == 4.0
}

test "a press that's meant for Stop as the 60 s run out keeps the take" {
  set_time_limit(10m)
  tab = open_park()
  record_gale(tab, 59_300ms)
  tab.hover("Stop")
  if each(true, false) {
    tab.pointer_down()
    wait(1500ms)
  } else {
    wait(950ms)
    expect running(tab).is_empty()
    tab.pointer_down()
  }

  tab.pointer_up()
  expect running(tab).is_empty() and kept(tab).starts_with("Take: seed 1927, 60.0 s")
}

test "a double click on Stop keeps the take, and Record works a second later" {
  set_time_limit(5m)
  tab = open_park()
  record_gale(tab, 5s)
  tab.click("Stop")
  wait(200ms)
  tab.click("Record")
  expect running(tab).is_empty() and kept(tab).starts_with("Take: seed 1927, 5.0 s")
  wait(1s)
  tab.click("Record")
  expect running(tab) == ["Recording 0.0 of 60.0 s"]
}

test "Record ignores just the presses that begin within 0.5 s of a recording's end" {
  set_time_limit(15m)
  way = each(Way.all)
  tab = open_park()
  tab.set_frame_rate(10)
  tab.click("Record")
  for ending in ["Stop", "Build another", "Back"] {
    for (pause, is_ignored) in [(0ms, true), (490ms, true), (510ms, false)] {
      if ending == "Back" { tab.back() } else { tab.click(ending) }
      wait(pause)
      begin_press(tab, way, "Record")
      wait(600ms)
      end_press(tab, way)
      expect running(tab).is_empty() == is_ignored
      if is_ignored { tab.click("Record") }
    }
  }
}

test "only Record has a pause, so a replay or a ride can begin again 0.2 s after it was stopped" {
  set_time_limit(120s)
  tab = open_with_take()
  for (start, stop) in [("Replay", "Stop"), ("Send the train", "Pull the brake")] {
    tab.click(start)
    wait(1s)
    tab.click(stop)
    wait(200ms)
    expect is_at_rest(tab)
    tab.click(start)
    expect tab.is_visible(stop)
    if start == "Replay" { expect running(tab) == ["Replaying 0.0 of 2.0 s"] }
  }
}

test "a press that begins on Mute never unmutes, and a new one does" {
  set_time_limit(5m)
  way = each(Way.all)
  tab = open_park()
  for meanwhile in ["nothing", "Enter", "a click"] {
    begin_press(tab, way, "Mute")
    if tab.is_visible("Mute") {
      if meanwhile == "Enter" { tab.press_in("Mute", "enter") }
      if meanwhile == "a click" and way == :space { tab.click("Mute") }
    }

    end_press(tab, way)
    expect tab.is_visible("Unmute")
    begin_press(tab, way, "Unmute")
    end_press(tab, way)
    expect tab.is_visible("Mute")
  }
}
