// A press takes time. These tests change the page between its beginning and its end.
import test_tabs { BrowserTab, css, wait }
import ./helpers { open_park, ring, rope, running }

with test_tabs

type Way = mouse | finger | space | enter | shift_enter

fn Way.key(self) -> Str? {
  match self {
    :mouse | :finger => none
    :space => "space"
    :enter | :shift_enter => "enter"
  }
}

fn begin_press(tab: BrowserTab, way: Way, label: Str) {
  if way.key() is some(key) {
    tab.focus(label)
    if way == :shift_enter { tab.key_down("shift") }
    tab.key_down(key)
  } else if way == :finger {
    tab.finger_down(label, 20.0, 10.0)
  } else {
    tab.hover(label)
    tab.pointer_down()
  }
}

// A key has been held for long enough to repeat.
fn end_press(tab: BrowserTab, way: Way) {
  if way.key() is some(key) {
    tab.key_repeat(key)
    tab.key_up(key)
    if way == :shift_enter { tab.key_up("shift") }
  } else if way == :finger {
    tab.finger_up()
  } else {
    tab.pointer_up()
  }
}

fn is_at_rest(tab: BrowserTab) -> Bool {
  running(tab).is_empty() and tab.is_visible("Send the train")
}

// There's a take of 2 s to replay.
fn open_with_take() -> BrowserTab {
  tab = open_park()
  tab.set_frame_rate(10)
  for label in ["Record", "Hear it"] { tab.click(label) }
  wait(2s)
  tab.click("Stop")
  wait(1s)
  tab
}

test "a press that begins on Stop or Pull the brake starts nothing, whatever happens meanwhile" {
  set_time_limit(15m)
  (start, stop) = each(("Record", "Stop"), ("Replay", "Stop"), ("Send the train", "Pull the brake"))
  way = each(Way.all)
  tab = open_with_take()
  for meanwhile in ["nothing", "a typed seed", "Back", "another press"] {
    if meanwhile == "Back" { tab.click("Build another") }
    tab.click(start)

    // A key can't reach the button until the field has been left, and its seed built.
    if meanwhile == "a typed seed" and way.key() is none { tab.type("Seed", "7") }
    begin_press(tab, way, stop)
    if meanwhile == "Back" { tab.back() }
    if meanwhile == "another press" and not is_at_rest(tab) {
      if way.key() is none { tab.press_in(stop, "enter") } else { tab.click(stop) }
    }

    wait(600ms)
    end_press(tab, way)
    expect is_at_rest(tab)
    wait(600ms)
  }
}

test "Record ignores just the presses that begin within 0.5 s of a recording's end" {
  set_time_limit(15m)
  way = each(Way.all)
  tab = open_park()
  tab.set_frame_rate(10)
  tab.click("Record")
  for ending in ["Stop", "Build another", "Back"] {
    for (pause, is_ignored) in [(0ms, true), (490ms, true), (510ms, false)] {
      if ending == "Back" { tab.back() } else { tab.click(ending) }
      wait(pause)
      begin_press(tab, way, "Record")
      wait(600ms)
      end_press(tab, way)
      expect running(tab).is_empty() == is_ignored
      if is_ignored { tab.click("Record") }
    }
  }
}

test "a button that's clicked during Space's pull isn't pressed again as Space is let go" {
  set_time_limit(5m)
  tab = open_park()
  tab.type("Wind", "100")
  tab.focus(ring)
  tab.key_down("space")
  tab.key_repeat("space")
  label = each("Mute", "Send the train", "Build another")
  tab.click(label)
  expect rope(tab).is_empty()
  wait(1s)
  tab.key_repeat("space")
  tab.key_up("space")
  match label {
    "Mute" => {
      expect tab.is_visible("Unmute")
      tab.focus("Send the train")
      tab.press("tab")
      tab.press("space")
      expect tab.is_focused("Mute")
    }
    "Send the train" => expect tab.is_visible("Pull the brake")
    else => {
      expect tab.value("Seed") != "1927"
      tab.back()
      expect tab.value("Seed") == "1927"
    }
  }
}

test "a key that went down elsewhere presses no button, by its repeats or its release" {
  set_time_limit(15m)
  key = each("space", "enter")
  tab = open_with_take()

  // The joint's load has to settle, so that only a press can change what's shown.
  wait(10s)
  for label in tab.texts(css("button")) {
    tab.focus("Soak")
    tab.key_down(key)
    tab.focus(css("button", text: label))
    before = tab.screen()
    tab.key_repeat(key)
    tab.key_up(key)
    wait(200ms)
    expect tab.screen() == before and tab.downloads().is_empty()
  }
}

test "a key that went down on the ring leaves a click whole, though it's let go halfway through" {
  set_time_limit(120s)
  key = each("space", "enter")
  tab = open_park()
  tab.focus(ring)
  tab.key_down(key)
  begin_press(tab, :mouse, "Mute")
  tab.key_repeat(key)
  tab.key_up(key)
  expect tab.is_visible("Mute")
  end_press(tab, :mouse)
  expect tab.is_visible("Unmute")
}

test "a press that begins on Mute never unmutes, and a new one does" {
  set_time_limit(5m)
  way = each(Way.all)
  tab = open_park()
  for meanwhile in ["nothing", "Enter", "a click"] {
    begin_press(tab, way, "Mute")
    if tab.is_visible("Mute") {
      if meanwhile == "Enter" { tab.press_in("Mute", "enter") }
      if meanwhile == "a click" and way == :space { tab.click("Mute") }
    }

    end_press(tab, way)
    expect tab.is_visible("Unmute")
    begin_press(tab, way, "Unmute")
    end_press(tab, way)
    expect tab.is_visible("Mute")
  }
}
