import test_tabs { BrowserTab, css, wait }
import ./helpers {
  chosen, finger_down_at, finger_to, high_timber, kept, low_timber, middle_car, mouse_down_at,
  mouse_to, number, open_park, open_with_take, pull_chosen, ring, rope, running, shove, slip_count,
  tally, train_handle, train_x,
}

with test_tabs

const nothing_slipped = "Nothing slipped, so that wasn't kept."

fn has_no_playback(tab: BrowserTab) -> Bool {
  tab.is_disabled("Replay") and tab.is_disabled("Save sound")
}

fn timber(tab: BrowserTab) -> Text { tab.texts(css("[aria-pressed=true]"))[0] }

fn dials(tab: BrowserTab) -> List<Text> {
  ["All bolts", "Soak", "Wind", "This bolt"].map(label => tab.value(label))
}

fn record_silence(tab: BrowserTab) {
  tab.click("Record")
  expect not tab.is_visible(nothing_slipped)
  wait(3s)
  expect running(tab) == ["Recording 3.0 of 60.0 s"] and has_no_playback(tab)
  tab.click("Stop")
  expect tab.is_visible(nothing_slipped) and running(tab).is_empty()
  wait(500ms)
}

// Records Space's slow pull for this long, and begins to replay it.
fn replay_slow_pull(tab: BrowserTab, time: Duration) {
  tab.click("Record")
  tab.focus(ring)
  tab.key_down("space")
  wait(time)
  tab.key_up("space")
  tab.click("Stop")
  tab.click("Replay")
}

fn replay_shove(tab: BrowserTab) {
  shove(tab)
  tab.click("Record")
  wait(1s)
  tab.click("Stop")
  tab.click("Replay")
  wait(200ms)
  expect rope(tab) == ["14.1 kN"] and running(tab) == ["Replaying 0.2 of 1.0 s"]
}

fn expect_to_fit(tab: BrowserTab) {
  expect not tab.overflows_horizontally(css("html"))
  expect not tab.overflows_horizontally(css(".recorder"))
  expect not tab.overflows_horizontally(css(".recorder button"))
}

test "a silent take is never kept, and another outlasts a rebuild but not a reload" {
  set_time_limit(5m)
  tab = open_park()
  record_silence(tab)
  expect kept(tab) == "No take yet." and has_no_playback(tab)

  tab.click("Record")
  shove(tab)
  wait(1s)
  tab.key_up("space")
  shown = "Take: seed 1927, 1.0 s, {slip_count(tab).to_fixed(0)} slips"
  tab.click("Build another")
  expect kept(tab) == shown and running(tab).is_empty()
  wait(500ms)
  record_silence(tab)
  expect kept(tab) == shown
  tab.reload()
  expect kept(tab) == "No take yet."
}

test "a hidden tab adds no more than a frame to a take" {
  set_time_limit(120s)
  tab = open_park()
  tab.click("Record")
  wait(1s)
  tab.hide()
  wait(10s)
  tab.show()
  wait(1s)
  expect running(tab) == ["Recording 2.0 of 60.0 s"]
}

test "a take has the ticks of Hear it and Enter, and neither ends its recording or its replay" {
  set_time_limit(120s)
  tab = open_park()
  tab.click("Record")
  for key in ["down", "up"] {
    tab.press_in(ring, key)
    if key == "down" { tab.click("Hear it") } else { tab.press("enter") }
    wait(500ms)
  }

  tab.click("Stop")
  tab.click("Replay")
  tab.press_in(ring, "right")
  tab.press("enter")
  wait(200ms)
  tab.click("Hear it")
  wait(600ms)
  expect running(tab) == ["Replaying 0.8 of 1.0 s"] and tally(tab) == "4 slips at 3 of 150 joints"
  wait(1s)
  expect kept(tab) == "Take: seed 1927, 1.0 s, 2 slips" and slip_count(tab) == 4.0
}

test "a ride is replayed from the left stop, and plays on in Oak with the same slips" {
  set_time_limit(10m)
  tab = open_park()
  tab.set_frame_rate(10)
  wait(1s)
  tab.click("Record")
  tab.click("Send the train")
  wait(25s)
  tab.click("Stop")
  expect kept(tab) == "Take: seed 1927, 25.0 s, 1,722 slips" and train_x(tab) > 61.0

  tab.click("Replay")
  expect train_x(tab) == 4.0 and slip_count(tab) == 0.0 and tab.is_disabled("Record")
  wait(2s)
  expect running(tab) == ["Replaying 2.0 of 25.0 s"] and tab.is_visible("140.5 Hz")
  tab.click("Oak")
  expect tab.is_visible("109.9 Hz")
  wait(23s)
  expect tally(tab) == "1,722 slips at 48 of 150 joints" and running(tab).is_empty()
  tab.click("Replay")
  expect timber(tab) == "Pine"
}

test "a replay goes back to its own seed and dials, with its train rolling and its pull held" {
  set_time_limit(10m)
  tab = open_park()
  tab.set_frame_rate(10)
  tab.type("All bolts", "0")
  tab.type("Wind", "100")
  tab.click("Send the train")
  wait(8s)
  tab.press_in(ring, "down")
  shove(tab)
  tab.click("Record")
  at_record = (tally(tab), train_x(tab))
  wait(500ms)
  tab.type("This bolt", "90")
  tab.type("Soak", "40")
  pull_chosen(tab, 180.0)
  wait(1s)
  tab.press_in("Stop", "enter")
  (at_stop, pulled) = (tally(tab), number(tab, css(".rope line"), "x1"))
  expect rope(tab) == ["16.8 kN"]
  tab.pointer_up()

  tab.type("Seed", "7")
  tab.press("enter")
  tab.click("Oak")
  tab.type("All bolts", "50")
  tab.type("Wind", "0")
  tab.click("Replay")
  expect tab.address() == "/?seed=1927" and tab.value("Seed") == "1927"
  expect (tally(tab), train_x(tab)) == at_record and tab.is_visible("Pull the brake")
  expect timber(tab) == "Pine" and dials(tab) == ["0", "0", "100", "0"]
  wait(400ms)
  expect rope(tab) == ["14.1 kN"] and chosen(tab) == "Joint 9–8"
  wait(1s)
  expect rope(tab) == ["16.8 kN"] and dials(tab) == ["0", "40", "100", "0"]
  wait(100ms)
  expect tally(tab) == at_stop and rope(tab).is_empty() and running(tab).is_empty()
  tab.press_in(ring, "down")
  expect tab.value("This bolt") == "90" and number(tab, ring, "cx") == pulled.round_to(1)
}

test "a bolt that was turned by itself is lost to a replay, and to a rebuild even after Back" {
  set_time_limit(120s)
  tab = open_with_take()
  tab.type("This bolt", "90")
  tab.click("Replay")
  wait(2500ms)
  expect running(tab).is_empty() and tab.value("This bolt") == "50"
  tab.type("This bolt", "90")
  tab.click("Build another")
  tab.back()
  expect tab.value("Seed") == "1927" and chosen(tab) == "Joint 9–8"
  expect tab.value("This bolt") == "50"
}

test "Mute, the arrows and leaving the tab leave a replay running, and a new pull ends it" {
  set_time_limit(10m)
  tab = open_park()
  tab.set_frame_rate(10)
  replay_slow_pull(tab, 8s)
  wait(5s)
  expect rope(tab) == ["7.8 kN"]
  count = slip_count(tab)
  tab.click("Mute")
  tab.press_in(ring, "down")
  tab.hide()
  tab.show()
  wait(2s)
  expect chosen(tab) == "Joint 9–7" and rope(tab) == ["10.6 kN"] and slip_count(tab) > count
  expect number(tab, css(".rope line"), "y1") < number(tab, ring, "cy") - 15.0

  mouse_down_at(tab, low_timber)
  expect rope(tab).is_empty() and running(tab).is_empty()
  mouse_to(tab, low_timber.right(150.0))
  expect rope(tab) == ["14.8 kN"]
}

test "each of these ends a replay, lets go of its pull, and then acts as usual" {
  set_time_limit(10m)
  tab = open_park()
  replay_shove(tab)
  tab.key_up("space")
  how = each("Stop", "Send the train", "Build another", "train", "arrow", "Space")
  match how {
    "train" => { mouse_down_at(tab, middle_car) }
    "arrow" => tab.press_in(train_handle, "right")
    "Space" => tab.key_down("space")
    else => tab.click(how)
  }

  expect running(tab).is_empty() and rope(tab).size == (if how == "Space" { 1 } else { 0 })
  if how == "train" { mouse_to(tab, middle_car.right(80.0)) }
  wait(1s)
  expect (train_x(tab) > 4.0) == (how is "Send the train" | "train" | "arrow")
  expect (slip_count(tab) == 0.0) == (how == "Build another")
  if how == "Space" { expect rope(tab) == ["1.6 kN"] }
}

test "Back returns to the seed that a replay left, and ends the replay" {
  set_time_limit(5m)
  tab = open_park()
  replay_shove(tab)
  tab.key_up("space")
  for seed in ["7", "8"] {
    tab.type("Seed", seed)
    tab.press("enter")
    tab.press_in("Replay", "enter")
    expect tab.address() == "/?seed=1927" and tab.is_focused("Stop")
  }

  tab.back()
  expect tab.value("Seed") == "8" and running(tab).is_empty() and rope(tab).is_empty()
}

test "a replay lets go of every hold, and what had one can't disturb it" {
  set_time_limit(120s)
  tab = open_park()
  replay_shove(tab)
  tab.key_repeat("space")
  tab.key_up("space")
  expect rope(tab) == ["14.1 kN"] and not running(tab).is_empty()

  finger_down_at(tab, middle_car)
  finger_down_at(tab, high_timber, finger: 2)
  joint = chosen(tab)
  tab.press_in("Replay", "enter")
  finger_to(tab, middle_car.right(80.0))
  finger_to(tab, high_timber.left(100.0), finger: 2)
  tab.finger_up(finger: 2)
  wait(500ms)
  expect rope(tab) == ["14.1 kN"] and train_x(tab) == 4.0 and chosen(tab) == joint
}

test "saving keeps the focus and the replay, and makes one file of the take as it was" {
  set_time_limit(5m)
  tab = open_park()
  replay_shove(tab)
  wait(300ms)
  tab.press_in("Save sound", "enter")
  expect tab.is_focused("Saving…") and rope(tab) == ["14.1 kN"] and not running(tab).is_empty()
  tab.press("enter")
  tab.click("Build another")
  tab.click("Record")
  wait(500ms)
  expect tab.downloads().map(file => (file.name, file.body.size))
    == [("groaning-coaster-1927.wav", 44 + 4 * 32_000 * 3)]
  expect has_no_playback(tab)
}

test "at 320 pixels, all of it can be read and pressed without scrolling sideways" {
  set_time_limit(5m)
  tab = open_park("/?seed=999999")
  tab.resize(320, 740)
  expect ["Record", "Replay", "Save sound"].all(label => tab.bounding_box(label).height >= 44.0)
  tab.tap("Record")
  shove(tab)
  wait(1s)
  expect_to_fit(tab)
  tab.key_up("space")
  tab.tap("Build another")
  wait(500ms)
  height = tab.bounding_box(css(".recorder")).height
  for label in ["Record", "Stop", "Replay", "Save sound"] {
    tab.tap(label)
    expect tab.bounding_box(css(".recorder")).height.is_near(height, 0.1)
    expect tab.is_visible(nothing_slipped) == (label == "Stop")
    expect_to_fit(tab)
  }

  expect tab.address() == "/?seed=999999"
}
