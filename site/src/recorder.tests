import test_tabs { BrowserTab, css, wait }
import ./helpers { open_park, ring, rope, shove, slip_count }

with test_tabs

const nothing_slipped = "Nothing slipped, so that wasn't kept."

fn kept(tab: BrowserTab) -> Text { tab.texts(css("#take"))[0] }
fn running(tab: BrowserTab) -> List<Text> { tab.texts(css("[role=timer]")) }

fn record_silence(tab: BrowserTab) {
  tab.click("Record")
  expect not tab.is_visible(nothing_slipped)
  wait(3s)
  expect running(tab) == ["Recording 3.0 of 60.0 s"]
  tab.click("Stop")
  expect tab.is_visible(nothing_slipped) and running(tab).is_empty()
}

test "a silent take is never kept, and another outlasts a rebuild but not a reload" {
  set_time_limit(5m)
  tab = open_park()
  record_silence(tab)
  expect kept(tab) == "No take yet."

  tab.click("Record")
  shove(tab)
  wait(1s)
  tab.key_up("space")
  shown = "Take: seed 1927, 1.0 s, {slip_count(tab).to_fixed(0)} slips"
  tab.click("Build another")
  expect kept(tab) == shown and running(tab).is_empty()
  record_silence(tab)
  expect kept(tab) == shown
  tab.reload()
  expect kept(tab) == "No take yet."
}

test "a click on Record or Stop leaves Space its pull" {
  set_time_limit(120s)
  tab = open_park()
  shove(tab)
  for label in ["Record", "Stop"] {
    tab.click(label)
    wait(200ms)
    expect rope(tab) == ["14.1 kN"] and tab.is_focused(ring)
  }
}

test "a hidden tab adds no more than a frame to a take" {
  set_time_limit(120s)
  tab = open_park()
  tab.click("Record")
  wait(1s)
  tab.hide()
  wait(10s)
  tab.show()
  wait(1s)
  expect running(tab) == ["Recording 2.0 of 60.0 s"]
}
