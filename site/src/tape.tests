import test_tabs { BrowserTab, becomes_true, css, wait }
import ./helpers { open_park, pull_chosen, slip_count, tally }

// Whether a groan's dot lies on this line down the tape, above or below the groans' edge.
fn has_groan(tab: BrowserTab, seconds_ago: F64, is_above: Bool) -> Bool {
  box = tab.bounding_box(css("#tape"))
  edge = tab.bounding_box(css(".band.creaking")).y - box.y
  var y = if is_above { 0.0 } else { edge + 3.0 }
  while y < (if is_above { edge } else { box.height - 1.0 }) {
    color = tab.color_at(css("#tape"), box.width * (1.0 - seconds_ago / 6.0), y)
    if (color.r, color.g, color.b) == (0xff, 0x83, 0x52) { return true }
    y += 1.5
  }

  false
}

test "a shove groans, is counted and taped, and ends in silence" with test_tabs {
  set_time_limit(120s)
  tab = open_park()
  wait(1s)
  expect tab.texts(css(".voice")) == ["Silent"]
  expect tally(tab) == "0 slips at 0 of 150 joints"

  pull_chosen(tab, 200.0)

  // The page shows a slip as it's heard, and how soon that is depends on the audio device.
  expect becomes_true(1s, () => tab.texts(css(".voice")) != ["Silent"])
  wait(150ms)
  expect tab.texts(css(".voice")) == ["Groaning"] and slip_count(tab) > 50.0

  // Only some of the joints have slipped, and most of those many times.
  joints = tally(tab).words().list()[3].to_int() else panic("it's a count")
  expect 5 < joints < 75 and F64(joints) < slip_count(tab) / 2.0
  wait(1s)
  expect has_groan(tab, 1.1, true) and not has_groan(tab, 1.1, false)
  expect not has_groan(tab, 1.6, true)
  expect becomes_true(20s, () => tab.texts(css(".voice")) == ["Silent"])
}
