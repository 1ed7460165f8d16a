fn pace_after(edit screen: Screen, gaps: [Size], is_silent: Bool) -> Pace {
  for gap in gaps { _ = screen.count_frame(gap, is_silent) }
  screen.pace
}

test "a slow screen's wait lasts until it has sped up and fallen silent" {
  var screen = Screen()
  expect pace_after(edit screen, [50, 50, 50], true) == :quick
  expect pace_after(edit screen, [each(51, 100, 117)], true) == :slow
  expect pace_after(edit screen, [50, 50, 67, 33, 50, 50, 50], true) == :slow
  expect pace_after(edit screen, [16; 100], false) == :slow
  expect pace_after(edit screen, [16], true) == :quick
}

test "in the middle of a sound, one small hiccup leaves the wait alone, and two don't" {
  var screen = Screen()
  expect pace_after(edit screen, [60, 16, 16, 16, 16, 16, 66], false) == :quick
  expect pace_after(edit screen, [16, 60], false) == :slow
}

test "a hidden tab's gap counts as one frame, and says nothing about the screen" {
  var screen = Screen()
  expect screen.count_frame(60_000, each(false, true)) == 50 and screen.pace == :quick
  expect screen.count_frame(100, false) == 100
  expect screen.count_frame(60_000, true) == 120 and screen.pace == :slow
}
