import test_tabs { BrowserTab, css, open_tab, wait }

with test_tabs

fn is_train_at(tab: BrowserTab, x: F64) -> Bool {
  color = tab.color_at(css("#coaster"), x, 371.0)
  (color.r, color.g, color.b) == (0xd2, 0x38, 0x2f)
}

test "the train rides from one station to the other" {
  set_time_limit(120s)
  tab = open_tab("/")
  tab.resize(1400, 900)
  tab.set_frame_rate(20)
  wait(100ms)
  expect is_train_at(tab, 120.0) and not is_train_at(tab, 1320.0)
  tab.click("Send the train")
  expect tab.is_visible("Pull the brake")
  expect test_tabs.becomes_true(30s, () => tab.is_visible("Send the train"))
  expect not is_train_at(tab, 120.0) and is_train_at(tab, 1320.0)
}
