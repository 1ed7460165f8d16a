// Moving the train, by pointer, keys and button.
import test_tabs { becomes_true, css, wait }
import ./helpers { handles, middle_car, mouse_down_at, mouse_to, open_park, train_handle, train_x }

with test_tabs

test "the train follows a drag from where it was picked up, and ignores the pointer afterward" {
  set_time_limit(120s)
  tab = open_park()
  expect tab.texts(css(".hint")) == ["Drag the train", "Pull on any timber"]
  tab.point_at(handles, 80.0, 365.0)
  tab.pointer_down()
  tab.point_at(handles, 200.0, 100.0)
  tab.pointer_up()
  tab.point_at(handles, 900.0, 400.0)
  wait(4s)
  expect train_x(tab) == 10.0 and tab.texts(css(".hint")) == ["Pull on any timber"]
}

test "catching the train ends its ride" {
  set_time_limit(120s)
  tab = open_park()
  tab.click("Send the train")
  mouse_down_at(tab, middle_car.right(10.0))
  wait(1s)
  expect train_x(tab) < 4.5 and tab.is_visible("Send the train")
}

test "the arrow keys inch the train along, and Shift hurries it" {
  set_time_limit(120s)
  tab = open_park()
  tab.press_in(train_handle, "shift+right")
  wait(3s)
  expect train_x(tab) == 8.0
  tab.press("left")
  wait(2s)
  expect train_x(tab) == 7.5
}

test "the train's keys tow it while the mouse holds it, until the mouse moves again" {
  set_time_limit(120s)
  tab = open_park()
  mouse_down_at(tab, middle_car)
  tab.press_in(train_handle, "shift+right")
  wait(4s)
  expect train_x(tab) == 8.0
  mouse_to(tab, middle_car.right(40.0))
  wait(4s)
  expect train_x(tab) == 6.0
}

test "a train that was braked is sent on to whichever stop is further away" {
  set_time_limit(10m)
  (ridden, braked_at, stop) = each((3s, 9.5, 62.0), (10s, 38.7, 4.0))
  tab = open_park()
  tab.set_frame_rate(10)
  tab.click("Send the train")
  wait(ridden)
  tab.click("Pull the brake")
  wait(3s)
  expect train_x(tab).is_near(braked_at, 0.25)
  tab.click("Send the train")
  expect becomes_true(30s, () => tab.is_visible("Send the train"))
  expect train_x(tab) == stop
}
