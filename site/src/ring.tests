// The keys on the ring: Space, the arrows and Enter.
import test_tabs { BrowserTab, becomes_true, css, wait }
import ./helpers {
  chosen, number, open_park, ring, rope, shove, slip_count, tally, train_handle, train_x,
}
import ./picture/layout
import ./rules/trestle { Trestle }
import ./rules/vector { Vector }

with test_tabs

// How far the rope reaches from the place where Joint 9–8 was built, in meters, with y up.
fn rope_reach(tab: BrowserTab) -> (F64, F64) {
  (trestle, line) = (Trestle(1927), css(".rope line"))
  end = layout.to_meters(Vector { x: number(tab, line, "x2"), y: number(tab, line, "y2") })
  reach = end - trestle.nodes[trestle.showpiece()].at
  (reach.x.round_to(1), reach.y.round_to(1))
}

test "the arrows choose a joint, and Space pulls on it until it's let go or the focus leaves" {
  set_time_limit(120s)
  tab = open_park()
  top = number(tab, ring, "cy")
  tab.press_in(ring, "down")
  expect number(tab, ring, "cy") > top + 15.0
  tab.key_down("space")
  expect rope(tab).size == 1
  each(tab.key_up("space"), tab.focus("Send the train"))
  expect rope(tab).is_empty()
}

test "holding Space pulls slowly, and gives only ticks" {
  set_time_limit(5m)
  tab = open_park()
  tab.focus(ring)
  tab.key_down("space")
  expect rope(tab) == ["0.0 kN"]
  always(
    () => tab.texts(css(".voice"))[0] is "Silent" | "Ticking",
    () => {
      wait(5s)
      expect rope(tab) == ["7.8 kN"] and rope_reach(tab) == (3.5, 0.0)
      tab.key_repeat("space")
      for pause in [5s, 2s] {
        wait(pause)
        expect rope(tab) == ["14.1 kN"] and rope_reach(tab) == (7.0, 0.0)
      }
    },
  )

  expect slip_count(tab) == 86.0
}

test "Space with Shift down is a shove, which groans" {
  set_time_limit(5m)
  tab = open_park()
  shove(tab)
  expect rope(tab) == ["14.1 kN"]
  expect becomes_true(1s, () => tab.is_visible("Groaning"))
  wait(10s)

  // This is what Space gave when it was always a shove.
  expect rope(tab) == ["14.1 kN"] and tally(tab) == "425 slips at 29 of 150 joints"
}

test "an arrow points Space's pull as it grows, and the next pull begins afresh" {
  set_time_limit(5m)
  tab = open_park()
  tab.focus(ring)
  tab.key_down("space")
  wait(5s)
  for (key, x, y) in [
    ("up", 0.0, 3.5), ("right", 3.5, 0.0), ("down", 0.0, -3.5), ("left", -3.5, 0.0),
  ] {
    tab.press(key)
    expect rope(tab) == ["7.8 kN"] and rope_reach(tab) == (x, y)
  }

  wait(5s)
  expect rope(tab) == ["14.1 kN"] and rope_reach(tab) == (-7.0, 0.0) and chosen(tab) == "Joint 9–8"
  tab.key_up("space")
  tab.press("down")
  expect chosen(tab) == "Joint 9–7"
  tab.key_down("space")
  expect rope(tab) == ["0.0 kN"]
  wait(1s)
  expect rope(tab) == ["1.6 kN"] and rope_reach(tab).0 > 0.5
}

test "a held arrow goes on choosing joints, but its repeats neither point a pull nor outlast one" {
  set_time_limit(120s)
  tab = open_park()
  tab.focus(ring)
  tab.key_down("down")
  tab.key_repeat("down")
  expect chosen(tab) == "Joint 9–6"
  shove(tab)
  tab.key_repeat("down")
  expect chosen(tab) == "Joint 9–6" and rope_reach(tab).0 == 7.0
  tab.key_up("down")
  tab.key_down("left")
  tab.key_up("space")
  tab.key_repeat("left")
  expect chosen(tab) == "Joint 9–6"
}

test "Enter on the ring gives one slip however long it's held, and the arrows go on to the next" {
  set_time_limit(120s)
  tab = open_park()
  tab.press_in(ring, "down")
  tab.key_down("enter")
  for _ in 0..20 {
    wait(100ms)
    tab.key_repeat("enter")
  }

  expect chosen(tab) == "Joint 9–7" and tab.is_focused(ring) and rope(tab).is_empty()
  expect tab.texts(css("#joint-slips")) == ["1 slip"] and slip_count(tab) == 1.0
  tab.key_up("enter")
  for key in ["down", "enter", "down", "enter"] { tab.press(key) }
  wait(200ms)
  expect tally(tab) == "3 slips at 3 of 150 joints"
}

test "Enter leaves Space its pull, and adds just one slip to the pull's 86" {
  set_time_limit(5m)
  tab = open_park()
  tab.focus(ring)
  tab.key_down("space")
  wait(1s)
  tab.press("enter")
  wait(4s)
  expect rope(tab) == ["7.8 kN"]
  wait(7s)
  expect slip_count(tab) == 87.0
}

test "Alt+Left is the browser's Back, and doesn't choose another joint" {
  tab = open_park()
  tab.press_in(ring, "alt+left")
  expect chosen(tab) == "Joint 9–8"
}

test "a key that's pressed with Alt, Ctrl or Meta is left to the browser" {
  set_time_limit(120s)
  tab = open_park()

  // These keys don't let a browser start its sound, and the test would wait for that.
  tab.click("Mute")
  tab.focus(each(train_handle, ring))
  for modifier in ["alt", "ctrl", "meta"] {
    tab.key_down(modifier)
    for key in ["left", "right", "up", "down", "space", "enter"] {
      tab.key_down(key)
      wait(200ms)
      expect chosen(tab) == "Joint 9–8" and train_x(tab) == 4.0 and rope(tab).is_empty()
      tab.key_up(key)
    }

    tab.key_up(modifier)
  }

  expect slip_count(tab) == 0.0
}

test "the ring's spoken label gives its keys" {
  label = open_park().attribute(ring, "aria-label") else panic("the ring has a label")
  for words in ["arrows choose", "Enter to hear", "Hold Space", "Shift and Space", "arrows point"] {
    expect label.contains(words)
  }
}
