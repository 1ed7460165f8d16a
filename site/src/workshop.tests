import test_tabs { BrowserTab, css, wait }
import ./helpers { figure, open_park, pull_chosen, ring, slip_count, tally }

with test_tabs

const highest_pitch = ".beams tbody tr:last-child > :last-child"

fn settings(tab: BrowserTab) -> List<Text> {
  dials = ["All bolts", "Soak", "Wind"].map(label => tab.value(label))
  tab.texts(css("[aria-pressed=true]")) + dials
}

test "soaking lowers the pitch by a quarter and swells the joints, without a sound" {
  set_time_limit(120s)
  tab = open_park()
  (pitch, grip) = (figure(tab, highest_pitch), figure(tab, "#grip"))
  tab.type("Soak", "100")
  wait(2s)
  expect figure(tab, highest_pitch).is_near(0.75 * pitch, 0.1)
  expect figure(tab, "#grip").is_near(1.4 * grip, 0.02)
  expect tab.is_visible("100% wet") and slip_count(tab) == 0.0
}

test "oak rings lower than pine, and spruce higher" {
  tab = open_park()
  pine = figure(tab, highest_pitch)
  tab.click("Oak")
  expect figure(tab, highest_pitch).is_near(pine * 36.0 / 46.0, 0.1)
  tab.click("Spruce")
  expect figure(tab, highest_pitch).is_near(pine * 58.0 / 46.0, 0.12)
  expect tab.texts(css("[aria-pressed=true]")) == ["Spruce"]
}

test "turning all the bolts takes in one that was turned by itself" {
  tab = open_park()
  tab.type("This bolt", "5")
  tab.type("All bolts", "80")
  expect tab.value("This bolt") == "80"
  tab.press_in(ring, "left")
  expect tab.value("This bolt") == "80"
}

test "a pull that tight bolts hold makes loose ones slip" {
  set_time_limit(120s)
  (tightness, holds) = each(("100", true), ("0", false))
  tab = open_park()
  tab.type("All bolts", tightness)
  wait(1500ms)
  pull_chosen(tab, 12.0)
  wait(1s)
  expect (slip_count(tab) == 0.0) == holds
}

test "the wind makes it creak with nobody touching it" {
  set_time_limit(120s)
  tab = open_park()
  tab.type("Wind", "90")
  wait(1s)
  expect slip_count(tab) > 0.0
}

test "another coaster starts unslipped with the same settings, and Back returns to the first" {
  set_time_limit(120s)
  tab = open_park()
  tab.click("Oak")
  tab.type("All bolts", "20")
  first_beams = tab.texts(css(".beams tbody tr"))
  tab.click("Send the train")
  wait(1500ms)
  expect slip_count(tab) > 0.0

  tab.click("Build another")
  wait(500ms)
  expect tab.address() == "/?seed={tab.value("Seed")}" and tab.value("Seed") != "1927"
  expect tab.texts(css(".beams tbody tr")) != first_beams
  expect slip_count(tab) == 0.0 and tab.is_visible("Silent") and tab.is_visible("Send the train")
  expect tab.value("This bolt") == "20" and tab.texts(css("[aria-pressed=true]")) == ["Oak"]
  tab.back()
  expect tab.value("Seed") == "1927" and tab.texts(css(".beams tbody tr")) == first_beams
}

test "a typed seed builds the same coaster as a link to it" {
  tab = open_park("/?seed=42")
  linked = tab.texts(css(".beams tbody tr"))
  tab.visit("/")
  expect tab.texts(css(".beams tbody tr")) != linked
  tab.type("Seed", "42")
  tab.press("enter")
  expect tab.texts(css(".beams tbody tr")) == linked
  tab.back()
  expect tab.value("Seed") == "1927"
}

test "a seed that makes no sense builds nothing, whether it's typed or linked to" {
  nonsense = each("", "0", "1000000", "oak")
  tab = open_park("/?seed={nonsense}")
  expect tab.value("Seed") == "1927"
  tab.type("Seed", nonsense)
  tab.press("enter")
  expect tab.is_visible("Use a whole number from 1 to 999999.")
  expect tally(tab) == "0 slips at 0 of 150 joints"
}

test "a seed is read without its spaces and zeros, and keeps the settings until a reload" {
  set_time_limit(120s)
  tab = open_park()
  tab.click("Oak")
  for (label, percent) in [("All bolts", "20"), ("Soak", "40"), ("Wind", "60")] {
    tab.type(label, percent)
  }

  tab.type("Seed", " 007 ")
  tab.press("enter")
  expect tab.value("Seed") == "7" and tab.address() == "/?seed=7"
  expect settings(tab) == ["Oak", "20", "40", "60"]
  tab.reload()
  expect tab.value("Seed") == "7" and settings(tab) == ["Pine", "50", "0", "0"]
}
