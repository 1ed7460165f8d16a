import test_tabs { BrowserTab, css, open_tab, wait }

pub const handles = css("#handles")
pub const ring = css(".ring")

// How far down the picture the footings stand.
pub const ground = 446.0

// At this width, one unit of the picture is one pixel.
pub fn open_park(address: Str = "/") -> BrowserTab {
  tab = open_tab(address)
  tab.resize(1400, 1200)
  tab.set_frame_rate(20)
  wait(100ms)
  tab
}

// There's a take of 2 s to replay, with one press of Hear it.
pub fn open_with_take() -> BrowserTab {
  tab = open_park()
  tab.set_frame_rate(10)
  for label in ["Record", "Hear it"] { tab.click(label) }
  wait(2s)
  tab.click("Stop")
  wait(1s)
  tab
}

pub fn number(tab: BrowserTab, target: Str, attribute: Str) -> F64 {
  tab.attribute(target, attribute)?.to_float() else panic("{attribute} is a number")
}

pub fn chosen(tab: BrowserTab) -> Text { tab.texts(css(".chosen"))[0] }

pub fn train_x(tab: BrowserTab) -> F64 { number(tab, css("[aria-label=Train]"), "aria-valuenow") }

// Takes hold of the chosen joint, draws it this many pixels to the right, and doesn't let go.
pub fn pull_chosen(tab: BrowserTab, pixels: F64) {
  (x, y) = (number(tab, ring, "cx"), number(tab, ring, "cy"))
  tab.point_at(handles, x, y)
  tab.pointer_down()
  tab.point_at(handles, x + pixels, y)
}

// Presses Space with Shift down, and goes on holding Space.
pub fn shove(tab: BrowserTab) {
  tab.focus(ring)
  tab.key_down("shift")
  tab.key_down("space")
  tab.key_up("shift")
}

pub fn rope(tab: BrowserTab) -> List<Text> { tab.texts(css(".rope")) }
pub fn running(tab: BrowserTab) -> List<Text> { tab.texts(css("[role=timer]")) }

// The number that an element's text begins with.
pub fn figure(tab: BrowserTab, selector: Str) -> F64 {
  (first, _) = tab.texts(css(selector))[0].cut(' ')
  first.replace(",", "").to_float() else panic("{selector} begins with a number")
}

pub fn slip_count(tab: BrowserTab) -> F64 { figure(tab, "#tally") }
