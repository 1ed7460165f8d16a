import test_tabs { BrowserTab, css, open_tab, wait }

pub const handles = css("#handles")
pub const ring = css(".ring")
pub const train_handle = css("#train[aria-label=Train]")

// How far down the picture the footings stand.
pub const ground = 446.0

// A place in the picture, in its own units.
pub data Spot { x: F64, y: F64 }

pub fn Spot.right(self, units: F64) -> Spot { Spot { x: @x + units, y: @y } }
pub fn Spot.left(self, units: F64) -> Spot { Spot { x: @x - units, y: @y } }

// At seed 1927, these are the train at its left stop, and timbers that are far from the ring.
pub const middle_car = Spot { x: 120.0, y: 360.0 }
pub const high_timber = Spot { x: 780.0, y: 300.0 }
pub const low_timber = Spot { x: 1100.0, y: 420.0 }
pub const other_timber = Spot { x: 1000.0, y: 380.0 }

// At this width, one unit of the picture is one pixel.
pub fn open_park(address: Str = "/") -> BrowserTab {
  tab = open_tab(address)
  tab.resize(1400, 1200)
  tab.set_frame_rate(20)
  wait(100ms)
  tab
}

// There's a take of 2 s to replay, with one press of Hear it.
pub fn open_with_take() -> BrowserTab {
  tab = open_park()
  tab.set_frame_rate(10)
  for label in ["Record", "Hear it"] { tab.click(label) }
  wait(2s)
  tab.click("Stop")
  wait(1s)
  tab
}

pub fn number(tab: BrowserTab, target: Str, attribute: Str) -> F64 {
  tab.attribute(target, attribute)?.to_float() else panic("{attribute} is a number")
}

pub fn chosen(tab: BrowserTab) -> Text { tab.texts(css(".chosen"))[0] }

pub fn train_x(tab: BrowserTab) -> F64 { number(tab, train_handle, "aria-valuenow") }

pub fn is_in_sight(tab: BrowserTab, target: Str, width: Int) -> Bool {
  box = tab.bounding_box(target)
  0.0 <= box.x and box.x + box.width <= F64(width)
}

pub fn ring_spot(tab: BrowserTab) -> Spot {
  Spot { x: number(tab, ring, "cx"), y: number(tab, ring, "cy") }
}

pub fn mouse_to(tab: BrowserTab, spot: Spot) { tab.point_at(handles, spot.x, spot.y) }

pub fn mouse_down_at(tab: BrowserTab, spot: Spot) {
  mouse_to(tab, spot)
  tab.pointer_down()
}

pub fn finger_down_at(tab: BrowserTab, spot: Spot, finger: Int = 1) {
  tab.finger_down(handles, spot.x, spot.y, finger: finger)
}

pub fn finger_to(tab: BrowserTab, spot: Spot, finger: Int = 1) {
  tab.finger_move(handles, spot.x, spot.y, finger: finger)
}

pub fn tap_with_second_finger(tab: BrowserTab, label: Str) {
  tab.finger_down(label, 20.0, 10.0, finger: 2)
  tab.finger_up(finger: 2)
}

pub fn rest_finger_on_dial(tab: BrowserTab, label: Str) { tab.finger_down(label, 8.0, 12.0) }

// Takes hold of the chosen joint, draws it this many pixels to the right, and doesn't let go.
pub fn pull_chosen(tab: BrowserTab, pixels: F64) {
  spot = ring_spot(tab)
  mouse_down_at(tab, spot)
  mouse_to(tab, spot.right(pixels))
}

// Presses Space with Shift down, and goes on holding Space.
pub fn shove(tab: BrowserTab) {
  tab.focus(ring)
  tab.key_down("shift")
  tab.key_down("space")
  tab.key_up("shift")
}

pub fn rope(tab: BrowserTab) -> List<Text> { tab.texts(css(".rope")) }
pub fn tally(tab: BrowserTab) -> Text { tab.texts(css("#tally"))[0] }
pub fn kept(tab: BrowserTab) -> Text { tab.texts(css("#take"))[0] }
pub fn running(tab: BrowserTab) -> List<Text> { tab.texts(css("[role=timer]")) }

// The number that an element's text begins with.
pub fn figure(tab: BrowserTab, selector: Str) -> F64 {
  (first, _) = tab.texts(css(selector))[0].cut(' ')
  first.replace(",", "").to_float() else panic("{selector} begins with a number")
}

pub fn slip_count(tab: BrowserTab) -> F64 { figure(tab, "#tally") }
