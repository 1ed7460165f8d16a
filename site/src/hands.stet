// What the pointer and the keys do to the coaster. One finger can tow while another pulls.
import browser
import ./park
import ./picture/layout
import ./rules/coaster { drawing_steps }
import ./rules/vector { Vector }
import ./scrolling

// The train can be picked up within this many units of the middle of a car.
pub const car_radius = 30.0

// Space draws the hand this many meters away.
const key_reach = 7.0

// A pointer has the train, and took it this many meters from its middle.
data Tow { pointer: Int, offset: F64 }

// What holds the frame, and so gives the coaster its Pull: a pointer, which was at `start` when it
// took hold, or Space.
type Puller = pointer(id: Int, start: Vector) | space

// Whatever takes hold first keeps its hold, until it lets go.
var tow: Tow? = none
var puller: Puller? = none

// The latest arrow pointed a pull, so its repeats choose no joint, even if Space is let go first.
var is_aiming = false

// The picture points out each of these until it has been tried.
pub var has_towed = false
pub var has_pulled = false

pub live is_pointer_pulling = @puller is some(:pointer(_, _))
pub live is_space_pulling = @puller is some(:space)

pub fn is_holding() -> Bool { @tow is not none or @puller is not none }

fn in_picture(event: PointerEvent) -> Vector {
  Vector { x: event.x, y: event.y } * (layout.width / event.width)
}

pub fn grab(event: PointerEvent) {
  if event.button != 0 { return }

  point = in_picture(event)
  meters = layout.to_meters(point)
  if layout.car_middles(park.coaster).any(car => (car - point).length() <= car_radius) {
    take_train(event.id, meters)
  } else {
    take_frame(event.id, meters)
  }
}

fn take_train(pointer: Int, meters: Vector) {
  claim if old @tow is not none { identical(@tow, old @tow) and park.tow never called }

  if @tow is not none { return }
  @tow = Tow { pointer, offset: meters.x - park.coaster.train.x }
  @has_towed = true
  park.tow(park.coaster.train.x)
}

fn take_frame(pointer: Int, meters: Vector) {
  claim if old @puller is not none { identical(@puller, old @puller) and park.choose never called }

  // A replay is never the first hold.
  claim if old @puller is none { is_by(pointer, @puller) and park.end_replay called }

  if @puller is not none { return }
  park.end_replay()
  @puller = :pointer(pointer, meters)
  park.choose(park.coaster.joint_at(meters))
}

fn is_by(pointer: Int, held: Puller?) -> Bool { held is some(:pointer(id, _)) and id == pointer }

pub fn drag(event: PointerEvent) {
  claim if old @tow?.pointer != event.id { park.tow never called }
  claim if not is_by(event.id, old @puller) { park.pull never called }

  meters = layout.to_meters(in_picture(event))
  if @tow is some(tow) and tow.pointer == event.id { park.tow(meters.x - tow.offset) }
  if @puller is some(:pointer(id, start)) and id == event.id {
    @has_pulled = true
    park.pull(meters - start)
  }
}

// The train is heavy and lags behind the pointer, so it carries on to where it was let go.
pub fn let_go(pointer: Int) {
  claim @tow?.pointer != pointer and not is_by(pointer, @puller)
  claim if old @tow?.pointer != pointer { identical(@tow, old @tow) }
  claim if not is_by(pointer, old @puller) { let_go_of_frame never called }

  if @tow?.pointer == pointer { @tow = none }
  if is_by(pointer, @puller) { let_go_of_frame() }
}

fn let_go_of_frame() {
  @puller = none
  park.stop_pulling()
}

// A replay's pull is no hold, and is left alone.
pub fn let_go_of_everything() {
  claim not is_holding()
  claim if old @puller is none { park.stop_pulling never called }

  @tow = none
  if @puller is not none { let_go_of_frame() }
}

// A button or a key that's let go in another window is never reported.
task let_go_on_leaving {
  loop {
    await Window.wait_for(["blur"])
    let_go_of_everything()
  }
}

// A mouse that moves with no button down has let go, even if that wasn't reported. This hears the
// move before `drag` does.
task let_go_on_hovering {
  document.on_pointermove(event => {
    if event.buttons == 0 and event.pointer_type != "touch" { let_go(event.pointer_id) }
  }, capture: true)
}

// The train or the timber that was held has gone with the old coaster.
task let_go_on_rebuilding {
  restart on park.seed

  let_go_of_everything()
}

table arrow(key: Str) -> Vector? {
  "ArrowLeft"  => Vector { x: -1.0 }
  "ArrowRight" => Vector { x: 1.0 }
  "ArrowUp"    => Vector { y: 1.0 }
  "ArrowDown"  => Vector { y: -1.0 }
  else         => none
}

// These belong to the browser, where Alt+Left goes back to the coaster before.
pub fn is_shortcut(event: KeyEvent) -> Bool { event.alt or event.ctrl or event.meta }

pub fn press_on_train(event: KeyEvent) {
  claim if old @puller is some(:pointer(_, _)) { Window.scroll_into_view never called }

  if is_shortcut(event) { return }
  way = arrow(event.key) else return
  @has_towed = true
  park.tow(park.coaster.train.x + (way.x + way.y) * (if event.shift { 4.0 } else { 0.5 }))
  scrolling.follow_key("train")

  // This comes last for the claim's sake. The prover allows that any call to the browser may run a
  // handler, which could end the pull before `follow_key` had looked at it.
  event.prevent_default()
}

pub fn press_on_joint(event: KeyEvent) {
  if is_shortcut(event) { return }
  if event.key == " " {
    event.prevent_default()
    press_space(event)
  } else if event.key == "Enter" {
    event.prevent_default()
    press_enter(event)
  } else if arrow(event.key) is some(way) {
    event.prevent_default()
    press_arrow(event, way)
  }
}

fn press_space(event: KeyEvent) {
  claim if event.repeat or old @puller is not none {
    identical(@puller, old @puller) and park.pull never called
  }

  if event.repeat or @puller is not none { return }
  @puller = :space
  @has_pulled = true
  park.pull(Vector { x: key_reach }, drawn: if event.shift { drawing_steps } else { 0 })
}

fn press_enter(event: KeyEvent) {
  claim park.nudge_chosen.calls.size == (if event.repeat { 0 } else { 1 })
  claim identical(@puller, old @puller) and identical(@tow, old @tow)

  if not event.repeat { park.nudge_chosen() }
}

fn press_arrow(event: KeyEvent, way: Vector) {
  claim if old @puller is not none { identical(@puller, old @puller) and park.choose never called }
  claim if event.repeat or old @puller is not some(:space) { park.aim never called }
  claim if old @puller is not none { Window.scroll_into_view never called }

  held = @puller
  if not event.repeat { @is_aiming = held is some(:space) }
  if held is some(:space) and not event.repeat { park.aim(way * key_reach) }
  if held is none and not @is_aiming {
    park.choose(park.coaster.trestle.neighbor(park.chosen, way))
    scrolling.follow_key("ring")
  }
}

// Ends a pull that Space began, and leaves a pointer's alone.
pub fn lift_key() {
  claim if old @puller is some(:pointer(_, _)) { let_go_of_frame never called }

  if @puller is some(:space) { let_go_of_frame() }
}
