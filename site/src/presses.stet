// What a press on a button means.
import browser
import ./hands
import ./scrolling

// Send the train and Mute are on the platform. Record, Replay and Save sound are the recorder's.
// This is all that differs between them. Any other button is the browser's own.
pub table Kind | touch: Touch | focus: Focus      | space: Space      | enter: Enter {
  platform     | :by_click    | :taken            | :not_during_pull  | :by_key
  recorder     | :during_hold | :left_to_pull     | :not_during_pull  | :by_key
  hear_it      | :any_finger  | :left_to_keyboard | :even_during_pull | :by_click
}

// A browser may give no click for a second finger, so a touch can press a button as it lands.
pub type Touch =
  // It never does, so a second finger may do nothing.
  | by_click
  // It does while the train or the frame is held.
  | during_hold
  // It does then, and whenever another finger is down, as on a dial.
  | any_finger

// Whether a click or a tap takes the focus from where it was.
pub type Focus =
  | taken
  // It's left on the ring while Space pulls, since losing it would let go.
  | left_to_pull
  // It's always left on the ring, the train or a field. Taking it could end Space's pull, stop a
  // tow, or build a half-typed seed.
  | left_to_keyboard

// While the frame is pulled, `scrolling.swallow_space` swallows any Space that reaches it.
pub type Space = not_during_pull | even_during_pull

// The page takes Enter as the key goes down, or else waits for the browser's click, which may not
// come if Ctrl or Alt is down. Either way, the key's repeats press nothing.
pub type Enter = by_key | by_click

// A click comes as a press ends. One with no pointer is a key's, or a screen reader's.
pub type Trigger = at_once | pointer_click | other_click

pub view Button(
  kind: Kind,
  is_disabled: Bool = false,
  on.press: Trigger,
  children: view(),
  ...button,
) {
  <button
    disabled={is_disabled}
    on.mousedown={guard_focus(kind.focus, event)}
    on.touchstart={
      if not presses_on_landing(kind.touch, event) { return }

      // This prevents any click that would follow.
      event.prevent_default()
      if not is_disabled { on.press(:at_once) }
    }
    on.keydown={
      if kind.space == :even_during_pull { scrolling.spare_space(event) }
      if event.key == "Enter" and (event.repeat or kind.enter == :by_key) {
        event.prevent_default()
        if not event.repeat { on.press(:at_once) }
      }
    }
    on.click={on.press(if event.click_count > 0 { :pointer_click } else { :other_click })}
    ...
  >
    children()
  </button>
}

// A button that changes its job, as Record turns into Stop. Its `offer` is what it would do now. A
// press takes time, and the page may change under it, so `on.press` gets the offer that it began
// on.
pub view Switch<Offer: Copy + Owned>(
  kind: Kind,
  offer: Offer,
  is_disabled: Bool = false,
  on.press: Offer,
  children: view(),
  ...button,
) {
  var to_pointer: Offer? = none
  var to_space: Offer? = none

  <Button
    kind={kind}
    is_disabled={is_disabled}
    on.pointerdown={@to_pointer = offer}
    on.keydown={if event.key == " " and not event.repeat { @to_space = offer }}
    on.blur={@to_space = none}
    on.press={
      began_on = match value {
        :at_once => none
        :pointer_click => @to_pointer.take()
        :other_click => @to_space.take()
      }

      on.press(began_on else offer)
    }
    ...
  >
    children()
  </Button>
}

fn presses_on_landing(touch: Touch, event: BasicEvent) -> Bool {
  match touch {
    :by_click => false
    :during_hold => hands.is_holding()
    :any_finger => hands.is_holding() or is_second_finger(event)
  }
}

fn is_second_finger(event: BasicEvent) -> Bool {
  browser.event_of(event.handle)?.as<TouchEvent>() is some(touch) and touch.touches.size > 1
}

// This is for a mousedown, whose default is to move the focus.
pub fn guard_focus(focus: Focus, event: PointerEvent) {
  is_left = match focus {
    :taken => false
    :left_to_pull => hands.is_space_pulling
    :left_to_keyboard => document.active_element?.matches(".handle, input") == true
  }

  if is_left { event.prevent_default() }
}

// The keys that are down, and went down where the focus is now.
var own_keys = Set<Text>()

// A held key's repeats and release follow the focus, and would press any button that it moved to.
task ignore_stray_keys {
  document.on_focusin(_ => @own_keys.clear())
  document.on_keydown(event => {
    if not event.repeat { @own_keys.add(event.key) }
    prevent_if_stray(event)
  }, capture: true)

  document.on_keyup(event => {
    prevent_if_stray(event)
    @own_keys.swap_remove(event.key)
  }, capture: true)
}

fn prevent_if_stray(event: KeyboardEvent) {
  is_stray = event.key is " " | "Enter" and not @own_keys.has(event.key)
  if is_stray and document.active_element?.matches("button") == true { event.prevent_default() }
}
