// A press takes time, and the page may change under it. It does what it set out to do.
import browser

// The keys that are down, and went down where the focus is now.
var own_keys = Set<Text>()

// A held key's repeats and release follow the focus, and would press any button that it moved to.
task ignore_stray_keys {
  document.on_focusin(_ => @own_keys.clear())
  document.on_keydown(event => {
    if not event.repeat { @own_keys.add(event.key) }
    prevent_if_stray(event)
  }, capture: true)

  document.on_keyup(event => {
    prevent_if_stray(event)
    @own_keys.swap_remove(event.key)
  }, capture: true)
}

fn prevent_if_stray(event: KeyboardEvent) {
  is_stray = event.key is " " | "Enter" and not @own_keys.has(event.key)
  if is_stray and document.active_element?.matches("button") == true { event.prevent_default() }
}

// What a button would do for a press that began now.
pub type Offer = start | stop | nothing

// A button that starts something, and then turns into the one that stops it. A click comes as a
// press ends, so `on.press` is given the offer from when that press began.
pub view Switch(offer: Offer, on.press: Offer, children: view(), ...button) {
  var to_pointer: Offer? = none
  var to_space: Offer? = none

  <button
    on.pointerdown={@to_pointer = offer}
    on.keydown={
      // Enter presses it at once, and not again with each repeat.
      if event.key == "Enter" { event.prevent_default() }
      if event.repeat { return }
      if event.key == "Enter" { on.press(offer) }
      if event.key == " " { @to_space = offer }
    }
    on.blur={@to_space = none}
    on.click={
      // A screen reader may click with no pointer or key.
      offered = if event.click_count > 0 { @to_pointer.take() } else { @to_space.take() }
      on.press(offered else offer)
    }
    ...
  >
    children()
  </button>
}
