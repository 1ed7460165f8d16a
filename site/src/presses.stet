// A press takes time, and the page may change under it. It does what it set out to do.

// What a button would do for a press that began now.
pub type Offer = start | stop | nothing

// A button that starts something, and then turns into the one that stops it. A click comes as a
// press ends, so `on.press` is given the offer from when that press began.
pub view Switch(offer: Offer, on.press: Offer, children: view(), ...button) {
  var to_pointer: Offer? = none
  var to_key: Offer? = none

  <button
    on.pointerdown={@to_pointer = offer}
    on.keydown={
      if event.key is " " | "Enter" and not event.repeat { @to_key = offer }

      // Each of Enter's repeats would be another click.
      if event.key == "Enter" and event.repeat { event.prevent_default() }
    }
    on.blur={@to_key = none}
    on.click={
      // A screen reader may click with no pointer or key.
      offered = if event.click_count > 0 { @to_pointer.take() } else { @to_key.take() }
      on.press(offered else offer)
    }
    ...
  >
    children()
  </button>
}
