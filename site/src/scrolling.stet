// When the picture scrolls. It follows a ride and the keys, except while a pointer holds the frame,
// since moving the picture under that pointer would change its pull.
import browser
import ./hands
import ./park
import ./rules/track

// Where the picture is wider than the screen, this keeps a riding train in view.
pub fn follow_ride(viewport: HTMLElement) {
  loop {
    await until park.is_riding and not hands.is_pointer_pulling
    train = F64(viewport.scroll_width) * park.coaster.train.x / track.span
    viewport.scroll_left = train - F64(viewport.client_width) / 2.0
    _ = await Window.next_frame()
  }
}

// Keeps the train or the ring in view, once a key has moved it.
pub fn follow_key(id: Literal) {
  if not hands.is_pointer_pulling { Window.scroll_into_view(id) }
}

// Away from the ring, Space would scroll the page. This is given every key that bubbles up through
// the page, so during a pull Space presses no button either, unless that calls `spare_space`.
pub fn swallow_space(event: KeyEvent) {
  is_pulling = hands.is_pointer_pulling or hands.is_space_pulling
  if event.key == " " and is_pulling and not hands.is_shortcut(event) { event.prevent_default() }
}

pub fn spare_space(event: KeyEvent) {
  if event.key == " " { event.stop_propagation() }
}

// How far the picture was last scrolled to the side, and the page down, on purpose.
var scrolled = (0.0, 0.0)

// A scroll is put down to the latest input. It's on purpose if that was the wheel, a pointer or a
// scrolling key, and a side effect if it was any other key.
var is_on_purpose = true

// The browser scrolls to whatever gets the focus, or is worked by a key, so this scrolls back.
task undo_side_effects {
  run while hands.is_pointer_pulling

  viewport = document.element("div#viewport")
  @scrolled = (viewport.scroll_left, window.scroll_y)
  @is_on_purpose = true
  document.on_keydown(event => @is_on_purpose = is_for_scrolling(event.key), capture: true)
  document.on_wheel(_ => @is_on_purpose = true)
  document.on_pointerdown(_ => @is_on_purpose = true)
  document.on_focusin(_ => scroll_back(viewport))
  window.on_scroll(_ => {
    if not @is_on_purpose { scroll_back(viewport) }
    @scrolled = (viewport.scroll_left, window.scroll_y)
  }, capture: true)
}

fn is_for_scrolling(key: Str) -> Bool {
  key.starts_with("Arrow") or key is "PageUp" | "PageDown" | "Home" | "End"
}

fn scroll_back(viewport: HTMLElement) {
  viewport.scroll_left = @scrolled.0
  window.scroll_to(top: @scrolled.1)
}
