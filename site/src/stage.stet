// The picture of the coaster.
import browser
import ./handles { Handles }
import ./hands
import ./park
import ./picture/backdrop { Backdrop }
import ./picture/scene
import ./rules/track

pub view Stage() {
  <div id="viewport" on.mount={await follow_ride(element)}>
    <div class="stage">
      <Backdrop/>
      <canvas
        id="coaster"
        role="img"
        aria-label="A wooden roller coaster at dusk"
        on.mount={await animate(element)}
      ></canvas>
      <Handles/>
    </div>
  </div>
}

fn animate(canvas: HTMLCanvasElement) {
  pen = canvas.get_context("2d") else return
  loop {
    scene.paint(pen, park.coaster, park.lamps)
    _ = await Window.next_frame()
  }
}

// Where the picture is wider than the screen, this keeps a riding train in view.
fn follow_ride(viewport: HTMLElement) {
  loop {
    await until park.is_riding and not hands.is_pointer_pulling
    train = F64(viewport.scroll_width) * park.coaster.train.x / track.span
    viewport.scroll_left = train - F64(viewport.client_width) / 2.0
    _ = await Window.next_frame()
  }
}

// How far the picture was last scrolled to the side, and the page down, on purpose.
var scrolled = (0.0, 0.0)

// The latest thing to be pressed or turned was a key that isn't for scrolling.
var is_pinned = false

// The browser scrolls to whatever gets the focus, or is worked by a key. That would change a
// pointer's pull, so this scrolls it back.
task hold_still {
  run while hands.is_pointer_pulling

  viewport = document.element("div#viewport")
  @scrolled = (viewport.scroll_left, window.scroll_y)
  @is_pinned = false
  document.on_keydown(event => @is_pinned = not is_for_scrolling(event.key), capture: true)
  document.on_wheel(_ => @is_pinned = false)
  document.on_pointerdown(_ => @is_pinned = false)
  document.on_focusin(_ => scroll_back(viewport))
  window.on_scroll(_ => {
    if @is_pinned { scroll_back(viewport) }
    @scrolled = (viewport.scroll_left, window.scroll_y)
  }, capture: true)
}

fn is_for_scrolling(key: Str) -> Bool {
  key.starts_with("Arrow") or key is "PageUp" | "PageDown" | "Home" | "End"
}

fn scroll_back(viewport: HTMLElement) {
  viewport.scroll_left = @scrolled.0
  window.scroll_to(top: @scrolled.1)
}
