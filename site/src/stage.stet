// The picture of the coaster.
import browser
import ./handles { Handles }
import ./park
import ./picture/backdrop { Backdrop }
import ./picture/scene
import ./rules/track

pub view Stage() {
  <div id="viewport" on.mount={await follow_ride(element)}>
    <div class="stage">
      <Backdrop/>
      <canvas
        id="coaster"
        role="img"
        aria-label="A wooden roller coaster at dusk"
        on.mount={await animate(element)}
      ></canvas>
      <Handles/>
    </div>
  </div>
}

fn animate(canvas: HTMLCanvasElement) {
  pen = canvas.get_context("2d") else return
  loop {
    scene.paint(pen, park.coaster, park.lamps)
    _ = await Window.next_frame()
  }
}

// Where the picture is wider than the screen, this keeps a riding train in view.
fn follow_ride(viewport: HTMLElement) {
  loop {
    await until park.is_riding
    train = F64(viewport.scroll_width) * park.coaster.train.x / track.span
    viewport.scroll_left = train - F64(viewport.client_width) / 2.0
    _ = await Window.next_frame()
  }
}
