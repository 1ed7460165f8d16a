// The picture of the coaster.
import browser
import ./handles { Handles }
import ./park
import ./picture/backdrop { Backdrop }
import ./picture/scene
import ./scrolling

pub view Stage() {
  <div id="viewport" on.mount={await scrolling.follow_ride(element)}>
    <div class="stage">
      <Backdrop/>
      <canvas
        id="coaster"
        role="img"
        aria-label="A wooden roller coaster at dusk"
        on.mount={await animate(element)}
      ></canvas>
      <Handles/>
    </div>
  </div>
}

fn animate(canvas: HTMLCanvasElement) {
  pen = canvas.get_context("2d") else return
  loop {
    scene.paint(pen, park.coaster, park.lamps)
    _ = await Window.next_frame()
  }
}
