// A moving tape with a dot for every slip. The sooner its joint slipped again, the higher the dot.
import browser
import ./park
import ./picture/shapes { Pen, disc }
import ./rules/joint { Slip }
import ./rules/lamps { Voice }
import ./rules/vector { Vector }

const width = 900.0
const pixels_a_second = 150.0

pub view Tape() {
  live voice = park.lamps.voice()
  live slipped = park.coaster.joints.count(joint => joint.slips > 0)

  <section aria-label="Slips">
    <header>
      <h2 class="voice {@voice.name}">{@voice.label}</h2>
      <p id="tally">
        <strong>{park.coaster.slip_count().with_noun("slip", "slips")}</strong>
        " at {@slipped} of {park.coaster.joints.size} joints"
      </p>
    </header>
    <div class="tape">
      <Band voice={:groaning} words="groans" top={0.0}/>
      <Band voice={:creaking} words="creaks" top={depth_of(Voice.groaning.from_rate)}/>
      <Band voice={:ticking} words="ticks" top={depth_of(Voice.creaking.from_rate)}/>
      <canvas
        id="tape"
        width={width}
        role="img"
        aria-label="The last six seconds of slips"
        on.mount={await record(element)}
      ></canvas>
    </div>
    <small>"Each dot is one slip. The faster its joint is slipping, the higher it sits."</small>
  </section>
}

view Band(voice: Voice, words: Str, top: F64) {
  <div class="band {voice.name}" style.top="{100.0 * top}%">
    <div class="plate">
      {words}
      if voice.from_rate > 0.0 { <span>" over {voice.from_rate} a second"</span> }
    </div>
  </div>
}

// How far down the tape a rate of slips falls, from 0 to 1. Each tenfold rise goes as far up.
fn depth_of(rate: F64) -> F64 { 0.95 - 0.3 * rate.clamp(1.0, 1000.0).log10() }

fn record(canvas: HTMLCanvasElement) {
  pen = canvas.get_context("2d") else return
  var wound = 0.0
  loop {
    _ = await Window.next_frame()
    keep_in_shape(canvas)

    // It moves by whole pixels, so that the dots don't blur as they're copied along.
    reached = (park.lamps.now * pixels_a_second).round()
    pen.global_composite_operation = :copy_value
    pen.draw_image(canvas, wound - reached, 0)
    pen.global_composite_operation = :source_over
    wound = reached
    for slip in park.lamps.fresh { mark(pen, slip, wound) }
  }
}

// The canvas is stretched to fit its box, so it needs the box's shape for its dots to be round.
fn keep_in_shape(canvas: HTMLCanvasElement) {
  height = canvas.width * canvas.client_height / max(canvas.client_width, 1)
  if height > 0 and canvas.height != height { canvas.height = height }
}

fn mark(pen: Pen, slip: Slip, wound: F64) {
  x = width - 8.0 + slip.time * pixels_a_second - wound
  (radius, color) = match lamps.voice_of(slip) {
    :silent | :ticking => (4.0, "#f6e7c4")
    :creaking => (3.2, "#ffc15e")
    :groaning => (2.4, "#ff8352")
  }

  disc(pen, Vector { x, y: F64(pen.canvas.height) * depth_of(1.0 / slip.gap) }, radius, color)
}

expect [0.01, 1.0, 10.0, 100.0, 5000.0].map(rate => depth_of(rate).round_to(2))
  == [0.95, 0.95, 0.65, 0.35, 0.05]
