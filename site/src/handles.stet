// The clear layer over the picture, which takes the pointer and the keys.
import ./hands
import ./park
import ./picture/layout
import ./presses
import ./rules/track { Track }
import ./rules/train
import ./rules/vector { Vector }

const ring_label = "Chosen joint. The arrows choose another. Press Enter to hear it by itself. "
  + "Hold Space to lean on it slowly, or Shift and Space to shove. While Space is held, the arrows "
  + "point the pull."

live rails = park.coaster.trestle.track

pub view Handles() {
  <svg
    id="handles"
    viewBox="0 0 {layout.width} {layout.height}"
    on.pointerdown={hands.grab(event)}
    on.mousedown={presses.guard_focus(:left_to_pull, event)}
    on.pointermove={hands.drag(event)}
    on.pointerup={hands.let_go(event.id)}
    on.pointercancel={hands.let_go(event.id)}
  >
    <polygon class="handle" points={outline(@rails)}/>
    <TrainHandle/>
    <Rope/>
    <JointHandle/>
    <Hints/>
  </svg>
}

// The trestle's silhouette, with a meter to spare, and all the ground under it.
fn outline(rails: Track) -> Text {
  y = layout.to_meters(Vector { y: layout.height }).y
  var corners: List<Vector> = [Vector { x: track.span + 1.0, y }, Vector { x: -1.0, y }]
  for step in 0..=68 {
    x = (track.span + 2.0) * F64(step) / 68.0 - 1.0
    corners.push(rails.point(x) + Vector { y: 1.0 / rails.direction(x).x })
  }

  corners.map(layout.from_meters).map(corner => "{corner.x.round()},{corner.y.round()}").join(" ")
}

view TrainHandle() {
  <g
    id="train"
    class="handle"
    tabindex="0"
    role="slider"
    aria-label="Train"
    aria-valuemin={train.left_stop}
    aria-valuemax={train.right_stop}
    aria-valuenow={park.coaster.train.x.round_to(1)}
    on.keydown={hands.press_on_train(event)}
  >
    for i, car in layout.car_middles(park.coaster) key i {
      <circle cx={car.x.round()} cy={car.y.round()} r={hands.car_radius}/>
    }
  </g>
}

view JointHandle() {
  place = layout.node(park.coaster, park.chosen)

  <circle
    id="ring"
    class="handle ring"
    cx={place.x.round_to(1)}
    cy={place.y.round_to(1)}
    r="10"
    tabindex="0"
    role="application"
    aria-label={ring_label}
    on.keydown={hands.press_on_joint(event)}
    on.keyup={if event.key == " " { hands.lift_key() }}
    on.blur={hands.lift_key()}
  />
}

view Rope() {
  pull = park.coaster.pull else return
  from = layout.node(park.coaster, pull.node)
  to = layout.from_meters(park.coaster.trestle.nodes[pull.node].at + pull.hand())

  // The rope may end outside the picture, as when it's pointed up from a hilltop.
  (x, y) = (to.x.clamp(40.0, layout.width - 40.0), (to.y - 16.0).clamp(20.0, layout.height - 20.0))

  <g class="rope">
    <line x1={from.x} y1={from.y} x2={to.x} y2={to.y}/>
    <circle cx={to.x} cy={to.y} r="4"/>
    <text x={x} y={y}>"{(pull.force().length() / 1000.0).to_fixed(1)} kN"</text>
  </g>
}

view Hints() {
  if not hands.has_towed and park.coaster.train.x == train.left_stop {
    <Hint at={@rails.point(train.left_stop) + Vector { y: 2.2 }} words="Drag the train"/>
  }
  if not hands.has_pulled and not park.is_riding {
    <Hint at={@rails.summit() + Vector { y: 0.9 }} words="Pull on any timber"/>
  }
}

view Hint(at: Vector, words: Str) {
  place = layout.from_meters(at)

  <g class="hint" transform="translate({place.x} {place.y})">
    <path d="M0 -24 V0 M-5 -6 L0 0 L5 -6"/>
    <text y="-34">{words}</text>
  </g>
}
