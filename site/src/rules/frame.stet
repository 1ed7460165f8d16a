// The trestle as springs and masses, through which a load spreads from one beam to the next.
import ./trestle { Trestle }
import ./vector { Vector }

const node_kilograms = 40.0

// The first of these calms a sway in a few swings. The second, in seconds, stops faster shudders.
const air_drag = 2.2
const beam_viscosity = 0.004

type Mass {
  offset: Vector = Vector {},
  velocity: Vector = Vector {},
  force: Vector = Vector {},
  // What the beams that end here are handing on to those that begin here.
  handed_on: Vector = Vector {},
}

type Spring { from: Size, to: Size, direction: Vector, stiffness: F64 }

pub type Frame { masses: List<Mass>, springs: List<Spring>, footings: List<Size> }

pub fn Frame.new(trestle: Trestle) -> Frame {
  springs = trestle.beams.map(beam => {
    along = trestle.nodes[beam.to].at - trestle.nodes[beam.from].at
    direction = along / along.length()
    Spring { from: beam.from, to: beam.to, direction, stiffness: beam.role.stiffness }
  })

  var footings = List<Size>()
  for id, node in trestle.nodes {
    if node.tier == 0 { footings.push(id) }
  }

  Frame { masses: List.filled(trestle.nodes.size, Mass {}), springs, footings }
}

// How far a node has moved from where it was built.
pub fn Frame.offset(self, node: Size) -> Vector { @masses[node].offset }
pub fn Frame.force_through(self, node: Size) -> Vector { @masses[node].handed_on }

// A beam's tension in newtons, which is negative if it's being squeezed.
pub fn Frame.tension(self, beam: Size) -> F64 {
  spring = @springs[beam]
  spring.stiffness * (@masses[spring.to].offset - @masses[spring.from].offset).dot(spring.direction)
}

// Adds a force from outside, which lasts for the next step only.
pub fn Frame.push(edit self, node: Size, force: Vector) { @masses[node].force += force }

pub fn Frame.step(edit self, seconds: F64) {
  for edit mass in @masses { mass.handed_on = Vector {} }
  for spring in @springs {
    pull = spring.pull(@masses[spring.from], @masses[spring.to])
    @masses[spring.from].force += pull
    @masses[spring.to].force -= pull
    @masses[spring.to].handed_on += pull
  }

  for footing in @footings { @masses[footing].force = Vector {} }
  for edit mass in @masses {
    mass.velocity += (mass.force / node_kilograms - mass.velocity * air_drag) * seconds
    mass.offset += mass.velocity * seconds
    mass.force = Vector {}
  }
}

fn Spring.pull(self, from: Mass, to: Mass) -> Vector {
  stretch = (to.offset - from.offset).dot(@direction)
  stretching = (to.velocity - from.velocity).dot(@direction)
  @direction * (@stiffness * (stretch + beam_viscosity * stretching))
}
