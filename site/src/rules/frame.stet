// The trestle as springs and masses, through which a load spreads from one beam to the next.
import ./trestle { Trestle }
import ./vector { Vector, Vectors }

const node_kilograms = 40.0

// The first of these calms a sway in a few swings. The second, in seconds, stops faster shudders.
const air_drag = 2.2
const beam_viscosity = 0.004

type Spring { from: Size, to: Size, direction: Vector, stiffness: F64 }

pub type Frame {
  springs: List<Spring>,
  footings: List<Size>,
  // Each of these has a vector for every node.
  offsets: Vectors,
  velocities: Vectors,
  forces: Vectors,
  // What the beams that end at a node are handing on to those that begin there.
  handed_on: Vectors,
}

pub fn Frame.new(trestle: Trestle) -> Frame {
  springs = trestle.beams.map(beam => {
    along = trestle.nodes[beam.to].at - trestle.nodes[beam.from].at
    direction = along / along.length()
    Spring { from: beam.from, to: beam.to, direction, stiffness: beam.role.stiffness }
  })

  var footings = List<Size>()
  for id, node in trestle.nodes {
    if node.tier == 0 { footings.push(id) }
  }

  zeros = Vectors(trestle.nodes.size)
  Frame { springs, footings, offsets: zeros, velocities: zeros, forces: zeros, handed_on: zeros }
}

// How far a node has moved from where it was built.
pub fn Frame.offset(self, node: Size) -> Vector { @offsets.get(node) }
pub fn Frame.force_through(self, node: Size) -> Vector { @handed_on.get(node) }

// A beam's tension in newtons, which is negative if it's being squeezed.
pub fn Frame.tension(self, beam: Size) -> F64 {
  @springs[beam].stiffness * @springs[beam].stretch(@offsets)
}

// Adds a force from outside, which lasts for the next step only.
pub fn Frame.add_force(edit self, node: Size, force: Vector) { @forces.add(node, force) }

pub fn Frame.step(edit self, seconds: F64) {
  @handed_on.clear()
  for spring in @springs {
    stretch = spring.stretch(@offsets) + beam_viscosity * spring.stretch(@velocities)
    force = spring.direction * (spring.stiffness * stretch)
    @forces.add(spring.from, force)
    @handed_on.add(spring.to, force)
  }

  @forces.add_scaled(@handed_on, -1.0)
  @forces.add_scaled(@velocities, -air_drag * node_kilograms)
  for footing in @footings { @forces.set(footing, Vector {}) }
  @velocities.add_scaled(@forces, seconds / node_kilograms)
  @offsets.add_scaled(@velocities, seconds)
  @forces.clear()
}

// How much these movements of its two ends would lengthen it.
fn Spring.stretch(self, movements: Vectors) -> F64 {
  (movements.get(@to) - movements.get(@from)).dot(@direction)
}
