// The carpentry: where a seed puts each joint and beam. Places are in meters.
import math { pi }
import random { Rng }
import ./bolt { UsualGrip }
import ./joint { Coarseness }
import ./timber { Length, Thickness }
import ./track { Track }
import ./vector { Vector }

pub type Seed = Int where 1 <= it <= 999_999

pub fn read_seed(text: Str) -> Seed? { Seed.of(try text.trim().to_int()) }

const bays = 30
const shortest_post = 0.9

// `stiffness` is in newtons for each meter of stretch. Old braces are slack, so the frame can sway.
pub table Role | label: Str | thickness: Thickness | stiffness: F64 {
  post         | "Post"     | 20                   | 1_500_000.0
  ledger       | "Ledger"   | 16                   | 260_000.0
  brace        | "Brace"    | 14                   | 20_000.0
  rail         | "Rail"     | 28                   | 260_000.0
}

pub data Beam { role: Role, from: Size, to: Size, length: Length }

pub spec fn Beam.is_attached_to(self, node: Int) -> Bool { @from == node or @to == node }

// How much of a jerk gets into a node's beams.
pub type Loudness = F64 where 0.1 <= it <= 1.0

// A place where beams are bolted together, and the character that its builder left it with.
pub data Node {
  at: Vector,
  // A bent is one upright of a trestle. Its tiers count up from the footing, which is tier 0.
  bent: Size,
  tier: Size,
  // The direction in which its timbers can slide over each other.
  seam: Vector,
  usual_grip: UsualGrip,
  coarseness: Coarseness,
  loudness: Loudness,
  beams: List<Size> = [],
}

pub type Trestle {
  pub readonly seed: Seed,
  pub readonly track: Track,
  pub readonly nodes: List<Node> = [],
  pub readonly beams: List<Beam> = [],
  // The nodes that carry the rails, from left to right.
  pub readonly tops: List<Size> = [],
}
  // Each beam is as long as the gap between its ends, to the nearest centimeter.
  claim every beam in @beams {
    beam.from < @nodes.size
      and beam.to < @nodes.size
      and spans(beam.length, @nodes[beam.from].at, @nodes[beam.to].at)
  }
  // A node lists each beam that's attached to it once, and no other.
  claim every node in @nodes {
    every listed in node.beams { listed < @beams.size }
  }
  claim every id, node in @nodes {
    every beam_id, beam in @beams {
      node.beams.count(listed => listed == beam_id) == (if beam.is_attached_to(id) { 1 } else { 0 })
    }
  }

spec fn spans(centimeters: Int, from: Vector, to: Vector) -> Bool {
  ((to - from).length() * 100.0).round().to_int() == centimeters
}

pub fn Trestle.new(seed: Seed) -> Trestle {
  var rng = random.new(seed)
  var trestle = Trestle { seed, track: Track(edit rng) }
  levels = tier_heights(edit rng)
  var previous = List<Size>()
  for bent in 0..=bays {
    stagger = if bent == 0 or bent == bays { 0.0 } else { 0.6 * rng.float() - 0.3 }
    x = track.span * F64(bent) / F64(bays) + stagger
    upright = trestle.raise_bent(bent, x, levels, edit rng)
    if bent > 0 { trestle.tie(previous, upright, bent) }
    previous = upright
  }

  trestle
}

fn tier_heights(edit rng: Rng) -> List<F64> {
  var heights: List<F64> = [0.0]
  for tier in 0..11 { heights.push(heights[tier] + 1.55 + 0.7 * rng.float()) }
  heights
}

// Gives the new bent's nodes, from the ground up.
fn Trestle.raise_bent(edit self, bent: Size, x: F64, levels: [F64], edit rng: Rng) -> List<Size> {
  top = @track.height(x)
  heights = levels.filter(level => level <= top - shortest_post) + [top]

  // One joint in each bent has worked loose, so no stretch of the track is silent. If they all had,
  // dozens would slip at once, and the ear would hear rain where it should hear a few voices.
  loose_tier = rng.between(1, heights.size - 1)
  var upright = List<Size>()
  for tier, y in heights {
    upright.push(@nodes.size)
    @nodes.push(weathered_node(Vector { x, y }, bent, tier, tier == loose_tier, edit rng))
    if tier > 0 { @join(:post, upright[tier - 1], upright[tier]) }
  }

  @tops.push(@nodes.size - 1)
  upright
}

fn weathered_node(at: Vector, bent: Size, tier: Size, is_loose: Bool, edit rng: Rng) -> Node {
  angle = pi * (0.15 + 0.7 * rng.float())
  grip = if is_loose { rng.between(1200, 3000) } else { rng.between(6000, 20_000) }
  Node {
    at,
    bent,
    tier,
    seam: Vector { x: angle.cos(), y: angle.sin() },
    usual_grip: grip,
    coarseness: 0.2 + 0.3 * rng.float(),
    loudness: 0.14 + 0.86 * rng.float().powi(4),
  }
}

// Ties two neighboring bents together, so that every opening between them is a triangle.
fn Trestle.tie(edit self, left: [Size], right: [Size], bay: Size) {
  shared = min(left.size, right.size) - 1
  for tier in 1..=shared {
    if tier < shared { @join(:ledger, left[tier], right[tier]) }
    if (tier + bay) % 2 == 0 {
      @join(:brace, left[tier - 1], right[tier])
    } else {
      @join(:brace, right[tier - 1], left[tier])
    }
  }

  (short, tall) = if left.size < right.size { (left, right) } else { (right, left) }
  for tier in shared..tall.size - 1 { @join(:brace, tall[tier], short[shared]) }
  @join(:rail, left[left.size - 1], right[right.size - 1])
}

fn Trestle.join(edit self, role: Role, from: Size, to: Size) {
  meters = (@nodes[to].at - @nodes[from].at).length()
  length = (meters * 100.0).round().to_int() else panic("a node's place is finite")
  @nodes[from].beams.push(@beams.size)
  @nodes[to].beams.push(@beams.size)
  @beams.push(Beam { role, from, to, length })
}

// The node at the top of a node's post. A footing's post stands on it, and any other's is under it.
pub fn Trestle.post_head(self, id: Size) -> Size {
  // The nodes of a bent are numbered upward.
  if @nodes[id].tier == 0 { id + 1 } else { id }
}

// The node that was built nearest to a point, wherever it may have swayed to since.
pub fn Trestle.nearest(self, point: Vector) -> Size {
  claim every node in @nodes {
    not ((node.at - point).length() < (@nodes[result].at - point).length())
  }

  point.nearest_of(@nodes.map(node => node.at))
}

// The next node up, down or to one side. At an edge it's the same node.
pub fn Trestle.neighbor(self, id: Size, way: Vector) -> Size {
  node = @nodes[id]
  if way.y > 0.0 { return min(id + 1, @tops[node.bent]) }
  if way.y < 0.0 {
    return if node.tier > 0 { id - 1 } else { id }
  }

  top = @tops[(node.bent + (if way.x > 0.0 { 1 } else { -1 })).clamp(0, bays)]
  top - max(@nodes[top].tier - node.tier, 0)
}

// A joint that's sure to creak, which is the loosest in the bent under the summit.
pub fn Trestle.showpiece(self) -> Size {
  var loosest = @nearest(@track.summit())
  for id, node in @nodes {
    rival = @nodes[loosest]
    if node.bent == rival.bent and node.usual_grip < rival.usual_grip { loosest = id }
  }

  loosest
}
