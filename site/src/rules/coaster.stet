// The whole coaster. Loads go in at the top, creep through the frame, and come out as slips.
import ./bolt { Bolt }
import ./frame { Frame }
import ./joint { Joint, Slip, Strain }
import ./timber { Lumber, Percent, Wood }
import ./train { Train }
import ./trestle { Seed, Trestle }
import ./vector { Vector }
import ./wind

// Time passes in steps of a millisecond.
const step_seconds = 0.001

// Wood creeps, so this share of a force reaches a joint only over the next few seconds.
const creeping_share = 0.3
const creeping_time = 1.4

// A post that's tilted pries at its joint, with this many newtons for each meter out of plumb.
const prying_stiffness = 75_000.0

const hardest_pull = 28_000.0

// A slow pull takes this many steps to draw away. It grows with each of them, and not with each
// frame, so it's as smooth on a slow screen as on a fast one.
pub const drawing_steps = 10_000
pub type Drawn = Int where 0 <= it <= drawing_steps

// Nudges that wait together are given this many steps apart, or they'd be heard as one tick.
const nudge_spacing = 50

// Someone has hold of a node, and draws their hand away until it's `reach` meters from it.
pub data Pull { node: Size, reach: Vector, drawn: Drawn = drawing_steps }

// How far from the node the hand is now.
pub fn Pull.hand(self) -> Vector { @reach * (F64(@drawn) / F64(drawing_steps)) }

// The force grows with that distance, and levels off at what the frame can take.
pub fn Pull.force(self) -> Vector {
  hand = @hand()
  hand * (hardest_pull / hand.length().hypot(12.0))
}

// All that can be done to a coaster.
pub type Move =
  | dispatch
  | brake
  | tow(to: F64)
  | pull(Pull)
  // Points the pull another way, as far as it has been drawn.
  | aim(reach: Vector)
  | let_go
  | tighten(node: Size, tightness: Percent)
  | tighten_all(Percent)
  | soak(Percent)
  | blow(Percent)
  | use_wood(Wood)
  // Has one joint slip once, by itself.
  | nudge(node: Size)

// Whether it works the train or the frame, as against turning a dial, say, or nudging a joint.
pub fn Move.takes_over(self) -> Bool {
  self is :dispatch | :brake | :tow(_) | :pull(_) | :aim(_) | :let_go
}

pub type Coaster {
  pub readonly trestle: Trestle,
  pub readonly frame: Frame,
  // Each node of the trestle has a joint, a bolt, and a force that has crept in so far.
  pub readonly joints: List<Joint>,
  pub readonly bolts: List<Bolt>,
  crept: List<F64>,
  pub train: Train = Train(),
  pub lumber: Lumber = Lumber {},
  pub pull: Pull? = none,
  pub wind: Percent = 0,
  // How tight the bolts were when they were last all turned together.
  pub readonly tightness: Percent = bolt.usual_tightness,
  steps: Int = 0,
  // The joints that are waiting to be nudged, and how many steps the first has yet to wait.
  nudges: List<Size> = [],
  nudge_wait: Size = 0,
}
  claim @nudge_wait < 50 and (@nudge_wait == 0 or not @nudges.is_empty())
  claim @joints.size == @bolts.size == @crept.size == @trestle.nodes.size

// A coaster that has settled under its train, so it's silent until it's touched.
pub fn Coaster.new(seed: Seed) -> Coaster {
  trestle = Trestle(seed)
  bolts = trestle.nodes.map(node => Bolt(node.usual_grip))
  joints = trestle.nodes.map(node => Joint(node.coarseness, 0.0))
  crept = List.filled(trestle.nodes.size, 0.0)
  var coaster = Coaster { frame: Frame(trestle), joints, bolts, crept, trestle }
  for _ in 0..500 { coaster.move_frame() }
  for id, node in trestle.nodes {
    force = coaster.seam_force(id)
    coaster.crept[id] = force
    coaster.joints[id] = Joint(node.coarseness, force)
  }

  coaster
}

pub fn Coaster.seconds(self) -> F64 { F64(@steps) * step_seconds }
pub fn Coaster.slip_count(self) -> Int { @joints.sum(joint => joint.slips) }

// Where a joint is, as the frame stands now.
pub fn Coaster.place(self, node: Size) -> Vector { @trestle.nodes[node].at + @frame.offset(node) }

// The joint that a press at this point is meant for.
pub fn Coaster.joint_at(self, point: Vector) -> Size {
  claim every id in 0..@joints.size {
    not ((@place(id) - point).length() < (@place(result) - point).length())
  }

  point.nearest_of(List.filled_by(@joints.size, id => @place(id)))
}

pub fn Coaster.tighten(edit self, node: Size, tightness: Percent) {
  claim @bolts[node].tightness == tightness
  claim every id, before in old @bolts { id == node or identical(@bolts[id], before) }

  @bolts[node].tightness = tightness
}

pub fn Coaster.tighten_all(edit self, tightness: Percent) {
  claim every bolt in @bolts { bolt.tightness == tightness }

  @tightness = tightness
  for edit bolt in @bolts { bolt.tightness = tightness }
}

pub fn Coaster.make(edit self, move: Move) {
  // Only time makes a joint slip.
  claim identical(@joints, old @joints)

  // A nudge takes its place in line, and touches nothing else. No other move adds one or drops one.
  claim @nudge_wait == old @nudge_wait
  claim if move is :nudge(node) {
    identical(self, Coaster { ..old self, nudges: @nudges }) and @nudges == old @nudges + [node]
  } else {
    @nudges == old @nudges
  }

  match move {
    :dispatch => @train.dispatch()
    :brake => @train.brake()
    :tow(to) => @train.tow(to)
    :pull(pull) => @pull = pull
    :aim(reach) => if edit @pull is some(held) { held.reach = reach }
    :let_go => @pull = none
    :tighten(node, tightness) => @tighten(node, tightness)
    :tighten_all(tightness) => @tighten_all(tightness)
    :soak(wetness) => @lumber.wetness = wetness
    :blow(strength) => @wind = strength
    :use_wood(wood) => @lumber.wood = wood
    :nudge(node) => @nudges.push(node)
  }
}

// Lets time pass, and gives the slips that happened.
pub fn Coaster.advance(edit self, milliseconds: Size) -> List<Slip> {
  claim joint.are_counted(result, old @joints, @joints)
  claim Coaster.step.calls.size == milliseconds
  claim Coaster.give_nudge.calls.size == milliseconds

  var slips = List<Slip>()
  for _ in 0..milliseconds {
    if @give_nudge() is some(slip) { slips.push(slip) }
    slips.append(@step())
  }

  slips
}

fn Coaster.give_nudge(edit self) -> Slip? {
  // A nudge waits only behind another, and then for 50 ms.
  claim (result is none) == (old @nudges.is_empty() or old @nudge_wait > 0)
  claim if old @nudge_wait > 0 { @nudge_wait == old @nudge_wait - 1 }
  claim if result is not none and not @nudges.is_empty() { @nudge_wait == 49 }

  // It's given once, to its own joint, against that joint's own grip.
  claim if result is some(slip) {
    old @nudges == [slip.joint] + @nudges and slip.grip == @bolts[slip.joint].grip
  } else {
    @nudges == old @nudges
  }

  // It leaves no trace but that joint's count, so there's nothing to set off another slip.
  claim identical(self, Coaster {
    ..old self,
    joints: @joints,
    nudges: @nudges,
    nudge_wait: @nudge_wait,
  })

  claim every id, before in old @joints {
    @joints[id].is_recounted(before, if result?.joint == id { 1 } else { 0 })
  }

  if @nudges.is_empty() { return none }
  if @nudge_wait > 0 {
    @nudge_wait -= 1
    return none
  }

  node = @nudges.remove(0)
  if not @nudges.is_empty() { @nudge_wait = nudge_spacing - 1 }
  @joints[node].nudge(node, @bolts[node].grip, @seconds())
}

fn Coaster.step(edit self) -> List<Slip> {
  claim joint.are_counted(result, old @joints, @joints)
  claim @nudges == old @nudges and @nudge_wait == old @nudge_wait

  // A joint slips exactly when its own load exceeds its own bolt's grip, and its slip names both.
  claim every id, before in old @joints { @has_borne(id, before) }

  claim every slip in result { @explains(slip, (old @joints)[slip.joint]) }

  // Each grip follows that joint's own bolt, and the wetness of the wood.
  claim every id, before in old @bolts { @bolts[id].has_bedded_in(before, @lumber.wetness) }

  // A hand draws away by one step in each, for 10 s, and then stays where it is.
  claim if old @pull is some(before) {
    identical(@pull, some(Pull { ..before, drawn: min(before.drawn + 1, 10_000) }))
  }

  spec joints_before = @joints
  if edit @pull is some(pull) and pull.drawn < drawing_steps { pull.drawn += 1 }
  @train.step(@trestle.track, step_seconds)
  @move_frame()
  var slips = List<Slip>()
  for id in 0..@joints.size {
    // The joints still to come are untouched, and those that are done keep the rule.
    invariant every later in id..@joints.size { identical(@joints[later], joints_before[later]) }
    invariant every done in 0..id { @has_borne(done, joints_before[done]) }
    invariant every slip in slips {
      slip.joint < id and @explains(slip, joints_before[slip.joint])
    }

    strain = @next_strain(id)
    if @joints[id].bear(id, strain) is some(slip) { slips.push(slip) }
  }

  @steps += 1
  slips
}

// The joint has slipped once more if its load is over its grip, and otherwise it hasn't.
spec fn Coaster.has_borne(self, id: Size, before: Joint) -> Bool {
  is_over = before.load_under(@force_on(id)) > @bolts[id].grip
  @joints[id].slips == before.slips + (if is_over { 1 } else { 0 })
}

spec fn Coaster.explains(self, slip: Slip, before: Joint) -> Bool {
  slip.load == before.load_under(@force_on(slip.joint)) and slip.grip == @bolts[slip.joint].grip
}

// The force along a joint's seam, less the part that has yet to creep in.
spec fn Coaster.force_on(self, node: Size) -> F64 {
  @seam_force(node) + (@crept[node] - @seam_force(node)) * creeping_share
}

fn Coaster.move_frame(edit self) {
  // Each length of rail passes what it carries to the bents at its two ends.
  for bent in 1..@trestle.tops.size {
    (left, right) = (@trestle.tops[bent - 1], @trestle.tops[bent])
    (from, to) = (@trestle.nodes[left].at.x, @trestle.nodes[right].at.x)
    half = Vector { y: -@train.weight_a_meter((from + to) / 2.0) * (to - from) / 2.0 }
    @frame.add_force(left, half)
    @frame.add_force(right, half)
  }

  for top in @trestle.tops {
    @frame.add_force(top, wind.force(@wind, @trestle.nodes[top].at, @seconds()))
  }

  if @pull is some(pull) { @frame.add_force(pull.node, pull.force()) }
  @frame.step(step_seconds)
}

fn Coaster.seam_force(self, node: Size) -> F64 {
  head = @trestle.post_head(node)
  out_of_plumb = @frame.offset(head).x - @frame.offset(head - 1).x
  @frame.force_through(node).dot(@trestle.nodes[node].seam) + prying_stiffness * out_of_plumb
}

fn Coaster.next_strain(edit self, node: Size) -> Strain {
  force = @seam_force(node)
  @crept[node] += (force - @crept[node]) * step_seconds / creeping_time
  @bolts[node].bed_in(@lumber.wetness, step_seconds)
  Strain {
    force: force + (@crept[node] - force) * creeping_share,
    grip: @bolts[node].grip,
    start: @seconds(),
    duration: step_seconds,
  }
}
