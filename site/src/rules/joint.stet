// Stick and slip at one joint. Forces are in newtons, and times in seconds.
import ./bolt

// A joint that has been still for this long has seized fully, and gives its largest jerk.
const seizing_time = 0.4

// However soon it slips again, it gives this share of its largest jerk.
const least_seizure = 0.16

// A slip lasts for this long, times the joint's coarseness, and also sheds whatever load comes in
// meanwhile. That gives each joint a highest note of its own, however hard it's pushed.
const sliding_time = 0.008

// One jerk of one joint. Only `Joint.bear` can make one, and it counts each one that it makes.
pub type Slip {
  pub readonly joint: Size,
  pub readonly time: F64,
  pub readonly load: F64,
  pub readonly grip: F64,
  // How much of the load the jerk let go of.
  pub readonly release: F64,
  // How long it had been since the same joint last slipped.
  pub readonly gap: F64,
}
  claim @load > @grip
  // It lets go of enough to be heard, and of no more than the joint was holding.
  claim bolt.is_grip(@grip) and 0.09 <= @release <= @grip + 1e-6

// The share of its grip that a joint lets go of in one slow tick.
pub type Coarseness = F64 where 0.01 <= it <= 0.5

pub type Joint {
  pub readonly slips: Int = 0,
  coarseness: Coarseness,
  // The force along the joint's seam, and how much of that it has shed by slipping.
  force: F64,
  shed: F64,
  last_slip: F64 = -60.0,
}

// A joint that has long since settled under this force.
pub fn Joint.new(coarseness: Coarseness, force: F64) -> Joint {
  Joint { coarseness, force, shed: force }
}

// What friction would have to hold under this force, whichever way that pushes.
pub fn Joint.load_under(self, force: F64) -> F64 { (force - @shed).abs() }
pub fn Joint.load(self) -> F64 { @load_under(@force) }

// The force on a joint moves evenly to `force`, over a short step that begins at `start`.
pub data Strain { force: F64, grip: F64, start: F64, duration: F64 }

// Takes up a new force, and gives the slip if there is one. `id` says which joint this is.
pub fn Joint.bear(edit self, id: Size, strain: Strain) -> Slip? {
  proved require bolt.is_grip(strain.grip)
  spec asked = old @load_under(strain.force)
  claim (result is not none) == (asked > strain.grip)
  claim @slips == old @slips + (if result is none { 0 } else { 1 })
  claim if result is none { identical(@shed, old @shed) }
  claim if result is some(slip) {
    slip.joint == id and slip.load == asked and slip.grip == strain.grip
  }

  // A slip never adds to the load, or a joint could shriek for ever with nobody touching it.
  spec is_ordinary = strain.force.abs() <= 1e9 and (old @shed).abs() <= 1e9
  claim if result is not none and is_ordinary { @load() < asked }

  load_before = @load()
  @force = strain.force
  load = @load()
  if not (load > strain.grip) { return none }

  time = strain.start + strain.duration * crossing(load_before, load, strain.grip)
  gap = time - @last_slip
  while_sliding = (load - load_before) / strain.duration * sliding_time * @coarseness
  release = strain.grip * jerk(@coarseness * seizure(gap) + while_sliding / strain.grip)
  @shed += if @force > @shed { release } else { -release }
  @last_slip = time
  @slips += 1
  Slip { joint: id, time, load, grip: strain.grip, release, gap }
}

// Pries at the joint until its load is just over its grip, so that it gives one slow tick. The slip
// lets go of only what the nudge put on. Any load that was left behind could set off a later tick.
pub fn Joint.nudge(edit self, id: Size, grip: F64, time: F64) -> Slip {
  proved require bolt.is_grip(grip)
  claim result.joint == id and result.grip == grip
  claim @is_recounted(old self, 1)

  var pried = Joint { slips: @slips, coarseness: @coarseness, force: grip, shed: 0.0 }
  slip = pried.bear(id, Strain { force: grip + 1.0, grip, start: time, duration: sliding_time })
  prove slip is not none
  @slips = pried.slips
  slip else panic("the load is over the grip")
}

// How far through the step the load passed the grip. Without this, slips would fall on whole steps,
// and a groan's pitch would jump from note to note where it should glide.
fn crossing(before: F64, after: F64, grip: F64) -> F64 {
  if before < grip { (grip - before) / (after - before) } else { 0.0 }
}

// Surfaces seize as they rest. So a hurried joint takes smaller jerks as well as more of them,
// which is what runs ticks together into a groan.
fn seizure(rest: F64) -> F64 { (rest / seizing_time).sqrt().clamp(least_seizure, 1.0) }

// A jerk always lets go of some share of the grip, and never of more than all of it.
fn jerk(share: F64) -> F64 {
  claim 0.001 <= result <= 1.0

  if share >= 1.0 { 1.0 } else if share > 0.001 { share } else { 0.001 }
}

// It's just as it was before, except that it has counted this many more slips.
pub spec fn Joint.is_recounted(self, before: Joint, more: Int) -> Bool {
  @slips == before.slips + more and identical(self, Joint { ..before, slips: @slips })
}

// Each slip is at one of these joints, and each joint's count has risen by just its own slips.
pub spec fn are_counted(slips: [Slip], before: [Joint], after: [Joint]) -> Bool {
  after.size == before.size
    and (every slip in slips { slip.joint < after.size })
    and (every id in 0..after.size {
      after[id].slips == before[id].slips + slips.count(slip => slip.joint == id)
    })
}
