// Turns slips into sound. It has no oscillator and no noise: a groan is just slips in a hurry.
import ./joint { Slip }
import ./pace { Pace }
import ./resonator { Blow, Resonator, sample_rate }
import ./timber { Lumber }
import ./track
import ./trestle { Node, Seed, Trestle }

// A sound that's under way may come to wait this many times its pace's delay, before it's brought
// back into step. That gives the 80 and 240 ms of `is_in_time`.
const most_drift = 1.6

// `Synth.compress` keeps the beams' own sound under this.
const loudest_sample = 0.9

// The share of its peak that it still remembers after one sample.
const peak_memory = 0.9999

pub type Synth {
  trestle: Trestle,
  lumber: Lumber,
  // There's one for each beam of the trestle.
  resonators: List<Resonator>,
  // The next sample to make, and how far that clock is ahead of the coaster's.
  now: Int = 0,
  lead: Int = 0,
  // The pace that the lead was set for.
  pace: Pace = :quick,
  peak: F64 = 0.0,
}
  claim are_tuned(@resonators, @trestle, @lumber)
  // No blow is left behind by the clock, where it would never land.
  claim every beam in @resonators { beam.blows.all(blow => blow.time >= @now) }

pub fn Synth.new(trestle: Trestle, lumber: Lumber) -> Synth {
  claim result.is_silent() and result.trestle.seed == trestle.seed and result.lumber == lumber

  var resonators = trestle.beams.map(beam => {
    Resonator(0.1 + 0.8 * trestle.nodes[beam.to].at.x / track.span)
  })

  tune(edit resonators, trestle, lumber)
  Synth { trestle, lumber, resonators }
}

pub fn Synth.is_silent(self) -> Bool { @resonators.all(beam => beam.is_silent()) }

// Catches up with the coaster that's on the page, which may have been rebuilt or soaked.
pub fn Synth.follow(edit self, seed: Seed, lumber: Lumber) {
  claim @trestle.seed == seed and @lumber == lumber
  claim if old @is_silent() { @is_silent() }

  if seed != @trestle.seed { self = Synth(Trestle(seed), lumber) }
  if lumber == @lumber { return }
  @lumber = lumber
  tune(edit @resonators, @trestle, lumber)
}

fn tune(edit resonators: [Resonator], trestle: Trestle, lumber: Lumber) {
  for id, beam in trestle.beams {
    resonators[id].tune(lumber.hertz(beam.role.thickness, beam.length), lumber.resonance())
  }
}

// On a slow screen, it needs to know the time that the coaster has `reached`.
pub fn Synth.play(edit self, slips: [Slip], pace: Pace = :quick, reached: F64 = 0.0) {
  claim identical(self, Synth { ..old self, resonators: @resonators, lead: @lead, pace: @pace })
  claim @is_struck_by(slips, old @resonators)

  // However the clocks have drifted, the first of these slips sounds in time.
  claim if slips.first() is some(first) { is_in_time(@wait_for(first.time), pace) }

  // A creak that breaks a silence waits just the 50 ms that its lamp allows for. On a slow screen
  // that's 150 ms from when it happened, unless it's older than that already.
  claim if (old @is_silent() or old @pace != pace) and slips.first() is some(first) {
    if pace == :quick {
      @wait_for(first.time) == ms(50)
    } else if 0 <= samples(reached) - samples(first.time) <= ms(150) {
      @wait_for(reached) == ms(150)
    }
  }

  // A sound that's under way keeps its spacing, so long as its slips come in time at the same pace.
  claim if slips.first() is some(first) {
    @pace == pace
      and if not old @is_silent() and old @pace == pace {
        @lead == old @lead or not is_in_time((old self).wait_for(first.time), pace)
      }
  }

  if slips.first() is some(first) { @keep_in_step(first.time, pace, reached) }
  @strike_all(slips)
}

// For a file, which has no clock to keep in step with. Its first sample is the coaster's `start`.
pub fn Synth.play_on_time(edit self, slips: [Slip], start: F64) {
  claim identical(self, Synth { ..old self, resonators: @resonators, lead: -samples(start) })
  claim @is_struck_by(slips, old @resonators)

  @lead = -samples(start)
  @strike_all(slips)
}

fn Synth.strike_all(edit self, slips: [Slip]) {
  claim identical(self, Synth { ..old self, resonators: @resonators })
  claim @is_struck_by(slips, old @resonators)

  spec at_first = @resonators
  for done, slip in slips {
    invariant @is_struck_by(slips[..done], at_first)

    @strike(slip)
  }
}

fn Synth.strike(edit self, slip: Slip) {
  claim identical(self, Synth { ..old self, resonators: @resonators })
  claim every id, before in old @resonators {
    if @trestle.beams[id].is_attached_to(slip.joint) {
      identical(
        @resonators[id].blows,
        before.blows + [blow_of(slip, @trestle.nodes[slip.joint], @lead, @now)],
      )
    } else {
      identical(@resonators[id], before)
    }
  }

  node = @trestle.nodes[slip.joint]
  blow = blow_of(slip, node, @lead, @now)
  spec at_first = @resonators
  for done, id in node.beams {
    invariant every beam, before in at_first {
      times = node.beams[..done].count(listed => listed == beam)
      if times == 0 {
        identical(@resonators[beam], before)
      } else if times == 1 {
        identical(@resonators[beam].blows, before.blows + [blow])
      }
    }

    @resonators[id].strike(blow)
  }
}

// A slip's jerk is shared among its joint's beams.
fn blow_of(slip: Slip, node: Node, lead: Int, now: Int) -> Blow {
  claim 0.0 < result.strength <= 20.0
  claim if node.beams.size <= 16 { result.strength >= 0.0001 }

  share = slip.release / F64(max(node.beams.size, 1))
  Blow { time: max(samples(slip.time) + lead, now), strength: 0.022 * node.loudness * share.sqrt() }
}

// The two clocks drift apart whenever either stalls, so this sets the lead afresh after a silence.
// Doing so in the middle of a groan would spoil its spacing, so there it has to be far out first.
fn Synth.keep_in_step(edit self, time: F64, pace: Pace, reached: F64) {
  claim identical(self, Synth { ..old self, lead: @lead, pace })
  spec before = (old self).wait_for(time)
  claim if not old @is_silent() and old @pace == pace and is_in_time(before, pace) {
    @lead == old @lead
  } else {
    @wait_for(time) == fresh_wait(time, pace, reached)
  }

  wait = samples(time) + @lead - @now
  longest = samples(most_drift * pace.delay)
  prove longest == if pace == :quick { ms(80) } else { ms(240) }
  if @is_silent() or pace != @pace or wait < 0 or wait > longest {
    @lead += fresh_wait(time, pace, reached) - wait
    @pace = pace
  }
}

// A slip may have spent much of a slow frame waiting already. If that didn't count, separate ticks
// would fall on the frames' beat.
fn fresh_wait(time: F64, pace: Pace, reached: F64) -> Int {
  claim if pace == :quick { result == ms(50) } else { 0 <= result <= ms(150) }
  spec age = samples(reached) - samples(time)
  claim if pace == :slow and 0 <= age <= ms(150) { result == ms(150) - age }

  whole = samples(pace.delay)
  prove whole == if pace == :quick { ms(50) } else { ms(150) }
  if pace == :quick { whole } else { whole - (samples(reached) - samples(time)).clamp(0, whole) }
}

fn samples(seconds: F64) -> Int { (seconds * sample_rate).round().to_int_clamped() }

// Makes the next block of left and right samples. The block begins as silence.
pub fn Synth.fill(edit self, edit block: [F32]) {
  claim if old @is_silent() { identical(block, old block) and @is_silent() }

  if not @is_silent() {
    for edit beam in @resonators {
      if not beam.is_silent() { beam.add_to(edit block, @now) }
    }

    @compress(edit block)
  }

  @now += block.size / 2
}

// A whole hill that groans is far louder than one tick, so this turns the loud passages down.
// The echo is added later, so it's limiter.stet that keeps the speaker within full scale.
fn Synth.compress(edit self, edit block: [F32]) {
  for edit sample in block {
    @peak = max(@peak * peak_memory, F64(sample).abs())
    sample = F32(F64(sample) * loudest_sample / (1.0 + @peak * @peak).sqrt())
  }
}

// The rest is for claims. Its numbers are written out, so that a slip in the code's can't move
// them.

// Each resonator has the pitch of its own beam, in this wood.
spec fn are_tuned(resonators: [Resonator], trestle: Trestle, lumber: Lumber) -> Bool {
  resonators.size == trestle.beams.size and every id, beam in trestle.beams {
    identical(resonators[id].hertz, lumber.hertz(beam.role.thickness, beam.length))
      and identical(resonators[id].resonance, lumber.resonance())
  }
}

pub proof fn longer_is_tuned_lower(synth: Synth, short: Size, long: Size) {
  spec beams = synth.trestle.beams

  require short < beams.size, long < beams.size
  require beams[short].role.thickness == beams[long].role.thickness
  require beams[short].length < beams[long].length

  claim synth.resonators[long].hertz < synth.resonators[short].hertz

  timber.longer_rings_lower(
    synth.lumber,
    beams[long].role.thickness,
    beams[short].length,
    beams[long].length,
  )
}

// Each slip has given one blow to each beam that's attached to its joint, and left the rest alone.
spec fn Synth.is_struck_by(self, slips: [Slip], before: [Resonator]) -> Bool {
  every id, beam in before {
    identical(@resonators[id].blows, beam.blows + @blows_from(slips, id))
      and (@blows_from(slips, id).size > 0 or identical(@resonators[id], beam))
  }
}

// The blows that these slips give to one beam.
spec fn Synth.blows_from(self, slips: [Slip], beam: Size) -> [Blow] {
  own_slips = slips.filter(slip => @trestle.beams[beam].is_attached_to(slip.joint))
  own_slips.map(slip => blow_of(slip, @trestle.nodes[slip.joint], @lead, @now))
}

// How many samples are still to be made before the coaster's `time` is heard.
spec fn Synth.wait_for(self, time: F64) -> Int { samples(time) + @lead - @now }

// A slip that's in time sounds within 80 ms, or within 240 on a slow screen.
spec fn is_in_time(wait: Int, pace: Pace) -> Bool {
  0 <= wait <= (if pace == :quick { ms(80) } else { ms(240) })
}

// The samples in this many milliseconds, at 32,000 a second.
spec fn ms(milliseconds: Int) -> Int { 32 * milliseconds }
