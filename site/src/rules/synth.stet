// Turns slips into sound. It has no oscillator and no noise: a groan is just slips in a hurry.
import ./joint { Slip }
import ./resonator { Blow, Resonator, sample_rate }
import ./timber { Lumber }
import ./track
import ./trestle { Seed, Trestle }

// Slips come a frame's worth at a time. Playing them this many seconds late keeps their spacing.
pub const delay = 0.05

const loudest_sample = 0.9

// The share of its peak that the limiter still remembers after one sample.
const limiter_memory = 0.9999

pub type Synth {
  trestle: Trestle,
  lumber: Lumber,
  // There's one for each beam of the trestle.
  resonators: List<Resonator>,
  // The next sample to make, and how far that clock is ahead of the coaster's.
  now: Int = 0,
  lead: Int = 0,
  peak: F64 = 0.0,
}

pub fn Synth.new(trestle: Trestle, lumber: Lumber) -> Synth {
  claim result.is_silent()

  resonators = trestle.beams.map(beam => {
    Resonator(0.1 + 0.8 * trestle.nodes[beam.to].at.x / track.span)
  })

  var synth = Synth { trestle, lumber, resonators }
  synth.tune(lumber)
  synth
}

pub fn Synth.is_silent(self) -> Bool { @resonators.all(beam => beam.is_silent()) }

// Catches up with the coaster that's on the page, which may have been rebuilt or soaked.
pub fn Synth.follow(edit self, seed: Seed, lumber: Lumber) {
  claim if old @is_silent() { @is_silent() }

  if seed != @trestle.seed { self = Synth(Trestle(seed), lumber) }
  if lumber != @lumber { @tune(lumber) }
}

fn Synth.tune(edit self, lumber: Lumber) {
  claim if old @is_silent() { @is_silent() }

  @lumber = lumber
  for id, beam in @trestle.beams {
    @resonators[id].tune(lumber.hertz(beam.role.thickness, beam.length), lumber.resonance())
  }
}

pub fn Synth.play(edit self, slips: [Slip]) {
  // A slip rings every beam that's attached to its joint, and leaves every other beam alone.
  claim @resonators.size == old @resonators.size
  claim every id in 0..@resonators.size {
    if slips.any(slip => @trestle.nodes[slip.joint].beams.has(id)) {
      not @resonators[id].is_silent()
    } else {
      identical(@resonators[id], (old @resonators)[id])
    }
  }

  if slips.first() is some(first) { @keep_in_step(first.time) }
  for slip in slips {
    node = @trestle.nodes[slip.joint]
    strength = 0.022 * node.loudness * (slip.release / F64(node.beams.size)).sqrt()
    blow = Blow { time: max(samples(slip.time) + @lead, @now), strength }
    for id in node.beams { @resonators[id].strike(blow) }
  }
}

// The two clocks drift apart whenever either stalls, so this sets the lead afresh if it's far out.
fn Synth.keep_in_step(edit self, time: F64) {
  wait = samples(time) + @lead - @now
  if wait < 0 or wait > samples(1.6 * delay) { @lead += samples(delay) - wait }
}

fn samples(seconds: F64) -> Int { (seconds * sample_rate).round().to_int_clamped() }

// Makes the next block of left and right samples. The block begins as silence.
pub fn Synth.fill(edit self, edit block: [F32]) {
  claim if old @is_silent() { identical(block, old block) and @is_silent() }

  if not @is_silent() {
    for edit beam in @resonators {
      if not beam.is_silent() { beam.add_to(edit block, @now) }
    }

    @limit(edit block)
  }

  @now += block.size / 2
}

// A whole hill that groans is far louder than one tick, so this turns the loud passages down.
// The echo is added later, so it's limiter.stet that keeps the speaker within full scale.
fn Synth.limit(edit self, edit block: [F32]) {
  for edit sample in block {
    @peak = max(@peak * limiter_memory, F64(sample).abs())
    sample = F32(F64(sample) * loudest_sample / (1.0 + @peak * @peak).sqrt())
  }
}
