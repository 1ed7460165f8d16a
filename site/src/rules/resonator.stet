// The sound of one beam, sample by sample. Times are counted in samples.
import math { pi, tau }

// For each ear.
pub const samples_a_second = 32_000
pub const sample_rate = F64(samples_a_second)

// A free bar's overtones aren't harmonics, which is why wood knocks where a string would sing.
const overtones = [1.0, 2.756, 5.404, 8.933, 13.344, 18.638]
const highest_hertz = 9000.0

// One way in which the beam vibrates, as a filter that rings and dies away.
type Mode { feedback: F64, damping: F64, gain: F64, latest: F64 = 0.0, earlier: F64 = 0.0 }

pub data Blow { time: Int, strength: F64 }

pub type Resonator {
  // The pitch of its lowest mode, and how well it rings.
  pub readonly hertz: F64 = 0.0,
  pub readonly resonance: F64 = 0.0,
  modes: List<Mode>,
  // Where it stands between the left ear, at 0, and the right, at 1.
  pan: F64,
  // The blows that have yet to land.
  pub readonly blows: List<Blow> = [],
  // How long a blow can be heard for, and how much of that is left.
  ring_time: Int = 0,
  ring_left: Int = 0,
}

// A beam that has yet to be tuned.
pub fn Resonator.new(pan: F64) -> Resonator {
  claim result.is_silent()

  Resonator { modes: overtones.map(_ => Mode { feedback: 0.0, damping: 0.0, gain: 0.0 }), pan }
}

pub fn Resonator.is_silent(self) -> Bool { @blows.is_empty() and @ring_left <= 0 }

pub fn Resonator.tune(edit self, hertz: F64, resonance: F64) {
  claim identical(@hertz, hertz) and identical(@resonance, resonance)
  claim @is_silent() == old @is_silent() and identical(@blows, old @blows)

  @hertz = hertz
  @resonance = resonance

  // This is a decay of 60 dB in the lowest mode, which lasts longest.
  @ring_time = (6.9 / decay_rate(hertz, resonance)).to_int_clamped(0, 1_000_000)
  for i, edit mode in @modes {
    pitch = hertz * overtones[i]
    angle = tau * pitch / sample_rate
    kept = (-decay_rate(pitch, resonance)).exp()
    mode.feedback = 2.0 * kept * angle.cos()
    mode.damping = kept * kept

    // A beam is too narrow to put much of a low note into the air.
    radiated = pitch / (pitch + 160.0) / (1.0 + pitch / 2500.0)

    // Neighboring modes set off in opposite directions, which softens the click of a blow.
    direction = if i % 2 == 0 { -1.0 } else { 1.0 }
    mode.gain = if pitch < highest_hertz { direction * angle.sin() * radiated } else { 0.0 }
  }
}

// The share of a mode that's lost in each sample. The bolts take some, however low it is.
fn decay_rate(hertz: F64, resonance: F64) -> F64 { (14.0 + pi * hertz / resonance) / sample_rate }

pub fn Resonator.strike(edit self, blow: Blow) {
  proved require 0.0 < blow.strength <= 20.0
  claim identical(self, Resonator { ..old self, blows: @blows })
  claim identical(@blows, old @blows + [blow])

  @blows.push(blow)
}

// Adds its sound to a block of left and right samples, which begins at the time `start`.
pub fn Resonator.add_to(edit self, edit block: [F32], start: Int) {
  claim identical(@blows, (old @blows).filter(blow => blow.time >= start + block.size / 2))

  end = start + block.size / 2
  var time = start
  while time < end {
    var next = end
    for blow in @blows {
      if blow.time > time { next = min(next, blow.time) }
      if blow.time != time { continue }
      for edit mode in @modes { mode.latest += mode.gain * blow.strength }
      @ring_left = @ring_time
    }

    @ring(edit block, time - start, next - start)
    time = next
  }

  @blows.retain(blow => blow.time >= end)
}

fn Resonator.ring(edit self, edit block: [F32], from: Int, to: Int) {
  if @ring_left <= 0 { return }
  @ring_left -= to - from
  (left, right) = ((1.0 - @pan).sqrt(), @pan.sqrt())
  for at in from..to {
    var sample = 0.0
    for edit mode in @modes {
      sample += mode.latest
      next = mode.feedback * mode.latest - mode.damping * mode.earlier
      mode.earlier = mode.latest
      mode.latest = next
    }

    block[2 * at] += F32(sample * left)
    block[2 * at + 1] += F32(sample * right)
  }
}
