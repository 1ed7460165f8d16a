// The last step before the speaker. It holds the sound back for a moment, so that it can turn it
// down smoothly ahead of a peak. Left and right samples take turns, so both ears go down together.
import ./resonator { sample_rate }

// How many samples are held back, and for how many seconds.
const lookahead = 320
pub const delay = F64(lookahead / 2) / sample_rate

// This is under full scale, since a device that resamples the sound finds peaks between samples.
const ceiling = 0.9

// The level is held for this many samples on each side of a peak, so a wave's top keeps its shape.
const hold = 160

// The share of its level that's left after one sample, as the sound comes back up.
const memory = 0.9999

// A sample, and the level that has to be turned down to the ceiling by the time that it leaves.
type Waiting { sample: F32 = 0.0, level: F64 = ceiling }
  claim @sample.is_finite() and @level >= ceiling and F64(@sample).abs() <= @level

pub type Limiter {
  ring: List<Waiting>,
  oldest: Size = 0,
  // The level that's being turned down to the ceiling, and how many more samples it's held for.
  level: F64 = ceiling,
  hold_left: Size = 0,
}

pub fn Limiter.new() -> Limiter {
  claim result.is_silent()

  Limiter { ring: List.filled(lookahead, Waiting {}) }
}

pub spec fn Limiter.is_silent(self) -> Bool { @ring.all(waiting => waiting.sample == 0.0) }

// Takes a block of left and right samples, and leaves in it what the speaker should play.
pub fn Limiter.limit(edit self, edit block: [F32]) {
  // Whatever comes in, what leaves is a number within full scale. It makes no sound of its own.
  claim every sample in block { -1.0 <= sample <= 1.0 }
  claim if old @is_silent() and (old block).all(sample => sample == 0.0) {
    @is_silent() and block.all(sample => sample == 0.0)
  }

  for edit sample in block {
    leaving = @let_out()

    // A NaN can't be turned down, and an infinite peak would turn the rest down for ever.
    @take_in(if sample.is_finite() { sample } else { 0.0 })
    sample = leaving
  }
}

fn Limiter.let_out(edit self) -> F32 {
  leaving = @ring[@oldest]
  if @hold_left > 0 { @hold_left -= 1 } else { @level *= memory }
  if not (@level > leaving.level) {
    @level = leaving.level
    @hold_left = hold
  }

  turned_down(leaving.sample, @level)
}

fn turned_down(sample: F32, level: F64) -> F32 {
  proved require sample.is_finite() and level >= ceiling and F64(sample).abs() <= level
  claim -1.0 <= result <= 1.0
  claim if sample == 0.0 { result == 0.0 }

  prove if sample == 0.0 { F64(sample) == 0.0 }
  share = F64(sample) / level
  prove if sample == 0.0 { share == 0.0 }
  prove if sample == 0.0 { share * ceiling == 0.0 }
  F32(share * ceiling)
}

fn Limiter.take_in(edit self, sample: F32) {
  proved require sample.is_finite()

  peak = F64(sample).abs()
  is_over = peak > ceiling
  @ring[@oldest] = Waiting { sample, level: if is_over { peak } else { ceiling } }
  @oldest = (@oldest + 1) % lookahead
  if is_over { @make_way(peak) }
}

// Raises the levels of the samples ahead of a peak, in a ramp up to it.
fn Limiter.make_way(edit self, peak: F64) {
  for place in 0..lookahead {
    level = ceiling + (peak - ceiling) * min(F64(place) / F64(lookahead - hold), 1.0)
    edit waiting = @ring[(@oldest + place) % lookahead]
    if level > waiting.level { waiting.level = level }
  }
}
