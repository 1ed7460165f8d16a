// The faint echo of an empty fairground, which gives the creaks a size.
import random
import ./resonator { sample_rate, samples_a_second }

pub const size = samples_a_second

// What one ear hears in the second after a single click.
pub fn response(ear: Int) -> List<F32> {
  var rng = random.new(ear), muffled = 0.0, samples = List<F32>()
  for i in 0..size {
    seconds = F64(i) / sample_rate
    muffled += 0.3 * (rng.float() - 0.5 - muffled)
    samples.push(F32(0.045 * muffled * min(seconds / 0.03, 1.0) * (-6.5 * seconds).exp()))
  }

  samples
}

test "the echo is much quieter than the creak, and differs between the ears" {
  expect 0.02 < response(0).sum(sample => F64(sample * sample)) < 0.08
  expect response(0) != response(1)
}
