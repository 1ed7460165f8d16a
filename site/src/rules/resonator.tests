import ./timber { Length, Lumber, Thickness, Wood }

fn struck(hertz: F64, at: Int = 0, pan: F64 = 0.0) -> Resonator {
  var beam = Resonator(pan)
  beam.tune(hertz, 44.0)
  beam.strike(Blow { time: at, strength: 1.0 })
  beam
}

fn record(edit beam: Resonator, blocks: Int, block_size: Size = 128) -> List<F32> {
  var samples = List<F32>()
  for i in 0..blocks {
    var block = List.filled(2 * block_size, F32(0.0))
    beam.add_to(edit block, i * block_size)
    samples.extend(block)
  }

  samples
}

// How much of this pitch is in the left channel, by a plain Fourier sum.
fn level(samples: [F32], hertz: F64) -> F64 {
  var real = 0.0, imaginary = 0.0
  for i in 0..samples.size / 2 {
    angle = tau * hertz * F64(i) / sample_rate
    real += F64(samples[2 * i]) * angle.cos()
    imaginary += F64(samples[2 * i]) * angle.sin()
  }

  real.hypot(imaginary)
}

fn lowest_peak(length: Length) -> Int {
  var beam = struck(Lumber {}.hertz(20, length))
  samples = record(edit beam, 60)
  var hertz = 20

  // The faint ripples below the first note come from cutting the sound off.
  while level(samples, F64(hertz)) < 30.0 { hertz += 1 }
  while level(samples, F64(hertz + 1)) > level(samples, F64(hertz)) { hertz += 1 }
  hertz
}

test "the lowest note in the samples is the beam's pitch, so a longer beam is heard lower" {
  expect [lowest_peak(150), lowest_peak(200), lowest_peak(201), lowest_peak(300)]
    == [420, 236, 234, 105]
}

// The first peak in the spectrum of a struck beam, which is found with no hint of where it should
// be.
fn heard_pitch(lumber: Lumber, thickness: Thickness, length: Length) -> F64 {
  var beam = Resonator(0.0)
  beam.tune(lumber.hertz(thickness, length), lumber.resonance())
  beam.strike(Blow { time: 0, strength: 1.0 })
  samples = record(edit beam, 1, block_size: beam.ring_time)

  // It climbs until the level has clearly fallen again, and then closes in on the top.
  var hertz = 4.0, top = 0.0, top_level = 0.0
  loop {
    here = level(samples, hertz)
    if here < 0.95 * top_level { break }
    if here > top_level { (top, top_level) = (hertz, here) }
    hertz *= 1.06
  }

  var stride = 0.03 * top
  for _ in 0..12 {
    is_rising = level(samples, top * 1.00001) > level(samples, top)
    top += if is_rising { stride } else { -stride }
    stride /= 2.0
  }

  top
}

// No seed builds a beam of over 5.82 m.
type ShorterLength = Length where it < 600

fn expect_longer_heard_lower(lumber: Lumber, thickness: Thickness, length: ShorterLength) {
  heard = heard_pitch(lumber, thickness, length)
  expect heard_pitch(lumber, thickness, length + 1) < heard

  // Every peak is at least 4.5 Hz wide, so the lower it is, the more the next mode tilts it.
  expect heard.is_near(lumber.hertz(thickness, length), 12.0 / heard + 0.005 * heard)
}

test "in any wood and thickness, a beam is heard at its pitch, and 1 cm more is heard lower" (
  lumber: Lumber,
  thickness: Thickness,
  length: ShorterLength,
) {
  set_time_limit(120s)
  expect_longer_heard_lower(lumber, thickness, length)
}

test "that holds for the highest and lowest beams too, dry or soaked" {
  lumber = Lumber { wood: each(Wood.oak, Wood.pine, Wood.spruce), wetness: each(0, 100) }
  expect_longer_heard_lower(lumber, each(10, 30), each(50, 599))
}

test "a beam is silent until the very sample of a blow, and dies away after it" {
  var beam = struck(200.0, at: 300)
  samples = record(edit beam, 100)
  expect samples.find_where(sample => sample != 0.0) == 600
  expect beam.is_silent() and samples[20_000..].all(sample => sample == 0.0)
}

test "the size of the blocks makes no difference" (times: [u8; 4]) {
  var small = struck(300.0)
  for time in times { small.strike(Blow { time: Int(time) * 2, strength: 0.5 }) }
  var large = copy small
  expect record(edit small, 8, block_size: 64) == record(edit large, 1, block_size: 512)
}

test "each blow lands once, on its own sample and with its own strength" (blows: List<(u8, u8)>) {
  var alone = struck(300.0)
  one_ring = record(edit alone, 4)
  var beam = struck(300.0), expected = one_ring.map(sample => F64(sample))
  for (time, size) in blows {
    strength = F64(Int(size) + 1) / 256.0
    beam.strike(Blow { time: Int(time), strength })
    for i in 2 * Int(time)..expected.size {
      expected[i] += strength * F64(one_ring[i - 2 * Int(time)])
    }
  }

  for i, sample in record(edit beam, 4) { expect F64(sample).is_near(expected[i], 0.0001) }
}

test "a beam at the right end is heard on the right" {
  var beam = struck(200.0, pan: 1.0)
  samples = record(edit beam, 1)
  expect samples[0] == 0.0 and samples[1] > 0.0
}
