// Gives a sound's echo by Fourier transforms, since a minute of it would take far too long sample
// by sample. The speaker has the browser do this, but a worker can't.
import math { pi }

// The sound is taken a block at a time. With the echo that follows it, a block fills one transform.
const block_size = 32_768
const transform_size = 2 * block_size

// What's heard while `sound` plays, in a place where a single click is heard as `response`.
pub fn convolve(sound: [F32], response: [F32]) -> List<F32> {
  require response.size <= block_size

  turns = Wave {
    real: List.filled_by(block_size, i => (pi * F64(i) / F64(block_size)).cos()),
    imaginary: List.filled_by(block_size, i => (pi * F64(i) / F64(block_size)).sin()),
  }

  filter = spectrum(response, turns)
  var heard = List.filled(sound.size, F32(0.0))
  for from in 0..sound.size by block_size {
    var wave = spectrum(sound[from..min(from + block_size, sound.size)], turns)
    for i in 0..transform_size { wave.multiply(i, filter.real[i], filter.imaginary[i]) }
    wave.transform_back(turns)
    for i in 0..min(transform_size, sound.size - from) {
      heard[from + i] += F32(wave.real[i] / F64(transform_size))
    }
  }

  heard
}

// A list of complex numbers. As `turns`, it has even steps around half of the unit circle.
type Wave { real: List<F64>, imaginary: List<F64> }

// The pitches come out in a shuffled order, which is the one that `transform_back` takes.
fn spectrum(samples: [F32], turns: Wave) -> Wave {
  zeros = List.filled(transform_size, 0.0)
  var wave = Wave { real: zeros, imaginary: zeros }
  for i, sample in samples { wave.real[i] = F64(sample) }

  var half = block_size
  while half >= 1 {
    stride = block_size / half
    for start in 0..transform_size by 2 * half {
      for i in 0..half {
        wave.cross(start + i, start + half + i)
        wave.multiply(start + half + i, turns.real[i * stride], -turns.imaginary[i * stride])
      }
    }

    half /= 2
  }

  wave
}

// Undoes each step of `spectrum`, but leaves the samples `transform_size` times too large.
fn Wave.transform_back(edit self, turns: Wave) {
  var half = 1
  while half <= block_size {
    stride = block_size / half
    for start in 0..transform_size by 2 * half {
      for i in 0..half {
        @multiply(start + half + i, turns.real[i * stride], turns.imaginary[i * stride])
        @cross(start + i, start + half + i)
      }
    }

    half *= 2
  }
}

// Replaces two numbers with their sum and their difference.
fn Wave.cross(edit self, first: Size, second: Size) {
  (real, imaginary) = (@real[second], @imaginary[second])
  @real[second] = @real[first] - real
  @imaginary[second] = @imaginary[first] - imaginary
  @real[first] += real
  @imaginary[first] += imaginary
}

fn Wave.multiply(edit self, i: Size, real: F64, imaginary: F64) {
  product = @real[i] * real - @imaginary[i] * imaginary
  @imaginary[i] = @real[i] * imaginary + @imaginary[i] * real
  @real[i] = product
}
