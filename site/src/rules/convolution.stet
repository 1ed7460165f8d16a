// Gives a sound's echo by Fourier transforms, since a minute of it would take far too long sample
// by sample. The speaker has the browser do this, but a worker can't.
import math { pi }

// The sound is taken a block at a time. With the echo that follows it, a block fills one transform.
const levels = 16
const transform_size = 1 << levels
const block_size = transform_size / 2

// What's heard while `sound` plays, in a place where a single click is heard as `response`.
pub fn convolve(sound: [F32], response: [F32]) -> List<F32> {
  require response.size <= block_size

  turns = Wave {
    real: List.filled_by(block_size, i => (pi * F64(i) / F64(block_size)).cos()),
    imaginary: List.filled_by(block_size, i => (pi * F64(i) / F64(block_size)).sin()),
  }

  filter = spectrum(response, turns)
  var heard = List.filled(sound.size, F32(0.0))
  for from in 0..sound.size by block_size {
    var wave = spectrum(sound[from..min(from + block_size, sound.size)], turns)
    for i in 0..transform_size {
      (real, imaginary) = (wave.real[i], wave.imaginary[i])
      wave.real[i] = real * filter.real[i] - imaginary * filter.imaginary[i]
      wave.imaginary[i] = real * filter.imaginary[i] + imaginary * filter.real[i]
    }

    transform_back(edit wave.real, edit wave.imaginary, turns.real, turns.imaginary)
    for i in 0..min(transform_size, sound.size - from) {
      heard[from + i] += F32(wave.real[i] / F64(transform_size))
    }
  }

  heard
}

// A list of complex numbers. As `turns`, it has even steps around half of the unit circle.
type Wave { real: List<F64>, imaginary: List<F64> }

fn spectrum(samples: [F32], turns: Wave) -> Wave {
  zeros = List.filled(transform_size, 0.0)
  var wave = Wave { real: zeros, imaginary: zeros }
  for i, sample in samples { wave.real[i] = F64(sample) }
  transform(edit wave.real, edit wave.imaginary, turns.real, turns.imaginary)
  wave
}

// The pitches come out in a shuffled order, which is the one that `transform_back` takes. Both work
// on plain slices, which a browser can change much faster than a Wave's lists.
fn transform(edit real: [F64], edit imaginary: [F64], cosines: [F64], sines: [F64]) {
  for level in reverse 0..levels {
    (half, stride) = (1 << level, block_size >> level)
    for start in 0..transform_size by 2 * half {
      for i in 0..half {
        (low, high) = (start + i, start + half + i)
        (cos, sin) = (cosines[i * stride], sines[i * stride])
        (x, y) = (real[low] - real[high], imaginary[low] - imaginary[high])
        real[low] += real[high]
        imaginary[low] += imaginary[high]
        real[high] = x * cos + y * sin
        imaginary[high] = y * cos - x * sin
      }
    }
  }
}

// Undoes each step of `transform`, but leaves the samples `transform_size` times too large.
fn transform_back(edit real: [F64], edit imaginary: [F64], cosines: [F64], sines: [F64]) {
  for level in 0..levels {
    (half, stride) = (1 << level, block_size >> level)
    for start in 0..transform_size by 2 * half {
      for i in 0..half {
        (low, high) = (start + i, start + half + i)
        (cos, sin) = (cosines[i * stride], sines[i * stride])
        x = real[high] * cos - imaginary[high] * sin
        y = real[high] * sin + imaginary[high] * cos
        real[high] = real[low] - x
        imaginary[high] = imaginary[low] - y
        real[low] += x
        imaginary[low] += y
      }
    }
  }
}
