import math { tau }

// What the speaker plays, lined up with what went in. It goes through in blocks of the given size.
fn limited(sound: [F32], block_size: Size = 256) -> List<F32> {
  var limiter = Limiter(), played = sound + List.filled(lookahead, F32(0.0))
  for from in 0..played.size by block_size {
    limiter.limit(edit played[from..min(from + block_size, played.size)])
  }

  played[lookahead..]
}

// It's half as loud in the right ear as in the left.
fn tone(hertz: F64, peak: F64, milliseconds: Size) -> List<F32> {
  List.filled_by(64 * milliseconds, i => {
    F32(peak * (tau * hertz * F64(i / 2) / sample_rate + 0.1).sin() / F64(1 + i % 2))
  })
}

test "gentle sound comes through untouched" (steps: List<i8>, block_size: u8) {
  sound = steps.map(step => F32(0.9 * F64(step) / 128.0))
  expect limited(sound, block_size: Int(block_size) + 1) == sound
}

test "a click leaves in the same ear, as late as the lamps are told" {
  var limiter = Limiter(), block = List.filled(1000, F32(0.0))
  block[1] = 0.5
  limiter.limit(edit block)
  expect delay == 0.005 and block.find(0.5) == 1 + 64 * 5
}

test "a sudden loud note is turned down smoothly in both ears, and no peak is cut flat" {
  hertz = each(30.0, 60.0, 440.0, 9000.0)
  sound = tone(hertz, 0.3, 20) + tone(hertz, each(1.05, 1.5, 4.0), 100)
  played = limited(sound)
  expect 0.89 < (played.map(sample => sample.abs()).max() else 0.0) <= 0.9
  for i in 2..sound.size {
    expect (played[i] / sound[i] - played[i - 1] / sound[i - 1]).abs() < 0.025
  }

  for i in 4..sound.size { expect not (played[i] == played[i - 2] == played[i - 4]) }
}

test "it's back to full volume soon after a loud passage" {
  quiet = tone(440.0, 0.3, 200)
  played = limited(tone(440.0, 1.5, 100) + quiet)
  expect played[64 * 200..] == quiet[64 * 100..]
}

test "a sample that isn't a finite number is dropped, and the sound around it is untouched" {
  var sound = tone(440.0, 0.3, 20)
  var expected = copy sound
  sound[100] = F32(each(F64.nan(), F64.infinity(), -F64.infinity()))
  expected[100] = 0.0
  expect limited(sound) == expected
}
