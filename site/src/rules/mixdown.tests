import codec
import ./coaster { Pull, Move }
import ./deck { Deck }
import ./joint { Slip }
import ./timber { Wood }
import ./vector { Vector }

fn stop(edit deck: Deck) -> Take {
  deck.stop()
  copy deck.kept else panic("something slipped")
}

// The file's left and right samples, from -1 to 1.
fn samples_of(file: [u8]) -> List<F64> {
  file[44..].chunks(2).map(pair => {
    word = Int(pair[0]) + 256 * Int(pair[1])
    F64(if word < 32_768 { word } else { word - 65_536 }) / 32_767.0
  })
}

fn is_silent(samples: [F64]) -> Bool { samples.all(sample => sample == 0.0) }

fn pull(deck: Deck, x: F64, drawn: Int = 10_000) -> Move {
  :pull(Pull { node: deck.coaster.trestle.showpiece(), reach: Vector { x }, drawn })
}

test "a ride's file has its name, length and loudness, and begins and ends in silence" {
  set_time_limit(5m)
  var deck = Deck(1927)
  _ = deck.advance(700)
  deck.record()
  deck.make(:dispatch)
  first_slip = (1000.0 * deck.advance(25_000)[0].time).to_int_clamped() - 700
  kept = stop(edit deck)
  file = wav(kept)
  expect file_name(kept) == "groaning-coaster-1927.wav"

  // This is the header that Python's wave module writes for 864,000 samples in each ear.
  expect codec.hex(file[..44])
    == "5249464624bc340057415645666d74201000000001000200007d000000f40100040010006461746100bc3400"
  samples = samples_of(file)
  expect samples.size == 2 * 864_000
  expect is_silent(samples[..64 * first_slip]) and is_silent(samples[64 * 26_600..])
  expect not is_silent(samples[..64 * (first_slip + 10)])
  ride = samples[..64 * 16_000]
  rms = (ride.sum(sample => sample * sample) / F64(ride.size)).sqrt()
  expect (20.0 * (rms / 0.0745).log10()).abs() < 0.5
}

// The first 20 ms of a slip, as it's played for the speaker.
fn tick(edit synth: Synth, deck: Deck, slip: Slip) -> List<F32> {
  synth.follow(1927, deck.coaster.lumber)
  synth.play([slip])
  var sound = List.filled(64 * 600, F32(0.0))
  for at in 0..sound.size by 64 { synth.fill(edit sound[at..at + 64]) }
  sound[64 * 50..64 * 70].list()
}

// Pulls slowly, from as far as `drawn`, until a joint ticks.
fn pull_until_tick(edit deck: Deck, edit drawn: Int) -> Slip {
  deck.make(pull(deck, 7.0, drawn: drawn))
  while drawn < 10_000 {
    drawn += 1
    if deck.advance(1) is [slip] { return slip }
  }

  panic("a slow pull ticks")
}

test "each tick is heard at its moment, in the voice that it had then, and no other is" {
  set_time_limit(120s)
  var deck = Deck(1927), drawn = 0
  _ = pull_until_tick(edit deck, edit drawn)

  // That slip is still ringing, and isn't the take's.
  began = deck.coaster.seconds()
  deck.record()
  var ticks = List<(Int, List<F32>)>(), synth = Synth(deck.coaster.trestle, deck.coaster.lumber)
  for wood in [Wood.oak, :spruce, :pine] {
    // The hand eases off for a while, so that each tick is heard alone.
    drawn -= 200
    deck.make(pull(deck, 7.0 * F64(drawn) / 10_000.0))
    expect deck.advance(500).is_empty()
    slip = pull_until_tick(edit deck, edit drawn)
    at = ((slip.time - began) * 32_000.0).round().to_int_clamped()
    ticks.push((at, tick(edit synth, deck, slip)))
    deck.make(:use_wood(wood))
  }

  sound = ring_beams(stop(edit deck))
  expect sound[..2 * ticks[0].0].all(sample => sample == 0.0)
  for (at, expected) in ticks {
    expect expected.any(sample => sample > 0.005)

    // At the speaker, the loudness has 50 ms longer to recover from the tick before.
    for i, sample in expected { expect F64(sound[2 * at + i]).is_near(F64(sample), 0.001) }
  }
}

test "a take that stops in mid-groan rings out, with no later slip" {
  set_time_limit(120s)
  var deck = Deck(1927)
  deck.make(:blow(100))
  deck.record()
  deck.make(pull(deck, 30.0))
  _ = deck.advance(200)
  samples = samples_of(wav(stop(edit deck)))
  expect not is_silent(samples[64 * 700..]) and is_silent(samples[64 * 1800..])
}

test "the roughest shaking comes up to the limiter's ceiling, and no peak is cut flat" {
  set_time_limit(5m)
  var deck = Deck(1927)
  for move in [Move.use_wood(:spruce), :tighten_all(0), :blow(100)] { deck.make(move) }
  deck.record()
  for frame in 0..120 {
    deck.make(pull(deck, 19.0 * (F64(frame) / 10.0).sin()))
    _ = deck.advance(16)
  }

  levels = samples_of(wav(stop(edit deck))).map(sample => sample.abs())
  expect levels.any(level => level > 0.89) and levels.all(level => level < 0.9001)
  for i in 4..levels.size {
    expect levels[i] < 0.85 or levels[i] != levels[i - 2] or levels[i] != levels[i - 4]
  }
}

test "a take of one nudge is kept, and its file has that tick at its moment" {
  set_time_limit(120s)
  var deck = Deck(1927)
  deck.record()
  _ = deck.advance(300)
  deck.make(:nudge(40))
  expect deck.advance(200).size == 1
  sound = ring_beams(stop(edit deck))
  expect sound.find_where(sample => sample != 0.0) == 64 * 300
  expect sound.any(sample => sample > 0.05) and sound[64 * 800..].all(sample => sample == 0.0)
}
