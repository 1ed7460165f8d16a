// The sound of a take as a WAV file, which is worked out from the take alone.
import ./convolution { convolve }
import ./echo
import ./limiter { Limiter }
import ./resonator { samples_a_second }
import ./synth { Synth }
import ./takes { Take }

// The last creak and its echo have this many milliseconds to die away.
const ring_out = 2000

// Left and right samples take turns, and this counts both.
const samples_a_millisecond = 2 * samples_a_second / 1000

pub fn file_name(kept: Take) -> Text { "groaning-coaster-{kept.start.trestle.seed}.wav" }

// As at the speaker, the beams and their echo go through the limiter together.
pub fn wav(kept: Take) -> List<u8> {
  // After its header, it has two bytes for each ear, 32 times in each millisecond and for 2 s more.
  claim result.size == 44 + 2 * 2 * 32 * (kept.length() + 2000)

  var sound = ring_beams(kept)
  add_echo(edit sound)
  var limiter = Limiter()
  limiter.limit(edit sound)
  encode(sound)
}

// Performs the take on a coaster of its own.
fn ring_beams(kept: Take) -> List<F32> {
  // It has a sample for each ear, 32 times in each millisecond and for 2 s more.
  claim result.size == 2 * 32 * (kept.length() + 2000)

  // Each millisecond's slips are played once, and they're the take's own.
  claim Synth.play_on_time.calls.size == kept.length()
  claim before Synth.play_on_time(_, played, _) { last Take.perform returned played }
  claim before Take.perform(_, done, coaster) {
    done == Synth.play_on_time.calls.size and identical(coaster, kept.coaster_after(done))
  }

  var coaster = copy kept.start
  var synth = Synth(coaster.trestle, coaster.lumber)
  var sound = List.filled(samples_a_millisecond * (kept.length() + ring_out), F32(0.0))
  for done in 0..kept.length() + ring_out {
    invariant Synth.play_on_time.calls.size == min(done, kept.length())
    invariant if done <= kept.length() { identical(coaster, kept.coaster_after(done)) }

    if done < kept.length() {
      slips = kept.perform(done, edit coaster)

      // As at the speaker, beams that are ringing keep their voice until the next slip.
      if not slips.is_empty() { synth.follow(coaster.trestle.seed, coaster.lumber) }
      synth.play_on_time(slips, kept.start.seconds())
    }

    synth.fill(edit sound[samples_a_millisecond * done..samples_a_millisecond * (done + 1)])
  }

  sound
}

fn add_echo(edit sound: [F32]) {
  for ear in 0..2 {
    heard = convolve(List.filled_by(sound.size / 2, i => sound[2 * i + ear]), echo.response(ear))
    for i, sample in heard { sound[2 * i + ear] += sample }
  }
}

fn encode(sound: [F32]) -> List<u8> {
  proved require every sample in sound { -1.0 <= sample <= 1.0 }
  claim result.size == 44 + 2 * sound.size

  var bytes = List<u8>()
  bytes.extend("RIFF")
  bytes.put_le32(u32(36 + 2 * sound.size))
  bytes.extend("WAVEfmt ")
  bytes.put_le32(16)                    // The size of the six fields that follow.
  bytes.put_le16(1)                     // Plain samples, with no compression.
  bytes.put_le16(2)                     // Ears.
  bytes.put_le32(samples_a_second)      // For each ear.
  bytes.put_le32(4 * samples_a_second)  // Bytes a second.
  bytes.put_le16(4)                     // Bytes for a pair of samples.
  bytes.put_le16(16)                    // Bits for a sample.
  bytes.extend("data")
  bytes.put_le32(u32(2 * sound.size))
  for sample in sound { bytes.put_le16(u16.wrap(level(sample))) }

  bytes
}

fn level(sample: F32) -> Int {
  // It fits in 16 bits, so no sample wraps round or has to be clipped.
  proved require -1.0 <= sample <= 1.0
  claim -32_767 <= result <= 32_767

  (F64(sample) * 32_767.0).round().to_int() else panic("the limiter gives only numbers")
}
