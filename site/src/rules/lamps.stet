// The lamp at each joint. Sound takes a moment to leave the speaker, so a slip waits here until
// it can be heard, and only then lights its joint.
import ./joint { Slip }

// A lamp fades out over this many seconds.
const afterglow = 0.5

// What a joint's slips sound like, once they come `from_rate` times a second.
pub table Voice | label: Str | from_rate: F64 {
  silent        | "Silent"   | 0.0
  ticking       | "Ticking"  | 0.0
  creaking      | "Creaking" | 10.0
  groaning      | "Groaning" | 40.0
}

pub fn voice_of(slip: Slip) -> Voice {
  claim result != :silent

  Voice.all.last_where(voice => slip.gap * voice.from_rate <= 1.0) else :ticking
}

type Lamp { lit_at: F64 = 0.0, voice: Voice = :silent }

fn Lamp.glow(self, now: F64) -> F64 {
  if @voice == :silent { return 0.0 }
  left = (1.0 - (now - @lit_at) / afterglow).clamp(0.0, 1.0)
  left * left
}

proof fn starts_bright(lamp: Lamp) {
  require lamp.voice != :silent, lamp.lit_at.is_finite()
  claim lamp.glow(lamp.lit_at) == 1.0
}

proof fn only_fades(lamp: Lamp, earlier: F64, later: F64) {
  require lamp.lit_at.is_finite(), earlier.is_finite(), later.is_finite(), earlier <= later
  claim lamp.glow(later) <= lamp.glow(earlier)

  prove later - lamp.lit_at >= earlier - lamp.lit_at
  prove (later - lamp.lit_at) / afterglow >= (earlier - lamp.lit_at) / afterglow

  spec before = (1.0 - (earlier - lamp.lit_at) / afterglow).clamp(0.0, 1.0)
  spec after = (1.0 - (later - lamp.lit_at) / afterglow).clamp(0.0, 1.0)
  prove 0.0 <= after <= before <= 1.0
  prove after * after <= before * after
  prove before * after <= before * before
}

pub type Lamps {
  lamps: List<Lamp>,
  waiting: List<Slip> = [],
  // The moment that's being heard, and the slips that have only just sounded.
  pub readonly now: F64 = 0.0,
  pub readonly fresh: List<Slip> = [],
}
  claim @now.is_finite() and @lamps.all(lamp => lamp.lit_at.is_finite())

pub fn Lamps.new(joints: Size) -> Lamps {
  claim result.lamps.size == joints and every id in 0..joints { result.glow(id) == 0.0 }

  Lamps { lamps: List.filled(joints, Lamp {}) }
}

// Takes the latest slips, and lights those that have sounded by `now`.
pub fn Lamps.advance(edit self, slips: [Slip], now: F64) {
  // A lamp is lit afresh if a slip at its joint has just sounded, and otherwise it's left to fade.
  claim identical(@fresh, (old @waiting + slips).filter(slip => slip.time <= now))
  claim identical(@waiting, (old @waiting + slips).filter(slip => not (slip.time <= now)))
  claim @lamps.size == old @lamps.size
  claim if now.is_finite() { @now == max(old @now, now) }
  claim every id in 0..@lamps.size {
    if @fresh.any(slip => slip.joint == id) {
      @glow(id) == 1.0
    } else {
      identical(@lamps[id], (old @lamps)[id])
    }
  }

  // Nothing else makes a lamp any brighter.
  claim every id in 0..@lamps.size {
    @fresh.any(slip => slip.joint == id) or @glow(id) <= (old self).glow(id)
  }

  // If the sound's delay grows, `now` falls back. Following it would light faded lamps again.
  if now > @now and now.is_finite() { @now = now }
  spec before = @lamps
  all = @waiting + slips
  @fresh = all.filter(slip => slip.time <= now)
  @waiting = all.filter(slip => not (slip.time <= now))
  for done, slip in @fresh {
    invariant every id, lamp in @lamps {
      if @fresh[..done].any(lit => lit.joint == id) {
        lamp.voice != :silent and identical(lamp.lit_at, @now)
      } else {
        identical(lamp, before[id])
      }
    }

    @lamps[slip.joint] = Lamp { lit_at: @now, voice: voice_of(slip) }
  }

  prove every lamp in @lamps { lamp.voice == :silent or lamp.glow(lamp.lit_at) == 1.0 } by {
    if lamp.voice != :silent { starts_bright(lamp) }
  }

  prove every lamp in old @lamps { lamp.glow(@now) <= lamp.glow(old @now) } by {
    only_fades(lamp, old @now, @now)
  }
}

// How bright a joint is, from 0 to 1.
pub fn Lamps.glow(self, joint: Size) -> F64 { @lamps[joint].glow(@now) }

// Every slip has sounded, and its lamp has gone out. No beam rings for as long as a lamp glows.
pub fn Lamps.are_out(self) -> Bool { @waiting.is_empty() and @voice() == :silent }

// The most hurried voice among the joints that are lit.
pub fn Lamps.voice(self) -> Voice {
  var hurried = Voice.silent
  for id, lamp in @lamps {
    if @glow(id) > 0.0 and Int(lamp.voice) > Int(hurried) { hurried = lamp.voice }
  }

  hurried
}
