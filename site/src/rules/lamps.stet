// The lamp at each joint. Sound takes a moment to leave the speaker, so a slip waits here until
// it can be heard, and only then lights its joint.
import ./joint { Slip }

// A lamp fades out over this many seconds.
const afterglow = 0.5

// What a joint's slips sound like, once they come `from_rate` times a second.
pub table Voice | label: Str | from_rate: F64 {
  silent        | "Silent"   | 0.0
  ticking       | "Ticking"  | 0.0
  creaking      | "Creaking" | 10.0
  groaning      | "Groaning" | 40.0
}

pub fn voice_of(slip: Slip) -> Voice {
  Voice.all.last_where(voice => slip.gap * voice.from_rate <= 1.0) else :ticking
}

type Lamp { lit_at: F64 = 0.0, voice: Voice = :silent }

pub type Lamps {
  lamps: List<Lamp>,
  waiting: List<Slip> = [],
  // The moment that's being heard, and the slips that have only just sounded.
  pub readonly now: F64 = 0.0,
  pub readonly fresh: List<Slip> = [],
}

pub fn Lamps.new(joints: Size) -> Lamps { Lamps { lamps: List.filled(joints, Lamp {}) } }

// Takes the latest slips, and lights those that have sounded by `now`.
pub fn Lamps.advance(edit self, slips: [Slip], now: F64) {
  // A lamp is lit afresh if a slip at its joint has just sounded, and otherwise it's left to fade.
  claim identical(@fresh, (old @waiting + slips).filter(slip => slip.time <= now))
  claim identical(@waiting, (old @waiting + slips).filter(slip => not (slip.time <= now)))
  claim @lamps.size == old @lamps.size
  claim every id in 0..@lamps.size {
    if @fresh.any(slip => slip.joint == id) {
      identical(@lamps[id].lit_at, now)
    } else {
      identical(@lamps[id], (old @lamps)[id])
    }
  }

  all = @waiting + slips
  @now = now
  @fresh = all.filter(slip => slip.time <= now)
  @waiting = all.filter(slip => not (slip.time <= now))
  for slip in @fresh {
    @lamps[slip.joint] = Lamp { lit_at: now, voice: voice_of(slip) }
  }
}

// How bright a joint is, from 0 to 1.
pub fn Lamps.glow(self, joint: Size) -> F64 {
  lamp = @lamps[joint]
  if lamp.voice == :silent { return 0.0 }
  (1.0 - (@now - lamp.lit_at) / afterglow).clamp(0.0, 1.0).powi(2)
}

// The most hurried voice among the joints that are lit.
pub fn Lamps.voice(self) -> Voice {
  var hurried = Voice.silent
  for id, lamp in @lamps {
    if @glow(id) > 0.0 and Int(lamp.voice) > Int(hurried) { hurried = lamp.voice }
  }

  hurried
}
