// The bolt through a joint, and the grip that it gives.
import ./timber { Percent }

pub const usual_tightness = 50

// A bolt takes about this many seconds to bed in. If its grip fell at once, every loaded joint
// would let go in the same instant, with a beep where there should be a groan.
const bedding_time = 0.35

// A joint's grip in newtons, when it's dry and its bolt is at the usual tightness.
pub type UsualGrip = Int where 500 <= it <= 50_000

// A tighter bolt presses the timbers together, and so does wood that has swollen with water.
pub fn bedded_grip(usual: UsualGrip, tightness: Percent, wetness: Percent) -> Int {
  claim usual / 4 <= result <= 7 * usual

  usual * (50 + tightness) * (50 + tightness) * (250 + wetness) / 2_500_000
}

pub proof fn tighter_grips_harder(
  usual: UsualGrip,
  loose: Percent,
  tight: Percent,
  wetness: Percent,
) {
  require loose < tight
  claim bedded_grip(usual, loose, wetness) < bedded_grip(usual, tight, wetness)
}

pub type Bolt { pub readonly usual: UsualGrip, pub tightness: Percent, pub readonly grip: F64 }
  claim is_grip(@grip)

// No bolt ever lets go altogether, however loose it is, and no grip is beyond all reason.
pub spec fn is_grip(newtons: F64) -> Bool { 100.0 <= newtons <= 400_000.0 }

pub fn Bolt.new(usual: UsualGrip) -> Bolt {
  Bolt { usual, tightness: usual_tightness, grip: F64(usual) }
}

pub fn Bolt.bed_in(edit self, wetness: Percent, seconds: F64) {
  proved require 0.001 <= seconds <= 0.01
  claim @has_bedded_in(old self, wetness)

  @grip += (F64(bedded_grip(@usual, @tightness, wetness)) - @grip) * seconds / bedding_time
}

// Its grip has moved toward what its own tightness gives, and no further, to within rounding.
pub spec fn Bolt.has_bedded_in(self, before: Bolt, wetness: Percent) -> Bool {
  goal = F64(bedded_grip(@usual, @tightness, wetness))
  (@usual, @tightness) == (before.usual, before.tightness)
    and min(before.grip, goal) - 1e-6 <= @grip <= max(before.grip, goal) + 1e-6
    and (goal - @grip).abs() <= 0.998 * (goal - before.grip).abs() + 1e-6
}

expect bedded_grip(2000, usual_tightness, 0) == 2000
expect bedded_grip(2000, 0, 0) == 500
expect bedded_grip(2000, 100, 0) == 4500
expect bedded_grip(2000, usual_tightness, 100) == 2800
