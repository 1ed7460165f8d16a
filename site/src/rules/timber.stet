// How a beam rings, given its wood and its size.

pub type Percent = Int where 0 <= it <= 100

// Timber is cut to whole centimeters.
pub type Length = Int where 50 <= it <= 1000
pub type Thickness = Int where 10 <= it <= 30

// `sound_speed` is along the grain, in meters a second. `resonance` is the quality factor of a dry
// beam that's bolted at both ends, so a higher one rings for longer.
pub table Wood | label: Str | sound_speed: Int | resonance: F64 {
  oak          | "Oak"      | 3600             | 36.0
  pine         | "Pine"     | 4600             | 44.0
  spruce       | "Spruce"   | 5800             | 70.0
}

// What the whole trestle is made of.
pub data Lumber { wood: Wood = :pine, wetness: Percent = 0 }

// Water makes wood heavier and softer, so sound crosses a soaked beam a quarter more slowly.
fn Lumber.sound_speed(self) -> Int {
  claim 2700 <= result <= 5800

  @wood.sound_speed * (400 - @wetness) / 400
}

// Water also deadens the ring.
pub fn Lumber.resonance(self) -> F64 { @wood.resonance * (1.0 - 0.006 * F64(@wetness)) }

// The lowest note of a free bar is 1.028 × speed × thickness / length². It's counted in thousandths
// of a hertz, which is fine enough that no two lengths share a pitch.
pub fn Lumber.millihertz(self, thickness: Thickness, length: Length) -> Int {
  102_800 * @sound_speed() * thickness / (length * length)
}

pub fn Lumber.hertz(self, thickness: Thickness, length: Length) -> F64 {
  F64(@millihertz(thickness, length)) / 1000.0
}

pub proof fn longer_rings_lower(lumber: Lumber, thickness: Thickness, short: Length, long: Length) {
  require short < long
  claim lumber.hertz(thickness, long) < lumber.hertz(thickness, short)
}

pub proof fn wetter_rings_lower(dry: Lumber, wet: Lumber, thickness: Thickness, length: Length) {
  require dry.wood == wet.wood, dry.wetness < wet.wetness
  claim wet.hertz(thickness, length) < dry.hertz(thickness, length)
}
