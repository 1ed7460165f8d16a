// The wind, which sways the coaster while nobody else does.
import ./timber { Percent }
import ./vector { Vector }

// At full strength, this many newtons for each meter of a bent's height.
const strongest = 150.0

// Its force on the bent whose top is here. Gusts roll through from the left, and their rhythms are
// out of step so that they don't seem to repeat.
pub fn force(strength: Percent, top: Vector, seconds: F64) -> Vector {
  if strength == 0 { return Vector {} }
  time = seconds - top.x / 14.0
  gust = 0.5 + 0.5 * (0.8 * time).sin() + 0.45 * (2.3 * time).sin() * (0.37 * time).sin()
  Vector { x: strongest * F64(strength) / 100.0 * top.y * gust }
}
