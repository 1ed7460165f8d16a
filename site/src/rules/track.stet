// The line of the rails, in meters: a station, a lift hill, some smaller hills and another station.
import math { pi }
import random { Rng }
import ./vector { Vector }

pub const span = 66.0
const station_height = 3.2

// The rails pass through each crest and dip, and are level there.
pub type Track { turns: List<Vector> }

pub fn Track.new(edit rng: Rng) -> Track {
  summit = 14.5 + 3.0 * rng.float()
  var heights: List<F64> = [station_height, summit]
  for hill in 0..(if rng.chance(0.7) { 2 } else { 1 }) {
    heights.push(4.4 + 2.4 * rng.float() - F64(hill))
    heights.push(summit * (0.7 + 0.14 * rng.float() - 0.2 * F64(hill)))
  }

  heights.push(station_height)
  Track { turns: spread(heights, from: 4.0, to: span - 2.0) }
}

// A longer climb gets more room, by its square root, so that every curve is equally tight.
fn spread(heights: [F64], from: F64, to: F64) -> List<Vector> {
  var runs: List<F64> = [0.0]
  for i in 1..heights.size {
    runs.push(runs[i - 1] + (heights[i] - heights[i - 1]).abs().sqrt())
  }

  scale = (to - from) / runs[runs.size - 1]
  List.filled_by(heights.size, i => Vector { x: from + runs[i] * scale, y: heights[i] })
}

pub fn Track.summit(self) -> Vector { @turns[1] }

pub fn Track.height(self, x: F64) -> F64 {
  next = @turns.partition_point(turn => turn.x <= x)
  if next == 0 or next == @turns.size { return station_height }
  (left, right) = (@turns[next - 1], @turns[next])
  left.y + (right.y - left.y) * (1.0 - (pi * (x - left.x) / (right.x - left.x)).cos()) / 2.0
}

pub fn Track.point(self, x: F64) -> Vector { Vector { x, y: @height(x) } }

// The way that the rails run, to the right, with a length of 1.
pub fn Track.direction(self, x: F64) -> Vector {
  along = @point(x + 0.05) - @point(x - 0.05)
  along / along.length()
}

// The x that's reached by going this far along the rails, which may be backward.
pub fn Track.travel(self, x: F64, distance: F64) -> F64 {
  var reached = x
  for _ in 0..8 { reached += @direction(reached).x * distance / 8.0 }
  reached
}
