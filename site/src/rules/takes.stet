// A take: a coaster as it stood, and all that was then done to it.
import ./coaster { Coaster, Move }
import ./joint { Slip }

// A take lasts for at most this many of the coaster's milliseconds.
pub const longest = 60_000

pub type Take {
  pub readonly start: Coaster,
  // For each millisecond, the moves that were made just before it. Then those since the last one.
  beats: List<List<Move>> = [],
  latest: List<Move> = [],
  pub readonly slip_count: Int = 0,
}

pub fn Take.new(start: Coaster) -> Take { Take { start } }

// In milliseconds.
pub fn Take.length(self) -> Size { @beats.size }

pub fn Take.add_move(edit self, move: Move) { @latest.push(move) }

pub fn Take.add_millisecond(edit self, slip_count: Size) {
  @beats.push(replace(edit @latest, []))
  @slip_count += slip_count
}

// Takes a coaster through the millisecond that comes after `done` of them, and gives its slips.
pub fn Take.perform(self, done: Size, edit coaster: Coaster) -> List<Slip> {
  make_all(edit coaster, @beats[done])
  coaster.advance(1)
}

// A dial may have been turned between the last frame and Stop.
pub fn Take.finish(self, edit coaster: Coaster) { make_all(edit coaster, @latest) }

fn make_all(edit coaster: Coaster, moves: [Move]) {
  for move in moves { coaster.make(move) }
}
