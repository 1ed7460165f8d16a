// The coaster and its recorder. Nothing can reach the one without passing the other.
import ./coaster { Coaster, Move }
import ./joint { Slip }
import ./takes { Take }
import ./trestle { Seed }

pub type Mode = idle | recording(Take)

pub type Deck {
  pub readonly coaster: Coaster,
  pub readonly mode: Mode = :idle,
  pub readonly kept: Take? = none,
  // The recording that has just ended had no slips, and wasn't kept.
  pub readonly was_silent: Bool = false,
}

pub fn Deck.new(seed: Seed) -> Deck { Deck { coaster: Coaster(seed) } }

pub fn Deck.record(edit self) {
  if @mode is not :idle { return }
  @mode = :recording(Take(@coaster))
  @was_silent = false
}

pub fn Deck.stop(edit self) {
  if replace(edit @mode, :idle) is :recording(draft) {
    @was_silent = draft.slip_count == 0
    if not @was_silent { @kept = draft }
  }
}

pub fn Deck.make(edit self, move: Move) {
  @coaster.make(move)
  if edit @mode is :recording(draft) { draft.add_move(move) }
}

// A new coaster keeps the timber, the weather and the tightness of all the bolts.
pub fn Deck.rebuild(edit self, seed: Seed) {
  @stop()
  var next = Coaster(seed)
  next.lumber = @coaster.lumber
  next.wind = @coaster.wind
  next.tighten_all(@coaster.tightness)
  @coaster = next
}

// Lets time pass, and gives the slips that happened. A take may end partway through.
pub fn Deck.advance(edit self, milliseconds: Size) -> List<Slip> {
  var slips = List<Slip>()
  for _ in 0..milliseconds { slips.append(@step()) }

  slips
}

fn Deck.step(edit self) -> List<Slip> {
  slips = @coaster.advance(1)
  if edit @mode is :recording(draft) {
    draft.add_millisecond(slips.size)
    if draft.length() == takes.longest { @stop() }
  }

  slips
}
