// The coaster and its recorder. Nothing can reach the one without passing the other.
import ./coaster { Coaster, Move }
import ./joint { Slip }
import ./takes { Take }
import ./trestle { Seed }

// A replay has performed `done` milliseconds of the take that's kept.
pub type Mode = idle | recording(Take) | replaying(done: Size)

pub type Deck {
  pub readonly coaster: Coaster,
  pub readonly mode: Mode = :idle,
  pub readonly kept: Take? = none,
  // The recording that has just ended had no slips, and wasn't kept.
  pub readonly was_silent: Bool = false,
}

pub fn Deck.new(seed: Seed) -> Deck { Deck { coaster: Coaster(seed) } }

pub fn Deck.record(edit self) {
  if @mode is not :idle { return }
  @mode = :recording(Take(@coaster))
  @was_silent = false
}

// Whether there's a take to replay or to save.
pub fn Deck.is_ready(self) -> Bool { @kept is not none and @mode is not :recording(_) }

pub fn Deck.replay(edit self) {
  if @mode is :recording(_) { return }
  kept = @kept else return
  @coaster = kept.start
  @mode = :replaying(0)
  @was_silent = false
}

pub fn Deck.stop(edit self) {
  match replace(edit @mode, :idle) {
    :idle => {}
    :recording(draft) => {
      @was_silent = draft.slip_count == 0
      if not @was_silent { @kept = draft }
    }
    :replaying(_) => @coaster.make(:let_go)
  }
}

pub fn Deck.end_replay(edit self) {
  if @mode is :replaying(_) { @stop() }
}

pub fn Deck.make(edit self, move: Move) {
  if not move.is_turn() { @end_replay() }
  @coaster.make(move)
  if edit @mode is :recording(draft) { draft.add_move(move) }
}

// A new coaster keeps the timber, the weather and the tightness of all the bolts.
pub fn Deck.rebuild(edit self, seed: Seed) {
  @stop()
  var next = Coaster(seed)
  next.lumber = @coaster.lumber
  next.wind = @coaster.wind
  next.tighten_all(@coaster.tightness)
  @coaster = next
}

// Lets time pass, and gives the slips that happened. A take or a replay may end partway through.
pub fn Deck.advance(edit self, milliseconds: Size) -> List<Slip> {
  var slips = List<Slip>()
  for _ in 0..milliseconds { slips.append(@step()) }

  slips
}

fn Deck.step(edit self) -> List<Slip> {
  if @mode is :replaying(done) { return @replay_step(done) }
  slips = @coaster.advance(1)
  if edit @mode is :recording(draft) {
    draft.add_millisecond(slips.size)
    if draft.length() == takes.longest { @stop() }
  }

  slips
}

fn Deck.replay_step(edit self, done: Size) -> List<Slip> {
  kept = @kept else panic("a replay has a take")
  slips = kept.perform(done, edit @coaster)
  @mode = :replaying(done + 1)
  if done + 1 == kept.length() {
    kept.finish(edit @coaster)
    @stop()
  }

  slips
}
