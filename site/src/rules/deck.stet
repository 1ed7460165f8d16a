// The coaster and its recorder. Nothing can reach the one without passing the other.
import ./coaster { Coaster, Move }
import ./joint { Slip }
import ./takes { Take, made, stepped }
import ./trestle { Seed }

// A replay has performed `done` milliseconds of the take that's kept.
pub type Mode = idle | recording(Take) | replaying(done: Size)

pub type Deck {
  pub readonly coaster: Coaster,
  pub readonly mode: Mode = :idle,
  pub readonly kept: Take? = none,
  // The recording that has just ended had no slips, and wasn't kept.
  pub readonly was_silent: Bool = false,
}
  // A recording has missed nothing: its moves alone lead from its start to the coaster as it is.
  claim if @mode is :recording(draft) {
    identical(@coaster, draft.ending()) and draft.length() < 60_000
  }
  claim if @kept is some(kept) { kept.slip_count > 0 and 0 < kept.length() <= 60_000 }
  claim if @mode is :replaying(done) { @kept is some(kept) and done < kept.length() }

// A replay has got this far, and the coaster is just as it was at that point of the take.
spec fn Deck.is_faithful(self, done: Size) -> Bool {
  @mode == :replaying(done)
    and @kept is some(kept)
    and identical(@coaster, kept.coaster_after(done))
}

pub fn Deck.new(seed: Seed) -> Deck { Deck { coaster: Coaster(seed) } }

pub fn Deck.record(edit self) {
  claim identical(@coaster, old @coaster) and identical(@kept, old @kept)
  claim if old @mode is :idle { identical(@mode, :recording(Take(@coaster))) }

  if @mode is not :idle { return }
  @mode = :recording(Take(@coaster))
  @was_silent = false
}

// Whether there's a take to replay or to save.
pub fn Deck.is_ready(self) -> Bool { @kept is not none and @mode is not :recording(_) }

pub fn Deck.replay(edit self) {
  // Whatever has been played since, it begins from the very coaster that the take found.
  claim if old @is_ready() { @is_faithful(0) } else { identical(self, old self) }
  claim identical(@kept, old @kept)

  if @mode is :recording(_) { return }
  kept = @kept else return
  @coaster = kept.start
  @mode = :replaying(0)
  @was_silent = false
}

pub fn Deck.stop(edit self) {
  claim @mode is :idle

  // A recording replaces the take just if something slipped. Nothing else changes a take.
  claim if old @mode is :recording(draft) and not draft.slips().is_empty() {
    identical(@kept, some(draft))
  } else {
    identical(@kept, old @kept)
  }

  // A replay lets go of its pull, and otherwise play carries on untouched.
  claim if old @mode is :replaying(_) {
    @coaster.pull is none and identical(@coaster, made(old @coaster, :let_go))
  } else {
    identical(@coaster, old @coaster)
  }

  match replace(edit @mode, :idle) {
    :idle => {}
    :recording(draft) => @keep(draft)
    :replaying(_) => @coaster.make(:let_go)
  }
}

fn Deck.keep(edit self, take draft: Take) {
  proved require @mode is :idle and draft.length() <= takes.longest

  @was_silent = draft.slip_count == 0
  if not @was_silent { @kept = draft }
}

pub fn Deck.end_replay(edit self) {
  if @mode is :replaying(_) { @stop() }
}

pub fn Deck.make(edit self, move: Move) {
  claim identical(@kept, old @kept)

  // A turn or a nudge leaves a replay running, and any other move ends it and then acts as usual.
  claim if old @mode is :replaying(_) and move.takes_over() {
    @mode is :idle and identical(@coaster, made(made(old @coaster, :let_go), move))
  } else {
    identical(@coaster, made(old @coaster, move))
  }

  claim if old @mode is :replaying(_) and not move.takes_over() { identical(@mode, old @mode) }
  claim if old @mode is :recording(before) {
    @mode is :recording(draft)
      and identical(draft.start, before.start)
      and identical(draft.slips(), before.slips())
  }

  // Asking to hear a joint never stops the train, or ends a pull, a replay or a recording.
  claim if move is :nudge(_) {
    identical(@coaster.train, old @coaster.train)
      and identical(@coaster.pull, old @coaster.pull)
      and (@mode is :idle) == (old @mode is :idle)
  }

  if move.takes_over() { @end_replay() }
  @coaster.make(move)
  if edit @mode is :recording(draft) { draft.add_move(move) }
}

// A new coaster keeps the timber, the weather and the tightness of all the bolts.
pub fn Deck.rebuild(edit self, seed: Seed) {
  claim @mode is :idle
  claim if old @mode is :recording(draft) and not draft.slips().is_empty() {
    identical(@kept, some(draft))
  } else {
    identical(@kept, old @kept)
  }

  @stop()
  var next = Coaster(seed)
  next.lumber = @coaster.lumber
  next.wind = @coaster.wind
  next.tighten_all(@coaster.tightness)
  @coaster = next
}

// Lets time pass, and gives the slips that happened. A take or a replay may end partway through.
pub fn Deck.advance(edit self, milliseconds: Size) -> List<Slip> {
  claim joint.are_counted(result, old @coaster.joints, @coaster.joints)
  claim Deck.step.calls.size == milliseconds

  // However long the frame is, a faithful replay gives the take's next slips and stays faithful.
  claim if old @mode is :replaying(done)
      and old @kept is some(kept)
      and (old self).is_faithful(done) {
    if done + milliseconds < kept.length() {
      @is_faithful(done + milliseconds)
        and identical(kept.slips_within(done + milliseconds), kept.slips_within(done) + result)
    } else {
      kept.slips().is_prefix_of(kept.slips_within(done) + result)
    }
  }

  spec at_first = self
  var slips = List<Slip>()
  for passed in 0..milliseconds {
    invariant if at_first.mode is :replaying(done)
        and at_first.kept is some(kept)
        and at_first.is_faithful(done) {
      if done + passed < kept.length() {
        identical(@kept, at_first.kept)
          and @is_faithful(done + passed)
          and identical(kept.slips_within(done + passed), kept.slips_within(done) + slips)
      } else {
        kept.slips().is_prefix_of(kept.slips_within(done) + slips)
      }
    }

    slips.append(@step())
  }

  slips
}

fn Deck.step(edit self) -> List<Slip> {
  claim joint.are_counted(result, old @coaster.joints, @coaster.joints)
  claim Coaster.advance.calls.size == 1 and Coaster.advance(milliseconds: 1) called

  // A coaster that's being recorded does just what it would have done anyway.
  claim if old @mode is not :replaying(_) {
    identical(@coaster, stepped(old @coaster).coaster)
      and identical(result, stepped(old @coaster).slips)
  }

  // The take gets those very slips, and ends at 60 s.
  claim if old @mode is :recording(before) {
    if before.length() + 1 < 60_000 {
      @mode is :recording(draft) and draft.continues(before, result)
    } else if not (before.slips() + result).is_empty() {
      @mode is :idle and @kept is some(kept) and kept.continues(before, result)
    }
  }

  claim if not (old @mode is :recording(before) and before.length() + 1 == 60_000) {
    identical(@kept, old @kept)
  }

  if @mode is :replaying(done) { return @replay_step(done) }
  slips = @coaster.advance(1)
  if edit @mode is :recording(draft) {
    draft.add_millisecond(slips.size)
    if draft.length() == takes.longest {
      full = copy draft
      @mode = :idle
      @keep(full)
    }
  }

  slips
}

fn Deck.replay_step(edit self, done: Size) -> List<Slip> {
  proved require @mode == :replaying(done)
  claim joint.are_counted(result, old @coaster.joints, @coaster.joints)
  claim Coaster.advance.calls.size == 1 and Coaster.advance(milliseconds: 1) called
  claim identical(@kept, old @kept)

  // It ends with the take, and then lets go of its pull.
  claim if @kept is some(kept) and done + 1 < kept.length() {
    @mode == :replaying(done + 1)
  } else {
    @mode is :idle and @coaster.pull is none
  }

  claim if (old self).is_faithful(done) and @kept is some(kept) {
    identical(kept.slips_within(done + 1), kept.slips_within(done) + result)
      and (@is_faithful(done + 1)
        or @mode is :idle and identical(@coaster, made(kept.ending(), :let_go)))
  }

  kept = @kept else panic("a replay has a take")
  slips = kept.perform(done, edit @coaster)
  if done + 1 < kept.length() {
    @mode = :replaying(done + 1)
  } else {
    kept.finish(edit @coaster)
    @stop()
  }

  slips
}
