// The coaster that's on the page, and everything that can be done to it.
import router
import ./rules/coaster { Coaster, Drawn, Pull, Move, drawing_steps }
import ./rules/deck { Deck }
import ./rules/lamps { Lamps }
import ./rules/pace { Screen }
import ./rules/timber { Percent, Wood }
import ./rules/trestle { Seed, read_seed }
import ./rules/vector { Vector }
import ./speaker

const first_seed: Seed = 1927

// The seed lives in the address, so a coaster can be shared, and Back returns to the one before.
pub live seed: Seed = read_seed(router.query("seed") else "") else first_seed

pub var deck = Deck(@seed)
pub live coaster = @deck.coaster
pub var lamps = Lamps(@coaster.joints.size)
pub var screen = Screen()

// The joint that was last taken hold of.
pub var chosen: Size = @coaster.trestle.showpiece()

pub live is_riding = @coaster.train.drive is :riding(_)
pub live is_recording = @deck.mode is :recording(_)

task run {
  var last_frame = await Window.next_frame()
  loop {
    now = await Window.next_frame()
    advance((now.floor() - last_frame.floor()).to_int_clamped(0, Size.largest()))
    last_frame = now
  }
}

fn advance(gap: Size) {
  // The coaster lives through just the time that the screen counts for this frame.
  claim before Deck.advance(_, milliseconds) { Screen.count_frame(gap: gap) returned milliseconds }

  // The speaker and the lamps both get the very slips that were counted.
  claim after Deck.advance returned counted {
    speaker.play(counted) called and Lamps.advance(slips: counted) called
  }

  // Each gets them once, and the lamps run behind the coaster by the speaker's lag.
  claim Deck.advance.calls.size == 1
  claim speaker.play.calls.size == 1 and Lamps.advance.calls.size == 1
  claim before Lamps.advance(_, _, now) {
    last Coaster.seconds returned seconds
      and last speaker.lag returned lag
      and identical(now, seconds - lag)
  }

  milliseconds = @screen.count_frame(gap, @lamps.are_out())
  slips = @deck.advance(milliseconds)
  speaker.play(slips)
  @lamps.advance(slips, @coaster.seconds() - speaker.lag())
}

fn make(move: Move) { @deck.make(move) }

pub fn dispatch() { make(:dispatch) }
pub fn brake() { make(:brake) }
pub fn tow(to: F64) { make(:tow(to)) }

pub fn choose(joint: Size) { @chosen = joint }

// A footing is fixed in the ground, so a pull on one goes to the top of its post.
pub fn pull(reach: Vector, drawn: Drawn = drawing_steps) {
  make(:pull(Pull { node: @coaster.trestle.post_head(@chosen), reach, drawn }))
}

pub fn aim(reach: Vector) { make(:aim(reach)) }
pub fn stop_pulling() { make(:let_go) }

// Unlike a pull, this goes to a footing itself.
pub fn nudge_chosen() {
  claim make.calls.size == 1
  claim before make(move) { move is :nudge(node) and node == old @chosen }

  make(:nudge(@chosen))
}

pub fn tighten_chosen(percent: Percent) { make(:tighten(@chosen, percent)) }
pub fn tighten_all(percent: Percent) { make(:tighten_all(percent)) }
pub fn soak(wetness: Percent) { make(:soak(wetness)) }
pub fn blow(strength: Percent) { make(:blow(strength)) }
pub fn use_wood(wood: Wood) { make(:use_wood(wood)) }

pub fn record() { @deck.record() }

pub fn end_recording() {
  if @is_recording { @deck.stop() }
}

// The address follows the take, without scrolling the page away from Stop.
pub fn replay() {
  seed_before = @coaster.trestle.seed
  @deck.replay()
  start_afresh(seed_before)
  if @coaster.trestle.seed != @seed { router.step("?seed={@coaster.trestle.seed}") }
}

pub fn end_replay() { @deck.end_replay() }

task follow_seed {
  restart on @seed

  seed_before = @coaster.trestle.seed
  if @seed == seed_before { return }
  @deck.rebuild(@seed)
  start_afresh(seed_before)
}

// Another coaster has taken the place of the one before, and its clock tells another time.
fn start_afresh(seed_before: Seed) {
  @lamps = Lamps(@coaster.joints.size)
  if @coaster.trestle.seed != seed_before { @chosen = @coaster.trestle.showpiece() }
  speaker.forget_unsent()
}

pub fn build(wanted: Seed) {
  if wanted != @seed { router.push("?seed={wanted}") }
}

pub fn build_another() { build(1 + (@seed + Random.below(9998)) % 9999) }
