// Carries slips to the synthesizer, which runs on the browser's audio thread.
import browser
import worker { Kept }
import ./audio
import ./mute
import ./park
import ./rules/joint { Slip }
import ./rules/limiter
import ./rules/pace { Pace }
import ./rules/synth { Synth }
import ./rules/timber { Lumber }
import ./rules/trestle { Seed }

// A painted frame takes about this many seconds to reach the eye.
const screen_latency = 0.03

var unsent = List<Slip>()

pub fn play(slips: [Slip]) {
  claim add_unsent.calls.size <= 1
  claim slips.is_empty() or can_be_heard returned false or add_unsent(slips) called
  claim before add_unsent(_) { can_be_heard returned true }

  if not slips.is_empty() and can_be_heard() { add_unsent(slips) }
}

fn can_be_heard() -> Bool {
  not mute.is_muted and audio.state is :playing(context, _) and context.state == :running
}

fn add_unsent(slips: [Slip]) {
  claim identical(@unsent, old @unsent + slips)

  @unsent.extend(slips)
}

fn take_unsent() -> List<Slip> {
  claim identical(result, old @unsent) and @unsent.is_empty()

  replace(edit @unsent, [])
}

// The joints of an old coaster mean nothing on a new one.
pub fn forget_unsent() { @unsent.clear() }

// How many seconds a slip's light has to wait, to be seen as it's heard.
pub fn lag() -> F64 {
  context = audio.context else return 0.0
  device = if context.supports("outputLatency") { context.output_latency } else { 0.0 }
  park.screen.pace.delay + limiter.delay + context.base_latency + device - screen_latency
}

// Hands the slips to the synthesizer as they come, for as long as the page is open.
pub fn keep_sending(edit player: Kept<Synth>) {
  loop {
    await until not @unsent.is_empty()
    (seed, lumber) = (park.coaster.trestle.seed, park.coaster.lumber)
    await send_unsent(edit player, seed, lumber, park.screen.pace, park.coaster.seconds())
  }
}

fn send_unsent(edit player: Kept<Synth>, seed: Seed, lumber: Lumber, pace: Pace, reached: F64) {
  claim take_unsent.calls.size == 1 and Kept.run.calls.size == 1

  slips = take_unsent()
  await player.run((edit it) => {
    // The synthesizer plays these slips once, in this coaster's voice, and at its screen's pace.
    claim Synth.play.calls.size == 1
    claim before Synth.play(_, played) {
      identical(played, slips) and Synth.follow(seed: seed, lumber: lumber) called
    }

    claim Synth.play(pace: pace, reached: reached) called

    it.follow(seed, lumber)
    it.play(slips, pace, reached)
  })
}
