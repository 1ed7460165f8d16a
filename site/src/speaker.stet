// Carries slips to the synthesizer, which runs on the browser's audio thread.
import browser
import sound
import worker { Kept }
import ./park
import ./rules/echo
import ./rules/joint { Slip }
import ./rules/limiter { Limiter }
import ./rules/pace { Pace }
import ./rules/resonator { sample_rate }
import ./rules/synth { Synth }
import ./rules/timber { Lumber }
import ./rules/trestle { Seed, Trestle }

// A painted frame takes about this many seconds to reach the eye.
const screen_latency = 0.03

// Mute fades the sound out over this many seconds, since a sudden cut would click.
const fade_time = 0.03

// A browser allows sound only after a click or a key press, so this is made at the first one.
var audio: AudioContext? = none
var volume: GainNode? = none
var is_playing = false
var unsent = List<Slip>()

// There has been a press since `audio` was made, which is owed a try if this one fails.
var is_try_owed = false

// Only a load is worth trying again.
pub type Trouble = wont_play | not_loaded

pub var is_muted = false
pub var trouble: Trouble? = none

pub fn wake() {
  @is_try_owed = @audio is not none
  if @audio is none and @trouble != :wont_play {
    @audio = open_audio()
    if @audio is none { @trouble = :wont_play }
  }

  if @audio is some(context) and context.state != :running { resume(context) }
}

// A screen reader may click with no pointer or key.
task wake_on_clicks { document.on_click(_ => wake()) }

// A page that has no https has no audio thread.
fn open_audio() -> AudioContext? {
  if not window.supports("AudioContext") { return none }
  context = AudioContext(sample_rate: sample_rate) catch _ { return none }
  if context.supports("audioWorklet") { return context }
  close(context)
  none
}

// A request that comes too early never ends, so it mustn't hold up the next one.
action resume(context: AudioContext) {
  overlap if running

  await context.resume() catch _ {
    if @audio == context { @trouble = :wont_play }
  }
}

action close(context: AudioContext) {
  overlap if running

  await context.close() catch _ {}
}

// A context remembers that its script didn't load, so the next try needs a new one.
fn give_up(context: AudioContext) {
  if @trouble is none { @trouble = :not_loaded }
  @audio = none
  close(context)
  if @is_try_owed { wake() }
}

pub fn set_muted(is_wanted: Bool) {
  claim @is_muted == is_wanted

  if @volume is some(node) {
    fade(node, if is_wanted { 0.0 } else { 1.0 })
  }

  @is_muted = is_wanted
}

// It sets off from wherever an earlier fade has got to.
fn fade(node: GainNode, to: F64) {
  (now, from) = (node.context.current_time, node.gain.value)
  node.gain.cancel_scheduled_values(now)
  node.gain.set_value_at_time(from, now)
  node.gain.linear_ramp_to_value_at_time(to, now + fade_time)
}

pub fn play(slips: [Slip]) {
  claim add_unsent.calls.size <= 1
  claim slips.is_empty() or can_be_heard returned false or add_unsent(slips) called
  claim before add_unsent(_) { can_be_heard returned true }

  if not slips.is_empty() and can_be_heard() { add_unsent(slips) }
}

fn can_be_heard() -> Bool { not @is_muted and @is_playing and @audio?.state == :running }

fn add_unsent(slips: [Slip]) {
  claim identical(@unsent, old @unsent + slips)

  @unsent.extend(slips)
}

fn take_unsent() -> List<Slip> {
  claim identical(result, old @unsent) and @unsent.is_empty()

  replace(edit @unsent, [])
}

// The joints of an old coaster mean nothing on a new one.
pub fn forget_unsent() { @unsent.clear() }

// How many seconds a slip's light has to wait, to be seen as it's heard.
pub fn lag() -> F64 {
  context = @audio else return 0.0
  device = if context.supports("outputLatency") { context.output_latency } else { 0.0 }
  park.screen.pace.delay + limiter.delay + context.base_latency + device - screen_latency
}

task synthesize {
  restart on @audio

  context = @audio else return
  (first_seed, first_lumber) = (park.coaster.trestle.seed, park.coaster.lumber)
  kept_synth = await sound.keep(
    context,
    () => Synth(Trestle(first_seed), first_lumber),
    Synth.fill,
    channels: 2,
  )
  kept_limiter = await sound.keep(context, () => Limiter(), Limiter.limit, channels: 2)
  var (some((beams, player)), some((outlet, _))) = (kept_synth, kept_limiter) else {
    give_up(context)
    return
  }

  connect(beams, outlet, context)
  @is_playing = true
  if @trouble == :not_loaded { @trouble = none }
  loop {
    await until not @unsent.is_empty()
    (seed, lumber) = (park.coaster.trestle.seed, park.coaster.lumber)
    await send_unsent(edit player, seed, lumber, park.screen.pace, park.coaster.seconds())
  }
}

fn send_unsent(edit player: Kept<Synth>, seed: Seed, lumber: Lumber, pace: Pace, reached: F64) {
  claim take_unsent.calls.size == 1 and Kept.run.calls.size == 1

  slips = take_unsent()
  await player.run((edit it) => {
    // The synthesizer plays these slips once, in this coaster's voice, and at its screen's pace.
    claim Synth.play.calls.size == 1
    claim before Synth.play(_, played) {
      identical(played, slips) and Synth.follow(seed: seed, lumber: lumber) called
    }

    claim Synth.play(pace: pace, reached: reached) called

    it.follow(seed, lumber)
    it.play(slips, pace, reached)
  })
}

// The echo adds to the beams' own sound, so the two go through Mute and the limiter together.
fn connect(beams: AudioNode, outlet: AudioNode, context: AudioContext) {
  response = AudioBuffer(length: echo.size, number_of_channels: 2, sample_rate: sample_rate)
  for ear in 0..2 {
    response.copy_to_channel(Float32Array(echo.response(ear)), ear)
  }

  fairground = ConvolverNode(context, buffer: response, disable_normalization: true)
  mixed = GainNode(context, gain: if @is_muted { 0.0 } else { 1.0 })
  beams.connect(mixed)
  beams.connect(fairground)
  fairground.connect(mixed)
  mixed.connect(outlet)
  outlet.connect(context.destination)
  @volume = mixed
}
