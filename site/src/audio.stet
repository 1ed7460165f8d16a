// Opens the browser's audio, loads the synthesizer onto its thread, and tries again if that fails.
import browser
import sound
import ./mute
import ./park
import ./rules/limiter { Limiter }
import ./rules/resonator { sample_rate }
import ./rules/synth { Synth }
import ./rules/trestle { Trestle }
import ./speaker
import ./wiring

// A browser allows sound only after a click or a key press, so it's unopened until the first one.
pub type State = unopened | loading(AudioContext) | playing(AudioContext, volume: GainNode) | failed

// Only a load is worth trying again.
pub type Trouble = wont_play | not_loaded

pub var state = State.unopened

// What the visitor is told. A failed load's notice stays through the next try, until it's playing.
pub var trouble: Trouble? = none

pub live context: AudioContext? = match @state {
  :loading(opened) | :playing(opened, _) => opened
  :unopened | :failed => none
}

// Every press calls this.
pub fn wake() {
  match @state {
    :unopened | :failed => open()
    :loading(opened) => {
      resume_if_suspended(opened)
      retry_if_load_fails()
    }
    :playing(opened, _) => resume_if_suspended(opened)
  }
}

// A screen reader may click with no pointer or key.
task wake_on_clicks { document.on_click(_ => wake()) }

// However many presses come during a load, they get one try between them.
action retry_if_load_fails() {
  skip if running

  await until @state is not :loading(_)
  if @state is :failed { open() }
}

fn open() {
  if @trouble == :wont_play { return }
  opened = new_context() else {
    @state = :failed
    @trouble = :wont_play
    return
  }

  @state = :loading(opened)
  resume_if_suspended(opened)
}

// A page that has no https has no audio thread.
fn new_context() -> AudioContext? {
  if not window.supports("AudioContext") { return none }
  opened = AudioContext(sample_rate: sample_rate) catch _ { return none }
  if opened.supports("audioWorklet") { return opened }
  close(opened)
  none
}

// A request that comes too early never ends, so it mustn't hold up the next one.
action resume_if_suspended(opened: AudioContext) {
  overlap if running

  if opened.state == :running { return }
  await opened.resume() catch _ {
    if @context == opened { @trouble = :wont_play }
  }
}

action close(opened: AudioContext) {
  overlap if running

  await opened.close() catch _ {}
}

task load_and_play {
  restart on @context

  opened = @context else return
  (seed, lumber) = (park.coaster.trestle.seed, park.coaster.lumber)
  kept_synth = await sound.keep(opened, () => Synth(Trestle(seed), lumber), Synth.fill, channels: 2)
  kept_limiter = await sound.keep(opened, () => Limiter(), Limiter.limit, channels: 2)
  var (some((beams, player)), some((limiting, _))) = (kept_synth, kept_limiter) else {
    // A context remembers that its script didn't load, so the next try needs a new one.
    close(opened)
    @state = :failed
    if @trouble is none { @trouble = :not_loaded }
    return
  }

  @state = :playing(opened, wiring.connect(beams, limiting, opened, mute.gain(mute.is_muted)))
  if @trouble == :not_loaded { @trouble = none }
  await speaker.keep_sending(edit player)
}
