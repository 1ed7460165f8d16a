// Mute, which turns down the beams and their echo together.
import browser
import ./audio

// Mute fades the sound out over this many seconds, since a sudden cut would click.
const fade_time = 0.03

pub var is_muted = false

pub fn gain(is_silent: Bool) -> F64 {
  if is_silent { 0.0 } else { 1.0 }
}

pub fn set_muted(is_wanted: Bool) {
  claim @is_muted == is_wanted

  if audio.state is :playing(_, volume) { fade(volume, gain(is_wanted)) }

  // This comes last for the claim's sake. The prover allows that any call to the browser may run a
  // handler, which could change the var again.
  @is_muted = is_wanted
}

// It sets off from wherever an earlier fade has got to.
fn fade(node: GainNode, to: F64) {
  (now, from) = (node.context.current_time, node.gain.value)
  node.gain.cancel_scheduled_values(now)
  node.gain.set_value_at_time(from, now)
  node.gain.linear_ramp_to_value_at_time(to, now + fade_time)
}
