// The way from the beams to the speaker.
import browser
import ./rules/echo
import ./rules/resonator { sample_rate }

// The echo adds to the beams' own sound, so the two go through the volume and the limiter together.
// This gives that volume, which begins at `gain`.
pub fn connect(beams: AudioNode, limiter: AudioNode, context: AudioContext, gain: F64) -> GainNode {
  response = AudioBuffer(length: echo.size, number_of_channels: 2, sample_rate: sample_rate)
  for ear in 0..2 {
    response.copy_to_channel(Float32Array(echo.response(ear)), ear)
  }

  fairground = ConvolverNode(context, buffer: response, disable_normalization: true)
  volume = GainNode(context, gain: gain)
  beams.connect(volume)
  beams.connect(fairground)
  fairground.connect(volume)
  volume.connect(limiter)
  limiter.connect(context.destination)
  volume
}
