// Plays the built page, and checks that its speaker gives just what the rules give when they're run
// by themselves. A slip that's lost, repeated or played in the wrong voice changes the samples.
import exec
import /site/src/rules/coaster { Coaster }
import /site/src/rules/echo
import /site/src/rules/synth { Synth }
import /site/src/rules/timber { Percent, Wood }
import /site/src/rules/trestle { Seed }

type Step = send_train | use_wood(Wood) | soak(Percent) | mute | unmute | build(Seed)

// Each step is followed by this many milliseconds of sound.
const pause = 800

const steps: List<Step> = [
  :send_train,
  :use_wood(:oak),
  :soak(100),
  :mute,
  :unmute,
  :build(42),
  :send_train,
  :use_wood(:spruce),
  :soak(30),
]

// The limiter holds this many samples back, and leaves sound as gentle as this untouched.
const held_back = 320

fn in_words(step: Step) -> Text {
  match step {
    :send_train => "click:Send the train"
    :use_wood(wood) => "click:{wood.label}"
    :soak(wetness) => "slide:Soak:{wetness}"
    :mute => "click:Mute"
    :unmute => "click:Unmute"
    :build(seed) => "build:{seed}"
  }
}

fn record_page() -> List<F64> {
  input = steps.map(step => "{in_words(step)}\npass:{pause}").join("\n")
  start = exec.Start { input_permit: exec.any_input() }
  printed = exec.output("node test/support/record.mjs", start, timeout: 8m, input: input.bytes)
  printed.lines().map(line => line.to_float() else panic("each line is a sample"))
}

// The beams' sound, where each slip goes straight to the synthesizer unless it's muted.
fn play_rules() -> List<F32> {
  var coaster = Coaster(1927), is_muted = false, sound = List<F32>()
  var synth = Synth(coaster.trestle, coaster.lumber)
  for step in steps {
    match step {
      :send_train => coaster.train.dispatch()
      :use_wood(wood) => coaster.lumber.wood = wood
      :soak(wetness) => coaster.lumber.wetness = wetness
      :mute => is_muted = true
      :unmute => is_muted = false
      :build(seed) => {
        lumber = coaster.lumber
        coaster = Coaster(seed)
        coaster.lumber = lumber
      }
    }

    for tick in 0..pause / 4 {
      // The audio thread makes four blocks at a time.
      for _ in 0..(if tick % 4 == 0 { 4 } else { 0 }) {
        var block = List.filled(256, F32(0.0))
        synth.fill(edit block)
        sound.extend(block)
      }

      slips = coaster.advance(4)
      if is_muted or slips.is_empty() { continue }
      synth.follow(coaster.trestle.seed, coaster.lumber)
      synth.play(slips)
    }
  }

  sound
}

// One sample of the beams' sound, with the echo of all that came before it in that ear.
fn with_echo(sound: [F32], at: Size, response: [F32]) -> F64 {
  var total = F64(sound[at])
  for ago in 0..min(response.size, at / 2 + 1) {
    total += F64(response[ago]) * F64(sound[at - 2 * ago])
  }

  total
}

// How much of the sound gets through, this many milliseconds into a step.
fn volume(step: Step, milliseconds: F64) -> F64 {
  faded = min(milliseconds / 30.0, 1.0)
  match step {
    :mute => 1.0 - faded
    :unmute => faded
    else => 1.0
  }
}

fn main() -> u8 {
  (heard, beams) = (record_page(), play_rules())
  responses = [echo.response(0), echo.response(1)]
  var is_passing = true
  for i, step in steps {
    var loudest = 0.0, worst = 0.0

    // Working out the echo is slow, so this tries a sample every 2 ms, in each ear by turns.
    for at in 64 * pause * i..min(64 * pause * (i + 1), beams.size - held_back) by 127 {
      milliseconds = F64(at / 2 - 32 * pause * i) / 32.0
      expected = with_echo(beams, at, responses[at % 2]) * volume(step, milliseconds)
      loudest = max(loudest, expected.abs())
      worst = max(worst, (heard[at + held_back] - expected).abs())
    }

    is_right = loudest > 0.01 and worst < 0.00001
    verdict = if is_right { "ok" } else { "FAILED" }
    Console.print("{verdict}: after {in_words(step)}, a peak of {loudest} is out by {worst}")
    if not is_right { is_passing = false }
  }

  if is_passing { 0 } else { 1 }
}
