import icons { Icon }
import ./audio
import ./hands
import ./inspector { Inspector }
import ./mute
import ./park
import ./presses { Switch }
import ./recorder { Recorder }
import ./rules/coaster { Coaster }
import ./rules/deck { Deck }
import ./rules/joint { Joint }
import ./rules/mixdown
import ./rules/resonator { Resonator }
import ./rules/synth { Synth }
import ./scrolling
import ./speaker
import ./stage { Stage }
import ./tape { Tape }
import ./workshop { Workshop }

// Only a coaster's step or a nudge can make a joint slip, so the claims on those cover every slip.
claim never uses Joint.bear except [Coaster.step, Joint.nudge]
claim never uses Joint.nudge except [Coaster.give_nudge]

// From there, one way leads to the speaker's beams and one to a file's. Each function on them
// claims what it hands on.
claim never uses Coaster.step except [Coaster.advance]
claim never uses Coaster.give_nudge except [Coaster.advance]
claim never uses Coaster.advance except [Deck.advance, mixdown.wav]
claim never uses Deck.advance except [park.advance]
claim never uses speaker.play except [park.advance]
claim never uses speaker.add_unsent except [speaker.play]
claim never uses speaker.take_unsent except [speaker.send_unsent]
claim never uses Synth.play except [speaker.send_unsent]
claim never uses Synth.play_on_time except [mixdown.wav]
claim never uses Resonator.strike except [Synth.play, Synth.play_on_time]
claim before Synth.play(_, played) { speaker.take_unsent returned played }

// Only these choose a joint, change a pull or tow the train, so the claims on holds cover them all.
claim never uses park.choose except [hands.take_frame, hands.press_arrow]
claim never uses park.pull except [hands.drag, hands.press_space]
claim never uses park.aim except [hands.press_arrow]
claim never uses park.stop_pulling except [hands.let_go_of_frame]
claim never uses park.tow except [hands.take_train, hands.drag, hands.press_on_train]

// Only Hear it and Enter on the ring ask for a nudge.
claim never uses park.nudge_chosen except [inspector.hear, hands.press_enter]

// A replay begins only once every hold has been let go.
claim before park.replay() { hands.let_go_of_everything called }

// Only its own button starts a recording, a replay or a ride, and each claims which presses do.
claim never uses Deck.record except [recorder.press_record]
claim never uses Deck.replay except [recorder.press_replay]
claim never uses park.dispatch except [press_ride]

// Only its own button mutes the sound or unmutes it.
claim never uses mute.set_muted except [press_mute]

view Page() {
  // A mouse may start the sound as it presses, but a finger only as it lifts.
  <main
    class="dark"
    on.pointerdown={if not event.touch { audio.wake() }}
    on.pointerup={audio.wake()}
    on.keydown={
      if not event.repeat { audio.wake() }
      scrolling.swallow_space(event)
    }
  >
    <header class="marquee">
      <h1>"The Groaning Coaster"</h1>
      <p>
        "Turn your sound up, and lean on it. Go slowly for ticks, and faster for a groan."
        <span class="swipe">" Swipe the sky to see the rest."</span>
      </p>
    </header>
    <Stage/>
    <Platform/>
    <Recorder/>
    <div class="bench">
      <Workshop/>
      <Tape/>
      <Inspector/>
    </div>
  </main>
}

type RideOffer = send | brake

fn press_ride(offer: RideOffer) {
  claim (park.dispatch called) == (offer == :send)

  if offer == :send { park.dispatch() } else { park.brake() }
}

type MuteOffer = mute | unmute

fn press_mute(offer: MuteOffer) {
  claim before mute.set_muted(is_wanted) { is_wanted == (offer == :mute) }

  mute.set_muted(offer == :mute)
}

table notice(trouble: audio.Trouble) -> Str {
  :wont_play  => "This browser won't play the sound, but the joints still light up."
  :not_loaded => "The sound couldn't be loaded. Another press will try again."
}

// The strip under the picture, with its buttons and its key.
view Platform() {
  <div class="platform">
    <Switch
      kind={:platform}
      class="primary"
      offer={if park.is_riding { RideOffer.brake } else { RideOffer.send }}
      on.press={press_ride(value)}
    >
      if park.is_riding { "Pull the brake" } else { "Send the train" }
    </Switch>
    <Switch
      kind={:platform}
      offer={if mute.is_muted { MuteOffer.unmute } else { MuteOffer.mute }}
      on.press={press_mute(value)}
    >
      <Icon name={if mute.is_muted { icons.volume_x } else { icons.volume_2 }}/>
      if mute.is_muted { "Unmute" } else { "Mute" }
    </Switch>
    if audio.trouble is some(trouble) {
      <span role="alert" class.passing={trouble == :not_loaded}>{notice(trouble)}</span>
    }
    <ul class="legend">
      <li class="squeezed">"Squeezed"</li>
      <li class="stretched">"Stretched"</li>
      <li class="slipping">"A joint slips"</li>
    </ul>
  </div>
}
