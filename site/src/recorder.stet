// The strip that records a take, plays it again and saves its sound.
import icons { Icon }
import ./hands
import ./park
import ./presses { Button, Kind, Switch }
import ./rules/deck { Deck }
import ./rules/takes { Take }
import ./saver

type RecordOffer = start | stop | nothing
type ReplayOffer = start | stop

// A press that comes this soon after a recording's end was meant for its Stop.
const pause_after_recording = 500ms

// It's too soon from when a recording begins until that pause is over.
var is_too_soon = false

live record_offer: RecordOffer = if park.is_recording {
  :stop
} else if @is_too_soon {
  :nothing
} else {
  :start
}

task time_pause {
  restart on park.is_recording

  if not park.is_recording { await sleep(pause_after_recording) }
  @is_too_soon = park.is_recording
}

pub view Recorder() {
  live is_replaying = park.deck.mode is :replaying(_)

  <section class="recorder" aria-label="Recorder">
    // A press that lands between the buttons leaves the focus alone too.
    <div class="keys" on.mousedown={presses.guard_focus(Kind.recorder.focus, event)}>
      <Switch
        kind={:recorder}
        class="record"
        offer={@record_offer}
        is_disabled={@is_replaying}
        on.press={press_record(value)}
      >
        <Icon name={if park.is_recording { icons.square } else { icons.circle }}/>
        if park.is_recording { "Stop" } else { "Record" }
      </Switch>
      <Switch
        kind={:recorder}
        offer={if @is_replaying { ReplayOffer.stop } else { ReplayOffer.start }}
        is_disabled={not park.deck.is_ready()}
        on.press={press_replay(value)}
      >
        <Icon name={if @is_replaying { icons.square } else { icons.play }}/>
        if @is_replaying { "Stop" } else { "Replay" }
      </Switch>
      <Button
        kind={:recorder}
        class="save"
        is_disabled={not park.deck.is_ready()}
        aria-busy={saver.save.running}
        on.press={if park.deck.kept is some(kept) { saver.save(kept) }}
      >
        <Icon name={icons.download}/>
        if saver.save.running { "Saving…" } else { "Save sound" }
      </Button>
    </div>
    <div class="readout">
      match park.deck.mode {
        :idle => {}
        :recording(draft) => <Running verb="Recording" done={draft.length()} whole={takes.longest}/>
        :replaying(done) => if park.deck.kept is some(kept) {
          <Running verb="Replaying" done={done} whole={kept.length()}/>
        }
      }
      <div class="notes" role="status">
        if park.deck.was_silent {
          <p class="notice">"Nothing slipped, so that wasn't kept."</p>
        }
        if saver.has_failed {
          <p class="notice">"The sound couldn't be saved. Try again."</p>
        }
        <p id="take">
          if park.deck.kept is some(kept) { {summary(kept)} } else { "No take yet." }
        </p>
      </div>
    </div>
  </section>
}

fn press_record(offer: RecordOffer) {
  claim (Deck.record called) == (offer == :start)

  match offer {
    :start => park.record()
    :stop => park.end_recording()
    :nothing => {}
  }
}

fn press_replay(offer: ReplayOffer) {
  claim (Deck.replay called) == (offer == :start)

  if offer == :start { replay() } else { park.end_replay() }
}

fn replay() {
  hands.let_go_of_everything()
  park.replay()
}

view Running(verb: Str, done: Size, whole: Size) {
  <div class="running">
    <span role="timer">"{verb} {seconds(done)} of {seconds(whole)} s"</span>
    <progress aria-label={verb} value={done} max={whole}></progress>
  </div>
}

fn seconds(milliseconds: Size) -> Text { (F64(milliseconds) / 1000.0).to_fixed(1) }

fn summary(kept: Take) -> Text {
  slips = kept.slip_count.with_noun("slip", "slips")
  "Take: seed {kept.start.trestle.seed}, {seconds(kept.length())} s, {slips}"
}
