# The Groaning Coaster

Lean on an old wooden roller coaster, and hear each joint creak. There are no recordings. A load
spreads through the frame, a joint sticks until it can't, and each tiny slip rings the beams that
are bolted to it. Slow slips are ticks, and fast ones run together into a groan.

    stet run --watch    # serves the page
    stet release        # writes the site to site/dist

It's written in Stet, whose pages are experimental. It has been tried only in Chromium. The sound
needs https or localhost, and starts just after your first click or key press.

## Playing it

- **Drag the train** along the rails, or press **Send the train** for a whole ride.
- **Pull on any timber** to sway the frame. One finger can tow while another pulls. A footing stays
  in the ground, so a pull on one goes to the top of its post, while the footing stays chosen.
- **Click a joint** to see its load, its grip and its beams, and to turn its own bolt. The footings
  are tier 0, as in "Joint 9–0", and a press on the ground under one chooses it too.
- **Press Hear it,** in the joint's panel, for one tick of that joint by itself. All its beams ring
  together, at the pitches in the table. It works on any joint, whatever else is going on, and
  interrupts nothing. Enter on the ringed joint does the same, so the arrows and Enter can try one
  joint after another. Holding Enter gives only one tick.
- **Change its voice** with the bolts, a soaking or another timber, or let the wind play it.
- **Build another** from a seed. The seed is in the address, so a link shares the trestle. A new
  coaster keeps your timber, weather and All bolts, and a reload resets them. If you were holding
  the old one, take hold again. **A rebuild or Replay discards bolts that were turned one by one,**
  and Back doesn't restore them.
- **With a keyboard,** tab to the train and use the arrows, with Shift to hurry. Or tab to the
  ringed joint, and choose with the arrows. In a narrow window, the picture scrolls to follow them.
- **Hold Space** on the ringed joint to lean slowly. The pull begins at nothing, to the right, and
  draws away evenly until it reaches 14.1 kN after 10 s. Press Space with Shift down to shove that
  hard at once. While Space is held, an arrow points the pull left, right, up or down, and chooses
  no joint. Key repeat makes no difference. Losing the focus or rebuilding lets go, and then Space
  has to be pressed afresh.

## Takes

The buttons are under the picture. Record and Replay each turn into Stop while they run. Pressing
Record, its Stop or Save sound leaves any hold alone: use a second finger, Enter while the mouse
pulls, or the mouse while Space does.

**Record** begins a take at once, even in mid-groan or mid-ride, and shows the running time.
- A take holds the coaster as it stood, and all that's then done to it: pulls, tows, rides, bolts,
  Soak, Wind, Timber and Hear it.
- It ends at Stop, on a rebuild, or after 60 s of the coaster's time, and play carries on. The page
  then shows its seed, length and number of slips. However it ends, Record ignores any press that
  begins in the next 0.5 s.
- There's one take. A new one replaces it, unless nothing slipped: then the page says so, and keeps
  the old one. A take outlasts a rebuild, but not a reload.
- Replay and Save sound are disabled without a take, and while recording. Record is disabled during
  a replay.

**Replay** lets go of any hold, and puts the coaster back as the take found it: seed and address,
train, sway, bolts, dials and counts. That jump makes no slip of its own.
- It then performs the take again, and shows how far it has got. The rope, train and dials move by
  themselves, and the joints really slip and light up.
- It chooses no joint, except as a change of seed does. Its pulls, turns and presses of Hear it go
  to the joints that they first went to. If it changes the seed, Back returns to the seed before.
- Mute, and choosing a joint with the arrows, leave it running. So does Hear it, which adds its tick
  to what's heard and counted, but not to the take.
- Turning a dial or changing Timber lets it play on in the new voice. The take's own later turns
  still happen, and the take itself never changes.
- Pressing the frame or the train, Space on the ring, the train's keys or button, and rebuilding
  each end it, and then act as usual. A replay never counts as the first hold.
- However it ends, by Stop too, its pull lets go, and the coaster carries on from there.

**Save sound** downloads a WAV file that's named for the take's seed, such as
groaning-coaster-1927.wav. It's 16-bit stereo at 32,000 samples a second, and as long as the take
plus 2 s to ring out.
- It has the take's own slips and no others, each within 10 ms of its moment, in the voice that it
  had then. It has the speaker's echo and loudness, and is never clipped.
- Mute, a slow screen, a stall and whatever has been played since make no difference to it.
- Saving makes no sound. The page shows that it's busy, and stays playable. If saving fails, it says
  so and keeps the take.
- **Save sound does nothing while it reads "Saving…",** even if there's a newer take. The file that
  then arrives is the earlier take's.
- The file is worked out by performing the take again. On a slow test machine that took 10 s for a
  25 s ride, and about a minute for 60 s of the roughest shaking.

## How it behaves

- **It keeps real time down to 10 frames a second,** and slips keep their spacing. Under 10, it may
  run in slow motion, and does once frames take over 120 ms. Coming back to a hidden tab plays no
  backlog.
- **Under 20 frames a second, the sound waits 150 ms in place of 50,** and the lights wait with it.
  A screen that slows in the middle of a groan, even for one frame of 67 to 120 ms, leaves one hole
  in it of up to 100 ms. Once the screen has sped up for five frames, both go back to 50 ms when
  the tape next says Silent. Those 50 ms begin as a frame ends, so at 20 frames a second or more, a
  creak may be out of place by up to a frame.
- **A stall in the middle of a sound** may leave it out of step with its lights until the next
  silence, since a hitch in a groan would be worse.
- **If the sound can't be loaded,** the page says so, and each later press tries again. The notice
  goes when the sound starts, and the slips that were missed aren't played late. A browser that
  really can't play gets a notice of its own.
- **Mute silences everything within 0.1 s,** echo included, by a short fade.
- **A press does what its button said as the press began.** So one that begins on Stop or Pull the
  brake starts nothing, even if there's nothing left to stop by the time it ends. A seed that was
  being typed is still built. Likewise, one that begins on Mute never unmutes. Holding Enter presses
  those buttons only once.
- **A Space or Enter that went down elsewhere presses no button,** by its repeats or its release. A
  click on Mute, Send the train or Build another still ends Space's pull, since it takes the focus.
- **The first hold keeps its pull.** Whatever took hold of the frame first, a pointer or Space,
  keeps it until it lets go. Meanwhile another press on the frame, or Space, does nothing, and the
  arrows choose no joint. Likewise, the first pointer on the train keeps the train.
- **While a pointer holds the frame, the picture stays put.** It doesn't follow a ride, the train's
  keys or the focus until that pointer lets go. Scrolling on purpose still moves it, by the wheel, a
  swipe or a key such as Down, and so changes the pull.
- **A mouse that moves with no button down holds nothing,** even if its release was never reported.
  Its rope goes, or its train stops where it was last towed to. Any other hold stays.
- **Hear it makes a real slip,** since every creak comes from one. It nudges that joint alone just
  past its grip, so the tick is counted, lit, put on the tape and recorded like any other. It's the
  joint's own slow tick, even in mid-groan, and so is louder on a tighter bolt. The nudge is over
  too soon for Load to show it, and leaves the joint's load as it was. Presses that arrive in the
  same frame sound 50 ms apart, and one that's still waiting for its frame is lost in a rebuild or
  as a replay begins.
- **Hear it can be pressed during a hold,** by the mouse, a second finger, Enter or Space. A click
  on it leaves the focus on the ring, the train, a dial or the seed, if that's where it was.
- **A footing feels only the tilt of its post,** and not the train's weight.
- **Send the train** sends it to whichever stop is further away. So after a brake past halfway, it
  goes back the way it came.
- **A second finger can't press Mute, Send the train or Timber,** though it can turn a dial.
- **A click on a joint doesn't give the ring the focus,** so Enter does nothing until you tab to it.
- **The slow lean doesn't always give separate ticks.** It mostly creaks on seed 185, and on seed
  1927 with All bolts at 0%.
- **Just under 10 frames a second, time slows abruptly.** With a frame every 128 ms, the 16 s ride
  takes 41 s.
- **A recording can't be canceled,** and misses a press of Hear it in the same frame as Stop.
- **"The sound couldn't be saved" stays until the next try,** even beside a newer take.
- **The 0.5 s pause is Record's alone.** A double click on a replay's Stop, or on Pull the brake,
  starts it again.

## Known bugs

Each of these begins on a fresh page at seed 1927.

- **After a seed is typed on a page that's scrolled down, the next press is lost.** In a window of
  390 by 844 pixels, scroll down to Seed and type 7, without Enter. Press Oak. Seed 7 is built and
  the page jumps to its top, but the timber is still Pine. Send the train and Record are lost too.
- **Two overlapping taps on Hear it give one tick.** Put a finger on it, put a second one on it
  0.2 s later, and lift the first 30 ms after that. The joint counts one slip, and should count two.
- **During a ride in a narrow window, the picture doesn't follow the arrows.** At 600 by 800, send
  the train. After 11 s, press Left on the ring. Joint 8–7 is chosen, but is off the left edge.
- **On a narrow phone, the dials jump while the coaster sounds.** At 360 by 800, send the train, and
  after the ride set Wind to 100%. From 1,000 slips on, everything under the tape's heading drops
  23 pixels whenever that says Groaning.
- **The tape can show another coaster's slips, and can lose its own.** Wait 3 s, and press Record.
  After 3 s more, press Hear it and then Stop. Press Build another, shove with Shift and Space for
  2.5 s, and press Replay half a second later. The other coaster's groans scroll by, beside
  "0 slips". Or, at 1400 by 900, press Hear it five times and empty Seed. The five dots vanish.

## The rules that it keeps

"Proved" means that the compiler has shown it for every input. All the proofs share three limits:
- **The controls are only tested.** The proofs don't show that a click, touch or key reaches the
  coaster as the right action, once, and with nothing else. Nor do they cover the focus, scrolling
  or what the page shows.
- **What you hear is only tested.** The proofs follow a slip as far as the blow that it gives to a
  beam. They don't say when that blow lands, or that it makes any sound.
- They say nothing of code that crashes or hangs, and those about the page rest on Stet's
  experimental model of one.

**A joint slips only when its load exceeds its grip.**
- Proved: in each millisecond, a joint slips exactly when its own load is over its own bolt's grip.
  The only other slip is that of Hear it, whose nudge brings its own load, just over the grip. Under
  any ordinary force, a slip lessens the load that caused it. A grip moves toward what its bolt and
  the wetness give, and is never under 100 N. A tighter bolt settles to a harder grip.
- Only tested: working out the force on each joint from the train, the hand and the wind, and how it
  creeps in.

**Every creak comes from a counted slip at a particular joint.** Slips are still counted and lit
while the sound is muted or starting.
- Proved: each joint's count rises by just its own slips, in a replay too. Only a counted slip
  strikes a beam, whether for the speaker or for a file. A slip that reaches the synthesizer gives
  one blow to each of its joint's beams, and none to any other. A silent synthesizer stays silent
  until it's given a slip.
- Only tested: that no slip is lost on its way to the synthesizer, that a blow lands once and dies
  away, and that even the faintest is above -72 dB. Also that the built page is silent at rest, and
  plays the samples that the rules give, through a ride, changes of voice, muting and a rebuild.

**One press of Hear it gives one tick, from the chosen joint's beams and no others. It never ends a
hold, or stops the train.**
- Proved: a press asks for one nudge, at the chosen joint, and holding Enter on the ring asks for no
  more. A nudge makes that joint slip once, in the next millisecond, or 50 ms after a nudge that it
  waited behind. Apart from that joint's count, it changes no joint, bolt or dial, nor the frame,
  the train or a pull. It ends no recording or replay.
- Only tested: that the press itself leaves a hold and the train alone, and that a ride or a lean
  gains no other slip. Also that the tick is plainly audible at every joint of two seeds. At three
  joints of the built page, it begins within 0.3 s, has the table's notes and is silent within 2 s.

**Left alone, a replay gives exactly the take's slips,** at the same joints and moments.
- Proved: a recording misses nothing that's done to the coaster, and counts its slips rightly. A
  replay begins from the very coaster that the take found, whatever has been played since. It gives
  the take's slips in order, at any frame rate, and lets go of its pull as it ends. A take lasts for
  at most 60 s, and only a newer one with a slip replaces it. The proof takes it that the same sums
  always give the same answers.
- Only tested: which controls end a replay and which leave it running, and that the address and the
  chosen joint follow it.

**A saved file has the take's own slips, and is never clipped.**
- Proved: the file's synthesizer is given each of the take's slips once, and no other. The file is
  as long as the take plus 2 s, and every sample fits in 16 bits.
- Only tested: that the file holds the sound of those slips, each at its moment and in its voice.
  Also the echo, that no peak is cut flat, the file's header and name, and that a failure to save is
  reported. In the built page, a ride's file is as loud as its replay in every tenth of a second.

**Recording and saving never change what's being played.**
- Proved: beginning or ending a recording leaves the coaster as it is, and meanwhile it does just
  what it would have done anyway. The file is worked out on a copy of the take's coaster.
- Only tested: that pressing their buttons leaves a hold alone, and that the page can be played
  while it saves.

**A press that begins on Stop or Pull the brake never starts anything.**
- Proved: only their own buttons start a recording, a replay or a ride, and only for a press that
  the page takes as a start. A replay can still send the train, as its take did.
- Only tested: how the page takes each press, by mouse, finger, Space or Enter, whatever happens
  before it ends. Also Record's 0.5 s.

**From 0.1 s after Mute until you press Unmute, nothing reaches the speaker.**
- Proved: only that button asks to unmute, and only for a press that the page takes as Unmute's.
- Only tested: how the page takes each press, and that a key from elsewhere presses nothing. Also
  the silence: the beams and their echo fade evenly over 30 ms, and every sample after that is 0,
  even if the sound only loads later. An audio device's own latency comes on top.

**At 10 frames a second or more, the coaster keeps real time.**
- Proved: the coaster lives through every millisecond of a frame of up to 100 ms, and through at
  most 120 ms of any frame. At 20 frames a second or more, the sound's wait never grows. It shrinks
  only when the page finds that all is silent.
- Only tested: measuring the frames, finding a silence, and that slips are heard with their true
  spacing. With a frame every 100 ms, and with uneven ones, the built page's ride has a fast
  screen's length, slips and loudness, and no gaps.

**A joint lights up as it sounds.** The light waits for the sound, allowing for the page's own wait
and the delay that the browser reports.
- Proved: the lamps get every slip once. A joint's lamp is at full glow once its slip has waited its
  time, and nothing else makes it brighter.
- Only tested: that the light and the sound come together, that the right joint is painted, and that
  its lamp goes out. With a frame every millisecond, they begin within 3 ms of each other on three
  made-up audio devices, and also after a stall in a silence or a spell of slow frames. With a frame
  every 100 ms, they begin within a frame.
- Neither: how closely they line up on a real device, where the light allows 30 ms for the screen.
  A stall in the middle of a sound may leave it about 50 ms early or late, or more on a slow screen,
  until the next silence. In slow motion, the lights fall further behind.

**The sound at the speaker never goes over full scale.** The beams and their echo go through a
limiter together. It looks 5 ms ahead, and turns both ears down before any peak over 0.9.
- Proved: every sample that leaves the limiter is a number from -1 to 1, whatever goes in. A silent
  limiter stays silent until it's given a sound.
- Only tested: that nothing reaches the speaker any other way, that no peak is cut flat, and that
  gentle sound comes through untouched. Also that a NaN or an infinity costs only its own sample,
  and that a ride echoes, with an RMS within 0.5 dB of 0.0745.

**Every joint that's counted can be chosen, and its bolt turned.** A press beside a car takes the
train, so for a joint that's right under it, use the arrows or move the train.
- Proved: the joint that's found for a point is the nearest one, however the frame has swayed.
  Turning one bolt sets that bolt and no other.
- Only tested: that a press chooses that joint, that the arrows reach every joint, and that This
  bolt turns the chosen joint's.

**The first hold keeps its pull.**
- Proved: while the frame is held, no press on the picture, Space or arrow takes it or chooses a
  joint. No other pointer on the picture moves the pull or ends it, and Space doesn't end a
  pointer's. While a pointer has the train, no other pointer takes it, tows it or lets go of it. A
  replay is no hold: a press on the frame ends it.
- Only tested: telling one pointer from another, and that a first press does take hold.
- The rule stops at the picture and the ring. A click elsewhere can take the focus, and so end
  Space's pull, and the train's keys and button work even while it's held.

**A pointer's pull changes only when you move the pointer or scroll.**
- Proved: while a pointer holds the frame, the keys on the train and the ring's arrows don't ask to
  scroll. A pointer that lets go has no hold left, and ends no other.
- Only tested: that a ride, the focus and the other controls leave the picture where it is, and that
  a mouse with no button down lets go.
- Resizing or zooming the window moves the picture under the pointer, and counts as scrolling.

**Of two beams in the same wood and thickness, the longer always rings lower.**
- Proved: the longer has the lower pitch, for every wood, wetness and thickness, and any two lengths
  in whole centimeters from 0.5 to 10 m. Wetter wood has a lower pitch too. Each beam is as long as
  the gap that it spans, to the centimeter, and the synthesizer is always given that beam's own
  pitch.
- Checked as a trestle is built: that each beam is from 0.5 to 10 m long.
- Only tested: that this pitch is the one that's shown and the lowest note that's played, so that
  1 cm more is heard lower. That's tried on any wood, wetness and thickness, at lengths up to 6 m.
  No seed builds a longer beam.

**Slow pressure gives separate ticks, and faster pressure gives a groan.**
- Proved: Space's slow lean advances with every millisecond for 10 s, and then stops. A key's repeat
  never begins a pull or points one.
- Only tested: the ticks and the groans themselves, on one joint, on whole coasters and by keyboard,
  and the strength and direction that each key gives.

**The tape's labels can be read however full it is,** since its dots pass behind them. This is only
tested, by pictures of the built page at widths from 320 to 1400 pixels.

**Each control is inside its panel, and only the picture scrolls sideways.** A six-digit seed and
the beams' table can be read whole. This is only tested, in one set of fonts, at every width from
320 to 1400 pixels, with touch and with a mouse.

**A failed load doesn't silence the visit.** This is only tested, with four kinds of failure, and
four kinds of browser that really can't play.

The pitches follow the formula for a real wooden bar. The stiffnesses and grips are chosen for play,
and aren't an engineer's. The sound was tuned from its spectrograms, and not by ear.

## The code

- site/src/rules/ has the physics and the synthesizer, with their claims. Begin with joint.stet, and
  then coaster.stet and synth.stet. pace.stet keeps time with the screen. deck.stet records and
  replays, and mixdown.stet makes a take's file.
- site/src/picture/ paints the scene.
- In site/src/, park.stet has the state, hands.stet the gestures, presses.stet what a press on a
  button means, speaker.stet the browser's audio and saver.stet the download. The other files are
  views, and app.stet has the claims about which code may call what.
- The scripts in test/ listen to the built page in Chromium, look at its tape, measure its
  controls and cut off its server. Those on loudness, timing, muting, playback, Hear it and lost
  releases stop its clocks, so the machine's speed can't change their results.

To check it all, run `stet prove --thorough`, and then `stet test --thorough --scripts`. The longest
take needs a few minutes, so it's checked apart: `stet build`, and then
`SITE=site/tmp/site slow/longest_take.mjs`.

The page uses Stet's look, icons and data table. It leaves out extra/zoomable, where a drag pans the
picture, since here a drag pushes on it. It leaves out the shortcuts widget, whose keys run one
command each, since these are held and belong to whatever has the focus. Its hints and its
notices stay on the page, beside what they're about, so it has no tooltips or toasts.
