# The Groaning Coaster

Lean on an old wooden roller coaster, and hear each joint creak. There are no recordings. A load
spreads through the frame, a joint sticks until it can't, and each tiny slip rings the beams that
are bolted to it. Slow slips are ticks, and fast ones run together into a groan.

    stet run --watch    # serves the page
    stet release        # writes the site to site/dist

It's written in Stet, whose pages are experimental. It has been tried only in Chromium. The sound
needs https or localhost, and starts just after your first click or key press.

## Playing it

- **Drag the train** along the rails, or press **Send the train** for a whole ride.
- **Pull on any timber** to sway the frame. One finger can tow while another pulls. A footing stays
  in the ground, so a pull on one goes to the top of its post, while the footing stays chosen.
- **Click a joint** to see its load, its grip and its beams, and to turn its own bolt. The footings
  are tier 0, as in "Joint 9–0", and a press on the ground under one chooses it too.
- **Press Hear it,** in the joint's panel, for one tick of that joint by itself. All its beams ring
  together, at the pitches in the table. It works on any joint, whatever else is going on, and
  interrupts nothing. Enter on the ringed joint does the same, so the arrows and Enter can try one
  joint after another. Holding Enter gives only one tick.
- **Change its voice** with the bolts, a soaking or another timber, or let the wind play it.
- **Build another** from a seed. The seed is in the address, so a link shares the trestle. A new
  coaster keeps your timber, weather and All bolts, and a reload resets them. If you were holding
  the old one, take hold again.
- **With a keyboard,** tab to the train and use the arrows, with Shift to hurry. Or tab to the
  ringed joint, and choose with the arrows. In a narrow window, the picture scrolls to follow them.
- **Hold Space** on the ringed joint to lean slowly. The pull begins at nothing, to the right, and
  draws away evenly until it reaches 14.1 kN after 10 s. Press Space with Shift down to shove that
  hard at once. While Space is held, an arrow points the pull left, right, up or down, and chooses
  no joint. Key repeat makes no difference. Losing the focus or rebuilding lets go, and then Space
  has to be pressed afresh.

## Takes

The buttons are under the picture. Record and Replay each turn into Stop while they run. Pressing
Record, its Stop or Save sound leaves any hold alone: use a second finger, Enter while the mouse
pulls, or the mouse while Space does.

**Record** begins a take at once, even in mid-groan or mid-ride, and shows the running time.
- A take holds the coaster as it stood, and all that's then done to it: pulls, tows, rides, bolts,
  Soak, Wind, Timber and Hear it.
- It ends at Stop, on a rebuild, or after 60 s of the coaster's time, and play carries on. The page
  then shows its seed, length and number of slips.
- There's one take. A new one replaces it, unless nothing slipped: then the page says so, and keeps
  the old one. A take outlasts a rebuild, but not a reload.
- Replay and Save sound are disabled without a take, and while recording. Record is disabled during
  a replay.

**Replay** lets go of any hold, and puts the coaster back as the take found it: seed and address,
train, sway, bolts, dials and counts. That jump makes no slip of its own.
- It then performs the take again, and shows how far it has got. The rope, train and dials move by
  themselves, and the joints really slip and light up.
- It chooses no joint, except as a change of seed does. Its pulls, turns and presses of Hear it go
  to the joints that they first went to. If it changes the seed, Back returns to the seed before.
- Mute, and choosing a joint with the arrows, leave it running. So does Hear it, which adds its tick
  to what's heard and counted, but not to the take.
- Turning a dial or changing Timber lets it play on in the new voice. The take's own later turns
  still happen, and the take itself never changes.
- Pressing the frame or the train, Space on the ring, the train's keys or button, and rebuilding
  each end it, and then act as usual. A replay never counts as the first hold.
- However it ends, by Stop too, its pull lets go, and the coaster carries on from there.

**Save sound** downloads a WAV file that's named for the take's seed, such as
groaning-coaster-1927.wav. It's 16-bit stereo at 32,000 samples a second, and as long as the take
plus 2 s to ring out.
- It has the take's own slips and no others, each within 10 ms of its moment, in the voice that it
  had then. It has the speaker's echo and loudness, and is never clipped.
- Mute, a slow screen, a stall and whatever has been played since make no difference to it.
- Saving makes no sound. The page shows that it's busy, and stays playable. If saving fails, it says
  so and keeps the take.
- The file is worked out by performing the take again. On a slow test machine that took 10 s for a
  25 s ride, and about a minute for 60 s of the roughest shaking.

## How it behaves

- **It keeps real time down to 10 frames a second,** and slips keep their spacing. Under 10, it may
  run in slow motion, and does once frames take over 120 ms. Coming back to a hidden tab plays no
  backlog.
- **Under 20 frames a second, the sound waits 150 ms in place of 50,** and the lights wait with it.
  A screen that slows in the middle of a groan, even for one frame of 67 to 120 ms, leaves one hole
  in it of up to 100 ms. Once the screen has sped up for five frames, both go back to 50 ms when
  the tape next says Silent. Those 50 ms begin as a frame ends, so at 20 frames a second or more, a
  creak may be out of place by up to a frame.
- **A stall in the middle of a sound** may leave it out of step with its lights until the next
  silence, since a hitch in a groan would be worse.
- **Mute silences everything within 0.1 s,** echo included, by a short fade.
- **The first hold keeps its pull.** Whatever took hold of the frame first, a pointer or Space,
  keeps it until it lets go. Meanwhile another press on the frame, or Space, does nothing, and the
  arrows choose no joint. Likewise, the first pointer on the train keeps the train.
- **Hear it makes a real slip,** since every creak comes from one. It nudges that joint alone just
  past its grip, so the tick is counted, lit, put on the tape and recorded like any other. It's the
  joint's own slow tick, even in mid-groan, and so is louder on a tighter bolt. The nudge is over
  too soon for Load to show it, and leaves the joint's load as it was. Presses that arrive in the
  same frame sound 50 ms apart, and one that's still waiting for its frame is lost in a rebuild or
  as a replay begins.
- **Hear it can be pressed during a hold,** by the mouse, a second finger, Enter or Space. A click
  on it leaves the focus on the ring, the train, a dial or the seed, if that's where it was.
- **A footing feels only the tilt of its post,** and not the train's weight.

## The rules that it keeps

Each proof is about the calls that return. Those on the page's state, and on which code may call
what, rest on Stet's experimental model of a page.

**A joint slips only when its load exceeds its grip.**
- Proved: in every step of a coaster, each joint slips exactly when its own load is over its own
  bolt's grip. The only other slip is that of Hear it, whose nudge supplies a load of its own that's
  over that joint's grip. At any ordinary size of force, a step's slip lessens the load. Each grip
  moves toward what its own bolt and the wetness give, and is never under 100 N. A tighter bolt beds
  in to a harder grip.
- Only tested: working out the force along each joint's seam from the train, the hand and the wind,
  and how it creeps in. The proof takes that force as given.

**Every creak comes from a counted slip at a particular joint.**
- Proved: each joint's count rises by just its own slips. Each frame's slips are handed to the
  speaker once, which queues them once if it can be heard, and each batch that's taken from the
  queue is played once. A replay's slips are counted and handed on in the same way, and a take
  stores no slip and no sound. Nothing else strikes a beam, except in making a file, which plays the
  slips that its own coaster counts. A slip gives one blow, of some strength, to each beam that's
  attached to its joint, and none to any other. A silent synthesizer stays silent until it's given a
  slip, and a silent limiter until it's given a sound.
- Only tested: that the queue is kept and emptied, that a blow lands once and dies away, and that
  the faintest slip's blows are still above -72 dB. The built page is silent at rest. Through a
  ride, changes of timber, a soaking, muting and a rebuild, its samples match those of the rules run
  by themselves. No proof says that a blow makes any sound.
- Slips are still counted and lit while the sound is muted or starting.

**One press of Hear it gives one tick, from the chosen joint's beams and no others. It never ends a
hold, or stops the train.**
- Proved: a press asks for one nudge, at the chosen joint, and Enter's repeats on the ring ask for
  none. A nudge gives one slip at its joint in the coaster's next millisecond, or 50 ms after the
  one that it waited behind. That slip strikes its joint's beams and no others, as any slip does.
  Apart from that joint's count, it changes no joint, bolt or dial, nor the frame, the train or a
  pull. Asking for one ends no recording or replay, and Enter on the ring ends no hold.
- Only tested: that each click, touch or held key makes just one press, that the button leaves a
  hold and the focus alone, and that a ride or a lean has no other new slip. Also that the tick is
  plainly audible at every joint of two seeds, and that at three joints of the built page it begins
  within 0.3 s, has the table's notes and is silent within 2 s.

**Left alone, a replay gives exactly the take's slips,** at the same joints and moments.
- Proved: a recording misses nothing that's done to the coaster, and its count is that of its slips.
  A replay begins from the very coaster that the take found, whatever has been played since, and
  gives the take's slips in order, however its time is cut into frames. A turn or a nudge leaves it
  running, any other move ends it, and its pull lets go as it ends. A take lasts for at most 60 s,
  and only a newer one with a slip changes it.
- Only tested: which moves count as turns, that each control makes the right move, that Mute, the
  arrows and leaving the tab make none, that the address and the chosen joint follow a replay, that
  it's heard, and what the page shows of it. The proof takes it that the same sums always give the
  same answers.

**A saved file has the take's own slips, and is never clipped.**
- Proved: it plays each of the take's slips once and no other, it's as long as the take plus 2 s,
  and every sample fits in 16 bits. It's made from the take alone.
- Only tested: each slip's moment and voice, the echo, the loudness, that no peak is cut flat, and
  the file's header and name. In the built page, a ride's file is as loud as its replay in every
  tenth of a second, and a failure to save is reported.

**Recording and saving never change what's being played.**
- Proved: beginning or ending a recording leaves the coaster as it is, and each move and each step
  does just what it would have done anyway. The file is made from a copy, by code that can reach
  nothing else.
- Only tested: that pressing their buttons leaves a hold alone, and that the page can be played
  while it saves.

**From 0.1 s after Mute until Unmute, nothing reaches the speaker.**
- Proved: no slip is queued unless the sound can be heard, and a silent limiter stays silent.
- Only tested: that the beams and their echo fade evenly over 30 ms, and that every sample after
  that is 0. An audio device's own latency comes on top.

**At 10 frames a second or more, the coaster keeps real time.**
- Proved: it takes a step for every millisecond of a frame of up to 100 ms, and at most 120 steps
  for any frame. Frames of 50 ms or less never lengthen the wait, and it's never shortened in the
  middle of a sound. A sound that's under way keeps its spacing, so long as the wait stays the same
  and its slips come neither too late nor far too early.
- Only tested: measuring the frames, and telling a silence from the lamps. With a frame every
  100 ms, and with uneven ones, the built page's ride has a fast screen's length, slips and
  loudness, and no gaps.

**A joint lights up as it sounds.** The light waits for as long as the page holds its sound back,
and the browser says that sound takes.
- Proved: the lamps get each frame's slips once, and run behind the coaster by the speaker's lag. A
  lamp is at full glow when a slip at its joint falls due, and nothing else makes it brighter. The
  synthesizer sets a slip that breaks a silence to sound in the 50 ms that the light allows for it,
  and the first slip of any other batch within 80 ms. On a slow screen, those are 150 ms from when
  it happened, unless it's older than that already, and 240 ms.
- Only tested: that the right joint is painted, that its lamp goes out, and that the lag is right.
  With a frame every millisecond, the built page's light and sound begin within 3 ms of each other,
  for three made-up audio devices, and after the screen or the sound has stalled in a silence or the
  screen has sped up again. With a frame every 100 ms they begin within a frame, since the light
  waits for the next one.
- Neither: how closely they line up on a real device, where the light allows 30 ms for the screen.
  A stall in the middle of a sound may leave it about 50 ms early or late, or more on a slow screen,
  until the next silence. In slow motion, the lights fall further behind.

**The sound at the speaker never goes over full scale.** The beams and their echo go through a
limiter together. It looks 5 ms ahead, and turns both ears down before any peak over 0.9.
- Proved: every sample that leaves the limiter is a number from -1 to 1, whatever goes in.
- Only tested: that nothing reaches the speaker any other way, that no peak is cut flat, that gentle
  sound comes through untouched, that a NaN or an infinity costs only its own sample, that a ride's
  RMS is within 0.5 dB of 0.0745, and that it echoes.

**Every joint that's counted can be chosen, and its bolt turned.** A press beside a car takes the
train, so for a joint that's right under it, use the arrows or move the train.
- Proved: however the frame has swayed, no joint is nearer to a point than the one that's found for
  it. Turning one bolt sets that bolt and no other.
- Only tested: that a press chooses that joint, that the arrows reach every joint, and that This
  bolt is wired to the chosen joint.

**The first hold keeps its pull.**
- Proved: while the frame is held, no press or key takes it or chooses a joint, and no other
  pointer moves the pull or ends it. Nor does Space end a pointer's. While a pointer has the train,
  no other takes it, tows it or lets go of it. A replay is no hold: a press on the frame ends it.
- Only tested: that each event reaches the right one of those rules, that a first press does take
  hold, and that a second leaves the focus and the scrolling alone.

**Of two beams in the same wood and thickness, the longer always rings lower.**
- Proved: the longer has the lower pitch, for every wood, wetness and thickness, and any two lengths
  in whole centimeters from 0.5 to 10 m. Wetter wood has a lower pitch too. Each beam is as long as
  the gap that it spans, to the centimeter, and the synthesizer always has it tuned to its own
  pitch, in the wood that it was last given.
- Checked as a trestle is built: that each beam is from 0.5 to 10 m long.
- Only tested: that the pitch is the one that's shown, and that it's the lowest note in the beam's
  samples, where 1 cm more is heard lower. That's tried on any wood, wetness and thickness, at
  lengths up to 6 m. No seed builds a longer beam.

**Slow pressure gives separate ticks, and faster pressure gives a groan.**
- Proved: Space's hand draws on with each step of the coaster for 10 s, and then stops. A key's
  repeat never begins a pull or points one.
- Only tested: the ticks and the groans themselves, on one joint, on whole coasters and by keyboard,
  and the strength and direction that each key gives.

**The tape's labels can be read however full it is,** since its dots pass behind them. This is only
tested, by pictures of the built page at widths from 320 to 1400 pixels.

The pitches follow the formula for a real wooden bar. The stiffnesses and grips are chosen for play,
and aren't an engineer's. The sound was tuned from its spectrograms, and not by ear.

## The code

- site/src/rules/ has the physics and the synthesizer, with their claims. Begin with joint.stet, and
  then coaster.stet and synth.stet. pace.stet keeps time with the screen. deck.stet records and
  replays, and mixdown.stet makes a take's file.
- site/src/picture/ paints the scene.
- In site/src/, park.stet has the state, hands.stet the gestures, speaker.stet the browser's audio
  and saver.stet the download. The other files are views, and app.stet has the claims about which
  code may call what.
- The scripts in test/ listen to the built page in Chromium, and look at its tape. Those on
  loudness, timing, muting, playback and Hear it stop its clocks, so the machine's speed can't
  change their results.

To check it all, run `stet prove --thorough`, and then `stet test --thorough --scripts`. The longest
take needs a few minutes, so it's checked apart: `stet build`, and then
`SITE=site/tmp/site slow/longest_take.mjs`.

The page uses Stet's look, icons and data table. It leaves out extra/zoomable, where a drag pans the
picture, since here a drag pushes on it. It leaves out the shortcuts widget, whose keys run one
command each, since these are held and belong to whatever has the focus. Its hints and its
notices stay on the page, beside what they're about, so it has no tooltips or toasts.
