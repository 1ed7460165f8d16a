# The Groaning Coaster

This page is for lovers of creaky floors. You lean on an old wooden roller coaster, and hear each
joint creak. A joint sticks until its load is more than its **grip**, which is the force that its
bolt can hold. Then it gives a tiny jerk, or **slip**, which lights it up and rings the beams that
meet there. Slow slips are ticks, and fast ones run together into a groan. The page makes all of its
sound from those slips.

## Your first tick and groan

You need Stet, Node 22.15 or later, and Chromium, which is the only browser that has been tried. Run
this in the project's folder, and turn your sound up.

    stet run --watch

1. Open http://127.0.0.1:8080/?seed=1927. The coaster is silent until you touch it.
2. Press **Hear it**, under the picture. You hear one tick, the top of the first hill lights up, and
   the page reads "Ticking" and "1 slip at 1 of 150 joints".
3. Drag the small blue circle on that hill quickly to the right, as far as the next valley, and hold
   it there. The frame sways, dozens of joints slip, and the page reads "Groaning".

Next, press **Send the train** for a ride of 16 s. The panel called "Change its voice" turns the
bolts, soaks the wood, swaps the timber, raises a wind and builds another coaster.

`stet release` writes the site to site/dist. Its sound needs https or localhost, and starts just
after the first click or key press.

## Some words

- The **ring** is that blue circle. It marks the chosen joint, whose panel shows its load, its grip
  and its beams.
- A **bent** is one upright of the frame. "Joint 9–8" is in the ninth bent from the left, eight
  tiers up. Tier 0 is the bent's **footing**, which stands in the ground.
- You **pull** the frame, and **tow** the train. Either is a **hold** until you let go.
- The **tape** is the panel that shows a dot for each slip.
- A **take** is a recording of the coaster as it stood, and of all that was then done to it.
- A **seed** is the number from which a coaster is built.

## What's proved, and what's only tested

"Proved" means that the compiler has shown it for every input. No proof shows that a click, touch or
key reaches the coaster as the right action, or covers the focus or what the page shows. Nor does
one follow a slip past the blow that it gives to a beam, so when you hear it, and how it sounds, are
only tested. The proofs say nothing of code that crashes or hangs, and those about the page rest on
Stet's experimental model of one.

**A joint slips only when its load exceeds its grip.** It's proved that in each millisecond a joint
slips exactly when that's so. The only other slip is that of Hear it, which brings a load of its
own. Under any ordinary force, a slip is proved to lessen the load. A grip is proved to move toward
what its bolt and the wetness give, which is more for a tighter bolt, and never to be under 100 N.
Working out each joint's load is only tested.

**Every creak comes from a counted slip at a particular joint.** It's proved that each joint's count
rises by just its own slips, and that only a counted slip strikes a beam. A slip that reaches the
synthesizer is proved to strike each of its joint's beams once, and no other, and nothing else ends
a silence there. It's only tested that no slip is lost on the way, that the faintest is
above -72 dB, and that the built page plays the samples that the rules give.

**A joint lights up as it sounds.** It's proved that the lamps get every slip once, that a lamp is
at full glow once its slip has waited its time, and that nothing else brightens it. It's only tested
that the right joint is painted, and that light and sound begin within 3 ms, or within a frame on a
slow screen. Those tests use made-up audio devices, and allow 30 ms for the screen. Nobody has
checked a real device.

**Of two beams in the same wood and thickness, the longer always rings lower.** This is proved of
the pitch that the synthesizer is given, for any wetness and any lengths in whole centimeters from
0.5 to 10 m. It's also proved that each beam is as long as its gap, and that wetter wood rings
lower. That range of lengths is checked as a coaster is built. It's only tested that this pitch is
the one that's shown and heard, up to 6 m, which no seed's beams exceed.

**Slow pressure gives separate ticks, and faster pressure gives a groan.** This is only tested. It's
proved that Space's slow pull advances with every millisecond for 10 s, and that a key's repeat
never begins a pull or points one.

**One press of Hear it gives one tick from the chosen joint, and interrupts nothing.** It nudges the
joint just past its grip, so the tick is a real slip. It's proved that a press asks for one nudge,
even if Enter is held on the ring, and that a nudge gives one slip and changes nothing but that
joint's count. It's only tested that the press itself leaves a hold and the train alone, and that
the tick is plainly heard within 0.3 s, has the beams' pitches and is over within 2 s.

**The sound never goes over full scale.** A limiter looks 5 ms ahead, and turns both ears down
before any peak over 0.9. It's proved that whatever goes in, every sample that comes out is from -1
to 1, and that it makes no sound of its own. It's only tested that nothing goes around it, that no
peak is cut flat, that gentle sound is untouched, and that a ride's RMS is within 0.5 dB of 0.0745.

**From 0.1 s after Mute until you press Unmute, nothing reaches the speaker.** It's proved that only
a press that the page takes as Unmute's asks to unmute. The 30 ms fade and the silence are only
tested. They take in the echo and a sound that loads later, but not the audio device's own latency.
Slips are still counted and lit while the sound is muted or starting.

**At 10 frames a second or more, the coaster keeps real time.** It's proved that the coaster lives
through all of a frame of up to 100 ms, and through at most 120 ms of any other, so a hidden tab
leaves no backlog. It's also proved that the sound's delay never grows at 20 frames a second or
more, and shrinks only when the page finds a silence. Measuring the frames, finding a silence and
the spacing of what's heard are only tested.

**Left alone, a replay gives exactly the take's slips.** It's proved that a recording misses nothing
that's done to the coaster, and changes nothing. A replay is proved to begin from the coaster that
the take found, to give the take's slips in order at any frame rate, and to let go of its pull as it
ends. That assumes that the same sums always give the same answers. It's also proved that a take
lasts at most 60 s, and that only a newer one with a slip replaces it. Which controls end a replay
is only tested.

**A saved file has the take's own slips, and is never clipped.** It's proved that the file's
synthesizer is given each of those slips once and no other, that the file lasts as long as the take
plus 2 s, and that every sample fits in 16 bits. It's only tested that each slip is heard within
10 ms of its moment, in the voice that it had then, with the speaker's echo and loudness. It's also
only tested that saving makes no sound, and leaves the page playable.

**A press that begins on Stop or Pull the brake never starts anything.** It's proved that only their
own buttons start a recording, a replay or a ride, for a press that the page takes as a start,
though a replay can send the train as its take did. How the page takes each press is only tested.

**The first hold keeps its pull.** It's proved that while the frame is held, no press on the
picture, Space or arrow takes it or chooses a joint. No other pointer moves or ends that pull, Space
doesn't end a pointer's, and likewise the first pointer on the train keeps it. Telling one pointer
from another is only tested.

**A pointer's pull changes only when you move the pointer or scroll.** It's proved that the train's
keys and the ring's arrows don't ask to scroll meanwhile, and that a pointer which lets go ends its
own hold and no other. It's only tested that a ride, the focus and the other controls leave the
picture still. The wheel, a swipe, keys such as Down, and resizing or zooming all count as
scrolling.

**Every joint can be chosen, and its bolt turned.** It's proved that the joint found for a point is
the nearest, however the frame has swayed, and that turning one bolt sets no other. It's only tested
that presses and the arrows reach every joint.

**The page fits every width from 320 to 1400 pixels.** Each control is inside its panel, only the
picture scrolls sideways, and a six-digit seed, the beams' table and the labels of a full tape can
be read. This is only tested, in one set of fonts.

The pitches follow the formula for a real wooden bar, but the stiffnesses and grips are chosen for
play. The sound was tuned from its spectrograms, and not by ear.

## Fine points

Take these as only tested, unless they follow from a proof above.

### Pointers and keys

- Drag any timber to pull, or drag the train to tow it. One finger can tow while another pulls. A
  mouse that moves with no button down lets go, even if its release was never reported. A train
  that's let go carries on to where it was last towed.
- A press chooses the nearest joint, but one beside a car takes the train. To choose a joint that's
  under the train, use the arrows or move the train.
- A press on the ground chooses a footing. That feels only the tilt of its post, and not the train's
  weight. A pull on it goes to the top of that post, and leaves the footing chosen.
- Send the train heads for whichever stop is further away. So after a brake past halfway, it goes
  back the way it came.
- Tab to the train, and the arrows tow it, faster with Shift. Its keys and its button work even
  while a pointer holds it.
- Tab to the ring, and the arrows choose a joint, while Enter acts as Hear it. Clicking a joint
  doesn't give the ring the focus. In a narrow window, the picture follows the keys and a ride.
- Hold Space on the ring to pull slowly to the right, from nothing up to 14.1 kN after 10 s, or add
  Shift to shove that hard at once. Meanwhile an arrow points the pull. Losing the focus lets go,
  and then Space has to be pressed afresh.
- The slow pull doesn't always give separate ticks. It mostly creaks on seed 185, and on seed 1927
  with All bolts at 0%.

### Buttons

The buttons differ in whether they can be pressed during a pull.

| Button | A second finger presses it | Space presses it | A click leaves the focus |
|-|-|-|-|
| Hear it | Always | Yes | On the ring, the train, a dial or Seed |
| Record, Replay, Save sound | Only during a hold | No | On the ring, while Space pulls |
| Any other | No | No | Nowhere, so it ends Space's pull |

- Enter presses any of them, and a second finger can turn a dial. Holding Enter presses Hear it,
  Record, Replay, Save sound, Mute or the train's button only once.
- A press does what its button said as the press began, and still builds a seed that was being
  typed. A Space or Enter that went down elsewhere presses no button.
- However a recording ends, Record ignores any press that begins in the next 0.5 s. No other button
  pauses, so a double click on a replay's Stop, or on Pull the brake, starts it again.
- Hear it gives the joint's own slow tick even in mid-groan, so it's louder on a tighter bolt, and
  Load doesn't show it. Presses in the same frame sound 50 ms apart. One that's still waiting for
  its frame misses a take that stops, and is lost in a rebuild or as a replay begins.

### Building another

- The seed is in the address, so a link shares the coaster. Back returns to the one before, even if
  a replay changed it.
- A new coaster keeps Timber, Soak, Wind, All bolts and the take, but a reload resets them all.
- A rebuild or a replay lets go of every hold, and discards the bolts that were turned one by one.
  Back doesn't restore those.

### Takes

- Record begins at once, even in mid-ride, and can't be canceled. A take ends at Stop, on a rebuild
  or at its time limit, and play carries on. The page then shows its seed, length and slips, or says
  that nothing slipped and keeps the old take.
- Record and Replay each turn into Stop while they run, and show the time. Replay and Save sound are
  disabled without a take and while recording, and Record is disabled during a replay. Recording and
  saving leave any hold alone.
- Replay puts back the take's seed and address, train, sway, bolts, timber, dials and counts, with
  no slip from that jump. It chooses no joint unless the seed changes, and its moves go to the
  joints that they first went to.
- A replay plays on through Mute, the ring's arrows and Hear it, and in a new voice if you turn a
  dial or change Timber. Its own later turns still happen, and the take never changes.
- A replay is no hold. Pressing the frame or the train, Space on the ring, the train's keys or
  button, and rebuilding each end it, and then act as usual. The coaster carries on from there.
- Save sound downloads a file that's named for the take's seed, such as groaning-coaster-1927.wav,
  in 16-bit stereo at 32,000 samples a second. Mute, a slow screen and later play make no difference
  to it. On a slow machine it took 10 s for a 25 s ride, and about a minute for the roughest take.
- Save sound does nothing while it reads "Saving…", so the file that then arrives may be an earlier
  take's. If saving fails, the page keeps the take, and says so until the next try, even beside a
  newer take.

### Slow screens and lost sound

- The sound and the lights wait 50 ms from the end of a frame, so a creak may be out of place by up
  to a frame. Under 20 frames a second they wait 150 ms, and go back to 50 at the first silence
  after five quick frames.
- A screen that slows in mid-groan, even for one frame of 67 to 120 ms, leaves one hole of up to
  100 ms. A stall in mid-sound may leave the lights about 50 ms out of step until the next silence,
  or more on a slow screen.
- Once frames take over 120 ms, time slows abruptly, and the lights fall behind. With a frame every
  128 ms, the 16 s ride takes 41 s.
- If the sound can't be loaded, the page says so until it starts, and each later press tries again.
  Slips that were missed aren't played late. A browser that can't play at all, as on plain http,
  gets a notice of its own.

## Known bugs

Each of these begins on a fresh page at seed 1927.

- **After a seed is typed on a page that's scrolled down, the next press is lost.** In a window of
  390 by 844 pixels, scroll down to Seed and type 7, without Enter. Press Oak. Seed 7 is built and
  the page jumps to its top, but the timber is still Pine. Send the train and Record are lost too.
- **Two overlapping taps on Hear it give one tick.** Put a finger on it, put a second one on it
  0.2 s later, and lift the first 30 ms after that. The joint counts one slip, and should count two.
- **During a ride in a narrow window, the picture doesn't follow the arrows.** At 600 by 800, send
  the train. After 12 s, press Left on the ring. Joint 8–7 is chosen, but is off the left edge.
- **On a narrow phone, the dials jump while the coaster sounds.** On a touch screen of 360 by 800,
  send the train, and after the ride set Wind to 100%. From 1,000 slips on, everything under the
  tape's heading drops 23 pixels whenever that says Groaning.
- **The tape can show another coaster's slips, and can lose its own.** Wait 3 s, and press Record.
  After 3 s more, press Hear it and then Stop. Press Build another, shove with Shift and Space for
  2.5 s, and press Replay half a second later. The other coaster's groans scroll by, beside "0
  slips". Or, at 1200 by 900, press Hear it five times and empty Seed. The five dots vanish.

## The code

- site/src/rules/ has the physics and the synthesizer, with their claims. Begin with joint.stet, and
  then coaster.stet and synth.stet. pace.stet keeps time with the screen, deck.stet records and
  replays, and mixdown.stet makes a take's file.
- site/src/picture/ paints the scene.
- In site/src/, park.stet has the state, and app.stet has the claims about which code may call what.
  hands.stet has the holds, presses.stet the buttons and scrolling.stet the picture's scrolling.
  audio.stet loads the sound, wiring.stet adds its echo, mute.stet fades it and speaker.stet feeds
  it slips. saver.stet downloads a take, and the other files are views. The page's tests are beside
  them, by subject.
- The scripts in test/ listen to the built page in Chromium, measure it and cut off its server.
  Their helpers are in test/support/. Most of them stop the page's clocks, so that the machine's
  speed can't change their results.

To check it all, run `stet prove --thorough`, and then `stet test --thorough --scripts`. The longest
take needs a few minutes, so it's checked apart, by `stet build` and then
`SITE=site/tmp/site slow/longest_take.mjs`.

The page uses Stet's look, icons and data table. It leaves out extra/zoomable, where a drag pans the
picture, since here a drag pulls on it. It leaves out the shortcuts widget, whose keys run one
command each, since these are held and belong to whatever has the focus. Its hints and notices stay
beside what they're about, so it has no tooltips or toasts.
