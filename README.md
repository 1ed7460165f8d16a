# The Groaning Coaster

Lean on an old wooden roller coaster, and hear each joint creak. There are no recordings. A load
spreads through the frame, a joint sticks until it can't, and each tiny slip rings the beams that
are bolted to it. Slow slips are ticks, and fast ones run together into a groan.

    stet run --watch    # serves the page
    stet release        # writes the site to site/dist

It's written in Stet, whose pages are experimental. It has been tried only in Chromium. The sound
needs https or localhost, and starts just after your first click or key press.

## Playing it

- **Drag the train** along the rails, or press **Send the train** for a whole ride.
- **Pull on any timber** to sway the frame. One finger can tow while another pulls. A footing stays
  in the ground, so a pull on one goes to the top of its post, while the footing stays chosen.
- **Click a joint** to see its load, its grip and its beams, and to turn its own bolt. For a solo,
  tighten all the bolts and then loosen one. The footings are tier 0, as in "Joint 9–0", and a press
  on the ground under one chooses it too.
- **Change its voice** with the bolts, a soaking or another timber, or let the wind play it.
- **Build another** from a seed. The seed is in the address, so a link shares the trestle. A new
  coaster keeps your timber, weather and All bolts, and a reload resets them.
- **With a keyboard,** tab to the train and use the arrows, with Shift to hurry. Or tab to the
  ringed joint, choose with the arrows, and hold Space to lean.

## The rules that it keeps

**A joint slips only when its load exceeds its grip.**
- Proved: a joint slips in a step exactly when its load is over its grip, and otherwise sheds none
  of it. No other code can make a slip. At any ordinary size of force, a slip lessens the load. A
  tighter bolt beds in to a harder grip.
- Only tested: working out each joint's load from the train, the hand and the wind, and handing it
  its own load and grip.

**Every creak comes from a counted slip at a particular joint, which lights up as it sounds.**
- Proved: each joint's count rises by just its own slips, and the speaker and the lamps are both
  handed those slips. (That last proof rests on Stet's experimental model of a page.) A slip strikes
  every beam that's listed at its joint, and no other. A silent synthesizer stays silent until it's
  given a slip, and a silent limiter until it's given a sound. A lamp is lit afresh just when a slip
  at its joint falls due.
- Only tested: that a joint lists the right beams, that a struck beam is heard and dies away, that
  the right joint is painted, and that the built page is silent at rest and sounds during a ride.
- Neither: how closely light and sound line up on a real device. The light waits for as long as the
  page holds its sound back, and the browser says that sound takes. Slips are still counted and lit
  while the sound is muted or starting.

**The sound at the speaker never goes over full scale.** The beams and their echo go through a
limiter together. It looks 5 ms ahead, and turns both ears down before any peak over 0.9.
- Proved: no sample that leaves the limiter is beyond ±1, whatever goes in.
- Only tested: that nothing reaches the speaker any other way, that no peak is cut flat, that gentle
  sound comes through untouched, that a ride's RMS is within 3 dB of 0.072, and that it echoes.

**Every joint that's counted can be chosen, and its bolt turned.** A press beside a car takes the
train, so for a joint that's right under it, use the arrows or move the train.
- Proved: no joint was built nearer to a point than the one that's found for it.
- Only tested: that a press chooses that joint, that the arrows reach every joint, and that This
  bolt turns the chosen joint's bolt.

**Of two beams in the same wood and thickness, the longer always rings lower.**
- Proved: the longer has the lower pitch, for every wood, wetness and thickness, and any two lengths
  in whole centimeters from 0.5 to 10 m. Wetter wood has a lower pitch too.
- Only tested: that each beam is as long as the gap that it spans, and that its pitch is the one
  that's shown, and the lowest note in its samples.

**Slow pressure gives separate ticks, and faster pressure gives a groan.** This is only tested, on
one joint and on whole coasters.

**The tape's labels can be read however full it is,** since its dots pass behind them. This is only
tested, by pictures of the built page at widths from 320 to 1400 pixels.

The pitches follow the formula for a real wooden bar. The stiffnesses and grips are chosen for play,
and aren't an engineer's. The sound was tuned from its spectrograms, and not by ear.

## The code

- site/src/rules/ has the physics and the synthesizer, with their claims. Begin with joint.stet, and
  then coaster.stet and synth.stet.
- site/src/picture/ paints the scene.
- In site/src/, park.stet has the state, hands.stet the gestures and speaker.stet the browser's
  audio. The other files are views.
- The scripts in test/ listen to the built page in Chromium, and look at its tape.

To check it all, run `stet prove --thorough`, and then `stet test --thorough --scripts`.

The page uses Stet's look, icons and data table. It leaves out extra/zoomable, where a drag pans the
picture, since here a drag pushes on it. It leaves out the shortcuts widget, whose keys run one
command each, since these are held and belong to whatever has the focus. Its hints and its one
warning stay on the page, so it has no tooltips or toasts.
