# Reviews

Each review is as it was written. README.md lists the bugs that remain.

## 2027-01-08, at 5fd585a

I played the built page in Chromium by mouse, keys and simulated touch, from 320 to 1400 pixels
wide. Nobody listened by ear. These held up:
- Eight takes of random play on random seeds each replayed to the same seed and counts, after a
  rebuild and more play. A 60 s take in a gale saved as a file of 62 s.
- In a gale on slack Spruce the sound peaked at 0.9, and every sample was 0 from 0.1 s after Mute.
  Hear it was as loud after that as on a fresh page.
- Odd seeds in the address, a pull that's let go outside the picture, and Shift+Enter held on Stop.

I found nothing against SPEC.md's rules on slips, grips and pitches. The bugs are in the controls.

### Bugs, worst first

Each begins on a fresh page at seed 1927.

**1. A press on Stop can begin a new recording, which then replaces the take.**
- Input: set Wind to 100%, and press Record. After 5 s type 7 in Seed, without Enter. Click Stop.
- Right: recording ends, and the take is kept. README.md says that a take ends at Stop or on a
  rebuild, and Record wasn't pressed again.
- Seen: seed 7 is built, and the page is recording again. Pressing Stop again replaces the take of
  5.3 s and 534 slips with a scrap of seed 7, 1.7 s long. Once anything has slipped, there's no way
  to end that recording and keep the take.
- It also happens with no seed, if the mouse goes down on Stop at 59.3 s and comes up after 60 s.
  A take of 60 s and 3,764 slips was replaced by one of 1.6 s.
- After typing a seed, a replay's Stop likewise begins the replay again, and Pull the brake sends
  the train.

**2. On a phone, a light pull grows to nearly full force during a ride.**
- Input: at 390 by 844, tap Send the train. Put a finger on Joint 9–8, move it 20 pixels right, and
  keep it there, trembling by one pixel.
- Right: the pull stays at 3.7 to 3.9 kN, as it does without a ride, or during one at 900 pixels.
  The finger hasn't moved, and SPEC.md has slow pressure give separate ticks.
- Seen: as the picture follows the train, the rope reads 15.0 kN at about 8 s and 25.7 kN at 11 s.
  By then there are 1,315 slips, against 1,006 for the same gesture at 900 pixels.
- Likewise at 1366 by 650, one tap of Down during a mouse's pull takes it from 5.9 to 7.5 kN.

**3. A button that's clicked during Space's pull is pressed again when Space is let go.**
- Input: set Wind to 100%. Hold Space on the ring, with its key repeating. Click Mute, and then let
  go of Space.
- Right: it stays muted. README.md says that key repeat makes no difference, that Space has to be
  pressed afresh after losing the focus, and that nothing reaches the speaker until Unmute.
- Seen: it's silent until Space comes up, and then unmutes, with a peak of 0.84. In the same way,
  Send the train is braked, and Build another builds twice (seed 3604, and then 475).

**4. After typing a seed on a page that's scrolled down, the next press is lost.**
- Input: at 390 by 844, or with a mouse at 1366 by 600, scroll down to Seed and type 7, without
  Enter. Press Send the train, Record or Oak.
- Right: seed 7 is built and the button acts, as it does at 1400 by 900.
- Seen: seed 7 is built, the page jumps to its top, and the button does nothing. The train stays at
  its stop, nothing is recorded, and the timber is still Pine.

**5. Two overlapping taps on Hear it give one tick.**
- Input: drum on it with two fingers, so that the second lands 0.2 s after the first, and 30 ms
  before the first lifts.
- Right: two ticks. TICKET.md says that each press gives its own, up to five a second at least.
- Seen: the joint counts one slip.

**6. During a ride in a narrow window, the picture doesn't follow the arrows.**
- Input: at 600 by 800, send the train. After 11 s, press Left on the ring.
- Right: the ring is in view. README.md says that the picture scrolls to follow the arrows.
- Seen: Joint 8–7 is chosen, with the middle of its focused ring 8 pixels off the left edge.

**7. At 320 pixels, the page is wider than the screen.**
- Input: open it on a phone that's 320 pixels wide.
- Right: it fits. The ticket on takes (7021ab6, case 8) asks that its steps, which include Build
  another, can be read and pressed without scrolling sideways.
- Seen: the page is 328 pixels wide, and Build another runs out of its panel and off the screen.
  The pitches read "140." and "1070." until their table is scrolled sideways. At 360 it all fits.

### For the owner to decide

I saw each of these. They may be as intended.
- **A take is easy to lose.** A double click on Stop begins another recording, which in a wind
  replaces the take. Should a recording be something that can be canceled?
- **Save sound is ignored while an earlier take is saving.** I saved a 60 s take, recorded one of
  1.7 s, and pressed the button, which read "Saving…". One file came, and it was the earlier take.
  Both would have the same name, so it could pass for the new one.
- **A second finger can't press Mute or Send the train** while the first pulls, though it can press
  Record and Hear it. So a loud pull can't be muted until it's let go.
- **A click on Mute or Send the train ends Space's pull,** since the ring loses the focus.
- **Enter does nothing after a click chooses a joint,** since the ring hasn't got the focus.
- **The train's arrows still tow it while the mouse holds it.** Shift+Right moved it 4 m.
- **Just under 10 frames a second, time slows abruptly.** With a frame every 128 ms, the 16 s ride
  took 41 s. README.md allows slow motion there.
- **A press of Hear it in the same frame as Stop misses the take.** With a frame every 100 ms, the
  tick was counted, but the page said that nothing slipped.

### What the claims let through

In a scratch copy, `stet prove` passed with all five of these slips at once. I didn't run the tests
on it.
- `can_be_heard` ignores Mute.
- `blow_of` doubles each slip's time.
- `park.make` makes every move twice, and then brakes the train.
- `wav` sets every sample to 0.
- `is_by` takes a pointer for any other with a higher id.

## 2027-01-08, a second look, at 5db73e3

I looked where the review above didn't: other seeds, the sound's timing, failures, the browser's
history and other widths. The code hasn't changed since, so its seven bugs stand. I used the built
page in Chromium, with simulated touch, and nobody listened by ear. These held up:
- **Seeds,** in a native build of the rules. All 999,999 build, with beams from 0.90 to 5.82 m. Each
  of the first 300 is silent at rest on slack bolts, finishes a ride both ways and falls silent
  after the first. On each, the slow lean never groans and the shove does.
- **Timing.** At seven steady or uneven frame rates, from 10 to 62 a second, a ride had the same
  1,720 slips and its file's loudness. Against the file, its sound never shifted by over a frame.
- **The roughest play,** in real time. The sound kept up through a 60 s take of 444,895 slips. That
  saved in 44 s with no frame over 33 ms, and the page's heap stayed near 7 MB.
- **Interruptions.** The sound works after Escape as the first key, a suspended audio device, and
  leaving the page and coming back. A failed save works at the next try. Plain http gets its notice.
- Back and Forward around a replay of another seed, odd text in Seed, Enter held on four buttons, a
  second finger on the sky, and the table of a joint with eight beams, which is the most.

I too found nothing against SPEC.md's rules on slips, grips and pitches.

### Bugs, worst first

The numbers carry on from above. Each begins on a fresh page at seed 1927.

**8. A moment without the network, at the first press, silences the rest of the visit.**
- Input: let the page load, and wait 8 s. Drop the connection, press Send the train, and restore the
  connection 2 s later. Then play on: Mute and Unmute, Build another, a take, Hear it and Replay.
- Right: the sound starts at a later press, or the page says that it couldn't be loaded and to try
  again, as Save sound does. README.md says that the sound needs just https and a first press.
- Seen: "This browser won't play the sound", which isn't so. Every sample was still 0 after 40 s,
  and the page asked the server for nothing more. A reload brought the sound, and lost the take.
  One 503 from the server at that press gives the same notice, for good.

**9. At 360 pixels, the dials jump up and down while the coaster sounds.**
- Input: on a phone of 360 by 800, send the train, and scroll so that the tape's heading and the
  dials are both in view. After the ride, set Wind to 100%.
- Right: the dials stay put, as they do at 375 pixels. They're there to be turned while it sounds.
- Seen: from 1,000 slips on, everything under the tape's heading drops 23 pixels whenever it says
  Groaning, and goes back when it stops. That's about a slider's height. It moved 4 times in the
  ride, and 22 times in 30 s of wind. At 19,000 slips, a lone tick moves it too.

**10. The tape can show another coaster's slips, and can lose its own.**
- Input: wait 3 s, and press Record. After 3 s press Hear it, and then Stop. Press Build another,
  shove with Shift and Space for 2.5 s, and press Replay half a second later.
- Right: an empty tape until the take's one tick. The tape says that each dot is one slip, and
  README.md says that a replay puts the counts back, and that its jump makes no slip.
- Seen: beside "Silent" and "0 slips at 0 of 150 joints", the other coaster's two groans scroll by,
  as hundreds of dots.
- Also, at 1400 by 900, press Hear it five times, and then empty the Seed field. The five dots
  vanish at once, though they're about a second old and nothing was rebuilt.

**11. From 1101 to about 1180 pixels, Build another sticks out of its panel.**
- Input: open the page 1101 pixels wide, or 1133, as on a small tablet on its side.
- Right: it fits, as it does at 1100 and at 1194.
- Seen: it sticks out by 23 pixels at 1101, where the tape's panel covers its end, and by 15 at
  1133. It can still be pressed.

### For the owner to decide

I saw each of these. They may be as intended.
- **Bolts that were turned one by one can't be got back.** Build another and then Back returns the
  seed, with This bolt at 50% again. Replay overwrites them too, with the timber, and gives no
  warning. Someone who has tuned many joints loses that to one press.
- **The slow lean doesn't always give separate ticks.** On seed 185 the tape says Creaking for about
  two thirds of it, and on seed 1927 with All bolts at 0%, for three quarters. It never groaned.
- **Send the train goes back the way it came** after a brake past halfway, and doesn't finish the
  ride. Braked at 39 m, it set off to the left.
- **A second finger can't change Timber** while the first pulls, though it can turn a dial.
- **"The sound couldn't be saved" outlasts its take.** It stays beside a new take that nobody has
  tried to save.
- **A six-digit seed can't be read at 360 pixels.** Seed 123456 shows as "123…".
