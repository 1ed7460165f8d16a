#!/usr/bin/env node
// Presses Hear it in the built page, and finds each tick and its notes in what reaches the speaker.
import { expect, withTab } from "./support/chromium.mjs";
import { between, peakOf } from "./support/sound.mjs";

const unplugEcho = "ConvolverNode.prototype.connect = () => {}";

// The milliseconds at which the sound leaps to twice anything in the 50 ms before.
function onsets(sound) {
  const found = [];
  for (let time = 0; time < sound.length / 32; time++) {
    const before = peakOf(between(sound, Math.max(time - 50, 0), time));
    if (peakOf(between(sound, time, time + 1)) <= 2 * before + 1e-4) continue;
    found.push(time);
    time += 20;
  }
  return found;
}

// The strongest pitch within 3% of a note, in the 190 ms after an onset. Further off, there may be
// another beam's overtone.
function pitchNear(note, sound, onset) {
  const tick = between(sound, onset, onset + 190);
  let best = { strength: 0 };
  for (let hertz = 0.97 * note; hertz < 1.03 * note; hertz += 0.001 * note) {
    const part = (wave) => tick.reduce((sum, sample, i) => {
      const window = Math.sin((Math.PI * i) / tick.length) ** 2;
      return sum + window * sample * wave((2 * Math.PI * hertz * i) / 32000);
    }, 0);
    const strength = Math.hypot(part(Math.sin), part(Math.cos));
    if (strength > best.strength) best = { strength, hertz };
  }
  return best.hertz;
}

await withTab(async (tab) => {
  async function goDown(joints) {
    await tab.focus(".ring");
    for (let i = 0; i < joints; i++) await tab.pressKey("ArrowDown");
  }

  async function listen(frame, milliseconds, play, source) {
    await tab.openWithStoppedClocks({ frame, buffer: frame, seconds: 5 }, source);
    await play();
    await tab.pass(milliseconds - (await tab.run(() => clocks.read().now)));
    const [left, right] = await tab.finishSound();
    return Array.from(left, (sample, i) => sample + right[i]);
  }

  // Each press is its millisecond, and the notes that it should give.
  async function expectTicks(what, frame, presses, play) {
    const [last] = presses.at(-1);
    const sound = await listen(frame, last + 3000, play);

    // The echo is noise, and blurs a note by several percent, so the notes are measured without it.
    const dry = await listen(frame, last + 2000, play, unplugEcho);
    const ticks = onsets(sound);
    expect(`${what}, ticks begin at ${ticks} ms`, ticks.length === presses.length);
    for (const [i, [time, notes]] of presses.entries()) {
      const [wait, peak] = [ticks[i] - time, peakOf(between(sound, time, time + 300))];
      expect(`one comes in ${wait} ms, and peaks at ${peak}`, 0 < wait && wait < 300 && peak > 0.1);
      const heard = notes.map((note) => pitchNear(note, dry, ticks[i]));
      const isInTune = notes.every((note, n) => Math.abs(heard[n] / note - 1) < 0.005);
      expect(`its notes ${notes} are heard at ${heard.map((it) => it.toFixed(1))} Hz`, isInTune);
    }

    expect("it's silent from 2 s after the last", peakOf(between(sound, last + 2000)) === 0);
  }

  const pine = [140.5, 463.6, 1070.3];
  await expectTicks("at Joint 9–8", 20, [[0, pine]], () => tab.scriptClick("Hear it"));

  const voices = [[0, [109.9, 362.8, 837.7]], [1500, [105.4, 347.7, 802.8]]];
  await expectTicks("in Oak and then wet Pine", 50, voices, async () => {
    await tab.scriptClick("Oak");
    await tab.scriptClick("Hear it");
    await tab.pass(1500);
    await tab.scriptClick("Pine");
    await tab.slide("Soak", 100);
    await tab.scriptClick("Hear it");
  });

  await expectTicks("with Enter held", 50, [[0, [93.6, 189.3, 339.1, 1070.3]]], async () => {
    await goDown(1);
    for (let time = 0; time < 2000; time += 100) {
      await tab.keyDown("Enter", { isRepeat: time > 0 });
      await tab.pass(100);
    }
    await tab.keyUp("Enter");
  });

  const five = [0, 200, 400, 600, 800].map((time) => [time, [60.1, 90.1, 210.4]]);
  for (const frame of [20, 100]) {
    await expectTicks(`at a footing, with a frame every ${frame} ms`, frame, five, async () => {
      await goDown(8);
      for (const _ of five) {
        await tab.scriptClick("Hear it");
        await tab.pass(200);
      }
    });
  }
});
