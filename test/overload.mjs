#!/usr/bin/env node
// Plays the built page as roughly as it can, and checks that the speaker stays within full scale.
import { setTimeout as sleep } from "node:timers/promises";
import { expect, withTab } from "./support/chromium.mjs";

// This runs in the page. It plays a tone into every node that feeds the speaker, in place of the
// tone before.
function blast(hertz, gain) {
  window.tone?.stop();
  window.tone = new OscillatorNode(ear.context, { frequency: hertz });
  const amplifier = tone.connect(new GainNode(ear.context, { gain }));
  for (const node of lastNodes) amplifier.connect(node);
  tone.start();
}

await withTab(async (tab) => {
  async function sway(what, pixels) {
    await tab.sway(pixels, 8);
    expect(`${what} groans`, await tab.shows("Groaning"));
    const { peak } = await tab.soundSinceLast();
    expect(`${what} is loud, and peaks within full scale: ${peak}`, 0.5 < peak && peak <= 1);
  }

  await tab.open();
  await sway("a sway", 200);

  await tab.openLooseSpruce();
  await sway("a hard sway", 380);

  await tab.openLooseSpruce();
  await tab.slide("Wind", 100);
  await tab.scriptClick("Send the train");
  await sway("a hard sway during a ride in a gale", 380);

  // No way to the speaker may let too much through, whatever comes along it. A tone that's turned
  // down still peaks at √2 times its RMS, where one that's cut flat doesn't.
  await tab.open();
  for (const [hertz, gain] of [[440, 1.1], [30, 1.5], [9000, 3], [100, 20], [2500, 1000]]) {
    await tab.run(blast, hertz, gain);
    await sleep(300);
    const onset = await tab.soundSinceLast();
    const { peak, rms } = await tab.listenFor(700);
    const what = `${hertz} Hz at ${gain} times full scale`;
    expect(`${what} is turned down: ${onset.peak}`, onset.peak <= 1 && 0.5 < peak && peak <= 1);
    expect(`${what} keeps its shape: ${peak / rms}`, Math.abs(peak / rms - Math.SQRT2) < 0.03);
  }
});
