#!/usr/bin/env node
// Records a whole ride at the built page's speaker, with the clocks stopped between frames, so that
// its loudness doesn't depend on the machine's speed.
import { expect, withTab } from "./support/chromium.mjs";

const usualRms = 0.0745;

// This runs in the page.
async function measure() {
  const [left, right] = await clocks.finish();
  const energy = (ear) => ear.reduce((sum, sample) => sum + sample * sample, 0);
  return Math.sqrt((energy(left) + energy(right)) / (2 * left.length));
}

await withTab(async (tab) => {
  await tab.openWithStoppedClocks({ seconds: 40 });
  await tab.click("Send the train");
  do await tab.pass(96);
  while (await tab.shows("Pull the brake"));

  const rms = await tab.run(measure);
  const decibels = 20 * Math.log10(rms / usualRms);
  const what = `a ride's RMS, ${rms.toFixed(5)}, is within 0.5 dB of ${usualRms}`;
  expect(what, Math.abs(decibels) <= 0.5);
});
