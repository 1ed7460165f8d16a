#!/usr/bin/env node
// Mutes the built page in a loud passage, and checks each sample that reaches its speaker.
import { expect, withTab } from "./support/chromium.mjs";

// These two run in the page.
const slipCount = () => parseInt(document.querySelector("#tally").innerText.replace(",", ""));

async function peaks(stretches) {
  const ears = await clocks.finish();
  const peak = (samples) => samples.reduce((most, sample) => Math.max(most, Math.abs(sample)), 0);
  return stretches.map(([from, to]) => {
    return Math.max(...ears.map((ear) => peak(ear.subarray(32 * from, 32 * to))));
  });
}

await withTab(async (tab) => {
  await tab.openWithStoppedClocks({ frame: 20, buffer: 20, seconds: 9 });
  await tab.click("Spruce");
  await tab.slide("All bolts", 0);
  await tab.slide("Wind", 100);
  await tab.click("Send the train");
  await tab.pass(5000);

  // The second and third presses each come in the middle of a fade.
  for (const label of ["Mute", "Unmute", "Mute"]) {
    await tab.click(label);
    await tab.pass(20);
  }

  const before = await tab.run(slipCount);
  await tab.pass(1940);
  const after = await tab.run(slipCount);
  expect(`slips are still counted: ${before}, then ${after}`, after > before + 100);
  expect("joints still light up", !(await tab.shows("Silent")));
  await tab.click("Unmute");
  await tab.pass(1000);

  const stretches = [[4500, 5000], [5045, 5055], [5080, 7000], [7000, 8000]];
  const [loud, fading, muted, unmuted] = await tab.run(peaks, stretches);
  expect(`the passage is loud: ${loud}`, loud > 0.3);
  expect(`it fades, and isn't cut: ${fading}`, fading > 0.01);
  expect(`from 40 ms after Mute until Unmute, every sample is 0: ${muted}`, muted === 0);
  expect(`it's heard again: ${unmuted}`, unmuted > 0.3);
});
