#!/usr/bin/env node
// Mutes the built page in a loud passage, and checks each sample that reaches its speaker.
import { expect, withTab } from "./support/chromium.mjs";
import { between, peakOf } from "./support/sound.mjs";

// This runs in the page.
const slipCount = () => parseInt(document.querySelector("#tally").innerText.replace(",", ""));

await withTab(async (tab) => {
  // The louder ear's peak in each stretch, which is from one millisecond to another.
  async function peaks(stretches) {
    const ears = await tab.finishSound();
    return stretches.map(([from, to]) => peakOf(ears.map((ear) => peakOf(between(ear, from, to)))));
  }

  await tab.openWithStoppedClocks({ frame: 20, buffer: 20, seconds: 9 });
  await tab.scriptClick("Spruce");
  await tab.slide("All bolts", 0);
  await tab.slide("Wind", 100);
  await tab.scriptClick("Send the train");
  await tab.pass(5000);

  // The second and third presses each come in the middle of a fade.
  for (const label of ["Mute", "Unmute", "Mute"]) {
    await tab.scriptClick(label);
    await tab.pass(20);
  }

  const before = await tab.run(slipCount);
  await tab.pass(1940);
  const after = await tab.run(slipCount);
  expect(`slips are still counted: ${before}, then ${after}`, after > before + 100);
  expect("joints still light up", !(await tab.shows("Silent")));
  await tab.scriptClick("Unmute");
  await tab.pass(1000);

  const stretches = [[4500, 5000], [5045, 5055], [5080, 7000], [7000, 8000]];
  const [loud, fading, muted, unmuted] = await peaks(stretches);
  expect(`the passage is loud: ${loud}`, loud > 0.3);
  expect(`it fades, and isn't cut: ${fading}`, fading > 0.01);
  expect(`from 40 ms after Mute until Unmute, every sample is 0: ${muted}`, muted === 0);
  expect(`it's heard again: ${unmuted}`, unmuted > 0.3);

  // Mute is clicked while Space is held on the ring, and Space is let go a second later.
  await tab.openWithStoppedClocks({ frame: 50, buffer: 50, seconds: 7 });
  await tab.slide("Wind", 100);
  await tab.focus(".ring");
  await tab.keyDown(" ");
  await tab.pass(3000);
  await tab.mouseClick("Mute");
  await tab.pass(1000);
  await tab.keyDown(" ", { isRepeat: true });
  await tab.keyUp(" ");
  await tab.pass(2000);
  const [windy, afterward] = await peaks([[0, 3000], [3100, 6000]]);
  expect(`the wind is heard: ${windy}`, windy > 0.1);
  expect(`it stays muted as Space is let go: ${afterward}`, afterward === 0);
});
