#!/usr/bin/env node
// Records the longest and roughest take in the built page, saves it and replays it. That takes
// minutes, so the gate leaves it out. After `stet build`, run it with SITE=site/tmp/site.
import { expect, soon, withTab } from "../test/support/chromium.mjs";
import { peakOf } from "../test/support/sound.mjs";

// This runs in the page. It holds Space with Shift down, and points the pull to each side in turn.
async function shake(seconds) {
  for (let turn = 0; turn < 2 * seconds; turn++) {
    for (const key of [" ", turn % 2 ? "ArrowLeft" : "ArrowRight"]) {
      fakeKeyOnRing("keydown", key, true);
    }
    await clocks.pass(500);
  }
}

await withTab(async (tab) => {
  await tab.openWithStoppedClocks({ frame: 100, buffer: 100, seconds: 140 });
  await tab.catchDownloads();
  await tab.scriptClick("Spruce");
  await tab.slide("All bolts", 0);
  await tab.slide("Wind", 100);
  await tab.scriptClick("Record");
  await tab.run(shake, 20);

  // A hidden tab loses the focus, and gets no frames.
  await tab.run(() => dispatchEvent(new Event("blur")));
  await tab.run(() => clocks.stallScreen(10000));
  await tab.pass(100);
  const timer = await tab.text("[role=timer]");
  expect(`10 s out of sight adds a frame: ${timer}`, timer === "Recording 20.1 of 60.0 s");

  await tab.run(shake, 41);
  const kept = await tab.text("#take");
  expect(`it has ended by itself: ${kept}`, kept.startsWith("Take: seed 1927, 60.0 s"));
  expect("the hand keeps its hold", await tab.shows("14.1 kN"));

  const began = performance.now();
  await tab.scriptClick("Save sound");
  const tally = await tab.text("#tally");
  await tab.run(shake, 1);
  const isPlayed = (await tab.text("#tally")) !== tally;
  expect("the page is played while it's busy", isPlayed && (await tab.shows("Saving…")));
  await soon("the file is made", () => tab.shows("Save sound"), 600);
  console.log(`Saving took ${Math.round((performance.now() - began) / 1000)} s.`);

  const { samples } = await tab.lastDownload();
  expect(`it has ${samples.length / 2} samples in each ear`, samples.length === 2 * 1984000);
  const peak = peakOf(samples) / 32767;
  expect(`it peaks at ${peak}`, 0.89 < peak && peak < 0.9001);
  const isFlat = (it, i) => Math.abs(it) > 28000 && it === samples[i - 2] && it === samples[i - 4];
  expect("no peak is cut flat", !samples.some(isFlat));

  await tab.scriptClick("Replay");
  await tab.pass(60000);
  const count = await tab.text("#tally strong");
  const isOver = !(await tab.shows("Replaying"));
  expect(`its replay ends with ${count}`, isOver && kept.endsWith(` ${count}`));
});
