#!/usr/bin/env node
// Checks that the built page shows a slip just as it's heard, whatever the audio device's latency.
import { expect, withTab } from "./support/chromium.mjs";

// How many milliseconds a painted frame is taken to need, to reach the eye.
const screenLatency = 30;

// A built-in speaker, wireless headphones, and a browser that doesn't report its device's latency.
const devices = [
  { baseLatency: 0.01, outputLatency: 0.024 },
  { baseLatency: 0.02, outputLatency: 0.2 },
  { baseLatency: 0.012 },
];

// This runs in the page. It leans on the ringed joint, and gives the time in milliseconds of the
// first frame that has the joint lit, and of the first sample at the speaker.
async function leanAndWatch() {
  const [ring, canvas] = [document.querySelector(".ring"), document.querySelector("#coaster")];
  function isLit() {
    const [x, y] = [ring.cx, ring.cy].map((it) => (it.baseVal.value * canvas.width) / 1400);
    const [red, , blue] = canvas.getContext("2d").getImageData(x, y, 1, 1).data;
    return Math.min(red, blue) > 240;
  }

  let painted;
  ring.dispatchEvent(new KeyboardEvent("keydown", { key: " ", bubbles: true }));
  await clocks.pass(300, (time) => (painted ??= isLit() ? time : undefined));
  const [left] = await clocks.finish();
  return { painted, played: left.findIndex((sample) => Math.abs(sample) > 1e-5) / 32 };
}

await withTab(async (tab) => {
  for (const device of devices) {
    await tab.openWithStoppedClocks({ device, frame: 1, buffer: 4, seconds: 1 });
    const { painted, played } = await tab.run(leanAndWatch);
    const seen = painted + screenLatency;
    const heard = played + 1000 * (device.baseLatency + (device.outputLatency ?? 0));

    // A slip waits up to 3 ms for the audio thread's next block.
    const what = `a slip is seen at ${seen} ms and heard at ${heard} ms`;
    expect(`${what}, given ${JSON.stringify(device)}`, -1 <= heard - seen && heard - seen <= 3);
  }
});
