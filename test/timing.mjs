#!/usr/bin/env node
// Checks that the built page shows a slip just as it's heard, whatever the audio device's latency,
// however slow the screen is, and whichever of its clocks has stalled.
import { expect, withTab } from "./support/chromium.mjs";

// How many milliseconds a painted frame is taken to need, to reach the eye.
const screenLatency = 30;

// A built-in speaker, wireless headphones, and a browser that doesn't report its device's latency.
const devices = [
  { baseLatency: 0.01, outputLatency: 0.024 },
  { baseLatency: 0.02, outputLatency: 0.2 },
  { baseLatency: 0.012 },
];

// This runs in the page. It shoves the ringed joint after each stall. For each tap, it gives the
// milliseconds of the first frame with the joint lit, and of the first sample at the speaker.
async function tapAndWatch(stalls) {
  const [ring, canvas] = [document.querySelector(".ring"), document.querySelector("#coaster")];
  const space = (type) => fakeKeyOnRing(type, " ", true);
  function isLit() {
    const [x, y] = [ring.cx, ring.cy].map((it) => (it.baseVal.value * canvas.width) / 1400);
    const [red, , blue] = canvas.getContext("2d").getImageData(x, y, 1, 1).data;
    return Math.min(red, blue) > 240;
  }

  const taps = [];
  for (const { screen, sound, frame = 1 } of stalls) {
    clocks.setPace({ frame, buffer: Math.max(frame, 4) });
    if (screen) await clocks.stallScreen(screen);
    if (sound) await clocks.stallSound(sound);
    await clocks.pass(4);

    const tap = { start: clocks.read() };
    const look = (time) => (tap.painted ??= isLit() ? time : undefined);
    space("keydown");
    await clocks.pass(20, look);
    space("keyup");
    while (!tap.painted && clocks.read().now < tap.start.now + 600) await clocks.pass(4, look);
    taps.push(tap);

    // The lamps and the echo die away.
    clocks.setPace({ frame: Math.max(frame, 48), buffer: Math.max(frame, 48) });
    await clocks.pass(frame === 1 ? 1920 : 3000);
  }

  const [left] = await clocks.finish();
  return taps.map(({ start, painted }) => {
    const quiet = left.subarray(32 * start.played).findIndex((sample) => Math.abs(sample) > 1e-5);
    return { painted, played: start.now + quiet / 32, waited: quiet / 32 };
  });
}

await withTab(async (tab) => {
  async function expectInStep(device, stalls) {
    await tab.openWithStoppedClocks({ device, seconds: 4 * stalls.length });
    const taps = await tab.run(tapAndWatch, stalls);
    for (const [i, { painted, played, waited }] of taps.entries()) {
      const { frame = 1 } = stalls[i];
      const seen = painted + screenLatency;
      const heard = played + 1000 * (device.baseLatency + (device.outputLatency ?? 0));

      // A slip waits up to 3 ms for the audio thread's next block, and its light for the next frame.
      const what = `a slip is seen at ${seen} ms and heard at ${heard} ms`;
      const given = JSON.stringify({ ...device, ...stalls[i] });
      expect(`${what}, given ${given}`, -frame <= heard - seen && heard - seen <= 3);

      // A shove's first slip takes 9 ms to come, and the limiter holds its sound for 5.
      const least = frame === 1 ? 64 : 164;
      expect(`it plays ${waited} ms after the shove`, least <= waited && waited <= least + 3);
    }
  }

  for (const device of devices) await expectInStep(device, [{}]);

  await expectInStep(devices[0], [{}, { screen: 92 }]);
  await expectInStep(devices[0], [{}, { sound: 24 }]);
  await expectInStep(devices[0], [{ frame: 100 }, {}]);
  await expectInStep(devices[1], [{ frame: 100 }]);
});
