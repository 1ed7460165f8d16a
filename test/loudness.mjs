#!/usr/bin/env node
// Records a whole ride at the built page's speaker, on a fast screen and on slow ones. The clocks
// are stopped between frames, so what's heard doesn't depend on the machine's speed.
import { expect, withTab } from "./support/chromium.mjs";
import { expectAsLoud, powersOf, rideRms, rmsOf } from "./support/sound.mjs";

await withTab(async (tab) => {
  // The frames take these milliseconds by turns. It gives the power of each 20 ms.
  async function ride(frames) {
    await tab.openWithStoppedClocks({ seconds: 40 });
    await tab.scriptClick("Send the train");
    let turn = 0;
    do {
      const frame = frames[turn++ % frames.length];
      await tab.setFrame(frame);
      await tab.pass(frame === 16 ? 96 : frame);
    } while (await tab.shows("Pull the brake"));

    const { now } = await tab.run(() => clocks.read());
    const tally = await tab.text("#tally");
    const given = `with frames of ${frames} ms`;
    expect(`${given}, the ride takes ${now} ms`, Math.abs(now - 16000) < 300);
    expect(`it has given ${tally} by then`, tally === "1,716 slips at 48 of 150 joints");
    return powersOf(await tab.finishSound(), 20);
  }

  const fast = await ride([16]);
  expectAsLoud("the ride", fast, rideRms);

  for (const frames of [[100], [116, 32, 84, 100, 48, 68]]) {
    const slow = await ride(frames);
    expectAsLoud("the slow ride", slow, rmsOf(fast));

    // It's heard 80 to 100 ms later. A gap is 3 dB or more quieter than the fast screen is then.
    const least = (i) => Math.min(...fast.slice(i - 6, i - 3));
    const loud = [...slow.keys()].filter((i) => i > 6 && least(i) > 0.001);
    const gaps = loud.filter((i) => slow[i] < least(i) / 2).length;
    expect(`of ${loud.length} loud moments, ${gaps} are gaps`, loud.length > 100 && gaps === 0);
  }
});
