#!/usr/bin/env node
// Records, replays and saves takes in the built page, and listens to its speaker and its files.
import { expect, soon, withTab } from "./support/chromium.mjs";
import { expectAsLoud, powersOf, rideRms, rmsOf } from "./support/sound.mjs";

await withTab(async (tab) => {
  async function open(seconds) {
    await tab.openWithStoppedClocks({ frame: 100, buffer: 100, seconds });
    await tab.catchDownloads();
  }

  async function save(meanwhile = () => {}) {
    await tab.scriptClick("Save sound");
    expect("the page shows that it's busy", await tab.shows("Saving…"));
    await meanwhile();
    await soon("the file is made", () => tab.shows("Save sound"), 300);
    return tab.lastDownload();
  }

  // A ride is recorded while muted, on a slow screen.
  await open(70);
  await tab.scriptClick("Mute");
  await tab.scriptClick("Record");
  await tab.scriptClick("Send the train");
  await tab.pass(25000);
  await tab.scriptClick("Stop");
  await tab.scriptClick("Unmute");
  const ride = await save(() => tab.pass(1000));
  expect(`it's named ${ride.name}`, ride.name === "groaning-coaster-1927.wav");
  expect(`it has ${ride.samples.length / 2} samples in each ear`, ride.samples.length === 1728000);
  const powers = ride.samples.slice(0, 64 * 16000).map((sample) => (sample / 32767) ** 2);
  expectAsLoud("the saved ride", powers, rideRms);

  // The same take is saved during another ride, and then replayed.
  await tab.build(7);
  await tab.scriptClick("Oak");
  await tab.scriptClick("Mute");
  await tab.scriptClick("Send the train");
  const again = await save(() => tab.pass(2000));
  expect("it saves the same again", again.name === ride.name && again.bytes.equals(ride.bytes));
  expect("the other ride goes on", await tab.shows("Pull the brake"));
  await tab.scriptClick("Replay");
  await tab.scriptClick("Unmute");
  await tab.pass(16200);

  const heard = powersOf(await tab.finishSound(), 100);
  expect("saving made no sound", heard.slice(0, 280).every((power) => power === 0));
  expectAsLoud("the replay", heard.slice(281), rideRms);

  // The speaker is 150 ms behind the file.
  const tenths = heard.slice(282, 440).map((power, i) => {
    const saved = rmsOf(powers.slice(64 * (100 * i + 50), 64 * (100 * i + 150)));
    return Math.abs(Math.sqrt(power) - saved);
  });
  const worst = Math.max(...tenths);
  expect(`in each tenth of a second, the file is as loud as that, to ${worst}`, worst < 0.0005);

  // A quick screen that stalls records the same ride.
  await open(30);
  await tab.scriptClick("Record");
  await tab.scriptClick("Send the train");
  await tab.setFrame(40);
  await tab.pass(5000);
  await tab.run(() => clocks.stallScreen(1000));
  await tab.pass(40);
  await tab.setFrame(50);
  await tab.pass(1950);
  await tab.scriptClick("Stop");
  const short = (await save()).samples;
  const isSame = ride.samples.slice(0, 64 * 6990).every((it, i) => Math.abs(it - short[i]) <= 1);
  expect("Mute, a slow screen and a stall make no difference to the file", isSame);

  // The worker can't be loaded, and then the download can't begin.
  for (const name of ["Worker", "URL.createObjectURL"]) {
    await open(2);
    await tab.scriptClick("Record");
    await tab.scriptClick("Send the train");
    await tab.pass(1500);
    await tab.scriptClick("Stop");
    const kept = await tab.text("#take");
    await tab.run(`() => { window.real = ${name}; ${name} = function () { throw Error("No.") } }`);
    await tab.scriptClick("Save sound");
    await soon(`it says that saving failed, without ${name}`, () => tab.shows("couldn't be saved"));
    expect("the take is kept", (await tab.text("#take")) === kept);
    await tab.run(`() => { ${name} = real }`);
    const { samples } = await save();
    const isSaved = samples.length === 64 * 3500 && !(await tab.shows("couldn't be saved"));
    expect("it's saved at the next try", isSaved);
  }
});
