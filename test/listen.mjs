#!/usr/bin/env node
// Page tests have no ears. This opens the built site in Chromium, and listens to its speaker.
import { setTimeout as sleep } from "node:timers/promises";
import { expect, soon, withTab } from "./support/chromium.mjs";

await withTab(async (tab) => {
  const loudness = async () => (await tab.listenFor(1000)).peak;

  await tab.open();
  expect("a coaster at rest is silent", (await tab.listenFor(1000)).rms === 0);
  await tab.scriptClick("Send the train");
  await soon("a ride is heard", async () => (await loudness()) > 0.05);
  await tab.scriptClick("Build another");

  // A new coaster is at rest, and no beam of the old one rings for over half a second.
  await sleep(2000);
  const { seconds } = await tab.soundSinceLast();
  expect(`the echo outlasts the beams: ${seconds} s`, seconds > 0.8);
  await tab.scriptClick("Send the train");
  await soon("the next ride is heard", async () => (await loudness()) > 0.05);
  await tab.scriptClick("Mute");
  await soon("a muted ride is silent", async () => {
    return (await loudness()) === 0 && tab.shows("Pull the brake");
  });
  await tab.scriptClick("Build another");
  await tab.scriptClick("Unmute");
  await tab.scriptClick("Send the train");
  await soon("another coaster is heard too", async () => (await loudness()) > 0.05);
});
