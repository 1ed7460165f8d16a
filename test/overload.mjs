#!/usr/bin/env node
// Plays the built page as roughly as it can, and checks that the speaker stays within full scale.
import { expect, withTab } from "./support/chromium.mjs";

await withTab(async (tab) => {
  async function sway(what, pixels) {
    await tab.sway(pixels, 8);
    expect(`${what} groans`, await tab.shows("Groaning"));
    const { peak } = await tab.hear();
    expect(`${what} is loud, and peaks within full scale: ${peak}`, 0.5 < peak && peak <= 1);
  }

  async function openLooseSpruce() {
    await tab.open();
    await tab.click("Spruce");
    await tab.slide("All bolts", 0);
  }

  await tab.open();
  await sway("a sway", 200);

  await openLooseSpruce();
  await sway("a hard sway", 380);

  await openLooseSpruce();
  await tab.slide("Wind", 100);
  await tab.click("Send the train");
  await sway("a hard sway during a ride in a gale", 380);
});
