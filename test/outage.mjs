#!/usr/bin/env node
// Cuts the built page off from its server before its sound has loaded, and listens for its return.
import { setTimeout as sleep } from "node:timers/promises";
import { expect, soon, withTab } from "./support/chromium.mjs";

const notLoaded = "The sound couldn't be loaded. Another press will try again.";

const faults = {
  "a 503": (_, response) => response.writeHead(503).end(),
  "a dropped connection": (request) => request.socket.destroy(),
};

await withTab(async (tab) => {
  const notice = () => tab.run(() => document.querySelector("[role=alert]")?.innerText);

  for (const [what, fault] of Object.entries(faults)) {
    await tab.openUntouched();
    tab.fault = fault;
    await tab.press("Send the train");
    await soon("there's a notice", notice);
    await soon("the ride's slips are counted", async () => parseInt(await tab.text("#tally")) > 0);
    expect(`after ${what}, it says: ${await notice()}`, (await notice()) === notLoaded);
    await tab.press("Record");
    await sleep(500);
    expect("the notice remains", (await notice()) === notLoaded);

    tab.fault = undefined;
    await tab.press("Stop");
    await soon("the notice goes", async () => !(await notice()));
    await soon("the sound starts", () => tab.hasSound());
    await soon("the rest of the ride is heard", async () => (await tab.listenFor(500)).peak > 0.05);
  }
});
