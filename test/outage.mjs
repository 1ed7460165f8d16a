#!/usr/bin/env node
// Cuts the built page off from its server before its sound has loaded, and listens for its return.
import { setTimeout as sleep } from "node:timers/promises";
import { expect, soon, withTab } from "./support/chromium.mjs";

const notLoaded = "The sound couldn't be loaded. Another press will try again.";
const wontPlay = "This browser won't play the sound, but the joints still light up.";

const faults = {
  "a 503": (_, response) => response.writeHead(503).end(),
  "a dropped connection": (request) => request.socket.destroy(),
  "a hotel's sign-in page": (_, response) => {
    response.writeHead(200, { "content-type": "text/html" }).end("<h1>Sign in</h1>");
  },
  "half a reply": (_, response) => {
    response.writeHead(200, { "content-type": "text/javascript", "content-length": 1000 });
    response.write("let half", () => response.destroy());
  },
};

// Each of these runs in the page, before its own script.
const silentBrowsers = {
  "no Web Audio": "delete window.AudioContext",
  "no audio device": "window.AudioContext = function () { throw Error('No.') }",
  "no audio thread, as on plain http": "delete BaseAudioContext.prototype.audioWorklet",
  "a device that won't start": `
    Object.defineProperty(AudioContext.prototype, "state", { value: "suspended" });
    AudioContext.prototype.resume = () => Promise.reject(Error("No."))`,
};

await withTab(async (tab) => {
  const notice = () => tab.run(() => document.querySelector("[role=alert]")?.innerText);

  async function openCutOff(fault) {
    tab.fault = undefined;
    await tab.openUntouched();
    tab.fault = fault;
  }

  async function expectSound(what) {
    await soon(`the sound starts ${what}`, () => tab.hasSound());
    expect(`the notice is gone ${what}`, !(await notice()));
  }

  for (const [what, fault] of Object.entries(faults)) {
    await openCutOff(fault);
    await tab.mouseClick("Send the train");
    await soon("there's a notice", notice);
    await soon("the ride's slips are counted", async () => parseInt(await tab.text("#tally")) > 0);
    expect(`after ${what}, it says: ${await notice()}`, (await notice()) === notLoaded);
    await tab.mouseClick("Record");
    await sleep(500);
    expect("the notice remains", (await notice()) === notLoaded);

    tab.fault = undefined;
    await tab.mouseClick("Stop");
    await expectSound(`after ${what}`);
    await soon("the rest of the ride is heard", async () => (await tab.listenFor(500)).peak > 0.05);
  }

  const presses = {
    "a key": () => tab.pressKey("a"),
    "a finger": async () => {
      await tab.touch("touchStart", [{ x: 20, y: 20 }]);
      await tab.touch("touchEnd", []);
    },
    "a screen reader's click": () => tab.scriptClick("Oak"),
  };

  for (const [what, press] of Object.entries(presses)) {
    await openCutOff(faults["a 503"]);
    await tab.mouseClick("Hear it");
    await soon("there's a notice and a tick", async () => (await notice()) && tab.shows("1 slip"));
    tab.fault = undefined;
    await press();
    await expectSound(`at ${what}`);
    await sleep(1000);
    expect("the tick that was missed isn't played late", (await tab.soundSinceLast()).peak === 0);
  }

  // The server is back for a second press, while the first one's try has yet to fail.
  const unanswered = [];
  await openCutOff((_, response) => unanswered.push(response));
  await tab.mouseClick("Mute");
  await soon("the sound is asked for", () => unanswered.length > 0);
  tab.fault = undefined;
  await tab.mouseClick("Send the train");
  for (const response of unanswered) response.writeHead(503).end();
  await expectSound("for a press that came during a try");
  expect("it starts muted, as it was left", (await tab.listenFor(1500)).peak === 0);

  // The server stays away, and is slow to say so.
  const tries = [];
  await openCutOff((request, response) => {
    if (request.url.endsWith(".js")) tries.push(response);
    else response.writeHead(503).end();
  });
  await tab.scriptClick("Oak");
  await soon("the sound is asked for", () => tries.length > 0);
  for (const label of ["Pine", "Spruce", "Oak"]) await tab.scriptClick(label);
  tries[0].writeHead(503).end();
  await soon("there's a second try", () => tries.length > 1);
  tries[1].writeHead(503).end();
  await sleep(1000);
  expect(`presses during a try share one more: ${tries.length} in all`, tries.length === 2);

  // The notice comes and goes in the middle of a press, so it mustn't move a button.
  const place = () => tab.run(() => document.querySelector(".record").getBoundingClientRect().y);
  for (const width of [320, 721, 1101]) {
    await openCutOff(faults["a 503"]);
    await tab.resize(width);
    const before = await place();
    await tab.mouseClick("Mute");
    await soon("there's a notice", notice);
    expect(`at ${width} pixels, the notice leaves Record where it was`, (await place()) === before);
  }

  tab.fault = undefined;
  for (const [what, source] of Object.entries(silentBrowsers)) {
    await tab.load(source);
    for (const label of ["Send the train", "Record"]) {
      await tab.mouseClick(label);
      await soon("there's a notice", notice);
      await sleep(500);
      expect(`a browser with ${what} is blamed at ${label}`, (await notice()) === wontPlay);
    }
  }
});
