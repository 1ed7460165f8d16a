#!/usr/bin/env node
// Page tests can't see what lies over or behind a canvas. This takes pictures of the tape's labels
// in the built page, and checks that they look the same on a full tape as on an empty one.
import { expect, withTab } from "./support/chromium.mjs";

const voices = ["ticking", "creaking", "groaning"];

// This runs in the page, and gives the box around a label's words.
function boxOfWords(voice) {
  const words = new Range();
  words.selectNodeContents(document.querySelector(`.band.${voice} .plate`));
  const { left, top, right, bottom } = words.getBoundingClientRect();
  const [x, y] = [Math.ceil(left), Math.ceil(top)];
  return { x, y, width: Math.floor(right) - x, height: Math.floor(bottom) - y, scale: 1 };
}

// This runs in the page. It paints the whole tape in every frame, so it couldn't be fuller.
function flood() {
  const pen = document.querySelector("#tape").getContext("2d");
  function paint() {
    pen.fillStyle = "white";
    pen.fillRect(0, 0, pen.canvas.width, pen.canvas.height);
    requestAnimationFrame(paint);
  }
  paint();
}

await withTab(async (tab) => {
  async function pictures() {
    const taken = {};
    for (const voice of voices) {
      const clip = await tab.run(boxOfWords, voice);
      taken[voice] = (await tab.send("Page.captureScreenshot", { clip })).data;
    }
    return taken;
  }

  async function expectClear(what, fillTape) {
    const empty = await pictures();
    await fillTape();
    const full = await pictures();
    for (const voice of voices) {
      expect(`the ${voice} label is clear ${what}`, full[voice] === empty[voice]);
    }
  }

  await tab.openLooseSpruce();
  await expectClear("after a hard sway", async () => {
    await tab.slide("Wind", 100);
    await tab.scriptClick("Send the train");
    await tab.sway(380, 8);
  });

  for (const width of [320, 390, 900, 1400]) {
    await tab.open();
    await tab.resize(width);
    await expectClear(`on a full tape, ${width} pixels wide`, () => tab.run(flood));
  }
});
