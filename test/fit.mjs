#!/usr/bin/env node
// Measures the built page at every width from 320 to 1400 pixels, with a mouse and with touch.
import { expect, withTab } from "./support/chromium.mjs";

// These two run in the page.
function pressOnRing(key) {
  fakeKeyOnRing("keydown", key);
  return scheduler.postTask(() => {});
}

function misfits() {
  const all = (selector) => [...document.querySelectorAll(selector)];
  const found = [];
  const note = (part, what) => {
    const name = part.ariaLabel || part.id || part.innerText.split("\n")[0] || part.tagName;
    found.push(`${name} ${what}`);
  };

  for (const part of all("button, input, progress, td").filter((it) => it.checkVisibility())) {
    const panel = part.closest("section, .platform");
    const [inner, outer] = [part, panel].map((it) => it.getBoundingClientRect());
    const padding = parseFloat(getComputedStyle(panel).paddingLeft);
    const room = Math.min(inner.left - outer.left, outer.right - inner.right);
    if (room < padding - 0.1 || inner.bottom > outer.bottom) note(part, "is outside its panel");
  }

  for (const part of all("html, section, .platform, button, #seed, .beams, .beams :is(th, td)")) {
    if (part.scrollWidth > part.clientWidth) note(part, "is cut off, or scrolls sideways");
  }

  const beams = document.querySelector(".beams");
  if (beams.scrollHeight > beams.clientHeight) note(beams, "has a row out of sight");
  return found;
}

await withTab(async (tab) => {
  for (const hasTouch of [false, true]) {
    await tab.send("Emulation.setTouchEmulationEnabled", { enabled: hasTouch });
    await tab.openWithStoppedClocks({ frame: 100, buffer: 100, seconds: 5 });
    const isCoarse = await tab.run(() => matchMedia("(pointer: coarse)").matches);
    expect(`the page finds ${isCoarse ? "a touch screen" : "a mouse"}`, isCoarse === hasTouch);

    // The page is at its fullest: muted, in a replay of a ride, and with six digits in Seed.
    for (const label of ["Mute", "Spruce", "Record", "Send the train"]) {
      await tab.scriptClick(label);
    }

    await tab.pass(2000);
    for (const label of ["Stop", "Replay"]) await tab.scriptClick(label);
    await tab.pass(1000);
    await tab.typeSeed(888888);

    // Joint 9–7 has a pitch of over 1,000 Hz, and Joint 9–6 has eight beams, which is the most.
    await tab.run(pressOnRing, "ArrowDown");
    const widths = new Map();
    for (let width = 320; width <= 1400; width++) {
      await tab.resize(width, hasTouch);
      const found = await tab.run(`async () => {
        const before = (${misfits})();
        await (${pressOnRing})("${width % 2 ? "ArrowUp" : "ArrowDown"}");
        return [...before, ...(${misfits})()];
      }`);
      for (const it of new Set(found)) widths.set(it, [...(widths.get(it) ?? []), width]);
    }

    for (const [it, at] of widths) console.log(`${it}, at ${at.length} widths from ${at[0]}`);
    const isWhole = widths.size === 0 && (await tab.shows("Joint 9–6"));
    expect(`everything fits, ${hasTouch ? "with touch" : "with a mouse"}`, isWhole);
  }
});
