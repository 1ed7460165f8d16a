#!/usr/bin/env node
// A page test's mouse drags only with its left button, and always reports its release. This one, in
// the built page, doesn't.
import { expect, withTab } from "./support/chromium.mjs";

const [ring, car] = [".ring", "#train circle:nth-child(2)"];

// This runs in the page.
function middleOf(selector) {
  const box = document.querySelector(selector).getBoundingClientRect();
  return { x: box.x + box.width / 2, y: box.y + box.height / 2 };
}

await withTab(async (tab) => {
  const mouse = (type, { x, y }, button) => {
    return tab.send("Input.dispatchMouseEvent", { type, x, y, button, clickCount: 1 });
  };
  const key = (type, key) => tab.send("Input.dispatchKeyEvent", { type, key });
  const rope = () => tab.run(() => document.querySelector(".rope")?.textContent);
  const train = () => tab.run(() => Number(document.querySelector("#train").ariaValueNow));
  const open = () => tab.openWithStoppedClocks({ frame: 100, buffer: 100, seconds: 10 });
  const focusRing = () => tab.run(() => document.querySelector(".ring").focus());

  // Drags something 50 pixels to the right, and gives the point that's 50 further on.
  async function drag(selector) {
    const { x, y } = await tab.run(middleOf, selector);
    await mouse("mousePressed", { x, y }, "left");
    await mouse("mouseMoved", { x: x + 50, y }, "left");
    return { x: x + 100, y };
  }

  await open();
  const dragged = { "a timber": { x: 1100, y: 420 }, "the train": await tab.run(middleOf, car) };
  for (const [what, from] of Object.entries(dragged)) {
    const to = { ...from, x: from.x + 100 };
    await mouse("mousePressed", from, "right");
    await mouse("mouseMoved", to, "right");
    await tab.pass(2000);
    expect(`the right button has no rope on ${what}`, !(await rope()));
    await mouse("mouseReleased", to, "right");
  }

  expect("it chooses no joint", await tab.shows("Joint 9–8"));
  expect(`it leaves the train at ${await train()} m`, (await train()) === 4);
  expect("it makes no slip", (await tab.text("#tally strong")) === "0 slips");

  await open();
  let further = await drag(ring);
  expect(`the mouse pulls with ${await rope()}`, await rope());
  await mouse("mouseMoved", further, "none");
  expect("the rope is gone once it moves with no button down", !(await rope()));
  await focusRing();
  await key("keyDown", "ArrowDown");
  expect("Down chooses Joint 9–7", await tab.shows("Joint 9–7"));

  await open();
  further = await drag(car);
  await mouse("mouseMoved", further, "none");
  await tab.pass(4000);
  expect(`the train goes just as far as it was towed: ${await train()} m`, (await train()) === 6.5);

  await open();
  await focusRing();
  await key("keyDown", " ");
  await mouse("mouseMoved", await tab.run(middleOf, ring), "none");
  expect("Space's rope stays", await rope());

  // The mouse and a finger each hold one thing, and the mouse comes back anywhere in the picture.
  const places = { sky: [700, 20], trestle: [700, 420], ground: [700, 470], edge: [5, 420] };
  const touch = (type, touchPoints) => tab.send("Input.dispatchTouchEvent", { type, touchPoints });
  for (const [byMouse, byFinger] of [[ring, car], [car, ring]]) {
    for (const [where, [x, y]] of Object.entries(places)) {
      await open();
      const finger = await tab.run(middleOf, byFinger);
      await drag(byMouse);
      await touch("touchStart", [finger]);
      await mouse("mouseMoved", { x, y }, "none");
      await touch("touchMove", [{ ...finger, x: finger.x + 100 }]);
      await tab.pass(4000);
      const held = `${(await rope()) ?? "no rope"} and ${await train()} m`;
      const wanted = byFinger === ring ? "10.8 kN and 6.5 m" : "no rope and 9 m";
      expect(`over the ${where}, only the mouse's hold ends: ${held}`, held === wanted);
      await touch("touchEnd", []);
    }
  }
});
