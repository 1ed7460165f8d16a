#!/usr/bin/env node
// A page test's mouse drags only with its left button, and always reports its release. This one, in
// the built page, doesn't.
import { expect, withTab } from "./support/chromium.mjs";

const [ring, car] = [".ring", "#train circle:nth-child(2)"];

await withTab(async (tab) => {
  const rope = () => tab.run(() => document.querySelector(".rope")?.textContent);
  const train = () => tab.run(() => Number(document.querySelector("#train").ariaValueNow));
  const open = () => tab.openWithStoppedClocks({ frame: 100, buffer: 100, seconds: 10 });

  // Drags something 50 pixels to the right, and gives the point that's 50 further on.
  async function drag(selector) {
    const { x, y } = await tab.middleOf(selector);
    await tab.mouse("mousePressed", { x, y });
    await tab.mouse("mouseMoved", { x: x + 50, y });
    return { x: x + 100, y };
  }

  await open();
  const dragged = { "a timber": { x: 1100, y: 420 }, "the train": await tab.middleOf(car) };
  for (const [what, from] of Object.entries(dragged)) {
    const to = { ...from, x: from.x + 100 };
    await tab.mouse("mousePressed", from, "right");
    await tab.mouse("mouseMoved", to, "right");
    await tab.pass(2000);
    expect(`the right button has no rope on ${what}`, !(await rope()));
    await tab.mouse("mouseReleased", to, "right");
  }

  expect("it chooses no joint", await tab.shows("Joint 9–8"));
  expect(`it leaves the train at ${await train()} m`, (await train()) === 4);
  expect("it makes no slip", (await tab.text("#tally strong")) === "0 slips");

  await open();
  let further = await drag(ring);
  expect(`the mouse pulls with ${await rope()}`, await rope());
  await tab.mouse("mouseMoved", further, "none");
  expect("the rope is gone once it moves with no button down", !(await rope()));
  await tab.focus(ring);
  await tab.keyDown("ArrowDown");
  expect("Down chooses Joint 9–7", await tab.shows("Joint 9–7"));

  await open();
  further = await drag(car);
  await tab.mouse("mouseMoved", further, "none");
  await tab.pass(4000);
  expect(`the train goes just as far as it was towed: ${await train()} m`, (await train()) === 6.5);

  await open();
  await tab.focus(ring);
  await tab.keyDown(" ");
  await tab.mouse("mouseMoved", await tab.middleOf(ring), "none");
  expect("Space's rope stays", await rope());

  // The mouse and a finger each hold one thing, and the mouse comes back anywhere in the picture.
  const places = { sky: [700, 20], trestle: [700, 420], ground: [700, 470], edge: [5, 420] };
  for (const [byMouse, byFinger] of [[ring, car], [car, ring]]) {
    for (const [where, [x, y]] of Object.entries(places)) {
      await open();
      const finger = await tab.middleOf(byFinger);
      await drag(byMouse);
      await tab.touch("touchStart", [finger]);
      await tab.mouse("mouseMoved", { x, y }, "none");
      await tab.touch("touchMove", [{ ...finger, x: finger.x + 100 }]);
      await tab.pass(4000);
      const held = `${(await rope()) ?? "no rope"} and ${await train()} m`;
      const wanted = byFinger === ring ? "10.8 kN and 6.5 m" : "no rope and 9 m";
      expect(`over the ${where}, only the mouse's hold ends: ${held}`, held === wanted);
      await tab.touch("touchEnd", []);
    }
  }
});
