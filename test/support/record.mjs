// Takes the steps on its standard input in the built page, and prints each sample that reaches the
// speaker, left and right in turn. Four frames pass for each visit of the audio thread, so slips
// pile up while it's busy.
import { readFileSync } from "node:fs";
import { withTab } from "./chromium.mjs";

await withTab(async (tab) => {
  await tab.openWithStoppedClocks({ frame: 4, buffer: 16, seconds: 10 });
  const steps = {
    click: (label) => tab.scriptClick(label),
    slide: (label, value) => tab.slide(label, value),
    build: (seed) => tab.build(seed),
    pass: (milliseconds) => tab.pass(Number(milliseconds)),
  };

  for (const line of readFileSync(0, "utf8").split("\n")) {
    const [step, ...values] = line.split(":");
    await steps[step](...values);
  }

  const [left, right] = await tab.finishSound();
  console.log(Array.from(left, (sample, i) => `${sample}\n${right[i]}`).join("\n"));
});
