// Takes the steps on its standard input in the built page, and prints each sample that reaches the
// speaker, left and right in turn. Four frames pass for each visit of the audio thread, so slips
// pile up while it's busy.
import { readFileSync } from "node:fs";
import { withTab } from "./chromium.mjs";

// These two run in the page.
function build(seed) {
  const field = document.querySelector("#seed");
  field.value = seed;
  for (const kind of ["input", "change"]) field.dispatchEvent(new Event(kind, { bubbles: true }));
}

async function samples() {
  const [left, right] = await clocks.finish();
  return Array.from(left, (sample, i) => `${sample}\n${right[i]}`).join("\n");
}

await withTab(async (tab) => {
  await tab.openWithStoppedClocks({ frame: 4, buffer: 16, seconds: 10 });
  for (const line of readFileSync(0, "utf8").split("\n")) {
    const [step, ...values] = line.split(":");
    if (step === "build") await tab.run(build, ...values);
    else if (step === "pass") await tab.pass(Number(values[0]));
    else await tab[step](...values);
  }

  console.log(await tab.run(samples));
});
