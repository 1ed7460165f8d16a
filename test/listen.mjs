#!/usr/bin/env node
// Page tests have no ears. This opens the built site in Chromium, and listens to its speaker.
import { spawn } from "node:child_process";
import { once } from "node:events";
import { existsSync, mkdtempSync, readFileSync, rmSync } from "node:fs";
import { createServer } from "node:http";
import { tmpdir } from "node:os";
import { join } from "node:path";
import { setTimeout as sleep } from "node:timers/promises";

const { SITE, CHROME_PATH } = process.env;

const server = createServer((request, response) => {
  const { pathname } = new URL(request.url, address);
  const file = join(SITE, pathname === "/" ? "index.html" : pathname);
  if (!existsSync(file)) return response.writeHead(404).end();
  const type = file.endsWith(".html") ? "text/html" : "text/javascript";
  response.writeHead(200, { "content-type": type }).end(readFileSync(file));
}).listen(0, "127.0.0.1");
await once(server, "listening");
const address = `http://127.0.0.1:${server.address().port}`;

const profile = mkdtempSync(join(tmpdir(), "listen-"));
const flags = ["--headless", "--mute-audio", "--remote-debugging-pipe"];
flags.push(`--user-data-dir=${profile}`);
if (process.getuid() === 0) flags.push("--no-sandbox"); // Chromium has no sandbox for root.
const browser = spawn(CHROME_PATH || "chromium", flags, {
  stdio: ["ignore", "ignore", "ignore", "pipe", "pipe"],
});

// The DevTools protocol is JSON messages, each ended by a zero byte.
const replies = [];
let unread = "";
browser.stdio[4].on("data", (bytes) => {
  const messages = (unread + bytes).split("\0");
  unread = messages.pop();
  for (const { id, result } of messages.map((text) => JSON.parse(text))) replies[id - 1]?.(result);
});

function send(method, params, sessionId) {
  return new Promise((resolve) => {
    const id = replies.push(resolve);
    browser.stdio[3].write(JSON.stringify({ id, method, params, sessionId }) + "\0");
  });
}

// This runs in the page. It gives `loudness()` the last second of all that goes to the speaker.
function addEar() {
  const connect = AudioNode.prototype.connect;
  let ear;
  AudioNode.prototype.connect = function (target) {
    if (target instanceof AudioDestinationNode) {
      ear ??= new AnalyserNode(this.context, { fftSize: 32768 });
      connect.call(this, ear);
    }
    return connect.call(this, target);
  };
  window.loudness = () => {
    if (ear?.context.state !== "running") return NaN;
    const samples = new Float32Array(ear.fftSize);
    ear.getFloatTimeDomainData(samples);
    return Math.max(...samples.map(Math.abs));
  };
  window.button = (label) =>
    [...document.querySelectorAll("button")].find((it) => it.textContent.trim() === label);
}

async function listen() {
  const { targetId } = await send("Target.createTarget", { url: address });
  const { sessionId } = await send("Target.attachToTarget", { targetId, flatten: true });

  async function expect(what, expression) {
    for (let tries = 0; tries < 300; tries++) {
      const reply = await send("Runtime.evaluate", { expression, userGesture: true }, sessionId);
      if (reply?.result.value === true) return;
      await sleep(100);
    }
    throw new Error(`Expected that ${what}.`);
  }
  const click = (label) => expect(`${label} can be clicked`, `button("${label}").click(), true`);

  await expect("the page loads", `!!document.querySelector("canvas")`);
  await expect("the ear is added", `(${addEar})(), true`);
  await click("Mute");
  await click("Unmute");
  await sleep(1000);
  await expect("a coaster at rest is silent", "loudness() === 0");
  await click("Send the train");
  await expect("a ride is heard", "loudness() > 0.05");
  await click("Mute");
  await expect("a muted ride is silent", `loudness() < 1e-5 && !!button("Pull the brake")`);
  await click("Build another");
  await click("Unmute");
  await click("Send the train");
  await expect("another coaster is heard too", "loudness() > 0.05");
}

try {
  await listen();
} finally {
  server.close();
  send("Browser.close", {});
  await once(browser, "exit");
  rmSync(profile, { recursive: true, force: true, maxRetries: 10 });
}
