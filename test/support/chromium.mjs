// Opens the built site in Chromium, for the scripts that need real ears or eyes.
import { spawn } from "node:child_process";
import { once } from "node:events";
import { existsSync, mkdtempSync, readFileSync, rmSync } from "node:fs";
import { createServer } from "node:http";
import { tmpdir } from "node:os";
import { join } from "node:path";
import { setTimeout as sleep } from "node:timers/promises";

const { SITE, CHROME_PATH } = process.env;

function serve(request, response) {
  const [path] = request.url.split("?");
  const folder = path === "/ear.js" ? import.meta.dirname : SITE;
  const file = join(folder, path === "/" ? "index.html" : path);
  if (!existsSync(file)) return response.writeHead(404).end();
  const type = file.endsWith(".html") ? "text/html" : "text/javascript";
  response.writeHead(200, { "content-type": type }).end(readFileSync(file));
}

// Gives `steps` a tab, and closes everything afterward.
export async function withTab(steps) {
  let tab;
  const server = createServer((request, response) => (tab.fault ?? serve)(request, response));
  server.listen(0, "127.0.0.1");
  await once(server, "listening");

  const profile = mkdtempSync(join(tmpdir(), "coaster-"));
  const flags = ["--headless", "--mute-audio", "--remote-debugging-pipe"];
  flags.push(`--user-data-dir=${profile}`);
  if (process.getuid() === 0) flags.push("--no-sandbox"); // Chromium has no sandbox for root.
  const browser = spawn(CHROME_PATH || "chromium", flags, {
    stdio: ["ignore", "ignore", "ignore", "pipe", "pipe"],
  });

  // The DevTools protocol is JSON messages, each ended by a zero byte.
  const replies = [];
  let unread = "";
  browser.stdio[4].setEncoding("utf8").on("data", (text) => {
    const messages = text.split("\0");
    messages[0] = unread + messages[0];
    unread = messages.pop();
    for (const message of messages.map((it) => JSON.parse(it))) replies[message.id - 1]?.(message);
  });

  async function send(method, params, sessionId) {
    const { result, error } = await new Promise((resolve) => {
      const id = replies.push(resolve);
      browser.stdio[3].write(JSON.stringify({ id, method, params, sessionId }) + "\0");
    });
    if (error) throw new Error(`${method}: ${error.message}`);
    return result;
  }

  try {
    const { targetId } = await send("Target.createTarget", { url: "about:blank" });
    const { sessionId } = await send("Target.attachToTarget", { targetId, flatten: true });
    const address = `http://127.0.0.1:${server.address().port}`;
    tab = new Tab(address, (method, params) => send(method, params, sessionId));
    await steps(tab);
  } finally {
    server.close();
    send("Browser.close", {});
    await once(browser, "exit");
    rmSync(profile, { recursive: true, force: true, maxRetries: 10 });
  }
}

// This runs in the page. Whatever is connected to the speaker is connected to ear.js too, and is
// listed in `lastNodes`.
function addEar() {
  const connect = AudioNode.prototype.connect;
  let ear;
  window.lastNodes = [];
  AudioNode.prototype.connect = function (target, ...rest) {
    if (target instanceof AudioDestinationNode) {
      lastNodes.push(this);
      ear ??= this.context.audioWorklet
        .addModule("/ear.js")
        .then(() => new AudioWorkletNode(this.context, "ear", { numberOfOutputs: 0 }));
      ear.then((node) => (window.ear = connect.call(this, node)));
    }
    return connect.call(this, target, ...rest);
  };
}

// This runs in the page.
function dataUrlOf(blob) {
  return new Promise((resolve) => {
    const reader = new FileReader();
    reader.onload = () => resolve(reader.result);
    reader.readAsDataURL(blob);
  });
}

// This is given to each page whose clocks are stopped, for code that runs there. Unlike
// `tab.keyDown`, it goes straight to the ring's handlers, wherever the focus is.
function fakeKeyOnRing(type, key, shiftKey = false) {
  const event = new KeyboardEvent(type, { key, shiftKey, bubbles: true });
  document.querySelector(".ring").dispatchEvent(event);
}

class Tab {
  // While this is set, it's given the server's requests and responses, in place of the site.
  fault;

  constructor(address, send) {
    Object.assign(this, { address, send });
  }

  // Runs a function in the page, and gives its answer.
  async run(code, ...values) {
    const { result, exceptionDetails } = await this.send("Runtime.evaluate", {
      expression: `(${code})(...${JSON.stringify(values)})`,
      awaitPromise: true,
      returnByValue: true,
      userGesture: true,
    });
    if (exceptionDetails) throw new Error(exceptionDetails.exception.description);
    return result.value;
  }

  // Runs a function in the page that gives a Blob, and gives that Blob's bytes.
  async bytesOf(code) {
    const url = await this.run(`async () => (${dataUrlOf})(await (${code})())`);
    return Buffer.from(url.split(",")[1], "base64");
  }

  // Opens a fresh page, in which `source` runs before the page's own script.
  async load(source = "") {
    await this.resize(1400);
    await this.send("Page.enable");
    const script = await this.send("Page.addScriptToEvaluateOnNewDocument", { source });
    await this.send("Page.navigate", { url: `${this.address}/?seed=1927` });
    await soon("the page loads", () => this.shows("Send the train"));
    await this.send("Page.removeScriptToEvaluateOnNewDocument", script);
  }

  // Opens a fresh page that can be heard, and presses nothing.
  async openUntouched() {
    await this.send("Page.setBypassCSP", { enabled: true }); // The page wouldn't let ear.js in.
    await this.load();
    await this.run(addEar);
  }

  hasSound() {
    return this.run(() => window.ear?.context.state === "running");
  }

  // Opens a fresh page, and starts its sound.
  async open() {
    await this.openUntouched();
    await this.scriptClick("Mute");
    await this.scriptClick("Unmute");
    await soon("the sound starts", () => this.hasSound());
  }

  // Opens a fresh page whose time passes only when it's told to, as clocks.js describes.
  async openWithStoppedClocks(options, source = "") {
    const clocks = readFileSync(join(import.meta.dirname, "clocks.js"));
    const stop = `stopClocks(${JSON.stringify(options)})`;
    await this.load([clocks, fakeKeyOnRing, stop, source].join(";\n"));
    await this.scriptClick("Mute");
    await this.scriptClick("Unmute");
    await soon("the sound starts", () => this.run(() => clocks.start()));
  }

  pass(milliseconds) {
    return this.run((milliseconds) => clocks.pass(milliseconds), milliseconds);
  }

  // From now on, the stopped screen shows a frame this often, and the audio thread keeps up.
  setFrame(milliseconds) {
    return this.run((frame) => clocks.setPace({ frame, buffer: frame }), milliseconds);
  }

  // Ends the stopped clocks' sound, and gives all the left ear's samples and all the right's.
  async finishSound() {
    const bytes = await this.bytesOf(async () => new Blob(await clocks.finish()));
    const samples = new Float32Array(new Uint8Array(bytes).buffer);
    return [samples.subarray(0, samples.length / 2), samples.subarray(samples.length / 2)];
  }

  // Opens a fresh page with the timber and the bolts that make the most noise.
  async openLooseSpruce() {
    await this.open();
    await this.scriptClick("Spruce");
    await this.slide("All bolts", 0);
  }

  // A mobile screen's scroll bars take no room.
  resize(width, mobile = false) {
    const metrics = { width, height: 1000, deviceScaleFactor: 1, mobile };
    return this.send("Emulation.setDeviceMetricsOverride", metrics);
  }

  shows(words) {
    return this.run((words) => document.body?.innerText.includes(words), words);
  }

  text(selector) {
    return this.run((selector) => document.querySelector(selector).innerText, selector);
  }

  middleOf(selector) {
    return this.run((selector) => {
      const box = document.querySelector(selector).getBoundingClientRect();
      return { x: box.x + box.width / 2, y: box.y + box.height / 2 };
    }, selector);
  }

  focus(selector) {
    return this.run((selector) => document.querySelector(selector).focus(), selector);
  }

  // These go through the browser's own mouse, touch screen and keyboard.
  mouse(type, { x, y }, button = "left") {
    return this.send("Input.dispatchMouseEvent", { type, x, y, button, clickCount: 1 });
  }

  touch(type, touchPoints) {
    return this.send("Input.dispatchTouchEvent", { type, touchPoints });
  }

  keyDown(key, { isRepeat = false } = {}) {
    const text = key === "Enter" ? "\r" : undefined; // Without this, Enter would click no button.
    const event = { type: "keyDown", key, text, autoRepeat: isRepeat };
    return this.send("Input.dispatchKeyEvent", event);
  }

  keyUp(key) {
    return this.send("Input.dispatchKeyEvent", { type: "keyUp", key });
  }

  async pressKey(key) {
    await this.keyDown(key);
    await this.keyUp(key);
  }

  // Presses a button with the mouse, which gives all of a pointer's events and may move the focus.
  async mouseClick(label) {
    const place = await this.run((label) => {
      const buttons = [...document.querySelectorAll("button")];
      const box = buttons.find((it) => it.textContent.trim() === label).getBoundingClientRect();
      return { x: box.x + box.width / 2, y: box.y + box.height / 2 };
    }, label);
    await this.mouse("mousePressed", place);
    await this.mouse("mouseReleased", place);
  }

  // Gives a button just its click event, as a screen reader may, even if it's out of sight.
  scriptClick(label) {
    return this.run((label) => {
      const buttons = [...document.querySelectorAll("button")];
      buttons.find((it) => it.textContent.trim() === label).click();
    }, label);
  }

  // Puts a seed in its field, and doesn't build it.
  typeSeed(seed) {
    return this.run((seed) => {
      const field = document.querySelector("#seed");
      field.value = seed;
      field.dispatchEvent(new Event("input", { bubbles: true }));
    }, seed);
  }

  async build(seed) {
    await this.typeSeed(seed);
    await this.run(() => {
      document.querySelector("#seed").dispatchEvent(new Event("change", { bubbles: true }));
    });
  }

  slide(label, value) {
    return this.run((label, value) => {
      const slider = document.querySelector(`input[aria-label="${label}"]`);
      slider.value = value;
      slider.dispatchEvent(new Event("input", { bubbles: true }));
    }, label, value);
  }

  // Holds the ringed joint with the mouse, and swings it this far to each side, once a second.
  async sway(pixels, seconds) {
    const { x, y } = await this.middleOf(".ring");
    const mouse = (type, reach) => this.mouse(type, { x: x + reach, y });

    await mouse("mousePressed", 0);
    const start = performance.now();
    for (let time = 0; time < seconds; time = (performance.now() - start) / 1000) {
      await mouse("mouseMoved", pixels * Math.sin(2 * Math.PI * time));
    }
    await mouse("mouseReleased", 0);
  }

  // The `peak`, the `rms` and the `seconds` of sound that have reached the speaker since last time.
  async soundSinceLast() {
    // The numbers travel as text, since JSON would turn a NaN into null.
    const [peak, rms, seconds] = await this.run(() => new Promise((resolve) => {
      ear.port.onmessage = ({ data }) => resolve(data.map(String));
      ear.port.postMessage("");
    }));
    return { peak: Number(peak), rms: Number(rms), seconds: Number(seconds) };
  }

  // From now on, the file that the page offers is kept for `lastDownload`, and not saved.
  catchDownloads() {
    return this.run(() => {
      let blob;
      URL.createObjectURL = (given) => ((blob = given), "blob:file");
      HTMLAnchorElement.prototype.click = function () {
        window.offered = { name: this.download, blob };
      };
    });
  }

  // A WAV file's `name`, its `bytes`, and its left and right `samples`.
  async lastDownload() {
    const name = await this.run(() => offered.name);
    const bytes = await this.bytesOf(() => offered.blob);
    const length = (bytes.length - 44) / 2;
    const samples = Array.from({ length }, (_, i) => bytes.readInt16LE(44 + 2 * i));
    return { name, bytes, samples };
  }

  async listenFor(milliseconds) {
    await this.soundSinceLast();
    await sleep(milliseconds);
    return this.soundSinceLast();
  }
}

export async function soon(what, isSo, seconds = 30) {
  const deadline = performance.now() + 1000 * seconds;
  while (performance.now() < deadline) {
    if (await isSo()) return;
    await sleep(100);
  }
  throw new Error(`Expected that ${what}.`);
}

// A failure fails the script, but lets it go on to report the rest.
export function expect(what, isSo) {
  console.log(`${isSo ? "ok" : "FAILED"}: ${what}`);
  if (!isSo) process.exitCode = 1;
}
