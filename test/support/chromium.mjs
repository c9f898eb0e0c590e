// Opens the built site in Chromium, for what a page test can't do, through the DevTools protocol.
import { spawn } from "node:child_process";
import { once } from "node:events";
import { mkdtemp, readFile, rm } from "node:fs/promises";
import { createServer } from "node:http";
import { tmpdir } from "node:os";
import { extname, join } from "node:path";
import { setTimeout as sleep } from "node:timers/promises";

const contentTypes = { ".html": "text/html", ".js": "text/javascript", ".svg": "image/svg+xml" };

async function serveSite() {
  const server = createServer(async (request, response) => {
    const path = new URL(request.url, "http://localhost").pathname.replace(/\/$/, "/index.html");
    const body = await readFile(join(process.env.SITE, path)).catch(() => null);
    response.writeHead(body ? 200 : 404, { "content-type": contentTypes[extname(path)] ?? "" });
    response.end(body);
  });

  await once(server.listen(0, "127.0.0.1"), "listening");
  return server;
}

// Returns a function that sends one command, and waits for its result.
function connect(toBrowser, fromBrowser) {
  const waiting = new Map();
  let unread = "", lastId = 0;
  fromBrowser.setEncoding("utf8").on("data", (text) => {
    const messages = (unread + text).split("\0");
    unread = messages.pop();
    for (const { id, result, error } of messages.map((it) => JSON.parse(it))) {
      if (error) waiting.get(id)?.reject(new Error(error.message));
      else waiting.get(id)?.resolve(result);
    }
  });

  return (method, params = {}, sessionId) => new Promise((resolve, reject) => {
    waiting.set(++lastId, { resolve, reject });
    toBrowser.write(JSON.stringify({ id: lastId, method, params, sessionId }) + "\0");
  });
}

class Tab {
  constructor(send) { this.send = send; }

  // Runs a function in the page, and returns its result.
  async run(action, ...args) {
    const { result, exceptionDetails } = await this.send("Runtime.evaluate", {
      expression: `(${action})(...${JSON.stringify(args)})`, awaitPromise: true, returnByValue: true,
    });

    if (exceptionDetails) throw new Error(result.description);
    return result.value;
  }

  // Waits until the page has handled what it was sent, and drawn the result.
  nextFrames() {
    return this.run(() => new Promise((done) => requestAnimationFrame(() => requestAnimationFrame(done))));
  }

  async texts(selector) {
    await this.nextFrames();
    return this.run((it) => [...document.querySelectorAll(it)].map((found) => found.innerText), selector);
  }

  // `how` may give the `pointerType`, which is "mouse" or "pen", and a time in ms. An event that's
  // given a time is stamped with it, however late it's sent or handled.
  sendPointer(type, x, y, { time = Date.now(), ...how } = {}) {
    return this.send("Input.dispatchMouseEvent", { type, x, y, timestamp: time / 1000, ...how });
  }

  hover(x, y, how) { return this.sendPointer("mouseMoved", x, y, how); }

  async click(x, y, { button = "left", ...how } = {}) {
    await this.hover(x, y, how);
    for (const type of ["mousePressed", "mouseReleased"]) {
      await this.sendPointer(type, x, y, { button, clickCount: 1, ...how });
    }
  }

  async clickOn(selector) {
    await this.nextFrames();
    const box = await this.run((it) => document.querySelector(it).getBoundingClientRect().toJSON(), selector);
    await this.click(box.x + box.width / 2, box.y + box.height / 2);
  }

  // `key` is what's typed, and `code` is its place, by the name that a US keyboard has for it.
  async press(key, code = key, { shift = false, repeats = 0 } = {}) {
    const send = (type, autoRepeat) =>
      this.send("Input.dispatchKeyEvent", { type, key, code, autoRepeat, modifiers: shift ? 8 : 0 });
    for (let n = 0; n <= repeats; n++) await send("keyDown", n > 0);
    await send("keyUp", false);
  }
}

// Calls `steps` with a function that opens the first day in a new profile's tab, of 1280 by 760.
export async function withChromium(steps, flags = []) {
  const server = await serveSite();
  const profile = await mkdtemp(join(tmpdir(), "mice-"));
  const chromium = spawn(
    process.env.CHROME_PATH ?? process.env.CHROME ?? "chromium",
    [
      "--headless", "--remote-debugging-pipe", `--user-data-dir=${profile}`, ...flags,
      ...(process.getuid() === 0 ? ["--no-sandbox"] : []),  // Root can't have Chromium's sandbox.
    ],
    { stdio: ["ignore", "ignore", "ignore", "pipe", "pipe"] },
  );
  const send = connect(chromium.stdio[3], chromium.stdio[4]);

  async function openTab() {
    const { browserContextId } = await send("Target.createBrowserContext");
    const { targetId } = await send("Target.createTarget", { url: "about:blank", browserContextId });
    const { sessionId } = await send("Target.attachToTarget", { targetId, flatten: true });
    const tab = new Tab((method, params) => send(method, params, sessionId));
    tab.close = () => send("Target.disposeBrowserContext", { browserContextId });
    await tab.send("Emulation.setDeviceMetricsOverride", {
      width: 1280, height: 760, deviceScaleFactor: 1, mobile: false,
    });
    await tab.send("Page.navigate", { url: `http://127.0.0.1:${server.address().port}/` });
    while (!await tab.run(() => document.querySelector("#heap") !== null)) await sleep(50);
    await tab.nextFrames();
    return tab;
  }

  try {
    await steps(openTab, send);
  } finally {
    await Promise.all([once(chromium, "exit"), send("Browser.close")]);
    server.close();
    await rm(profile, { recursive: true, force: true, maxRetries: 5 });
  }
}
