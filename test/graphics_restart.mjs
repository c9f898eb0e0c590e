#!/usr/bin/env node
// When the browser's graphics restart, it gives every canvas back empty.
import assert from "node:assert/strict";
import { setTimeout as sleep } from "node:timers/promises";
import { withChromium } from "./support/chromium.mjs";

const accelerated = [
  "--use-angle=swiftshader", "--enable-unsafe-swiftshader", "--enable-gpu-rasterization",
  "--ignore-gpu-blocklist", "--disable-gpu-process-crash-limit",
];

// Whether each canvas has paint at its middle. Reading one itself would take it off the GPU.
function arePainted() {
  return [...document.querySelectorAll("canvas")].map((canvas) => {
    const pen = new OffscreenCanvas(1, 1).getContext("2d");
    pen.drawImage(canvas, -canvas.width / 2, -canvas.height / 2);
    return pen.getImageData(0, 0, 1, 1).data[3] > 0;
  });
}

// The page's words, and a checksum of each canvas's pixels.
function wholePage() {
  const pictures = [...document.querySelectorAll("canvas")].map((canvas) => {
    const pen = new OffscreenCanvas(canvas.width, canvas.height).getContext("2d");
    pen.drawImage(canvas, 0, 0);
    const { data } = pen.getImageData(0, 0, canvas.width, canvas.height);
    return data.reduce((sum, byte) => (31 * sum + byte) % 1_000_000_007, 0);
  });

  return { words: document.body.innerText, pictures };
}

await withChromium(async (openTab, send) => {
  async function openWith(motion) {
    const tab = await openTab();
    await tab.send("Emulation.setEmulatedMedia", {
      features: [{ name: "prefers-reduced-motion", value: motion }],
    });

    return tab;
  }

  // Returns a second after the last canvas was restored.
  async function restartGraphics(tab) {
    await tab.run(() => {
      window.restored = Promise.all([...document.querySelectorAll("canvas")].map((canvas) =>
        new Promise((done) => canvas.addEventListener("contextrestored", done))));
    });

    await send("Browser.crashGpuProcess");
    await tab.run(() => new Promise((done, fail) => {
      window.restored.then(done);
      setTimeout(() => fail(new Error("the browser didn't restore every canvas")), 60_000);
    }));
    await sleep(1000);
  }

  // The heap, the crate's three pictures and the census's four.
  for (const motion of ["reduce", "no-preference"]) {
    const tab = await openWith(motion);
    await restartGraphics(tab);
    assert.deepEqual(await tab.run(arePainted), Array(8).fill(true));
    await tab.close();
  }

  // With nothing moving, the whole page is as it was, whichever pictures it has. Here it has the
  // room in hand and Help's too, and it's turned and peeked into. A second restart is like the first.
  const tab = await openWith("reduce");
  for (const key of ["ArrowUp", "Enter", "ArrowLeft", "p", "ArrowUp"]) {
    await tab.press(key);
    await tab.nextFrames();
  }

  await tab.clickOn(".menu button:nth-child(3)");
  await tab.nextFrames();
  const before = await tab.run(wholePage);
  assert.equal(before.pictures.length, 16);
  for (let restarts = 0; restarts < 2; restarts++) {
    await restartGraphics(tab);
    assert.deepEqual(await tab.run(wholePage), before);
  }
}, accelerated);
