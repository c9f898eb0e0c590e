#!/usr/bin/env node
// A page test's clock stands still while the page works, so only a real browser can be late with a
// double click's second press.
import assert from "node:assert/strict";
import { setTimeout as sleep } from "node:timers/promises";
import { withChromium } from "./support/chromium.mjs";

await withChromium(async (openTab) => {
  for (const rate of [1, 6]) {
    const tab = await openTab();
    for (const key of ["ArrowUp", "Enter"]) await tab.press(key);
    await tab.clickOn(".menu button:nth-child(2)");
    await tab.nextFrames();
    await tab.send("Emulation.setCPUThrottlingRate", { rate });

    const start = Date.now();
    await tab.click(510, 486, { time: start });
    await sleep(120);
    await tab.click(511, 486, { time: start + 120 });
    assert.deepEqual(
      await tab.texts("#missing, .last-day, #polish b"),
      ["37 places to fill", "Back to the last day", "2 cloths"],
    );

    await tab.clickOn(".last-day");
    assert.deepEqual(await tab.texts("#missing"), ["12 places to fill"]);
    await tab.close();
  }
});
