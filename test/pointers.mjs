#!/usr/bin/env node
// A page test has no pen, and its mouse has no middle button.
import assert from "node:assert/strict";
import { withChromium } from "./support/chromium.mjs";

const nearCorner = [520, 490];
const progress = "#cheer, #missing, #settle";
const tryingLookout = ["15", "13 places to fill", "Settle here +4"];

await withChromium(async (openTab) => {
  const tab = await openTab();
  await tab.press("3", "Digit3");
  await tab.hover(...nearCorner);
  assert.deepEqual(await tab.texts(progress), tryingLookout);
  for (const button of ["middle", "right"]) {
    await tab.click(...nearCorner, { button });
    assert.deepEqual(await tab.texts(progress), tryingLookout);
  }

  // The mouse goes off to the sky, so that what's tried next is the pen's doing.
  await tab.hover(30, 200);
  assert.deepEqual(await tab.texts("#settle"), ["Settle here"]);
  await tab.hover(...nearCorner, { pointerType: "pen" });
  assert.deepEqual(await tab.texts(progress), tryingLookout);
  await tab.click(...nearCorner, { pointerType: "pen" });
  assert.deepEqual(await tab.texts("#cheer, #missing"), ["19", "12 places to fill"]);
});
