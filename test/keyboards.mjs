#!/usr/bin/env node
// A page test has only a US keyboard.
import assert from "node:assert/strict";
import { withChromium } from "./support/chromium.mjs";

const waitAndCloths = "#polish b, .shopper .badge";
const inHand = ".crate [aria-pressed=true] strong";

await withChromium(async (openTab) => {
  const russian = await openTab();
  await russian.press("ы", "KeyS", { repeats: 3 });
  assert.deepEqual(await russian.texts(waitAndCloths), ["1 cloth", "Buys in 4 turns"]);
  await russian.press("з", "KeyP");
  assert.deepEqual(await russian.texts(".peek[aria-pressed=true]"), ["Peek inside"]);
  await russian.close();

  const dvorak = await openTab();
  await dvorak.press("o", "KeyS");
  assert.deepEqual(await dvorak.texts(waitAndCloths), ["2 cloths", "Buys in 3 turns"]);
  await dvorak.press("s", "Semicolon");
  assert.deepEqual(await dvorak.texts(waitAndCloths), ["1 cloth", "Buys in 4 turns"]);
  await dvorak.close();

  const french = await openTab();
  for (const [key, shift] of [["é", false], ["2", true]]) {
    await french.press(key, "Digit2", { shift });
    assert.deepEqual(await french.texts(inHand), ["Bedroom"]);
    await french.press("&", "Digit1");
    assert.deepEqual(await french.texts(inHand), ["Pantry"]);
  }

  // The DevTools protocol can't hold AltGr.
  for (const [modifierAltGraph, room] of [[true, "Pantry"], [false, "Lookout"]]) {
    await french.run(
      (init) => document.querySelector("main").dispatchEvent(new KeyboardEvent("keydown", init)),
      { key: "#", code: "Digit3", bubbles: true, modifierAltGraph },
    );
    assert.deepEqual(await french.texts(inHand), [room]);
  }
});
