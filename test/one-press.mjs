#!/usr/bin/env node
// A slow double click and a held Enter are each one press. With its motion reduced, the page is
// ready for another press long before either is over.
import assert from "node:assert/strict";
import { setTimeout as sleep } from "node:timers/promises";
import { withTab } from "./support/chromium.mjs";

// Clicks an element's middle. `clickCount` is 2 for the second half of a double click.
async function click(tab, selector, clickCount) {
  const middle = await tab.run(it => {
    const box = document.querySelector(it).getBoundingClientRect();
    return { x: box.x + box.width / 2, y: box.y + box.height / 2 };
  }, selector);

  for (const type of ["mousePressed", "mouseReleased"]) {
    await tab.call("Input.dispatchMouseEvent", { type, ...middle, button: "left", clickCount });
  }
}

// A real key begins to repeat after half a second, and then does so 30 times a second.
async function holdEnter(tab, selector, ms) {
  const enter = { key: "Enter", code: "Enter", windowsVirtualKeyCode: 13 };
  await tab.run(it => document.querySelector(it).focus(), selector);
  const end = Date.now() + ms;
  for (let autoRepeat = false; Date.now() < end; autoRepeat = true) {
    await tab.call("Input.dispatchKeyEvent", { type: "keyDown", ...enter, text: "\r", autoRepeat });
    await sleep(autoRepeat ? 33 : 500);
  }

  await tab.call("Input.dispatchKeyEvent", { type: "keyUp", ...enter });
}

await withTab([], async tab => {
  await tab.reduceMotion();
  await tab.resize(1280, 800);

  await tab.openGame("fossil_cliffs", "r2031");
  await click(tab, ".seasons .primary", 1);
  await sleep(900);
  await click(tab, ".seasons .primary", 2);
  await tab.settle();
  assert.equal(
    await tab.text("#date strong, #coins, #alarm"),
    "Summer, year 1 | 38 coins | 1 building will fall this season",
  );

  await tab.openGame("fossil_cliffs", "r2096");
  await holdEnter(tab, ".seasons .wait", 4000);
  await tab.settle();
  assert.equal(await tab.text("#date strong, #coins"), "Spring, year 2 | 63 coins");
});
