#!/usr/bin/env node
// The whole picture comes back by itself after the browser's graphics restart.
import assert from "node:assert/strict";
import { setTimeout as sleep } from "node:timers/promises";
import { withTab } from "./support/chromium.mjs";

// Only a canvas that's on the GPU is lost, and these give a machine with none a pretended one.
const gpuFlags = ["--use-angle=swiftshader", "--ignore-gpu-blocklist", "--enable-gpu"];

// Keeps the picture as it now is, and listens for its loss. Its pixels are read from a copy, since
// reading a canvas can take it off the GPU. This runs in the page.
function watchPicture() {
  const coast = document.querySelector("#coast");
  const pixels = () => {
    const pen = new OffscreenCanvas(coast.width, coast.height).getContext("2d", { willReadFrequently: true });
    pen.drawImage(coast, 0, 0);
    return pen.getImageData(0, 0, coast.width, coast.height).data;
  };

  const before = pixels();
  let isRestored = false;
  coast.addEventListener("contextrestored", () => isRestored = true, { once: true });

  // Chromium's GPU draws the same shapes up to 8 shades apart, from one time to the next.
  window.isPictureBack = () => isRestored && pixels().every((value, i) => Math.abs(value - before[i]) <= 16);
}

async function expectPictureBack(tab, what) {
  const deadline = Date.now() + 15_000;
  while (!await tab.run(() => isPictureBack())) {
    assert.ok(Date.now() < deadline, `the picture isn't as it was ${what}`);
    await sleep(250);
  }
}

await withTab(gpuFlags, async tab => {
  // Then nothing in the picture moves, and every pixel can be compared.
  await tab.reduceMotion();
  await tab.resize(1280, 800);
  await tab.openGame("fossil_cliffs", "r2096 e");
  await tab.run(watchPicture);
  await tab.callBrowser("Browser.crashGpuProcess");
  await expectPictureBack(tab, "before the restart");

  // A tab in the background has no frames in which to notice.
  await tab.run(watchPicture);
  await tab.callBrowser("Target.createTarget", { url: "about:blank" });
  await tab.run(() => document.hidden || new Promise(done => document.onvisibilitychange = () => done()));
  await tab.callBrowser("Browser.crashGpuProcess");
  await sleep(3000);
  await tab.call("Page.bringToFront");
  await expectPictureBack(tab, "before a second restart, behind another tab");

  assert.equal(await tab.text("#date strong, #coins"), "Summer, year 1 | 38 coins");
});
