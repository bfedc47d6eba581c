#!/usr/bin/env node
// The picture comes back by itself after the browser's graphics restart.
import assert from "node:assert/strict";
import { setTimeout as sleep } from "node:timers/promises";
import { withTab } from "./support/chromium.mjs";

// Only a canvas that's on the GPU is lost, and these give a machine with none a pretended one.
const gpuFlags = ["--use-angle=swiftshader", "--ignore-gpu-blocklist", "--enable-gpu"];

// The colors of the sky, the turf, the cliff and a buried bone. They're read from a copy, since
// reading a canvas can take it off the GPU. This runs in the page.
function landColors() {
  const pen = new OffscreenCanvas(1000, 560).getContext("2d", { willReadFrequently: true });
  pen.drawImage(document.querySelector("#coast"), 0, 0, 1000, 560);
  return [[500, 3], [150, 140], [20, 310], [916, 258]].map(([x, y]) => pen.getImageData(x, y, 1, 1).data.join());
}

await withTab(gpuFlags, async tab => {
  await tab.resize(1280, 800);
  await tab.openGame("fossil_cliffs", "r2096 e");
  const before = await tab.run(landColors);
  await tab.callBrowser("Browser.crashGpuProcess");
  await sleep(5000);
  assert.deepEqual(await tab.run(landColors), before);
  assert.equal(await tab.text("#date strong, #coins"), "Summer, year 1 | 38 coins");
});
