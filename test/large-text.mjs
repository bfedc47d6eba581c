#!/usr/bin/env node
// The alarm and the chapel's notice, with the browser's text enlarged.
import assert from "node:assert/strict";
import { withTab } from "./support/chromium.mjs";

const alarm = "1 building will fall this season";
const notice = "This season's storm will crack the ground under the chapel.";

const games = [
  { coast: "wreckers_cove", moves: "r2031 e", words: [alarm] },
  { coast: "chapel_bay", moves: "r2040 e e e", words: [alarm, notice] },
];

// The words of each alarm that's wholly in the window, once the page is scrolled this share of the
// way down. It runs in the page.
function wordsInSight(down) {
  scrollTo(0, down * (document.documentElement.scrollHeight - innerHeight));
  const { width, height } = visualViewport;
  return [...document.querySelectorAll("#alarms p")].filter(words => {
    const box = words.getBoundingClientRect();
    return box.left >= 0 && box.top >= 0 && box.right <= width && box.bottom <= height;
  }).map(words => words.textContent);
}

await withTab([], async tab => {
  await tab.setTextSize(24);
  for (const { coast, moves, words } of games) {
    await tab.openGame(coast, moves);
    for (const width of [320, 360, 405]) {
      await tab.resize(width, 390);
      for (const down of [0, 0.5, 1]) {
        assert.deepEqual(await tab.run(wordsInSight, down), words, `${coast}, ${width} wide, ${down} down`);
      }
    }
  }
});
