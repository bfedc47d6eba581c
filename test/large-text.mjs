#!/usr/bin/env node
// The alarm and the chapel's notice are wholly in any window of 320 by 390 or more, with the
// browser's text at 16 to 24 pixels.
import assert from "node:assert/strict";
import { withTab } from "./support/chromium.mjs";

const alarm = "1 building will fall this season";
const notice = "This season's storm will crack the ground under the chapel.";

const games = [
  { coast: "wreckers_cove", moves: "r2031 e", words: [alarm] },
  { coast: "chapel_bay", moves: "r2096 e e e", words: [notice] },
  { coast: "chapel_bay", moves: "r2040 e e e", words: [alarm, notice] },
];

// Phones, and then each side of the widths at which the page's layout changes.
function widthsFor(textSize) {
  const limits = [20, 32, 44, 70].flatMap(rems => [rems * textSize, rems * textSize + 1]);
  return [320, 340, 360, 405, ...limits];
}

// The words of each alarm that's wholly in the window, at the top, middle and foot of the page. The
// page is also scrolled as far sideways as it goes. This runs in the page.
function sightings() {
  return [0, 0.5, 1].map(down => {
    const page = document.documentElement;
    scrollTo(page.scrollWidth, down * (page.scrollHeight - innerHeight));
    const { offsetLeft, offsetTop, width, height, scale } = visualViewport;
    return [...document.querySelectorAll("#alarms p")].filter(words => {
      const box = words.getBoundingClientRect();
      const [x, y] = [box.x - offsetLeft, box.y - offsetTop];
      return scale === 1 && x >= 0 && y >= 0 && x + box.width <= width && y + box.height <= height;
    }).map(words => words.textContent);
  });
}

await withTab([], async tab => {
  const hidden = [];
  for (const { coast, moves, words } of games) {
    await tab.openGame(coast, moves);
    for (let textSize = 16; textSize <= 24; textSize++) {
      await tab.setTextSize(textSize);
      for (const width of widthsFor(textSize)) {
        for (const isPhone of width < 500 ? [false, true] : [false]) {
          await tab.resize(width, 390, isPhone);
          const seen = await tab.run(sightings);
          if (seen.some(it => it.join() !== words.join())) {
            hidden.push(`${coast} ${moves}: text of ${textSize}, ${width} wide${isPhone ? ", phone" : ""}`);
          }
        }
      }
    }
  }

  assert.deepEqual(hidden, []);
});

// What has the focus, and whatever shares a place with the alarm, once any tooltip has come up. The
// coast is left out, since the alarm belongs in its sky. This runs in the page.
async function lookAtFocus() {
  const focus = document.activeElement;
  if (focus.dataset.tip) await new Promise(done => setTimeout(done, 600));
  const alarms = document.querySelector("#alarms").getBoundingClientRect();
  const showing = [...document.querySelectorAll(":focus:not(#coast), [role=tooltip]")]
    .filter(element => element.checkVisibility({ visibilityProperty: true }));
  const overlapping = showing.filter(element => {
    const box = element.getBoundingClientRect();
    return box.left < alarms.right && box.right > alarms.left && box.top < alarms.bottom && box.bottom > alarms.top;
  });

  return { hasTip: showing.some(it => it.role === "tooltip"), overlapping: overlapping.map(it => it.textContent) };
}

// Going either way by Tab, the alarm never hides the focus, and no tooltip hides the alarm.
await withTab([], async tab => {
  await tab.setTextSize(24);
  await tab.resize(320, 390);
  await tab.openGame("chapel_bay", "r2040 e e e");
  const stops = [];
  for (const shift of [...Array(16).fill(false), ...Array(15).fill(true)]) {
    await tab.pressTab({ shift });
    await tab.settle();
    stops.push(await tab.run(lookAtFocus));
  }

  assert.deepEqual(stops.flatMap(stop => stop.overlapping), []);
  assert.ok(stops.some(stop => stop.hasTip), "a tooltip shows where there's room for one");
});
