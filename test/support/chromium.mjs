// Drives the built site through DevTools, for the settings and faults that a page test can't cause.
import { spawn } from "node:child_process";
import { once } from "node:events";
import { mkdtempSync, readFileSync, rmSync } from "node:fs";
import { createServer } from "node:http";
import { tmpdir } from "node:os";
import { join } from "node:path";

const timeLimitMs = 240_000;

// Calls `play` with a tab, and leaves nothing running afterward.
export async function withTab(flags, play) {
  const server = createServer(serveSite).listen(0, "127.0.0.1");
  await once(server, "listening");
  const profile = mkdtempSync(join(tmpdir(), "fossil-coast-"));
  const browser = spawn(
    process.env.CHROME_PATH ?? process.env.CHROME ?? "chromium",
    ["--headless", "--no-sandbox", "--remote-debugging-pipe", `--user-data-dir=${profile}`, ...flags],
    { stdio: ["ignore", "ignore", "ignore", "pipe", "pipe"], timeout: timeLimitMs },
  );

  const exit = once(browser, "exit");
  const call = connect(browser);
  try {
    const { targetId } = await call("Target.createTarget", { url: "about:blank" });
    const { sessionId } = await call("Target.attachToTarget", { targetId, flatten: true });
    const tab = new Tab(call, sessionId, `http://127.0.0.1:${server.address().port}/`);
    await play(tab);
  } finally {
    server.close();
    call("Browser.close").catch(() => {});
    await exit;
    rmSync(profile, { recursive: true, force: true, maxRetries: 5 });
  }
}

function serveSite(request, response) {
  const isScript = /^\/assets\/[\w-]+\.js$/.test(request.url);
  response.setHeader("content-type", isScript ? "text/javascript" : "text/html");
  response.end(readFileSync(join(process.env.SITE, isScript ? request.url : "index.html")));
}

// Returns a function that makes a DevTools call. Each message is JSON, and ends with a zero byte.
function connect(browser) {
  const waiting = new Map();
  let lastId = 0, unread = "";
  browser.stdio[4].setEncoding("utf8").on("data", text => {
    const messages = (unread + text).split("\0");
    unread = messages.pop();
    for (const reply of messages.map(message => JSON.parse(message))) waiting.get(reply.id)?.(reply);
  });

  browser.on("exit", () => waiting.forEach(answer => answer({ error: { message: "Chromium quit" } })));
  return (method, params = {}, sessionId) => new Promise((resolve, reject) => {
    waiting.set(++lastId, ({ result, error }) => {
      if (error) reject(new Error(`${method}: ${error.message}`)); else resolve(result);
    });

    browser.stdio[3].write(JSON.stringify({ id: lastId, method, params, sessionId }) + "\0");
  });
}

// Reads `e` and `r2031`, as site/src/rules/examples.tests does.
function movesIn(short) {
  return short.split(" ").map(word => {
    const [a, b, c, d] = [...word.slice(1)].map(Number);
    return word === "e" ? "end_season" : { relocate: [{ stretch: a, row: b }, { stretch: c, row: d }] };
  });
}

class Tab {
  constructor(call, sessionId, address) {
    this.callBrowser = call;
    this.call = (method, params) => call(method, params, sessionId);
    this.address = address;
  }

  // Runs a function in the page. Its arguments and its result go by JSON.
  async run(code, ...args) {
    const { result, exceptionDetails } = await this.call("Runtime.evaluate", {
      expression: `(${code})(...${JSON.stringify(args)})`,
      awaitPromise: true,
      returnByValue: true,
    });

    if (exceptionDetails) throw new Error(exceptionDetails.exception.description);
    return result.value;
  }

  // Opens the page with a game saved, in which these moves have been made.
  async openGame(coast, moves) {
    const saves = {
      coast: JSON.stringify(coast),
      [coast === "fossil_cliffs" ? "village" : `village.${coast}`]: JSON.stringify({ moves: movesIn(moves) }),
    };

    await this.call("Page.enable");
    const { identifier } = await this.call("Page.addScriptToEvaluateOnNewDocument", {
      source: `Object.assign(localStorage, ${JSON.stringify(saves)})`,
    });

    await this.call("Page.navigate", { url: this.address });
    await this.run(async () => {
      while (!document.querySelector("#coast")) await new Promise(requestAnimationFrame);
    });

    await this.call("Page.removeScriptToEvaluateOnNewDocument", { identifier });
    await this.settle();
  }

  // Lets the page draw what it has been told.
  settle() {
    return this.run(() => new Promise(done => requestAnimationFrame(() => requestAnimationFrame(done))));
  }

  text(selector) {
    return this.run(it => [...document.querySelectorAll(it)].map(found => found.textContent).join(" | "), selector);
  }

  async pressTab({ shift }) {
    for (const type of ["keyDown", "keyUp"]) {
      await this.call("Input.dispatchKeyEvent", { type, key: "Tab", windowsVirtualKeyCode: 9, modifiers: shift ? 8 : 0 });
    }
  }

  // A phone's scroll bars take no room, and it zooms out on a page that's too wide.
  resize(width, height, mobile = false) {
    return this.call("Emulation.setDeviceMetricsOverride", { width, height, deviceScaleFactor: 1, mobile });
  }

  reduceMotion() {
    return this.call("Emulation.setEmulatedMedia", { features: [{ name: "prefers-reduced-motion", value: "reduce" }] });
  }

  setTextSize(pixels) {
    return this.call("Page.setFontSizes", { fontSizes: { standard: pixels } });
  }
}
